import keys
import server/scenarios
import ./scene { add_fixture, at, far, treasurer, with_county }

with scenarios
with Keys, keys.KeyChecks = scene.fake_keys()

test "fixtures are listed by their day in Ireland" {
  with_county(() => {
    summer = add_fixture(far, at("23:30", "2027-06-30"))
    winter = add_fixture(far, at("23:30", "2027-01-31"))
    expect treasurer().get("/fixtures/{summer}").text_at("day") == "2027-07-01"
    expect treasurer().get("/fixtures/99").status() == 404
    expect treasurer().get("/fixtures").int_at("items.0.id") == winter
    expect treasurer().get("/fixtures?from=2027-01-31&to=2027-06-30").int_at("items.size") == 1
  })
}
