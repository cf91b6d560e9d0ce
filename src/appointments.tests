import keys
import tasks
import server/scenarios
import ./scene { add_fixture, add_official, appoint, at, far, near, treasurer, with_county }

with scenarios
with Keys, keys.KeyChecks = scene.fake_keys()

test "a fixture gets one referee, even if two are appointed at once" {
  with_county(() => {
    (officials, fixture) =
      ([add_official("ann"), add_official("bo")], add_fixture(far, at("15:00")))
    statuses = tasks.map_index(2, i => appoint(officials[i], fixture).status())
    expect statuses.sorted() == [201, 409]
  })
}

test "an official has one duty at a time, and sees only their own" {
  with_county(() => {
    (ann, bo, fixture) = (add_official("ann"), add_official("bo"), add_fixture(far, at("15:00")))
    expect appoint(ann, fixture).status() == 201 and appoint(bo, fixture, "umpire").status() == 201
    expect appoint(ann, fixture, "umpire").text_at("code") == "clash"
    expect appoint(ann, add_fixture(near, at("15:00"))).text_at("code") == "clash"

    expect ann.client.get("/appointments").int_at("items.size") == 1
    expect ann.client.get("/appointments?official_id={bo.id}").int_at("items.size") == 0
    expect treasurer().get("/appointments?fixture_id={fixture}").int_at("items.size") == 2
  })
}
