import keys
import server/scenarios
import ./scene {
  add_fixture, add_official, appoint, at, call_off, far, file_report, home, island, line_for, minor,
  near, object, pay, send_claim, set_distance, set_fees, total_due, treasurer, with_county,
}

with scenarios
with Keys, keys.KeyChecks = scene.fake_keys()

test "two competitions share a journey, even if one had paid for the whole trip" {
  with_county(() => {
    (ann, first) = (add_official("ann"), add_fixture(near, at("12:00")))
    _ = (appoint(ann, first), send_claim(ann, [line_for(first)]), pay("16.72"))
    second = add_fixture(far, at("15:00"), minor)
    _ = (appoint(ann, second), send_claim(ann, [line_for(second)]), file_report(ann, second))

    costs = treasurer().get("/costs")
    expect costs.json_at("competitions.0.totals")
      == `{"fees":40.00,"travel":11.84,"paid":16.72,"due":-4.88,"waiting":40.00}`
    expect costs.json_at("competitions.1.totals")
      == `{"fees":60.00,"travel":23.69,"paid":0.00,"due":83.69,"waiting":0.00}`
    expect costs.json_at("totals.travel") == "35.53"
    expect treasurer().get("/costs?from=2027-02-07").json_at("totals.travel") == "0.00"
    expect treasurer().get("/costs?to=2027-02-05").json_at("totals.travel") == "0.00"
    expect treasurer().get("/costs?from=2027-02-06&to=2027-02-06").body == costs.body
  })
}

// Each outstanding fixture's id, whether it lacks a report, and whether it lacks a claim.
fn lacking() -> List<(Int, Bool, Bool)> {
  listed = json.decode<Outstanding>(treasurer().get("/outstanding").body) catch e { panic("{e}") }
  listed.fixtures.map(one => (one.fixture.id, one.lacks_report, one.lacks_claim))
}

test "a fixture is outstanding until it's reported, and all that it earned is claimed" {
  with_county(() => {
    ann = add_official("ann")
    (played, no_referee) = (add_fixture(far, at("12:00")), add_fixture(far, at("13:00")))
    (late, in_time) = (add_fixture(far, at("15:00")), add_fixture(far, at("19:00")))
    to_come = add_fixture(far, at("15:00", "2027-03-06"))
    for fixture in [played, late, in_time, to_come] { _ = appoint(ann, fixture) }
    for fixture in [late, in_time] { _ = call_off(fixture, "postpone", at("14:45")) }
    expect lacking() == [(played, true, true), (no_referee, true, false), (late, false, true)]
    for (period, size) in [
      ("to=2027-02-05", 0),
      ("from=2027-02-06&to=2027-02-06", 3),
      ("from=2027-02-07", 0),
    ] {
      expect treasurer().get("/outstanding?{period}").int_at("fixtures.size") == size
    }

    _ = (file_report(ann, played), send_claim(ann, [line_for(late)]))
    expect lacking() == [(played, false, true), (no_referee, true, false)]
    _ = send_claim(ann, [line_for(played)])
    expect lacking() == [(no_referee, true, false)]
  })
}

test "a fixture is outstanding while it can't be priced" {
  with_county(() => {
    cup = treasurer().post("/competitions", object("'name':'Cup'")).int_at("id")
    (ann, fixture) = (add_official("ann"), add_fixture(island, at("15:00"), cup))
    _ = (appoint(ann, fixture), file_report(ann, fixture), send_claim(ann, [line_for(fixture)]))

    listed = treasurer().get("/outstanding")
    expect listed.json_at("fixtures.0.appointments.0.waiting_for") == `["fee_price","travel_price"]`
    expect listed.int_at("fixtures.0.appointments.0.missing.to_id") == island

    _ = (set_fees(cup, 30), set_distance(home, island, 50))
    expect lacking() == [] and total_due() == "71.80"
  })
}
