import keys
import server/scenarios
import ./example_county { appointed, claim_match, irish, june_6, referee, with_ann }
import ./scene {
  add_fixture, add_official, add_person, appoint, at, call_off, earned, far, file_report, home,
  island, league, line_for, list_for, minor, near, payees, replace_with, send_claim, set_distance,
  set_fees, set_home, set_rate, statement_of, treasurer, with_county,
}

with scenarios
with Keys, keys.KeyChecks = scene.fake_keys()

test "a statement shows two matches as one journey, beside what was claimed" {
  with_county(() => {
    (ann, bo) = (add_official("ann"), add_official("bo"))
    (second, first) = (add_fixture(far, at("15:00"), minor), add_fixture(near, at("12:00")))
    _ = (appoint(ann, second), appoint(ann, first), file_report(ann, first))
    _ = send_claim(ann, [line_for(first), line_for(second)])

    // A repeat isn't counted as claimed, and nor is another official's line.
    _ = (
      send_claim(ann, [line_for(first)]),
      appoint(bo, first, "umpire"),
      send_claim(bo, [line_for(first)]),
    )

    statement = statement_of(ann)
    expect statement.json_at("days.0.claimed") == `{"fees":100.00,"km":200.0}`
    expect statement.json_at("days.0.journey")
      == `{"home_id":1,"km":85.0,"km_home":40.0,"per_km":0.4180,"cost":35.53}`
    expect statement.json_at("days.0.appointments.1.travel.earned") == "23.69"
    expect statement.text_at("days.0.appointments.1.leg.leave_by").starts_with("2027-02-06T14:05")
    expect statement.json_at("days.0.appointments.1.waiting_for") == `["report"]`
    expect statement.json_at("totals")
      == `{"fees":100.00,"travel":35.53,"paid":0.00,"due":75.53,"waiting":60.00}`
    expect bo.client.get("/accounts/{ann.id}/statements/2027-02").status() == 404
    expect treasurer().get("/accounts/{ann.id}/statements/2027-02").body == statement.body
  })
}

test "one notice is late for an official who lives far away, and in time for one who's near" {
  with_county(() => {
    (ann, bo, fixture) = (add_official("ann"), add_official("bo"), add_fixture(far, at("15:00")))
    _ = (set_home(bo.id, near), appoint(ann, fixture), appoint(bo, fixture, "umpire"))
    _ = call_off(fixture, each("postpone", "cancel"), at("14:00"))
    expect earned(ann) == "0.00 + 33.44" and earned(bo) == "0.00 + 0.00"
  })
}

test "the time to leave is from home, and not from a match that the official went to instead" {
  (told, km, for_league) = each(("13:45", "20.0", ""), ("13:50", "100.0", "Ann 40.00"))
  with_ann(ann => {
    postponed = appointed(ann, "referee", league, far, june_6)
    expect call_off(postponed, "postpone", irish(told)).status() == 204
    claim_match(ann, postponed, june_6)
    _ = referee(ann, minor, near, june_6, "14:45")

    statement = statement_of(ann, "2026-06")
    expect statement.json_at("days.0.journey.km") == km
    expect statement.int_at("days.0.appointments.1.fixture_id") == postponed
    expect statement.int_at("days.0.appointments.1.leg.leave_from_id") == home
    expect payees(list_for(league)).join(", ") == for_league
    expect payees(list_for(minor)) == ["Ann 50.00"]
  })
}

test "a late substitution pays the substitute, and travel to one who was stood down" {
  with_county(() => {
    (ann, bo, cy) = (add_official("ann"), add_official("bo"), add_official("cy"))
    first = appoint(ann, add_fixture(far, at("15:00"))).int_at("id")
    second = replace_with(bo, first, "withdrew", at("14:00")).int_at("id")
    _ = replace_with(cy, second, "stood_down", at("14:10"))
    expect earned(ann) == "0.00 + 0.00" and earned(bo) == "0.00 + 33.44"
    expect earned(cy) == "40.00 + 33.44"
  })
}

test "figures from a later date leave an earlier match alone" {
  with_county(() => {
    (ann, next_day) = (add_official("ann"), "2027-02-07")
    _ = appoint(ann, add_fixture(far, at("15:00")))
    _ = (set_rate("1", next_day), set_fees(league, 50, next_day))
    _ = (set_home(ann.id, near, next_day), set_distance(near, far, 30, since: next_day))
    expect earned(ann) == "40.00 + 33.44"

    _ = appoint(ann, add_fixture(far, at("15:00", next_day)))
    expect earned(ann) == "90.00 + 93.44"
  })
}

test "a statement names the figure that it lacks, and leaves out matches to come" {
  with_county(() => {
    ann = add_person("ann")
    _ = appoint(ann, add_fixture(island, at("15:00")))
    expect statement_of(ann).json_at("days.0.missing") == `{"what":"home"}`
    _ = set_home(ann.id, home)
    expect statement_of(ann).json_at("days.0.missing")
      == `{"what":"distance","from_id":1,"to_id":4}`

    _ = appoint(ann, add_fixture(far, at("15:00", "2027-03-01")))
    expect statement_of(ann, "2027-03").int_at("days.size") == 0
  })
}
