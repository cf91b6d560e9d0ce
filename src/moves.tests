// What a match earns, and what the lists pay for it, once it has been moved.
import keys
import server/scenarios
import ./example_county { appointed, claim_match, irish, june_6, june_7, referee, with_ann }
import ./scene {
  Person, a_query, add_fixture, add_official, appoint, approve, at, call_off, cost_of,
  delete_report, earned, far, file_report, home, island, league, list_for, minor, move_fixture,
  near, pay_for, payees, send_ruling, set_distance, set_fees, statement_of, total_due, treasurer,
  whole_list, with_county,
}

with scenarios
with Keys, keys.KeyChecks = scene.fake_keys()

// ## A match is moved to another ground

test "a late change of ground pays the way by the first one, and one fee" {
  with_county(() => {
    (ann, fixture) = (add_official("ann"), add_fixture(far, at("15:00")))
    _ = (appoint(ann, fixture), move_fixture(fixture, near, at("15:30"), at("14:30")))
    expect earned(ann) == "40.00 + 35.53"
  })
}

// ## A paid match's throw-in is corrected

// The official was told days before, or else at the ground.
fn correct_throw_in(fixture_id: Int) {
  told = each(irish("12:00", "2026-06-01"), irish("14:50"))
  expect move_fixture(fixture_id, far, irish("15:30"), told).status() == 204
}

test "correcting a paid match takes nothing off another competition's list" {
  with_ann(ann => {
    paid = referee(ann, minor, far, june_6)
    expect pay_for(minor) == "80.00"
    _ = referee(ann, league, far, june_7)
    fetched = list_for(league)

    correct_throw_in(paid)
    lists = [list_for(minor), list_for(league), whole_list()]
    expect lists.map(list => payees(list)) == [[], ["Ann 80.00"], ["Ann 80.00"]]
    for list in lists { expect payees(list, "overpaid") == [] }

    expect approve(fetched).status() == 201
    for id in [league, minor] { expect cost_of(id) == "80.00 paid, 0.00 due" }
  })
}

test "correcting a paid match takes back no travel while a distance is missing" {
  with_ann(ann => {
    paid = referee(ann, league, far, june_6)
    expect pay_for(league) == "80.00"
    _ = referee(ann, league, island, june_6, "19:00")
    expect payees(whole_list()) == ["Ann 40.00"]

    correct_throw_in(paid)
    expect payees(whole_list()) == ["Ann 40.00"]

    expect set_distance(home, island, km: 40, minutes: 45).status() == 204
    expect set_distance(far, island, km: 80, minutes: 90).status() == 204
    expect payees(whole_list()) == ["Ann 80.00"]
  })
}

test "correcting a paid match takes back no travel on a queried day" {
  with_ann(ann => {
    paid = referee(ann, league, far, june_6)
    expect pay_for(league) == "80.00"
    expect send_ruling(ann, a_query, june_6).status() == 201

    correct_throw_in(paid)
    expect payees(whole_list()) == [] and payees(whole_list(), "overpaid") == []
    expect treasurer().get("/outstanding").json_at("fixtures") == "[]"

    _ = referee(ann, league, near, june_7)
    expect payees(whole_list()) == ["Ann 50.00"]
    _ = set_fees(league, referee: 30)
    expect payees(whole_list()) == ["Ann 30.00"] and approve(whole_list()).status() == 201
  })
}

// The database refuses a line that adds a fee to an appointment that has ended.
test "a corrected match's fee can rise, fall and be taken back, in runs that the database accepts" {
  with_ann(ann => {
    paid = referee(ann, minor, far, june_6)
    expect pay_for(minor) == "80.00"
    correct_throw_in(paid)
    _ = set_fees(minor, referee: 45)
    expect pay_for(minor) == "5.00"

    _ = (set_fees(minor, referee: 30), referee(ann, league, far, june_7))
    expect pay_for(league) == "65.00"

    _ = delete_report(paid)
    expect call_off(paid, "cancel", irish("15:20")).status() == 204
    _ = referee(ann, league, far, "2026-06-08")
    expect pay_for(league) == "50.00" and cost_of(minor) == "40.00 paid, 0.00 due"
  })
}

// ## A match is moved to an earlier throw-in

test "a match that's brought forward in good time pays nothing for its old ground" {
  with_county(() => {
    (ann, fixture) = (add_official("ann"), add_fixture(far, at("15:00")))
    _ = (set_distance(home, island, 40), set_distance(far, island, 80), appoint(ann, fixture))

    // She's still at home. She'd have left at 13:50, and now leaves at 13:35.
    _ = move_fixture(fixture, island, at("14:45"), told: at("13:30"))
    expect earned(ann) == "40.00 + 33.44"
  })
}

test "a match that's brought forward late pays the way by its old ground" {
  with_county(() => {
    (ann, fixture) = (add_official("ann"), add_fixture(far, at("15:00")))

    // She has been on the road since 13:50.
    _ = (appoint(ann, fixture), move_fixture(fixture, near, at("14:55"), told: at("14:00")))
    expect earned(ann) == "40.00 + 35.53"
  })
}

// Ann's match at Far, for which she has to leave home at 13:45, is played at Near at 14:45.
fn bring_forward(ann: Person, told: Str) {
  fixture = appointed(ann, "referee", league, far, june_6)
  expect move_fixture(fixture, near, irish("14:45"), irish(told)).status() == 204
  expect file_report(ann, fixture).status() == 204
  claim_match(ann, fixture, june_6)
}

fn journey_km(official: Person) -> Text {
  statement_of(official, "2026-06").json_at("days.0.journey.km")
}

test "after a late move to an earlier throw-in, the next match is reckoned from the new ground" {
  // Each has the Minor match's ground and when it was postponed, if it was. Then come the day's km,
  // all that's due, and Minor's list.
  (ground, told, expected) = each(
    (far, "16:00", ["180.0", "130.00", "40.00"]),
    (near, "15:45", ["100.0", "90.00", "0.00"]),
    (far, "", ["180.0", "170.00", "80.00"]),
    (near, "", ["100.0", "130.00", "48.33"]),
  )

  with_ann(ann => {
    bring_forward(ann, told: "13:50")
    next = appointed(ann, "referee", minor, ground, june_6, "17:00")
    ended = if told.is_empty() {
      file_report(ann, next)
    } else {
      call_off(next, "postpone", irish(told))
    }

    expect ended.status() == 204
    claim_match(ann, next, june_6)
    expect [journey_km(ann), total_due(), list_for(minor).json_at("total")] == expected
  })
}

test "whether notice of a move to an earlier throw-in is late goes by the old throw-in" {
  with_ann(ann => {
    bring_forward(ann, told: "13:45")
    expect journey_km(ann) == "20.0" and total_due() == "50.00"
  })
}

// ## A reported match is moved to another day

test "an abandoned match's report doesn't free the fee for its replay" {
  with_ann(ann => {
    (fixture, june_13) = (referee(ann, league, far, june_6), "2026-06-13")
    (replay, told) = (irish("15:00", june_13), irish("15:50"))
    expect move_fixture(fixture, far, replay, told).status() == 409 and total_due() == "80.00"

    expect delete_report(fixture).status() == 204
    expect move_fixture(fixture, far, replay, told).status() == 204
    claim_match(ann, fixture, june_13)
    expect total_due() == "80.00"
    expect treasurer().get("/outstanding").json_at("fixtures.0.lacks_report") == "true"

    expect file_report(ann, fixture).status() == 204 and total_due() == "120.00"
  })
}

// In summer, an Irish day's first hour is on the day before by UTC.
table Hour  | clock: Str {
  first     | "00:00"
  second    | "01:00"
  afternoon | "15:00"
  last      | "23:59"
}

type DayOfJune = Int where 5 <= it <= 7
type Slots = List<(DayOfJune, Hour)> where 1 <= it.size <= 5

test "however a reported match is moved, its report never reaches a later day" (slots: Slots) {
  set_time_limit(5m)
  with_ann(ann => {
    fixture = referee(ann, league, far, june_6)
    records = ["/fixtures/{fixture}", "/fixtures/{fixture}/report", "/appointments"]
    var match_day = 6, ground = far
    for (day, hour) in slots {
      before = records.map(path => treasurer().get(path).body)
      other_ground = if ground == far { near } else { far }
      throw_in = irish(hour.clock, "2026-06-0{day}")
      status = move_fixture(fixture, other_ground, throw_in, irish("15:50")).status()
      if day > match_day {
        expect status == 409 and records.map(path => treasurer().get(path).body) == before
      } else {
        expect status == 204
        match_day = day
        ground = other_ground
      }
    }
  })
}
