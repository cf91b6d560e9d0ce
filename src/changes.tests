import keys
import tasks
import time
import server/scenarios
import ./scene {
  Person, add_fixture, add_official, appoint, at, call_off, far, file_report, move_fixture, near,
  replace_with, set_notice, with_county,
}

with scenarios
with Keys, keys.KeyChecks = scene.fake_keys()

fn held_by(official: Person) -> List<Appointment> {
  json.decode<List<Appointment>>(official.client.get("/appointments").json_at("items")) catch e {
    panic("{e}")
  }
}

fn reasons(official: Person) -> List<Reason?> { held_by(official).map(one => one.reason) }

test "a postponed fixture keeps its first notice, and takes officials again once it's refixed" {
  with_county(() => {
    (ann, fixture) = (add_official("ann"), add_fixture(far, at("15:00")))
    _ = appoint(ann, fixture)
    expect call_off(fixture, "postpone", at("09:00", "2027-03-02")).status() == 400
    expect call_off(fixture, "postpone", at("09:00")).status() == 204
    expect call_off(fixture, "postpone", at("14:00")).text_at("code") == "fixture_off"
    expect call_off(fixture, "cancel", at("14:00")).status() == 204
    expect held_by(ann)[0].notice_at == time.parse(at("09:00"))
    expect appoint(ann, fixture).text_at("code") == "fixture_off"

    expect move_fixture(fixture, far, at("15:00", "2027-02-13"), at("18:00")).status() == 204
    expect appoint(ann, fixture).status() == 201
    expect reasons(ann) == [:postponed, none]
  })
}

test "a move keeps the old appointment, and makes a new one if it's asked to" {
  with_county(() => {
    (ann, fixture) = (add_official("ann"), add_fixture(far, at("15:00")))
    _ = appoint(ann, fixture)
    expect move_fixture(fixture, far, at("15:00"), at("09:00")).text_at("code") == "not_moved"
    expect move_fixture(fixture, near, at("15:00"), at("09:00")).status() == 204
    expect held_by(ann).map(one => one.venue_id) == [far, near]
    expect reasons(ann) == [:postponed, none]

    expect move_fixture(fixture, near, at("19:00"), at("10:00"), keep: false).status() == 204
    expect reasons(ann) == [:postponed, :postponed]
  })
}

test "a move that would put an official in two places changes nothing" {
  with_county(() => {
    (ann, fixture) = (add_official("ann"), add_fixture(far, at("15:00")))
    _ = (appoint(ann, fixture), appoint(ann, add_fixture(near, at("19:00"))))
    expect move_fixture(fixture, far, at("19:00"), at("09:00")).text_at("code") == "clash"
    expect reasons(ann) == [none, none]
  })
}

test "a substitute takes over the duty, once, even if two are sent at the same time" {
  with_county(() => {
    (ann, others) = (add_official("ann"), [add_official("bo"), add_official("cy")])
    id = appoint(ann, add_fixture(far, at("15:00")), "umpire").int_at("id")
    expect replace_with(ann, id, "withdrew", at("09:00")).status() == 400
    expect replace_with(others[0], id, "postponed", at("09:00")).status() == 400

    statuses =
      tasks.map_index(2, i => replace_with(others[i], id, "withdrew", at("09:00")).status())
    expect statuses.sorted() == [201, 409]
    expect others.flat_map(held_by).map(one => one.duty) == [:umpire]
    expect reasons(ann) == [:withdrew]

    expect set_notice(99, "stood_down", at("14:00")).status() == 404
    expect set_notice(id, "stood_down", at("14:00")).status() == 204
    expect reasons(ann) == [:stood_down]
  })
}

test "a reported match stays played by its referee, though a move may be recorded late" {
  with_county(() => {
    (ann, bo, fixture) = (add_official("ann"), add_official("bo"), add_fixture(far, at("15:00")))
    id = appoint(ann, fixture).int_at("id")
    _ = file_report(ann, fixture)
    expect call_off(fixture, "cancel", at("09:00")).status() == 409
    expect replace_with(bo, id, "withdrew", at("09:00")).status() == 409
    expect move_fixture(fixture, far, at("15:00", "2027-04-03"), at("09:00")).status() == 409
    expect set_notice(id, "stood_down", at("14:00")).status() == 409
    expect reasons(ann) == [none]

    expect move_fixture(fixture, near, at("16:00"), at("09:00")).status() == 204
  })
}
