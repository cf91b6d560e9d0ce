import keys
import tasks
import server/scenarios { Reply, wait }
import ./scene {
  add_fixture, add_official, appoint, at, far, line_for, move_fixture, near, object, send_claim,
  treasurer, with_county,
}

with scenarios
with Keys, keys.KeyChecks = scene.fake_keys()

fn statuses(reply: Reply) -> Text {
  List.filled_by(reply.int_at("lines.size"), i => reply.text_at("lines.{i}.status")).join(" ")
}

test "each line is matched to the sender's own appointments" {
  with_county(() => {
    (ann, bo, fixture) = (add_official("ann"), add_official("bo"), add_fixture(far, at("15:00")))
    _ = appoint(ann, fixture)
    by_teams = object("'day':'2027-02-06','teams':['gaels','Naomh Padraig'],'fee':40,'km':80")
    expect statuses(send_claim(bo, [by_teams, line_for(fixture)]))
      == "no_appointment no_appointment"

    sent = send_claim(ann, [by_teams, line_for(fixture), line_for(fixture, "2027-02-07")])
    expect statuses(sent) == "matched already_claimed no_appointment"
    expect sent.int_at("lines.0.fixture_id") == fixture

    path = "/claims/{sent.int_at("id")}"
    expect statuses(ann.client.get(path)) == statuses(sent) and bo.client.get(path).status() == 404
    expect treasurer().get("/claims?month=2027-02&official_id={ann.id}").int_at("items.size") == 1
  })
}

test "two claims at once match a fixture once, though it was moved within the day" {
  with_county(() => {
    (ann, fixture) = (add_official("ann"), add_fixture(far, at("15:00")))
    _ = (appoint(ann, fixture), move_fixture(fixture, near, at("16:00"), at("14:30")))
    results = tasks.map_index(2, _ => statuses(send_claim(ann, [line_for(fixture)])))
    expect results.sorted().join(" ") == "already_claimed matched"
  })
}

test "a match that's claimed too early can be claimed again" {
  with_county(() => {
    (ann, fixture) = (add_official("ann"), add_fixture(far, at("09:30", "2027-03-01")))
    _ = appoint(ann, fixture)
    expect statuses(send_claim(ann, [line_for(fixture, "2027-03-01")], "2027-03")) == "too_early"
    wait(30m)
    expect statuses(send_claim(ann, [line_for(fixture, "2027-03-01")], "2027-03")) == "matched"
  })
}

test "a claim that's malformed or over the quota is refused" {
  with_county(() => {
    ann = add_official("ann")
    expect send_claim(ann, []).status() == 400
    expect send_claim(ann, [line_for(1)], "2027-01").status() == 400
    expect send_claim(ann, [object("'day':'2027-02-06','fee':40,'km':80")]).status() == 400
    expect send_claim(ann, List.filled(201, line_for(1))).status() == 400

    for _ in 0..24 { expect send_claim(ann, [line_for(1)]).status() == 201 }
    expect send_claim(ann, [line_for(1)]).status() == 429
    expect send_claim(add_official("bo"), [line_for(1)]).status() == 201

    wait(24h - 1m)
    expect send_claim(ann, [line_for(1)]).status() == 429
    wait(1m)
    expect send_claim(ann, [line_for(1)]).status() == 201
  })
}

test "claims are listed in the order that they were sent, across pages" {
  with_county(() => {
    ann = add_official("ann")
    sent = List.filled_by(6, _ => {
      wait(1s)
      send_claim(ann, [line_for(1)]).int_at("id")
    })

    first = ann.client.get("/claims?limit=3")
    pages = [first, ann.client.get("/claims?limit=3&after={first.text_at("next")}")]
    expect pages.flat_map(page => List.filled_by(3, i => page.int_at("items.{i}.id"))) == sent
  })
}
