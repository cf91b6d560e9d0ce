// Payment lists and runs for one competition.
import keys
import tasks
import server/scenarios { Reply }
import ./example_county { appointed, claim_match, june_6, june_7, referee, with_ann }
import ./scene {
  Person, a_query, add_official, add_person, approve, conflict, cost_of, far, file_report, home,
  league, list_for, minor, near, paid_and_due, pay, pay_for, payees, send_ruling, set_distance,
  set_fees, set_rate, statement_of, total_due, treasurer, whole_list,
}

with scenarios
with Keys, keys.KeyChecks = scene.fake_keys()

// Ann is due 80.00 for League, and Bo 20.00 for Minor.
fn with_ann_and_bo(play: fn(Person)) {
  with_ann(ann => {
    bo = add_official("Bo")
    _ = referee(ann, league, far, june_6)
    claim_match(bo, appointed(bo, "umpire", minor, near, june_6), june_6)
    play(ann)
  })
}

// ## What a competition's list and run pay

test "a competition's list has only its own matches, and its run is shown with its id" {
  with_ann_and_bo(_ => {
    expect list_for(league).body
      == `{"competition_id":1,"after_run":0,"total":80.00,"payments":[{"official_id":2,"name":"Ann","amount":80.00}],"overpaid":[]}`
    expect payees(list_for(minor)) == ["Bo 20.00"]
    expect total_due() == "100.00" and not whole_list().contains("competition_id")

    run = approve(list_for(league))
    expect run.status() == 201
    expect run.json_at("total") == "80.00" and run.int_at("competition_id") == league
    expect treasurer().get("/payment-runs").json_at("items.0") == run.body
    expect treasurer().get("/payment-runs/{run.int_at("id")}").json_at("run") == run.body

    expect list_for(league).body
      == `{"competition_id":1,"after_run":1,"total":0.00,"payments":[],"overpaid":[]}`
    expect payees(whole_list()) == ["Bo 20.00"]
  })
}

test "what a competition's run leaves is still due, and a run for them all pays it" {
  with_ann(ann => {
    _ = referee(ann, league, far, june_6)
    _ = referee(ann, minor, near, june_7)
    expect pay_for(minor) == "50.00"
    expect paid_and_due(statement_of(ann, "2026-06"), "totals") == "50.00 paid, 80.00 due"
    expect cost_of(minor) == "50.00 paid, 0.00 due" and cost_of(league) == "0.00 paid, 80.00 due"

    run = approve(whole_list())
    expect run.json_at("total") == "80.00" and not run.contains("competition_id")
    expect treasurer().get("/payment-runs").json_at("items.1") == run.body
    expect treasurer().get("/payment-runs/{run.int_at("id")}").json_at("run") == run.body
    expect ann.client.get("/payments").json_at("items")
      == `[{"run_id":1,"official_id":2,"amount":50.00},{"run_id":2,"official_id":2,"amount":80.00}]`
  })
}

test "a competition's list waits for a report and for a query" {
  with_ann(ann => {
    fixture = appointed(ann, "referee", league, far, june_6)
    claim_match(ann, fixture, june_6)
    _ = send_ruling(ann, a_query, june_6)
    expect payees(list_for(league)) == [] and conflict(approve(list_for(league))) == "nothing_due"

    _ = file_report(ann, fixture)
    expect payees(list_for(league)) == ["Ann 40.00"]
    _ = send_ruling(ann, "'kind':'uphold','note':'Fine'", june_6)
    expect payees(list_for(league)) == ["Ann 80.00"]
  })
}

// ## Refusals

test "a competition's list is paid once, though another's has the same payments" {
  with_ann(ann => {
    _ = referee(ann, league, far, june_6)
    _ = referee(ann, minor, far, june_7)
    for id in [league, minor] { expect payees(list_for(id)) == ["Ann 80.00"] }

    listed = list_for(league)
    unnamed = listed.body.replace(`"competition_id":1,`, "")
    expect conflict(treasurer().post("/payment-runs", unnamed)) == "list_changed"
    expect approve(listed).status() == 201
    expect conflict(approve(listed)) == "nothing_due"
    expect payees(list_for(minor)) == ["Ann 80.00"]
  })
}

test "a run is stopped by a change to its competition's list, and not by one to another's" {
  with_ann(ann => {
    bo = add_official("Bo")
    _ = referee(ann, league, far, june_6)
    unclaimed = appointed(bo, "umpire", minor, near, june_6)

    first = list_for(league)
    _ = set_fees(league, referee: 45)
    expect first.json_at("total") == "80.00" and conflict(approve(first)) == "list_changed"

    second = list_for(league)
    claim_match(bo, unclaimed, june_6)
    expect second.json_at("total") == "85.00" and approve(second).status() == 201
  })
}

test "a list or a run needs a known competition, and a treasurer" {
  with_ann_and_bo(ann => {
    for id in [999, 0, -1] { expect list_for(id).status() == 404 }
    for value in ["abc", "1.5", ""] {
      expect treasurer().get("/payment-list?competition_id={value}").status() == 400
    }

    listed = list_for(league)
    renamed = listed.body.replace(`"competition_id":1`, `"competition_id":999`)
    expect conflict(treasurer().post("/payment-runs", renamed)) == "unknown_competition"
    for caller in [ann, add_person("Sean", "secretary")] {
      expect caller.client.get("/payment-list?competition_id={league}").status() == 403
      expect caller.client.post("/payment-runs", listed.body).status() == 403
    }

    expect treasurer().get("/payment-runs").int_at("items.size") == 0
  })
}

// ## Overpayments and shared journeys

test "a competition's overpayment comes off its next payment" {
  with_ann(ann => {
    _ = referee(ann, league, far, june_6)
    expect pay_for(league) == "80.00"
    _ = set_fees(league, referee: 30)
    expect payees(list_for(league), "overpaid") == ["Ann 10.00"]

    _ = referee(ann, league, near, june_7)
    expect payees(list_for(league)) == ["Ann 30.00"]
  })
}

test "another competition's overpayment comes off a payment, and only once" {
  with_ann(ann => {
    _ = referee(ann, minor, far, june_6)
    expect pay_for(minor) == "80.00"
    _ = set_fees(minor, referee: 30)
    expect payees(list_for(league), "overpaid") == ["Ann 10.00"]
    expect conflict(approve(list_for(league))) == "nothing_due"

    _ = referee(ann, league, far, june_7)
    expect pay_for(league) == "70.00"
    expect cost_of(league) == "80.00 paid, 0.00 due" and cost_of(minor) == "70.00 paid, 0.00 due"
    expect whole_list().body == `{"after_run":2,"total":0.00,"payments":[],"overpaid":[]}`
  })
}

test "another competition's match gives back its excess fee while its rise in travel waits" {
  with_ann(ann => {
    _ = referee(ann, minor, far, june_6)
    expect pay_for(minor) == "80.00"
    _ = (set_fees(minor, referee: 30), set_rate("0.75"))

    _ = referee(ann, league, far, june_7)
    expect pay_for(league) == "90.00"
    expect cost_of(minor) == "70.00 paid, 20.00 due" and pay_for(minor) == "20.00"
  })
}

test "a journey that two competitions share is paid once, even if one had paid for all of it" {
  with_ann(ann => {
    _ = referee(ann, minor, far, june_6)
    was_paid = each(false, true)
    if was_paid { expect pay_for(minor) == "80.00" }

    evening = appointed(ann, "umpire", league, far, june_6, "19:00")
    claim_match(ann, evening, june_6)
    expect pay_for(league) == if was_paid { "10.00" } else { "30.00" }
    if not was_paid { expect pay_for(minor) == "60.00" }
    expect cost_of(league) == "30.00 paid, 0.00 due" and cost_of(minor) == "60.00 paid, 0.00 due"
  })
}

test "a competition's list only calls an official overpaid if they are in all" {
  with_ann(ann => {
    _ = referee(ann, minor, far, june_6)
    expect pay_for(minor) == "80.00"
    _ = referee(ann, minor, far, june_6, "13:00")
    lists = [list_for(league), list_for(minor), whole_list()]
    expect lists.map(list => payees(list)) == [[], ["Ann 40.00"], ["Ann 40.00"]]
    for list in lists { expect payees(list, "overpaid") == [] }

    _ = set_fees(minor, referee: 10)
    for list in [list_for(league), list_for(minor), whole_list()] {
      expect payees(list) == [] and payees(list, "overpaid") == ["Ann 20.00"]
    }
  })
}

test "a run for all pays what each competition's list leaves, and a null competition means all" {
  with_ann(ann => {
    _ = (referee(ann, league, far, june_6), referee(ann, minor, far, june_7))
    expect pay("160").status() == 201
    for id in [league, minor] { _ = set_fees(id, referee: 30) }
    _ = set_distance(home, far, km: 56, minutes: 45)
    for list in [list_for(league), list_for(minor)] {
      expect payees(list) == [] and payees(list, "overpaid") == []
    }

    listed = whole_list()
    expect payees(listed) == ["Ann 12.00"]
    run = treasurer().post("/payment-runs", `{"competition_id":null,` + listed.body[1..])
    expect run.status() == 201 and not run.contains("competition_id")
  })
}

// ## Runs that are sent at once

test "two competitions' runs that are sent at once are both paid" {
  set_time_limit(5m)
  with_ann(ann => {
    _ = referee(ann, league, far, june_6)
    _ = referee(ann, minor, near, june_7)
    lists = [list_for(league), list_for(minor)]
    expect simulate(only: [], () => tasks.map_index(2, i => approve(lists[i]).status()))
      == [201, 201]
    expect paid_and_due(statement_of(ann, "2026-06"), "totals") == "130.00 paid, 0.00 due"
  })
}

test "of several runs at once that would take back the same overpayment, just one is made" {
  set_time_limit(5m)
  with_ann(ann => {
    _ = referee(ann, minor, far, june_6)
    _ = (pay_for(minor), set_fees(minor, referee: 30))
    _ = referee(ann, minor, near, june_7)
    _ = referee(ann, league, far, "2026-06-13")

    lists = [list_for(league), list_for(minor), whole_list()]
    statuses = simulate(only: [], () => tasks.map_index(3, i => approve(lists[i]).status()))
    expect statuses.sorted() == [201, 409, 409]
    for index, left in ["40.00", "80.00", "0.00"] {
      if statuses[index] == 201 { expect total_due() == left }
    }
  })
}
