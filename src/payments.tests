// Payment lists and runs. competition_runs.tests has what's particular to paying one competition.
import keys
import tasks
import server/scenarios { Reply }
import ./example_county { appointed, claim_match, irish, june_6, june_7, referee, with_ann }
import ./scene {
  Person, a_query, add_fixture, add_official, appoint, approve, at, call_off, conflict,
  delete_report, far, file_report, league, line_for, list_for, minor, near, paid_and_due, pay,
  payees, saturday, send_claim, send_ruling, set_fees, set_notice, set_rate, statement_of,
  total_due, treasurer, whole_list, with_county,
}

with scenarios
with Keys, keys.KeyChecks = scene.fake_keys()

// A referee's trip to the far ground earns 33.44, and 40.00 more with its report.
fn claimed_match(referee: Person, day: Str = saturday) -> Int {
  fixture = add_fixture(far, at("15:00", day))
  _ = (appoint(referee, fixture), send_claim(referee, [line_for(fixture, day)]))
  fixture
}

// ## What a run pays

test "travel is paid on the claim, the fee on the report, and neither twice" {
  with_county(() => {
    ann = add_official("ann")
    fixture = claimed_match(ann)
    listed = whole_list().json_at("payments")
    expect listed == `[{"official_id":2,"name":"ann","amount":33.44}]`
    expect treasurer().get("/payment-runs/{pay("33.44").int_at("id")}").json_at("payments")
      == listed
    expect conflict(pay("33.44")) == "nothing_due"

    _ = (file_report(ann, fixture), send_claim(ann, [line_for(fixture)]))
    expect conflict(pay("33.44")) == "list_changed"
    expect pay("40").status() == 201 and total_due() == "0.00"
    expect statement_of(ann).json_at("totals.paid") == "73.44"
    expect ann.client.get("/payments").int_at("items.size") == 2
  })
}

test "an overpayment comes off that official's next payment, and nobody else's" {
  with_county(() => {
    (ann, bo) = (add_official("ann"), add_official("bo"))
    fixture = claimed_match(ann)
    _ = (pay("33.44"), call_off(fixture, "postpone", at("09:00")), claimed_match(bo))
    expect whole_list().json_at("overpaid.0.amount") == "33.44"
    expect pay("33.44").status() == 201

    _ = file_report(ann, claimed_match(ann, "2027-02-13"))
    expect pay("40").status() == 201
    expect whole_list().body == `{"after_run":3,"total":0.00,"payments":[],"overpaid":[]}`
    expect ann.client.get("/payments").json_at("items.0.amount") == "33.44"
  })
}

test "there's no run to make while everyone is overpaid" {
  with_county(() => {
    fixture = claimed_match(add_official("ann"))
    _ = (pay("33.44"), call_off(fixture, "postpone", at("09:00")))
    listed = whole_list()
    expect listed.json_at("payments") == "[]" and listed.json_at("overpaid.0.amount") == "33.44"

    expect conflict(pay("0")) == "nothing_due"
    expect treasurer().get("/payment-runs").int_at("items.size") == 1
  })
}

test "a paid linesman who takes over as referee gets the rest of that fee once she reports" {
  with_ann(ann => {
    fixture = appointed(ann, "linesman", league, far, june_6)
    claim_match(ann, fixture, june_6)
    expect pay("60").status() == 201

    expect set_notice(1, "stood_down", irish("14:50")).status() == 204
    expect appoint(ann, fixture, "referee").status() == 201
    expect payees(whole_list()) == [] and payees(whole_list(), "overpaid") == ["Ann 20.00"]
    again = send_claim(ann, [line_for(fixture, june_6)], "2026-06")
    expect again.text_at("lines.0.status") == "already_claimed"

    expect file_report(ann, fixture).status() == 204
    expect payees(whole_list()) == ["Ann 20.00"] and approve(whole_list()).status() == 201
  })
}

// ## Changes after a list is fetched

test "a run is refused if its money would now go to other officials, though its total is the same" {
  with_county(() => {
    (ann, bo) = (add_official("ann"), add_official("bo"))
    (hers, his) = (claimed_match(ann), claimed_match(bo))
    _ = file_report(ann, hers)

    listed = whole_list()
    _ = (delete_report(hers), file_report(bo, his))
    expect total_due() == listed.json_at("total")
    expect approve(listed).status() == 409
  })
}

test "a run isn't stopped by a change to who is overpaid" {
  with_ann(ann => {
    _ = referee(add_official("Bo"), minor, far, june_6)
    expect pay("80").status() == 201
    _ = referee(ann, league, near, june_7)
    listed = whole_list()
    expect payees(listed) == ["Ann 50.00"] and payees(listed, "overpaid") == []

    _ = set_fees(minor, referee: 30)
    expect approve(listed).status() == 201
    expect payees(whole_list()) == [] and payees(whole_list(), "overpaid") == ["Bo 10.00"]
  })
}

type Event = nothing | gains_a_fee | loses_a_fee | gains_a_trip | loses_a_trip

// A referee with two claimed matches, of which one is reported.
data Referee { person: Person, reported: Int, unreported: Int }

fn Referee.new(name: Str) -> Referee {
  person = add_official(name)
  (reported, unreported) = (claimed_match(person), claimed_match(person, "2027-02-13"))
  _ = file_report(person, reported)
  Referee { person, reported, unreported }
}

fn Referee.undergo(self, event: Event) {
  match event {
    :nothing => {}
    :gains_a_fee => _ = file_report(@person, @unreported)
    :loses_a_fee => _ = delete_report(@reported)
    :gains_a_trip => _ = claimed_match(@person, "2027-02-20")
    :loses_a_trip => _ = call_off(@unreported, "cancel", at("09:00"))
  }
}

test "whatever happens after a list is drawn up, its run pays just what it showed or is refused" {
  set_time_limit(5m)
  with_county(() => {
    referees = [Referee("ann"), Referee("bo")]
    listed = whole_list()
    for referee in referees { referee.undergo(each(Event.all)) }

    shown = listed.json_at("payments")
    is_current = whole_list().json_at("payments") == shown
    reply = approve(listed)
    if is_current {
      expect treasurer().get("/payment-runs/{reply.int_at("id")}").json_at("payments") == shown
    } else {
      expect conflict(reply) == "list_changed"
      expect treasurer().get("/payments").int_at("items.size") == 0
    }
  })
}

// ## Lists that are sent again

test "two runs at once pay once" {
  with_county(() => {
    ann = add_official("ann")
    _ = claimed_match(ann)
    listed = whole_list()
    expect tasks.map_index(2, _ => approve(listed).status()).sorted() == [201, 409]
    expect statement_of(ann).json_at("totals.paid") == "33.44"
  })
}

test "a run that's retried after any fault pays once" {
  set_time_limit(5m)
  with_county(() => {
    ann = add_official("ann")
    _ = claimed_match(ann)
    listed = whole_list()
    keyed = treasurer().with_header("idempotency-key", "february")
    _ = simulate(() => keyed.post("/payment-runs", listed.body))
    expect keyed.post("/payment-runs", listed.body).status() == 201
    expect statement_of(ann).json_at("totals.paid") == "33.44"
  })
}

test "a paid list is refused, though the same amounts have come due again" {
  with_ann(ann => {
    _ = (referee(ann, league, far, june_6), referee(ann, minor, near, june_7))
    lists = [list_for(league), whole_list(), list_for(minor)]
    expect lists.map(list => list.json_at("total")) == ["80.00", "130.00", "50.00"]
    first_run = approve(lists[0]).int_at("id")

    _ = referee(ann, league, far, "2026-06-08")
    for stale in lists[..2] { expect conflict(approve(stale)) == "list_changed" }
    expect approve(lists[2]).status() == 201
    for list in lists { expect list.int_at("after_run") == 0 }

    fresh = list_for(league)
    expect fresh.json_at("total") == "80.00" and fresh.int_at("after_run") == first_run
    for (member, status) in [("", 400), (`"after_run":null,`, 400), (`"after_run":2,`, 409)] {
      altered = fresh.body.replace("\"after_run\":{first_run},", member)
      expect treasurer().post("/payment-runs", altered).status() == status
    }

    expect approve(fresh).status() == 201
    expect paid_and_due(statement_of(ann, "2026-06"), "totals") == "210.00 paid, 0.00 due"
    expect ann.client.get("/payments").int_at("items.size") == 3
  })
}

type Scope = for_league | for_minor | for_all
type Scopes = List<Scope> where 1 <= it.size <= 4

fn Scope.list(self) -> Reply {
  match self {
    :for_league => list_for(league)
    :for_minor => list_for(minor)
    :for_all => whole_list()
  }
}

fn Scope.overlaps(self, other: Scope) -> Bool {
  self == other or self == :for_all or other == :for_all
}

// Each competition in the scope comes to owe the official 20.00 more, on a day of its own.
fn Scope.earn(self, official: Person, round: Int) {
  for (scope, id) in [(Scope.for_league, league), (:for_minor, minor)] {
    day = "2026-06-{10 * id + round}"
    if @overlaps(scope) {
      claim_match(official, appointed(official, "umpire", id, near, day), day)
    }
  }
}

test "whichever runs are made, and though their amounts come due again, no list is paid twice" (
  scopes: Scopes,
) {
  set_time_limit(5m)
  with_ann(ann => {
    Scope.for_all.earn(ann, 0)
    var paid = List<Reply>()
    for round, scope in scopes {
      list = scope.list()
      keyed = treasurer().with_header("idempotency-key", "round-{round}")
      run = keyed.post("/payment-runs", list.body)
      expect run.status() == 201

      scope.earn(ann, round + 1)
      expect keyed.post("/payment-runs", list.body).body == run.body
      paid.push(list)
      for again in paid { expect approve(again).status() == 409 }
    }

    expect ann.client.get("/payments").int_at("items.size") == scopes.size
  })
}

test "a list with the right amounts is stopped by just the runs that overlap it" {
  with_ann(ann => {
    (listed, paid) = (each(Scope.all), each(Scope.all))
    Scope.for_all.earn(ann, 0)
    list = listed.list()
    run_id = approve(paid.list()).int_at("id")
    paid.earn(ann, 1)

    (after_run, status) = if listed.overlaps(paid) { (run_id, 409) } else { (0, 201) }
    fresh = listed.list()
    expect approve(list).status() == status and fresh.int_at("after_run") == after_run
  })
}

// ## Runs that race another change

type Change = new_claim | delete_report | new_rate

test "a run that races a claim, a report or a correction pays the total that was approved" {
  with_county(() => {
    ann = add_official("ann")
    (paid_for, later) = (claimed_match(ann), add_fixture(far, at("15:00", "2027-02-13")))
    _ = (file_report(ann, paid_for), appoint(ann, later))

    // Each is a change, and what Ann should have had once it's been made and settled.
    (change, deserved) = each((Change.new_claim, 10688), (:delete_report, 3344), (:new_rate, 8000))
    listed = whole_list()
    statuses = simulate(only: [], () => tasks.map_index(2, i => {
      if i == 0 { return approve(listed).status() }
      match change {
        :new_claim => send_claim(ann, [line_for(later, "2027-02-13")]).status()
        :delete_report => delete_report(paid_for).status()
        :new_rate => set_rate("0.5").status()
      }
    }))

    expect statuses[0] is 201 | 409 and statuses[1] == if change == :new_claim { 201 } else { 204 }
    paid = if statuses[0] == 201 { 7344 } else { 0 }
    statement = statement_of(ann)
    expect statement.json_at("totals.paid") == "{Euro.units(paid)}"
    expect statement.json_at("totals.due") == "{Euro.units(deserved - paid)}"
  })
}

test "once a query has been answered, no run that it raced pays the day's travel" {
  set_time_limit(5m)
  with_county(() => {
    ann = add_official("ann")
    _ = file_report(ann, claimed_match(ann))
    listed = whole_list()

    // Each task gives what it found to be paid: the run by its answer, and the query just after it.
    paid = simulate(only: [], () => tasks.map_index(2, i => {
      if i == 0 {
        run = approve(listed)
        return if run.status() == 409 { "0.00" } else { run.json_at("total") }
      }

      expect send_ruling(ann, a_query).status() == 201
      statement_of(ann).json_at("totals.paid")
    }))

    expect paid[0] == paid[1] and total_due() == if paid[0] == "73.44" { "0.00" } else { "40.00" }
  })
}
