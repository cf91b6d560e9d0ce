import keys
import tasks
import server/scenarios { Reply }
import ./example_county { appointed, claim_match, irish, june_6, june_7, referee, with_ann }
import ./scene {
  Person, a_query, add_fixture, add_official, add_person, admin_id, appoint, at, call_off, conflict,
  far, home, island, league, minor, near, object, pay, payees, send_ruling, set_distance, set_home,
  set_notice, set_rate, statement_of, total_due, treasurer, whole_list,
}

with scenarios
with Keys, keys.KeyChecks = scene.fake_keys()

const an_allowance: Str = "'kind':'allow','note':'Agreed','km':90"

fn send(official: Person, terms: Str) -> Reply { send_ruling(official, terms, june_6) }
fn query(official: Person) { expect send(official, a_query).status() == 201 }

fn uphold(official: Person) {
  expect send(official, "'kind':'uphold','note':'No'").status() == 201
}

fn allow(official: Person, figures: Str) {
  expect send(official, "'kind':'allow','note':'Agreed',{figures}").status() == 201
}

// Part of the day on the official's own statement, as JSON.
fn shown(official: Person, path: Str) -> Text {
  statement_of(official, "2026-06").json_at("days.0.{path}")
}

fn state(official: Person) -> Text { statement_of(official, "2026-06").text_at("days.0.state") }

// Each listed day's state, the km that were claimed, and the table's.
fn differences(tolerance: Str = "0") -> List<Text> {
  reply = treasurer().get("/differences?tolerance={tolerance}")
  List.filled_by(reply.int_at("days.size"), index => {
    figures = ["claimed_km", "table_km"].map(name => reply.json_at("days.{index}.{name}"))
    "{reply.text_at("days.{index}.state")} {figures.join(" ")}"
  })
}

// ## What rulings pay

test "a referee who went home between matches is allowed both trips and her tolls" {
  with_ann(ann => {
    _ = referee(ann, minor, far, june_6, "10:30", km: 80)
    _ = referee(ann, league, far, june_6, "19:30", km: 80)
    for tolerance in ["0", "79.9"] { expect differences(tolerance) == ["differs 160.0 80.0"] }
    expect differences("80") == []
    expect pay("120").status() == 201

    allow(ann, "'km':160,'expenses':3.81")
    expect shown(ann, "journey.km") == "80.0" and shown(ann, "journey.cost") == "83.81"
    costs = treasurer().get("/costs")
    expect costs.json_at("competitions.0.totals.travel") == "41.90"
    expect costs.json_at("competitions.1.totals.travel") == "41.91"
    expect total_due() == "43.81" and differences() == []
  })
}

test "an umpire who got a lift is queried, allowed nothing, and then paid by the table" {
  with_ann(ann => {
    claim_match(ann, appointed(ann, "umpire", league, far, june_6), june_6, km: 0)
    query(ann)
    for tolerance in ["0", "2000"] { expect differences(tolerance) == ["queried 0.0 80.0"] }
    expect state(ann) == "queried" and pay("10").status() == 201
    expect shown(ann, "appointments.0.travel.waiting") == "40.00"
    expect treasurer().get("/outstanding").json_at("fixtures.0.appointments.0.waiting_for")
      == `["query"]`

    allow(ann, "'km':0")
    expect shown(ann, "appointments.0.travel")
      == `{"earned":0.00,"paid":0.00,"due":0.00,"waiting":0.00}`
    expect total_due() == "0.00"
      and treasurer().get("/outstanding").json_at("fixtures.0.appointments") == "[]"
    expect state(ann) == "allowed"
    expect shown(ann, "rulings.0.kind") == `"query"` and shown(ann, "rulings.1.kind") == `"allow"`

    uphold(ann)
    expect state(ann) == "upheld" and pay("40").status() == 201
  })
}

test "a query of a paid day holds a rise, and still takes back a fall" {
  with_ann(ann => {
    _ = referee(ann, league, far, june_6)
    expect pay("80").status() == 201
    query(ann)
    expect total_due() == "0.00" and whole_list().json_at("overpaid") == "[]"
    expect shown(ann, "appointments.0.waiting_for") == "[]"

    _ = set_rate("0.60")
    expect shown(ann, "appointments.0.travel.waiting") == "8.00" and total_due() == "0.00"
    expect shown(ann, "appointments.0.waiting_for") == `["query"]`

    _ = set_rate("0.40")
    expect whole_list().json_at("overpaid") == `[{"official_id":2,"name":"Ann","amount":8.00}]`
  })
}

test "an allowance lapses when another ground is added to its day" {
  with_ann(ann => {
    _ = referee(ann, league, far, june_6, km: 80)
    allow(ann, "'km':90")
    expect pay("85").status() == 201

    _ = referee(ann, league, near, june_6, "12:00", km: 80)
    expect differences() == ["lapsed 160.0 100.0"]
    expect state(ann) == "lapsed" and shown(ann, "appointments.0.travel.waiting") == "10.00"
    expect shown(ann, "appointments.1.travel.due") == "-5.00" and total_due() == "35.00"

    allow(ann, "'km':110")
    expect shown(ann, "appointments.0.travel.earned") == "11.00"
    expect shown(ann, "appointments.1.travel.earned") == "44.00" and total_due() == "50.00"
  })
}

test "a match at home lapses a paid allowance, which is an overpayment until it's allowed again" {
  with_ann(ann => {
    _ = referee(ann, league, far, june_6)
    allow(ann, "'km':160,'expenses':20")
    expect pay("140").status() == 201

    _ = referee(ann, league, home, june_6, "19:00")
    statement = add_person("Sean", "secretary").client.get("/accounts/{ann.id}/statements/2026-06")
    expect statement.text_at("days.0.state") == "lapsed"
    expect statement.json_at("days.0.journey.km") == "80.0"
    expect statement.text_at("days.0.rulings.0.note") == "Agreed"
    expect payees(whole_list()) == [] and payees(whole_list(), "overpaid") == ["Ann 20.00"]

    allow(ann, "'km':160,'expenses':20")
    expect payees(whole_list()) == ["Ann 40.00"]
  })
}

test "an allowance for a wasted trip follows its notice and the rate, but not the distance" {
  with_ann(ann => {
    fixture = appointed(ann, "referee", league, far, june_6)
    _ = call_off(fixture, "postpone", told: irish("14:00"))
    claim_match(ann, fixture, june_6, km: 30)
    allow(ann, "'km':30")
    expect total_due() == "15.00" and shown(ann, "appointments.0.fee.earned") == "0.00"
    expect set_distance(home, far, km: 42, minutes: 45).status() == 204
    expect total_due() == "15.00"

    expect set_notice(1, "postponed", irish("13:00")).status() == 204
    expect state(ann) == "lapsed" and shown(ann, "appointments.0.travel.earned") == "0.00"
    expect conflict(send(ann, an_allowance)) == "not_travelled"

    expect set_notice(1, "postponed", irish("14:00")).status() == 204
    expect state(ann) == "allowed" and total_due() == "15.00"
    _ = set_rate("0.60")
    expect total_due() == "18.00"
  })
}

test "an allowance lapses while the official's home is another" {
  with_ann(ann => {
    _ = referee(ann, league, far, june_6)
    allow(ann, "'km':90")
    _ = set_home(ann.id, near)
    expect state(ann) == "lapsed" and total_due() == "40.00"
    _ = set_home(ann.id, home)
    expect state(ann) == "allowed" and total_due() == "85.00"
  })
}

test "expenses for matches at home are shared equally, and each share waits for its claim" {
  with_ann(ann => {
    claim_match(ann, appointed(ann, "umpire", league, home, june_6, "12:00"), june_6, km: 0)
    _ = appointed(ann, "umpire", league, home, june_6, "14:00")
    allow(ann, "'km':0,'expenses':5.01")
    expect shown(ann, "appointments.0.travel.due") == "2.51" and total_due() == "12.51"
    expect shown(ann, "appointments.1.travel.waiting") == "2.50"
    expect shown(ann, "appointments.1.waiting_for") == `["claim"]`
  })
}

test "only the latest ruling counts, and only for its own official and day" {
  with_ann(ann => {
    for official in [ann, add_official("Bo")] { _ = referee(official, league, far, june_6) }
    claim_match(ann, appointed(ann, "umpire", league, far, june_7), june_7)

    allow(ann, "'km':2000,'expenses':500")
    expect total_due() == "1670.00"
    query(ann)
    expect total_due() == "170.00"
    uphold(ann)
    expect total_due() == "210.00"
    allow(ann, "'km':0.1")
    expect total_due() == "170.05"
  })
}

// ## What's shown

test "a statement has a day's rulings as they were sent, oldest first, with who made each and when" {
  with_ann(ann => {
    tom = add_person("Tom", "treasurer")
    _ = referee(ann, league, far, june_6)
    sent = [
      a_query,
      "'kind':'allow','note':'Lift','km':0.0",
      "'kind':'allow','note':' Toll ','km':90.5,'expenses':3.80",
    ]
    for terms in sent {
      expect tom.client.post("/accounts/{ann.id}/days/{june_6}/rulings", object(terms)).status()
        == 201
      scenarios.move_clock(1h)
    }

    for index, terms in sent {
      made_at = shown(ann, "rulings.{index}.made_at")
      expect made_at.contains("2027-03-01T{(9 + index).zero_pad(2)}:00")
      expect shown(ann, "rulings.{index}")
        == object("{terms},'made_by':{tom.id},'made_at':{made_at}")
    }
  })
}

test "rulings that are sent at once are all kept, and the last that's shown is the one that counts" {
  with_ann(ann => {
    _ = referee(ann, league, far, june_6)
    _ = simulate(only: [], () => tasks.map_index(3, i => allow(ann, "'km':0,'expenses':{i}")))
    expect statement_of(ann, "2026-06").int_at("days.0.rulings.size") == 3
    expect shown(ann, "journey.cost") == shown(ann, "rulings.2.expenses")
  })
}

// ## Refusals

test "only a treasurer rules, and never on their own day" {
  with_ann(ann => {
    (sean, tom) = (add_person("Sean", "secretary"), add_person("Tom", "treasurer"))
    for official in [ann, tom] {
      _ = appointed(official, "umpire", league, far, june_6)
      for caller in [ann, sean, official] {
        path = "/accounts/{official.id}/days/{june_6}/rulings"
        expect caller.client.post(path, object(a_query)).status() == 403
      }

      expect not statement_of(official, "2026-06").contains("rulings")
      query(official)
    }

    expect treasurer().post("/accounts/99/days/{june_6}/rulings", object(a_query)).status() == 404
  })
}

test "a ruling is refused for the treasurer's own day, then its account, its body and its day" {
  with_ann(ann => {
    for (id, status) in [(admin_id, 403), (99, 404), (ann.id, 400)] {
      path = "/accounts/{id}/days/{june_6}/rulings"
      expect treasurer().post(path, object("'kind':'query'")).status() == status
    }

    expect conflict(send(ann, a_query)) == "no_throw_in"
  })
}

test "a ruling needs a note, and has figures just if it's an allowance" {
  with_ann(ann => {
    _ = referee(ann, league, far, june_6)
    for note in ["", "  ", `\u00a0\n`, `a\u0000`, "é".repeat(501)] {
      expect send(ann, "'kind':'query','note':'{note}'").status() == 400
    }

    for terms in [
      "'kind':'refuse'",
      "'kind':'allow'",
      "'kind':'allow','expenses':1",
      "'kind':'allow','km':2000.1",
      "'kind':'allow','km':-0.1",
      "'kind':'allow','km':1.25",
      "'kind':'allow','km':1,'expenses':500.01",
      "'kind':'allow','km':1,'expenses':-0.01",
      "'kind':'query','km':80",
      "'kind':'query','expenses':0",
      "'kind':'uphold','km':0",
      "'kind':'uphold','expenses':1",
    ] {
      expect (terms, send(ann, "{terms},'note':'x'").status()) == (terms, 400)
    }

    expect send(ann, "'kind':'query'").status() == 400
    expect not statement_of(ann, "2026-06").contains("rulings")
    expect send(ann, "'kind':'query','note':'{"é".repeat(500)}'").status() == 201
  })
}

test "a ruling needs a throw-in that has come, and an allowance a priced journey to a match" {
  with_ann(ann => {
    fixture = appointed(ann, "umpire", league, island, june_6)
    _ = appoint(ann, add_fixture(far, at("15:00", "2027-03-01")))
    for day in [june_7, "2027-03-01"] {
      expect conflict(send_ruling(ann, a_query, day)) == "no_throw_in"
    }

    expect conflict(send(ann, an_allowance)) == "not_priced"
    expect not statement_of(ann, "2026-06").contains("rulings")
    query(ann)

    _ = call_off(fixture, "cancel", told: irish("01:00"))
    expect conflict(send(ann, an_allowance)) == "not_travelled"
    uphold(ann)
  })
}
