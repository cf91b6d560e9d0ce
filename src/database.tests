// These write straight to the database, as a faulty route or a person at psql might.
import keys
import sql
import server/scenarios { wait }
import server/test_db
import ./scene {
  Person, a_query, add_fixture, add_official, appoint, at, call_off, far, file_report, league,
  line_for, minor, move_fixture, near, pay, send_claim, send_ruling, with_county,
}

with scenarios
with Keys, keys.KeyChecks = scene.fake_keys()

// Sends the statements as one transaction, and returns why it was refused.
fn refusal(statements: [sql.Statement]) -> Text {
  with db.Pool = db.new_pool(), db.Db = test_db.of_scene() {
    db.transaction(tx => for statement in statements { tx.execute(statement) }) catch e {
      return "{e}"
    }
  }

  "accepted"
}

fn broke(rule: Str) -> Text { "it broke the rule {rule}" }

// Run 1 has paid Ann, who is official 2, her travel of 33.44 for appointment 1. Bo is official 3.
// She has claimed appointment 2 since then, and he has claimed appointment 3.
fn with_a_run(scene: fn(Person)) {
  with_county(() => {
    (ann, bo, first) = (add_official("ann"), add_official("bo"), add_fixture(far, at("15:00")))
    _ = (appoint(ann, first), send_claim(ann, [line_for(first)]))
    expect pay("33.44").status() == 201

    second = add_fixture(near, at("19:00"))
    for official in [ann, bo] {
      _ = (appoint(official, second, "umpire"), send_claim(official, [line_for(second)]))
    }

    wait(1s)
    scene(ann)
  })
}

test "a payment that's been made can't be changed or deleted" {
  with_a_run(_ => {
    expect refusal(["update payment set amount = 1"]) == broke("payment_adds_up")
    expect refusal(["update payment set amount = amount"]) == broke("payment_is_final")
    expect refusal(["update payment_line set fee = travel, travel = fee"])
      == broke("payment_line_is_final")
    expect refusal(["update payment_run set made_by = 2"]) == broke("run_is_final")
    expect refusal(["delete from payment_line", "delete from payment", "delete from payment_run"])
      == broke("payment_line_is_kept")
  })
}

test "nothing can be added to an old run, even if the sums are made to suit" {
  with_a_run(_ => {
    expect refusal(["insert into payment_line values (1, 2, 2, 5, -5)"])
      == broke("payment_line_comes_with_its_run")
    expect refusal([
      "insert into payment_line values (1, 2, 2, 10, 0)",
      "update payment set amount = 43.44",
      "update payment_run set total = 43.44",
    ]) == broke("run_is_final")
    expect refusal([
      "insert into payment values (1, 3, 10)",
      "insert into payment_line values (1, 3, 3, 10, 0)",
    ]) == broke("run_adds_up")
  })
}

// Records a second run, which pays one official for one appointment.
fn second_run(
  total: Int,
  official_id: Int,
  appointment_id: Int,
  fee: Int,
  travel: Int,
  competition_id: Int? = none,
) -> Text {
  refusal([
    "insert into payment_run values (2, now(), 1, {total}, {competition_id})",
    "insert into payment values (2, {official_id}, {fee + travel})",
    "insert into payment_line values (2, {official_id}, {appointment_id}, {fee}, {travel})",
  ])
}

test "a run's total equals its payments" {
  with_a_run(_ => {
    expect refusal(["insert into payment_run (made_by, total) values (1, 0)"])
      == broke("run_adds_up")
    expect second_run(each(9, 11), 3, 3, fee: 10, travel: 0) == broke("run_adds_up")
    expect second_run(10, 3, 3, fee: 10, travel: 0) == "accepted"
  })
}

test "nothing is paid for an appointment that's someone else's, or that isn't claimed" {
  with_a_run(ann => {
    expect second_run(10, 2, 3, fee: 10, travel: 0)
      == "a link to another record doesn't allow this change"

    // Her claims for the same fixture on another day, and for others that day, don't count.
    (fixture, sunday) = (add_fixture(far, at("12:00", "2027-02-07")), "2027-02-07")
    _ = (appoint(ann, fixture, "umpire"), send_claim(ann, [line_for(fixture, sunday)]))
    _ = (send_claim(ann, [line_for(fixture)]), move_fixture(fixture, far, at("12:00"), at("09:00")))
    (fee, travel) = each((10, 0), (0, 10))
    expect second_run(10, 2, 5, fee, travel) == broke("pay_needs_a_claim")

    _ = send_claim(ann, [line_for(fixture)])
    expect second_run(10, 2, 5, fee, travel) == "accepted"
  })
}

test "no fee is paid before the referee's report, or for a match that's off" {
  with_a_run(ann => {
    expect second_run(40, 2, 1, fee: 40, travel: 0) == broke("fee_needs_a_played_match")
    expect call_off(2, "cancel", at("18:50")).status() == 204
    expect second_run(10, 3, 3, fee: 10, travel: 0) == broke("fee_needs_a_played_match")

    _ = file_report(ann, 1)
    expect second_run(40, 2, 1, fee: 40, travel: 0) == "accepted"
  })
}

test "a claim's line can't be changed or deleted" {
  with_a_run(_ => {
    expect refusal(["update claim_line set km = 1"]) == broke("claim_line_is_final")
    expect refusal(["delete from claim_line"]) == broke("claim_line_is_kept")
  })
}

test "a fixture can't be moved or called off without notice to its officials" {
  with_a_run(_ => {
    rule = broke("appointment_follows_its_fixture")
    expect refusal(["update fixture set status = 'postponed'"]) == rule
    expect refusal(["update fixture set venue_id = 1"]) == rule
    expect refusal(["update fixture set throw_in = throw_in + interval '1 hour'"]) == rule
    expect refusal(["update fixture set day = day + 1"]) == rule
  })
}

test "a ruling can't be changed or deleted" {
  with_a_run(ann => {
    expect send_ruling(ann, a_query).status() == 201
    expect refusal(["update ruling set kind = 'uphold'"]) == broke("ruling_is_final")
    expect refusal(["delete from ruling"]) == broke("ruling_is_kept")
  })
}

test "nobody rules on their own day" {
  with_a_run(_ => {
    for (made_by, is_accepted) in [(2, false), (1, true)] {
      answer = refusal([
        """
          insert into ruling (official_id, day, made_by, kind, note, ground_ids)
          values (2, '2027-02-06', {made_by}, 'uphold', 'Fine', array[]::bigint[])
          """,
      ])
      expect (answer == "accepted") == is_accepted
    }
  })
}

test "no travel is paid while a query is its day's latest ruling, but a fee is" {
  with_a_run(ann => {
    for kind in ["uphold", "query"] { _ = send_ruling(ann, "'kind':'{kind}','note':'x'") }
    expect second_run(10, 2, 2, fee: 0, travel: 10) == broke("travel_waits_for_a_query")
    expect second_run(10, 2, 2, fee: 10, travel: 0) == "accepted"
  })
}

test "a competition's run adds no fee or travel to another's match, whatever it takes back" {
  with_a_run(_ => {
    (fee, travel) = each((10, 0), (0, 10), (15, -5), (-5, 15))
    expect second_run(10, 3, 3, fee, travel, minor) == broke("run_keeps_to_its_competition")
    expect second_run(10, 3, 3, fee, travel, league) == "accepted"
  })
}
