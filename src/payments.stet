// The treasurer's payment list, and the runs that record it as paid.
import error
import json { Json }
import sql { Row }
import server/db { Page, Tx }
import server/http { Created }
import server/row
import server/verbs { Verbs }
import ./access { Competition, Treasurer, Viewer }
import ./api { Paging, Period }
import ./books
import ./rules/payout { Line }
import ./rules/prices { Euro }

pub fn add_routes(edit router: access.Router) {
  router.read("GET /payment-runs", list_runs)
  router.query("GET /payment-runs/:id", show_run)
  router.read("GET /payments", list_payments)
  router.with(books.room_for_everyone, group => {
    group.query("GET /payment-list", show_list)
    group.change("POST /payment-runs", record_run)
  })
}

data Payee is Row { official_id: Int, name: Text, amount: Euro }

// A list or a run with no competition is for them all.
data PaymentList is Json {
  competition_id: Int?,
  after_run: Int,
  total: Euro,
  payments: List<Payee>,
  overpaid: List<Payee>,
}

// The latest run that could have paid for any of the same matches, or 0 if there's none.
fn latest_run(edit tx: Tx, by: Treasurer, competition_id: Int?) -> Int {
  var runs = access.payment_runs(by).read_only()
  if competition_id is some(id) {
    runs = runs.where("competition_id is null or competition_id = {id}")
  }

  row.required(tx.one<Int>("select coalesce(max(id), 0) from {runs}"))
}

// Returns the list, and its lines, each with its official's id.
fn draw_up(edit tx: Tx, by: Treasurer, competition_id: Int?) -> (PaymentList, List<(Int, Line)>) {
  after_run = latest_run(edit tx, by, competition_id)
  var list = PaymentList { competition_id, after_run, total: 0, payments: [], overpaid: [] }
  var lines = List<(Int, Line)>()
  books.each_official(edit tx, by, Period {}, (official, days) => {
    (official_id, name) = (official.id, official.name[..])
    match payout.of_entries(days.flat_map(day => day.entries), competition_id) {
      :pay(payment) => {
        list.total += payment.amount
        list.payments.push(Payee { official_id, name, amount: payment.amount })
        for line in payment.lines { lines.push((official_id, line)) }
      }
      :overpaid(amount) => list.overpaid.push(Payee { official_id, name, amount })
      :nothing => {}
    }
  })

  (list, lines)
}

fn is_unknown(edit tx: Tx, competition_id: Int?) -> Bool {
  competition_id is some(id) and tx.find<Competition>(access.competitions(), id) is none
}

// An empty value is refused, so that it isn't taken to mean every competition.
data Filter { competition_id: Int? = none }
Filter is http.Query { null_is_none = false }

fn show_list(by: Treasurer, edit tx: Tx, filter: Filter) -> PaymentList {
  if is_unknown(edit tx, filter.competition_id) { fail error.not_found() }
  draw_up(edit tx, by, filter.competition_id).0
}

data Run is Json, Row { id: Int, made_at: Moment, made_by: Int, competition_id: Int?, total: Euro }
data Payment is Json, Row { run_id: Int, official_id: Int, amount: Euro }
data PaidLine is Row { run_id: Int, official_id: Int, line: Line }

// The treasurer sends back the list that they saw, so that nobody is recorded as paid any other
// amount. Changes since then may have cancelled out in its total. Its own run changes `after_run`,
// so it can't be paid again, even if the same amounts come due.
fn record_run(by: Treasurer, edit tx: Tx, approved: PaymentList) -> Created<Run> {
  if is_unknown(edit tx, approved.competition_id) {
    fail error.conflict("There's no such competition.", code: "unknown_competition")
  }

  (list, lines) = draw_up(edit tx, by, approved.competition_id)
  if list.payments.is_empty() { fail error.conflict("Nothing is due.", code: "nothing_due") }
  if list.after_run != approved.after_run
      or list.payments != approved.payments
      or list.total != approved.total {
    fail error.conflict("That isn't the payment list now.", code: "list_changed")
  }

  run = row.required(tx.execute_one<Run>("""
    insert into {access.payment_runs(by)} (made_by, competition_id, total)
    values ({by.id}, {list.competition_id}, {list.total}) returning *
    """))

  payments = list.payments.map(payee => Payment {
    run_id: run.id,
    official_id: payee.official_id,
    amount: payee.amount,
  })

  paid_lines = lines.map(((official_id, line)) => PaidLine { run_id: run.id, official_id, line })
  _ = tx.insert_all(access.payments_to_add(by), payments)
  _ = tx.insert_all(access.payment_lines_to_add(by), paid_lines)
  Created(run)
}

fn list_runs(by: Treasurer, paging: Paging) -> Page<Run> {
  db.page<Run>(access.payment_runs(by), "id", paging.page())
}

data RunDetail is Json { run: Run, payments: List<Payee> }

fn show_run(by: Treasurer, edit tx: Tx, id: Int) -> RunDetail {
  run = error.found(tx.find<Run>(access.payment_runs(by), id))
  payments = tx.all<Payee>("""
    select official_id, name, amount
    from {access.payments(by.viewer)} join {access.accounts(by.viewer)} on account.id = official_id
    where run_id = {id} order by official_id
    """)
  RunDetail { run, payments }
}

fn list_payments(viewer: Viewer, paging: Paging) -> Page<Payment> {
  db.page<Payment>(access.payments(viewer), "run_id, official_id", paging.page())
}
