// The treasurer's rulings on a day's travel. One is never changed, but a later one takes its place.
import error
import time { Date }
import server/db { Tx }
import server/http { Created, Later }
import server/row
import server/verbs { Verbs }
import ./access { Treasurer }
import ./accounts
import ./api { Added, Period }
import ./books
import ./rules/journey { Route }
import ./rules/ledger { Day }
import ./rules/ruling { RulingTerms }

pub fn add_routes(edit router: access.Router) {
  router.change("POST /accounts/:id/days/:day/rulings", add_ruling)
}

fn add_ruling(
  by: Treasurer,
  edit tx: Tx,
  id: Int,
  day: Date,
  body: Later<RulingTerms>,
) -> Created<Added> {
  if id == by.id {
    fail error.forbidden("Nobody rules on their own day.", code: "own_day")
  }

  accounts.check_exists(edit tx, by.viewer, id)
  terms = body.read()

  known = books.read_prices(edit tx, by.viewer)
  [settled] = books.days_of(edit tx, by.viewer, known, id, Period { from: day, to: day })
    else fail error.conflict("The official has had no throw-in that day.", code: "no_throw_in")
  route: Route? = if terms.kind == :allow { route_to_allow(settled) } else { none }
  ground_ids: List<Int> = route?.ground_ids else []

  Created(row.required(tx.execute_one<Added>("""
    insert into {access.rulings_to_add(by)}
      (official_id, day, made_by, kind, note, km, expenses, home_id, ground_ids)
    values (
      {id}, {day}, {by.id}, {terms.kind}, {terms.note}, {terms.km}, {terms.expenses},
      {route?.home_id}, {ground_ids}::bigint[])
    returning id
    """)))
}

fn route_to_allow(day: Day) -> Route {
  if day.travel is :missing(_) {
    fail error.conflict("The table can't price that journey.", code: "not_priced")
  }

  day.route() else fail error.conflict("No match is travelled to that day.", code: "not_travelled")
}
