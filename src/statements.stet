// An official's month: each day's journey, what they claimed for it, and what it earned and why.
import format
import json { Json }
import sql { Row }
import time { Date, YearMonth }
import server/db { Tx }
import server/verbs { Verbs }
import ./access { Viewer }
import ./accounts
import ./api { Period }
import ./books
import ./claims { Claimed }
import ./rules/balance { Balance }
import ./rules/entry { Entry, Hold }
import ./rules/journey { Leg, Notice }
import ./rules/ledger { Day }
import ./rules/prices { Duty, Euro, Km, PerKm }
import ./rules/ruling { RulingTerms, State }
import ./rules/totals { Totals }
import ./rules/travel { Missing }

pub fn add_routes(edit router: access.Router) {
  router.query("GET /accounts/:id/statements/:month", show_statement)
}

data EntryView {
  id: Int,
  fixture_id: Int,
  competition_id: Int,
  duty: Duty,
  venue_id: Int,
  throw_in: Moment,
  notice: Notice?,
  leg: Leg? = none,
  fee: Balance,
  travel: Balance,
  waiting_for: List<Hold>,
}

fn view_entry(entry: Entry) -> EntryView {
  appointment = entry.appointment
  EntryView {
    id: appointment.id,
    fixture_id: appointment.call.fixture_id,
    competition_id: appointment.competition_id,
    duty: appointment.duty,
    venue_id: appointment.call.venue_id,
    throw_in: appointment.call.throw_in,
    notice: appointment.call.notice,
    fee: entry.fee,
    travel: entry.travel,
    waiting_for: entry.waiting_for(),
  }
}

data JourneyView { home_id: Int, km: Km, km_home: Km, per_km: PerKm, cost: Euro }

data RuledOn is Row { day: Date, terms: RulingTerms, made_by: Int, made_at: Moment }

// It has no id, since that would tell an official how many rulings the others had.
data RulingView { terms: format.Flat<RulingTerms>, made_by: Int, made_at: Moment }

fn view_ruling(ruling: RuledOn) -> RulingView {
  RulingView { terms: format.Flat(ruling.terms), made_by: ruling.made_by, made_at: ruling.made_at }
}

data DayView {
  day: Date,
  claimed: Claimed?,
  journey: JourneyView? = none,
  missing: Missing? = none,
  state: State?,
  rulings: List<RulingView>?,
  appointments: List<EntryView>,
}

fn view_day(day: Day, claimed: Claimed?, rulings: Map<Date, List<RuledOn>>) -> DayView {
  var view = DayView {
    day: day.date,
    claimed,
    state: day.state,
    rulings: rulings.get(day.date).map(of_day => of_day.map(view_ruling)),
    appointments: day.entries.map(view_entry),
  }

  match day.travel {
    :missing(missing) => view.missing = missing
    :priced(trip) => {
      for at, leg in trip.journey.legs { view.appointments[at].leg = leg }
      view.journey = JourneyView {
        home_id: trip.home_id,
        km: trip.journey.km(),
        km_home: trip.journey.km_home,
        per_km: trip.rate,
        cost: trip.cost,
      }
    }
  }

  view
}

data Statement is Json { official_id: Int, month: YearMonth, totals: Totals, days: List<DayView> }

fn show_statement(viewer: Viewer, edit tx: Tx, id: Int, month: YearMonth) -> Statement {
  accounts.check_exists(edit tx, viewer, id)
  period = Period { from: month.first_day(), to: month.last_day() }
  known = books.read_prices(edit tx, viewer)
  days = books.days_of(edit tx, viewer, known, id, period)
  claimed = claims.sum_by_day(edit tx, viewer, period, official_id: id)
  rulings = tx.all<RuledOn>("""
    select * from {access.rulings(viewer)}
    where official_id = {id} and day between {period.from} and {period.to} order by id
    """)
    .group_by(ruling => ruling.day)

  var totals = Totals()
  for day in days {
    for entry in day.entries { totals.add(entry) }
  }

  views = days.map(day => view_day(day, claimed.get((id, day.date)), rulings))
  Statement { official_id: id, month, totals, days: views }
}
