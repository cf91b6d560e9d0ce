// Reads the facts that the ledger works from. Statements, payments and the treasurer's overviews
// all come through here, so they can't disagree.
import sql { Row }
import time { Date }
import server/db { Tx }
import server/http
import ./access { Distance, FeeScale, Home, MileageRate, Treasurer, Viewer }
import ./api { Period }
import ./rules/appointment { Appointment }
import ./rules/journey { Call, Grounds, Notice, Reason, Route }
import ./rules/ledger { Day }
import ./rules/prices { Dated, Duty, Euro, Prices, Road, RoadKm }
import ./rules/ruling { Ruling, RulingKind }
import ./rules/travel { Allowance, Expenses }

pub fn read_prices(edit tx: Tx, viewer: Viewer) -> Prices {
  var known = Prices {}
  for distance in tx.all<Distance>("select * from {access.distances()}") {
    road = Road { km: distance.km, minutes: distance.minutes }
    known.roads.add(distance.from_id, distance.to_id, Dated { since: distance.since, value: road })
  }

  for rate in tx.all<MileageRate>("select * from {access.mileage_rates()}") {
    known.rates.push(Dated { since: rate.since, value: rate.per_km })
  }

  for scale in tx.all<FeeScale>("select * from {access.fee_scales()}") {
    edit history = known.fees.get_or_insert(scale.competition_id, [])
    history.push(Dated { since: scale.since, value: scale.fees })
  }

  for home in tx.all<Home>("select * from {access.homes(viewer)}") {
    edit history = known.homes.get_or_insert(home.official_id, [])
    history.push(Dated { since: home.since, value: home.place_id })
  }

  known
}

data Facts is Row {
  id: Int,
  fixture_id: Int,
  competition_id: Int,
  duty: Duty,
  venue_id: Int,
  throw_in: Moment,
  day: Date,
  reason: Reason?,
  notice_at: Moment?,
  is_claimed: Bool,
  has_report: Bool,
  paid_fee: Euro,
  paid_travel: Euro,
}

fn Facts.appointment(self) -> Appointment {
  notice = @reason.map(reason => Notice {
    reason,
    notice_at: @notice_at else panic("the table only has a reason with its time"),
  })

  Appointment {
    id: @id,
    competition_id: @competition_id,
    day: @day,
    duty: @duty,
    call: Call { fixture_id: @fixture_id, venue_id: @venue_id, throw_in: @throw_in, notice },
    is_claimed: @is_claimed,
    has_report: @has_report,
    paid_fee: @paid_fee,
    paid_travel: @paid_travel,
  }
}

data StoredRuling is Row {
  day: Date,
  kind: RulingKind,
  km: RoadKm?,
  expenses: Expenses?,
  home_id: Int?,
  ground_ids: List<Int>,
}

fn StoredRuling.ruling(self) -> Ruling {
  match @kind {
    :query => :query
    :allow =>
      :allow(@allowance() else panic("the table only has an allowance with its km and route"))
    :uphold => :uphold
  }
}

fn StoredRuling.allowance(self) -> Allowance? {
  route = Route { home_id: try @home_id, ground_ids: try Grounds.of(@ground_ids) }
  Allowance { route, km: try @km, expenses: @expenses else 0 }
}

fn latest_rulings(
  edit tx: Tx,
  viewer: Viewer,
  official_id: Int,
  period: Period,
) -> Map<Date, Ruling> {
  latest = tx.all<StoredRuling>("""
    select distinct on (day) day, kind, km, expenses, home_id, ground_ids
    from {access.rulings(viewer)}
    where official_id = {official_id} and day between {period.from} and {period.to}
    order by day, id desc
    """)

  Map.of(latest, one => (one.day, one.ruling()))
}

// An appointment only counts once the time of its throw-in has come.
pub fn days_of(
  edit tx: Tx,
  viewer: Viewer,
  known: Prices,
  official_id: Int,
  period: Period,
) -> List<Day> {
  facts = tx.all<Facts>("""
    select appointment.*, fixture.competition_id,
      coalesce(paid.fee, 0) as paid_fee, coalesce(paid.travel, 0) as paid_travel,
      exists (
        select 1 from {access.claim_lines(viewer)}
        where claim_line.official_id = {official_id} and claim_line.status = 'matched'
          and claim_line.day = appointment.day and claim_line.fixture_id = appointment.fixture_id
      ) as is_claimed,
      exists (
        select 1 from {access.reports(viewer)}
        where report.fixture_id = appointment.fixture_id and report.referee_id = {official_id}
      ) as has_report
    from {access.appointments(viewer)}
    join {access.fixtures()} on fixture.id = appointment.fixture_id
    left join (
      select appointment_id, sum(fee) as fee, sum(travel) as travel
      from {access.payment_lines(viewer)} where payment_line.official_id = {official_id}
      group by appointment_id
    ) paid on paid.appointment_id = appointment.id
    where appointment.official_id = {official_id} and appointment.throw_in <= now()
      and appointment.day between {period.from} and {period.to}
    """)

  rulings = latest_rulings(edit tx, viewer, official_id, period)
  ledger.settle(official_id, facts.map(one => one.appointment()), known, rulings)
}

// The limits for a route that calls `each_official`, which may go through many seasons.
pub const room_for_everyone = http.Options { time_limit: 2m, cpu: 5s }

pub data Person is Row { id: Int, name: Text }

pub fn each_official(edit tx: Tx, by: Treasurer, period: Period, visit: fn(Person, [Day])) {
  known = read_prices(edit tx, by.viewer)
  for person in tx.all<Person>("select id, name from {access.accounts(by.viewer)} order by id") {
    visit(person, days_of(edit tx, by.viewer, known, person.id, period))
  }
}
