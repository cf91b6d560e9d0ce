// What each appointment has earned, and how much of that is due now. Only payments are stored.
// Everything else is worked out afresh from the facts, so a correction to those becomes a
// difference that the next payment makes good.
import json { Json }
import time { Date }
import ./credit { Part }
import ./journey { Call, Route }
import ./order
import ./prices { Duty, Euro, Prices }
import ./travel { Allowance, Missing, Travel }

pub data Appointment {
  id: Int,
  competition_id: Int,
  day: Date,
  duty: Duty,
  call: Call,
  is_claimed: Bool = false,
  has_report: Bool = false,
  paid_fee: Euro = 0,
  paid_travel: Euro = 0,
}

fn Appointment.awaits_report(self) -> Bool {
  @duty == :referee and @call.notice is none and not @has_report
}

fn Appointment.fee(self, known: Prices) -> Euro? {
  if @call.notice is none { known.fee(@competition_id, @duty, @day) } else { Euro.units(0) }
}

// `earned` is none while a price is missing. `due` is negative if too much has been paid.
// `waiting` is what's been earned, but is held for a claim, a report or a query.
pub data Balance { earned: Euro?, paid: Euro, due: Euro, waiting: Euro = 0 }
pub Balance is Json { writes_null = true }

fn Balance.new(earned: Euro?, paid: Euro, is_held: Bool) -> Balance {
  if is_held {
    return Balance { earned, paid, due: -paid, waiting: earned else 0 }
  }

  // A missing price is no reason to take back what's been paid.
  amount = earned else return Balance { earned, paid, due: 0 }
  Balance { earned, paid, due: amount - paid }
}

// What would have been paid waits. What's been paid beyond the earnings is still taken back.
fn Balance.under_query(self) -> Balance {
  if @due > 0 { Balance { ..self, due: 0, waiting: @waiting + @due } } else { self }
}

fn Balance.cost(self) -> Euro { @paid + @due + @waiting }

// What the official will have had in all, in cents, once what's due is paid.
spec fn Balance.settles_at(self) -> Int { @paid.units + @due.units }

// Whether all that's been earned is paid, due or waiting.
spec fn Balance.adds_up(self) -> Bool {
  match @earned {
    some(amount) => @settles_at() + @waiting.units == amount.units
    none => @waiting == 0
  }
}

// What it costs the board, in cents. Until it's priced, that's only what has been paid and is kept.
spec fn Balance.costs(self) -> Int { @earned?.units else @settles_at() }

spec fn Balance.is_worth_claiming(self) -> Bool { @waiting != 0 or @earned is none }

// The balances have the appointment's part of what its match has been paid, whichever appointments
// the payments named. `is_queried` is true while its day is queried, or its allowance has lapsed.
pub type Entry {
  pub readonly appointment: Appointment,
  pub readonly fee: Balance,
  pub readonly travel: Balance,
  pub readonly is_queried: Bool,
}
  claim @fee.adds_up() and @travel.adds_up()

  // Nothing is paid without a claim.
  claim @appointment.is_claimed or (@fee.settles_at() == 0 and @travel.settles_at() == 0)

  // No fee is paid for an appointment that was called off, or to a referee who hasn't reported.
  claim if @appointment.call.notice is not none { @fee.earned == 0 and @fee.settles_at() == 0 }
  claim if @appointment.duty == :referee and not @appointment.has_report { @fee.settles_at() == 0 }

  // Nothing is added to travel that's queried, and only what's beyond its earnings is taken back.
  claim if @is_queried and @travel.paid >= 0 { @travel.due <= 0 }
  claim if @appointment.is_claimed and @is_queried {
    @travel.settles_at() == min(@travel.paid.units, (@travel.earned else @travel.paid).units)
  }

  // Otherwise the official ends up with just what they earned, whatever they've had already.
  claim if @appointment.is_claimed and not @is_queried {
    @travel.settles_at() == (@travel.earned else @travel.paid).units
  }
  claim if @appointment.is_claimed and (@appointment.duty != :referee or @appointment.has_report) {
    @fee.settles_at() == (@fee.earned else @fee.paid).units
  }

spec fn has_listed_fee(entry: Entry, known: Prices) -> Bool {
  appointment = entry.appointment
  listed = known.fee(appointment.competition_id, appointment.duty, appointment.day)
  if appointment.call.notice is none { entry.fee.earned == listed } else { entry.fee.earned == 0 }
}

fn Entry.new(appointment: Appointment, fee: Part, share: Part, is_queried: Bool) -> Entry {
  proved require appointment.call.notice is none or fee.earned == 0
  claim result.appointment == appointment and result.is_queried == is_queried
  claim result.fee.earned == fee.earned and result.travel.earned == share.earned
  claim result.fee.paid == fee.paid and result.travel.paid == share.paid

  is_unclaimed = not appointment.is_claimed
  unqueried = Balance(share.earned, share.paid, is_unclaimed)
  Entry {
    appointment,
    fee: Balance(fee.earned, fee.paid, is_unclaimed or appointment.awaits_report()),
    travel: if is_queried and appointment.is_claimed { unqueried.under_query() } else { unqueried },
    is_queried,
  }
}

// Once an appointment is credited with what was due, the same facts leave nothing due.
pub proof fn is_paid_once(before: Entry, after: Entry) {
  require after.fee.earned == before.fee.earned and after.travel.earned == before.travel.earned
  require after.appointment.call == before.appointment.call
    and after.appointment.duty == before.appointment.duty
  require after.appointment.is_claimed == before.appointment.is_claimed
    and after.appointment.has_report == before.appointment.has_report
  require after.is_queried == before.is_queried
  require after.fee.paid.units == before.fee.settles_at()
  require after.travel.paid.units == before.travel.settles_at()
  claim after.fee.due == 0 and after.travel.due == 0
}

// What an entry may be waiting for.
pub type Hold = claim_line | report | fee_price | travel_price | query
pub Hold is Json { claim_line as "claim" }

pub fn Entry.waiting_for(self) -> List<Hold> {
  // No money is held back without a reason being given.
  claim if result.is_empty() {
    @fee.earned?.units == some(@fee.settles_at())
      and @travel.earned?.units == some(@travel.settles_at())
  }

  // Nobody is chased for a claim or a report that's in.
  claim if @appointment.is_claimed { not result.has(:claim_line) }
  claim result.has(:report)
    == (@appointment.duty == :referee
      and @appointment.call.notice is none
      and not @appointment.has_report)

  // A claim is asked for just if it could bring money, whatever else the entry is waiting for.
  claim result.has(:claim_line)
    == (not @appointment.is_claimed and (@fee.is_worth_claiming() or @travel.is_worth_claiming()))

  // The treasurer is asked for each price that's missing, and no other.
  claim result.has(:fee_price) == (@fee.earned is none)
  claim result.has(:travel_price) == (@travel.earned is none)

  // A query is named just if the travel has earned more than it's been paid, and comes last.
  claim result.has(:query) == (@is_queried and (@travel.earned else @travel.paid) > @travel.paid)
  claim if result.has(:query) { result.last() is some(:query) }

  Hold.all.filter(hold => @lacks(hold))
}

fn Entry.lacks(self, hold: Hold) -> Bool {
  match hold {
    // An amount that can't be priced yet may well be worth claiming.
    :claim_line => not @appointment.is_claimed and not (@fee.earned == 0 and @travel.earned == 0)
    :report => @appointment.awaits_report()
    :fee_price => @fee.earned is none
    :travel_price => @travel.earned is none
    :query => @is_queried and @travel.earned is some(amount) and amount > @travel.paid
  }
}

// The cost of some entries, by what it's for and by where it stands.
pub type Totals {
  pub readonly fees: Euro = 0,
  pub readonly travel: Euro = 0,
  pub readonly paid: Euro = 0,
  pub readonly due: Euro = 0,
  pub readonly waiting: Euro = 0,
}
  claim @fees.units + @travel.units == @paid.units + @due.units + @waiting.units

pub Totals is Json

pub fn Totals.new() -> Totals { Totals {} }

pub fn Totals.add(edit self, entry: Entry) {
  claim @fees.units == (old @fees).units + entry.fee.costs()
  claim @travel.units == (old @travel).units + entry.travel.costs()
  claim @paid.units == (old @paid).units + entry.fee.paid.units + entry.travel.paid.units
  claim @due.units == (old @due).units + entry.fee.due.units + entry.travel.due.units

  @fees += entry.fee.cost()
  @travel += entry.travel.cost()
  @paid += entry.fee.paid + entry.travel.paid
  @due += entry.fee.due + entry.travel.due
  @waiting += entry.fee.waiting + entry.travel.waiting
}

pub type Pricing = priced(Travel) | missing(Missing)

// What the treasurer has decided about one official's day.
pub type Ruling = query | allow(Allowance) | uphold

fn allowance_in(ruling: Ruling?) -> Allowance? {
  if ruling is some(:allow(allowance)) { allowance } else { none }
}

// Where a day's latest ruling leaves it.
pub table State | holds_travel: Bool {
  queried       | true
  allowed       | false
  lapsed        | true
  upheld        | false
}

pub State is Json

fn Ruling.state(self, pricing: Pricing) -> State {
  match self {
    :query => :queried
    :allow(_) => if pricing is :priced(trip) and trip.is_allowed { :allowed } else { :lapsed }
    :uphold => :upheld
  }
}

// One official's appointments on one date, in the order that they travel to them. `state` is none
// if the day has no ruling.
pub data Day { date: Date, travel: Pricing, state: State?, entries: List<Entry> }

spec fn Day.appointments(self) -> [Appointment] { @entries.map(entry => entry.appointment) }

// Whether the table can price the day, and its journey takes this route.
spec fn Day.takes(self, route: Route) -> Bool {
  calls = @appointments().map(appointment => appointment.call)
  @travel is :priced(trip) and route.is_taken(trip.home_id, calls, trip.journey.legs)
}

// The route that an allowance would now be for, if the day is priced and a match is travelled to.
pub fn Day.route(self) -> Route? {
  claim if result is some(route) { @takes(route) }
  claim (result is not none)
    == (@travel is :priced(trip) and trip.journey.legs.any(leg => leg.is_travelled))

  :priced(trip) = @travel else return none
  journey.route_of(trip.home_id, @entries.map(entry => entry.appointment.call), trip.journey.legs)
}

// Whether each entry has earned its fee, and its share of the one journey to them all. Without some
// figure that the journey needs, only those that can't have earned any travel have an amount.
spec fn Day.is_priced_right(self, official_id: Int, known: Prices, ruling: Ruling?) -> Bool {
  allowance = if ruling is some(:allow(allowed)) { some(allowed) } else { none }
  calls = @appointments().map(appointment => appointment.call)
  (every entry in @entries { has_listed_fee(entry, known) }) and match @travel {
    :priced(trip) => trip.is_for(official_id, @date, calls, known, allowance)
      and trip.shares.size == @entries.size
      and every at, entry in @entries { entry.travel.earned == some(trip.shares[at]) }
    :missing(missing) => missing.is_gap(official_id, @date, calls, known)
      and every entry in @entries {
        if entry.appointment.call.is_never_travelled() {
          entry.travel.earned == 0
        } else {
          entry.travel.earned is none
        }
      }
  }
}

// Whether the day has the state that its ruling gives it, and is held just if queried or lapsed.
spec fn Day.follows(self, ruling: Ruling?) -> Bool {
  has_right_state = match ruling {
    none => @state is none
    some(:query) => @state is some(:queried)
    some(:uphold) => @state is some(:upheld)
    some(:allow(allowance)) => if @takes(allowance.route) {
      @state is some(:allowed)
    } else {
      @state is some(:lapsed)
    }
  }

  has_right_state
    and every entry in @entries { entry.is_queried == (@state is some(:queried | :lapsed)) }
}

spec fn Entry.part(self, balance: Balance) -> Part {
  Part { fixture_id: @appointment.call.fixture_id, earned: balance.earned, paid: balance.paid }
}

// Whether each match's fee, and separately its travel, go by what the whole match has been paid.
spec fn Day.pays_whole_matches(self) -> Bool {
  credit.is_spread(
    @entries.map(entry => entry.part(entry.fee)),
    @entries.map(entry => Part { ..entry.part(entry.fee), paid: entry.appointment.paid_fee }),
  )
    and credit.is_spread(
      @entries.map(entry => entry.part(entry.travel)),
      @entries.map(entry => Part {
        ..entry.part(entry.travel),
        paid: entry.appointment.paid_travel,
      }),
    )
}

fn settle_day(
  official_id: Int,
  date: Date,
  appointments: [Appointment],
  known: Prices,
  ruling: Ruling?,
) -> Day {
  claim result.date == date and result.appointments() == appointments
  claim result.is_priced_right(official_id, known, ruling)
  claim result.follows(ruling)
  claim result.pays_whole_matches()

  calls = appointments.map(appointment => appointment.call)
  pricing = Pricing.priced(
    travel.of_day(official_id, date, calls, known, allowance_in(ruling))
  ) catch missing {
    Pricing.missing(missing)
  }

  state = ruling.map(latest => latest.state(pricing))

  paid_fees = appointments.map(one => Part {
    fixture_id: one.call.fixture_id,
    earned: one.fee(known),
    paid: one.paid_fee,
  })

  paid_shares = List.filled_by(appointments.size, at => {
    earned = if pricing is :priced(trip) {
      some(trip.shares[at])
    } else {
      share_if_unpriced(calls[at])
    }

    Part { fixture_id: calls[at].fixture_id, earned, paid: appointments[at].paid_travel }
  })

  (fees, shares) = (credit.spread(paid_fees), credit.spread(paid_shares))

  // This is what a new entry requires.
  prove every at, one in appointments { one.call.notice is none or fees[at].earned == 0 }

  is_queried = state?.holds_travel else false
  entries = List.filled_by(
    appointments.size,
    at => Entry(appointments[at], fees[at], shares[at], is_queried),
  )

  prove fees == entries.map(entry => entry.part(entry.fee))
  prove shares == entries.map(entry => entry.part(entry.travel))
  prove paid_fees
    == entries.map(entry => Part { ..entry.part(entry.fee), paid: entry.appointment.paid_fee })
  prove paid_shares == entries.map(entry => Part {
    ..entry.part(entry.travel),
    paid: entry.appointment.paid_travel,
  })

  Day { date, travel: pricing, state, entries }
}

fn share_if_unpriced(call: Call) -> Euro? {
  if call.could_earn_travel() { none } else { Euro.units(0) }
}

// Settles one official's appointments, which may be in any order, but have to be whole days.
// `rulings` has the latest for each day that has any.
pub fn settle(
  official_id: Int,
  appointments: [Appointment],
  known: Prices,
  rulings: Map<Date, Ruling>,
) -> List<Day> {
  // Each appointment is settled once.
  claim every one: Appointment {
    result.sum(day => day.appointments().count_of(one)) == appointments.count_of(one)
  }

  // A date has one journey, which goes to that date's appointments in their right order.
  claim every later in 0..result.size {
    every first in 0..later { result[first].date != result[later].date }
  }

  claim every day in result {
    every entry in day.entries { entry.appointment.day == day.date }
  }

  claim every day in result { order.is_right(day.appointments()) }
  claim every day in result {
    day.is_priced_right(official_id, known, rulings.get(day.date))
  }

  claim every day in result { day.follows(rulings.get(day.date)) }
  claim every day in result { day.pays_whole_matches() }

  sorted = appointments.sorted_by(one => one.call.throw_in)
  by_date = sorted.group_by(one => one.day)
  prove every one: Appointment {
    by_date.entry_list().sum(group => group.value.count_of(one)) == appointments.count_of(one)
  } by {
    counted_by_date(sorted, by_date, one)
    permutation_count_of(sorted, appointments, one)
  }

  days = by_date.map(
    (date, of_day) => settle_day(
      official_id,
      date,
      order.of_journey(of_day),
      known,
      rulings.get(date),
    )
  )
  prove every at, day in days {
    is_permutation(day.appointments(), by_date.entry_list()[at].value)
  }

  days
}

proof fn counted_by_date(
  appointments: [Appointment],
  by_date: Map<Date, List<Appointment>>,
  wanted: Appointment,
) {
  require every one in appointments { by_date.has(one.day) }
  require every date, of_day in by_date {
    identical(of_day, appointments.filter(one => one.day == date))
  }

  claim by_date.entry_list().sum(group => group.value.count_of(wanted))
    == appointments.count_of(wanted)

  sum_by_groups(appointments, one => one.day, by_date, one => if one == wanted { 1 } else { 0 })
}
