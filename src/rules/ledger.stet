// Settles an official's appointments, a day at a time. Only payments are stored. Everything else is
// worked out afresh from the facts, so a correction to those becomes a difference that the next
// payment makes good.
import time { Date }
import ./appointment { Appointment }
import ./entry { Entry, entries_for, pays_whole_matches }
import ./journey { Route }
import ./order
import ./prices { Prices }
import ./ruling { Ruling, State, allowance_in }
import ./travel { Pricing }

// One official's appointments on one date, in the order that they travel to them. `state` is none
// if the day has no ruling.
pub data Day { date: Date, travel: Pricing, state: State?, entries: List<Entry> }

spec fn Day.appointments(self) -> [Appointment] { @entries.map(entry => entry.appointment) }

// Whether the table can price the day, and its journey takes this route.
spec fn Day.takes(self, route: Route) -> Bool {
  calls = @appointments().map(appointment => appointment.call)
  @travel is :priced(trip) and route.is_taken(trip.home_id, calls, trip.journey.legs)
}

// The route that an allowance would now be for, if the day is priced and a match is travelled to.
pub fn Day.route(self) -> Route? {
  claim if result is some(route) { @takes(route) }
  claim (result is not none)
    == (@travel is :priced(trip) and trip.journey.legs.any(leg => leg.is_travelled))

  :priced(trip) = @travel else return none
  journey.route_of(trip.home_id, @entries.map(entry => entry.appointment.call), trip.journey.legs)
}

spec fn has_listed_fee(entry: Entry, known: Prices) -> Bool {
  appointment = entry.appointment
  listed = known.fee(appointment.competition_id, appointment.duty, appointment.day)
  if appointment.call.notice is none { entry.fee.earned == listed } else { entry.fee.earned == 0 }
}

// Whether each entry has earned its fee, and its share of the one journey to them all. Without some
// figure that the journey needs, only those that can't have earned any travel have an amount.
spec fn Day.is_priced_right(self, official_id: Int, known: Prices, ruling: Ruling?) -> Bool {
  allowance = if ruling is some(:allow(allowed)) { some(allowed) } else { none }
  calls = @appointments().map(appointment => appointment.call)
  (every entry in @entries { has_listed_fee(entry, known) }) and match @travel {
    :priced(trip) => trip.is_for(official_id, @date, calls, known, allowance)
      and trip.shares.size == @entries.size
      and every at, entry in @entries { entry.travel.earned == some(trip.shares[at]) }
    :missing(missing) => missing.is_gap(official_id, @date, calls, known)
      and every entry in @entries {
        if entry.appointment.call.is_never_travelled() {
          entry.travel.earned == 0
        } else {
          entry.travel.earned is none
        }
      }
  }
}

// Whether the day has the state that its ruling gives it, and is held just if queried or lapsed.
spec fn Day.follows(self, ruling: Ruling?) -> Bool {
  has_right_state = match ruling {
    none => @state is none
    some(:query) => @state is some(:queried)
    some(:uphold) => @state is some(:upheld)
    some(:allow(allowance)) => if @takes(allowance.route) {
      @state is some(:allowed)
    } else {
      @state is some(:lapsed)
    }
  }

  has_right_state
    and every entry in @entries { entry.awaits_ruling == (@state is some(:queried | :lapsed)) }
}

fn settle_day(
  official_id: Int,
  date: Date,
  appointments: [Appointment],
  known: Prices,
  ruling: Ruling?,
) -> Day {
  claim result.date == date and result.appointments() == appointments
  claim result.is_priced_right(official_id, known, ruling)
  claim result.follows(ruling)
  claim pays_whole_matches(result.entries)

  calls = appointments.map(appointment => appointment.call)
  pricing = travel.price(official_id, date, calls, known, allowance_in(ruling))
  state = ruling.map(latest => latest.state(pricing))
  fees = appointments.map(appointment => appointment.fee(known))
  entries = entries_for(appointments, fees, pricing.shares(calls), state?.awaits_ruling else false)
  Day { date, travel: pricing, state, entries }
}

// Settles one official's appointments, which may be in any order, but have to be whole days.
// `rulings` has the latest for each day that has any.
pub fn settle(
  official_id: Int,
  appointments: [Appointment],
  known: Prices,
  rulings: Map<Date, Ruling>,
) -> List<Day> {
  // Each appointment is settled once.
  claim every one: Appointment {
    result.sum(day => day.appointments().count_of(one)) == appointments.count_of(one)
  }

  // A date has one journey, which goes to that date's appointments in their right order.
  claim every later in 0..result.size {
    every first in 0..later { result[first].date != result[later].date }
  }

  claim every day in result {
    every entry in day.entries { entry.appointment.day == day.date }
  }

  claim every day in result { order.is_right(day.appointments()) }
  claim every day in result {
    day.is_priced_right(official_id, known, rulings.get(day.date))
  }

  claim every day in result { day.follows(rulings.get(day.date)) }
  claim every day in result { pays_whole_matches(day.entries) }

  // This sort puts the days in order of date, as a statement shows them. It also leaves little for
  // `of_journey` to do, which decides the order within each.
  sorted = appointments.sorted_by(one => one.call.throw_in)
  by_date = sorted.group_by(one => one.day)
  prove every one: Appointment {
    by_date.entry_list().sum(group => group.value.count_of(one)) == appointments.count_of(one)
  } by {
    counted_by_date(sorted, by_date, one)
    permutation_count_of(sorted, appointments, one)
  }

  days = by_date.map(
    (date, of_day) => settle_day(
      official_id,
      date,
      order.of_journey(of_day),
      known,
      rulings.get(date),
    )
  )
  prove every at, day in days {
    is_permutation(day.appointments(), by_date.entry_list()[at].value)
  }

  days
}

proof fn counted_by_date(
  appointments: [Appointment],
  by_date: Map<Date, List<Appointment>>,
  wanted: Appointment,
) {
  require every one in appointments { by_date.has(one.day) }
  require every date, of_day in by_date {
    identical(of_day, appointments.filter(one => one.day == date))
  }

  claim by_date.entry_list().sum(group => group.value.count_of(wanted))
    == appointments.count_of(wanted)

  sum_by_groups(appointments, one => one.day, by_date, one => if one == wanted { 1 } else { 0 })
}
