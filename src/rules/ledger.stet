// What each appointment has earned, and how much of that is due now. Only payments are stored.
// Everything else is worked out afresh from the facts, so a correction to those becomes a
// difference that the next payment makes good.
import json { Json }
import time { Date }
import ./journey { Call }
import ./prices { Duty, Euro, Prices }
import ./travel { Missing, Travel }

pub data Appointment {
  id: Int,
  competition_id: Int,
  day: Date,
  duty: Duty,
  call: Call,
  is_claimed: Bool = false,
  has_report: Bool = false,
  paid_fee: Euro = 0,
  paid_travel: Euro = 0,
}

fn Appointment.awaits_report(self) -> Bool {
  @duty == :referee and @call.notice is none and not @has_report
}

// `earned` is none while a price is missing. `due` is negative if too much has been paid.
// `waiting` is what's been earned, but is held for a claim or a report.
pub data Balance { earned: Euro?, paid: Euro, due: Euro, waiting: Euro = 0 }
pub Balance is Json { writes_null = true }

fn Balance.new(earned: Euro?, paid: Euro, is_held: Bool) -> Balance {
  if is_held {
    return Balance { earned, paid, due: -paid, waiting: earned else 0 }
  }

  // A missing price is no reason to take back what's been paid.
  amount = earned else return Balance { earned, paid, due: 0 }
  Balance { earned, paid, due: amount - paid }
}

fn Balance.cost(self) -> Euro { @paid + @due + @waiting }

// What the official will have had in all, in cents, once what's due is paid.
spec fn Balance.settles_at(self) -> Int { @paid.units + @due.units }

pub type Entry {
  pub readonly appointment: Appointment,
  pub readonly fee: Balance,
  pub readonly travel: Balance,
}
  claim @fee.paid == @appointment.paid_fee and @travel.paid == @appointment.paid_travel

  // Nothing is paid without a claim.
  claim @appointment.is_claimed or (@fee.settles_at() == 0 and @travel.settles_at() == 0)

  // No fee is paid for an appointment that was called off, or to a referee who hasn't reported.
  claim if @appointment.call.notice is not none { @fee.settles_at() == 0 }
  claim if @appointment.duty == :referee and not @appointment.has_report { @fee.settles_at() == 0 }

  // Otherwise the official ends up with just what they earned, whatever they've had already.
  claim if @appointment.is_claimed {
    @travel.settles_at() == (@travel.earned else @travel.paid).units
  }
  claim if @appointment.is_claimed and (@appointment.duty != :referee or @appointment.has_report) {
    @fee.settles_at() == (@fee.earned else @fee.paid).units
  }

spec fn is_entry_for(entry: Entry, appointment: Appointment, known: Prices) -> Bool {
  listed = known.fee(appointment.competition_id, appointment.duty, appointment.day)
  entry.appointment == appointment
    and (appointment.call.notice is not none or entry.fee.earned == listed)
}

fn Entry.new(appointment: Appointment, share: Euro?, known: Prices) -> Entry {
  claim is_entry_for(result, appointment, known) and result.travel.earned == share

  fee: Euro? = match appointment.call.notice {
    none => known.fee(appointment.competition_id, appointment.duty, appointment.day)
    some(_) => Euro.units(0)
  }

  is_unclaimed = not appointment.is_claimed
  Entry {
    appointment,
    fee: Balance(fee, appointment.paid_fee, is_unclaimed or appointment.awaits_report()),
    travel: Balance(share, appointment.paid_travel, is_unclaimed),
  }
}

// What an entry may be waiting for.
pub type Hold = claim_line | report | fee_price | travel_price
pub Hold is Json { claim_line as "claim" }

pub fn Entry.waiting_for(self) -> List<Hold> { Hold.all.filter(hold => @lacks(hold)) }

fn Entry.lacks(self, hold: Hold) -> Bool {
  match hold {
    // An amount that can't be priced yet may well be worth claiming.
    :claim_line => not @appointment.is_claimed and not (@fee.earned == 0 and @travel.earned == 0)
    :report => @appointment.awaits_report()
    :fee_price => @fee.earned is none
    :travel_price => @travel.earned is none
  }
}

// The cost of some entries, by what it's for and by where it stands.
pub type Totals {
  pub readonly fees: Euro = 0,
  pub readonly travel: Euro = 0,
  pub readonly paid: Euro = 0,
  pub readonly due: Euro = 0,
  pub readonly waiting: Euro = 0,
}
  claim @fees.units + @travel.units == @paid.units + @due.units + @waiting.units

pub Totals is Json

pub fn Totals.new() -> Totals { Totals {} }

pub fn Totals.add(edit self, entry: Entry) {
  @fees += entry.fee.cost()
  @travel += entry.travel.cost()
  @paid += entry.fee.paid + entry.travel.paid
  @due += entry.fee.due + entry.travel.due
  @waiting += entry.fee.waiting + entry.travel.waiting
}

pub type Pricing = priced(Travel) | missing(Missing)

// One official's appointments on one date, in the order that they travel to them.
pub data Day { date: Date, travel: Pricing, entries: List<Entry> }

fn settle_day(official_id: Int, date: Date, appointments: [Appointment], known: Prices) -> Day {
  claim result.entries.size == appointments.size
  claim every at, entry in result.entries { is_entry_for(entry, appointments[at], known) }
  claim if result.travel is :priced(trip) {
    trip.shares.size == result.entries.size
      and every at, entry in result.entries { entry.travel.earned == some(trip.shares[at]) }
  }

  calls = appointments.map(appointment => appointment.call)
  trip = travel.of_day(official_id, date, calls, known) catch missing {
    entries = appointments.map(one => Entry(one, share_if_unpriced(one.call), known))
    return Day { date, travel: :missing(missing), entries }
  }

  entries = List.filled_by(appointments.size, at => Entry(appointments[at], trip.shares[at], known))
  Day { date, travel: :priced(trip), entries }
}

fn share_if_unpriced(call: Call) -> Euro? {
  if call.could_earn_travel() { none } else { Euro.units(0) }
}

// Settles one official's appointments, which may be in any order, but have to be whole days.
pub fn settle(official_id: Int, appointments: [Appointment], known: Prices) -> List<Day> {
  in_order = appointments.sorted_by(one => (one.call.throw_in, one.id))
  in_order
    .group_by(one => one.day)
    .map((date, of_day) => settle_day(official_id, date, of_day, known))
}
