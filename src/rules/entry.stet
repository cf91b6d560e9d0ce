// An appointment with its fee and its travel: what's due now, and what the rest is waiting for.
import json { Json }
import ./appointment { Appointment }
import ./balance { Balance }
import ./credit { Credit, Part }
import ./prices { Euro }

// The balances have the appointment's part of what its match has been paid, whichever appointments
// the payments named. `awaits_ruling` is true while its day is queried, or its allowance has
// lapsed.
pub type Entry {
  pub readonly appointment: Appointment,
  pub readonly fee: Balance,
  pub readonly travel: Balance,
  pub readonly awaits_ruling: Bool,
}
  claim @fee.adds_up() and @travel.adds_up()

  // Nothing is paid without a claim.
  claim @appointment.is_claimed or (@fee.settles_at() == 0 and @travel.settles_at() == 0)

  // No fee is paid for an appointment that was called off, or to a referee who hasn't reported.
  claim if @appointment.call.notice is not none { @fee.earned == 0 and @fee.settles_at() == 0 }
  claim if @appointment.duty == :referee and not @appointment.has_report { @fee.settles_at() == 0 }

  // Nothing is added to travel that's queried, and only what's beyond its earnings is taken back.
  claim if @awaits_ruling and @travel.paid >= 0 { @travel.due <= 0 }
  claim if @appointment.is_claimed and @awaits_ruling {
    @travel.settles_at() == min(@travel.paid.units, (@travel.earned else @travel.paid).units)
  }

  // Otherwise the official ends up with just what they earned, whatever they've had already.
  claim if @appointment.is_claimed and not @awaits_ruling {
    @travel.settles_at() == (@travel.earned else @travel.paid).units
  }
  claim if @appointment.is_claimed and (@appointment.duty != :referee or @appointment.has_report) {
    @fee.settles_at() == (@fee.earned else @fee.paid).units
  }

fn Entry.new(appointment: Appointment, fee: Credit, share: Credit, awaits_ruling: Bool) -> Entry {
  proved require appointment.call.notice is none or fee.earned == 0
  claim result.appointment == appointment and result.awaits_ruling == awaits_ruling
  claim result.fee.earned == fee.earned and result.travel.earned == share.earned
  claim result.fee.paid == fee.amount and result.travel.paid == share.amount

  is_unclaimed = not appointment.is_claimed
  as_usual = Balance(share.earned, share.amount, is_unclaimed)
  Entry {
    appointment,
    fee: Balance(fee.earned, fee.amount, is_unclaimed or appointment.awaits_report()),
    travel: if awaits_ruling and appointment.is_claimed {
      as_usual.until_ruling()
    } else {
      as_usual
    },
    awaits_ruling,
  }
}

// The two things that an appointment is paid for.
type Charge = fee | travel

spec fn Entry.credit(self, charge: Charge) -> Credit {
  balance = if charge == :fee { @fee } else { @travel }
  Credit { fixture_id: @appointment.call.fixture_id, earned: balance.earned, amount: balance.paid }
}

spec fn Entry.part(self, charge: Charge) -> Part {
  fixture_id = @appointment.call.fixture_id
  match charge {
    :fee => Part { fixture_id, earned: @fee.earned, paid: @appointment.paid_fee }
    :travel => Part { fixture_id, earned: @travel.earned, paid: @appointment.paid_travel }
  }
}

spec fn is_spread(charge: Charge, entries: [Entry]) -> Bool {
  credit.is_spread(entries.map(one => one.credit(charge)), entries.map(one => one.part(charge)))
}

// Whether each match's fee, and separately its travel, go by what the whole match has been paid.
pub spec fn pays_whole_matches(entries: [Entry]) -> Bool {
  is_spread(:fee, entries) and is_spread(:travel, entries)
}

fn parts(charge: Charge, appointments: [Appointment], earned: [Euro?]) -> List<Part> {
  List.filled_by(appointments.size, at => {
    one = appointments[at]
    paid = if charge == :fee { one.paid_fee } else { one.paid_travel }
    Part { fixture_id: one.call.fixture_id, earned: earned[at], paid }
  })
}

// Makes the entries for one official's day. `fees` and `shares` have what each appointment has
// earned, or none while a price is missing.
pub fn entries_for(
  appointments: [Appointment],
  fees: [Euro?],
  shares: [Euro?],
  awaits_ruling: Bool,
) -> List<Entry> {
  proved require fees.size == appointments.size and shares.size == appointments.size
  proved require every at, one in appointments {
    (fees[at] else 0) >= 0
      and (shares[at] else 0) >= 0
      and (one.call.notice is none or fees[at] == 0)
  }

  claim result.map(entry => entry.appointment) == appointments
  claim every at, entry in result {
    entry.fee.earned == fees[at]
      and entry.travel.earned == shares[at]
      and entry.awaits_ruling == awaits_ruling
  }

  claim pays_whole_matches(result)

  fee_credits = credit.spread(parts(:fee, appointments, fees))
  travel_credits = credit.spread(parts(:travel, appointments, shares))
  entries = List.filled_by(
    appointments.size,
    at => Entry(appointments[at], fee_credits[at], travel_credits[at], awaits_ruling),
  )

  // The entries still show what went into each spread, and what came out.
  prove fee_credits == entries.map(one => one.credit(:fee))
  prove travel_credits == entries.map(one => one.credit(:travel))
  prove parts(:fee, appointments, fees) == entries.map(one => one.part(:fee))
  prove parts(:travel, appointments, shares) == entries.map(one => one.part(:travel))
  entries
}

// Once an appointment is credited with what was due, the same facts leave nothing due.
pub proof fn is_paid_once(before: Entry, after: Entry) {
  require after.fee.earned == before.fee.earned and after.travel.earned == before.travel.earned
  require after.appointment.call == before.appointment.call
    and after.appointment.duty == before.appointment.duty
  require after.appointment.is_claimed == before.appointment.is_claimed
    and after.appointment.has_report == before.appointment.has_report
  require after.awaits_ruling == before.awaits_ruling
  require after.fee.paid.units == before.fee.settles_at()
  require after.travel.paid.units == before.travel.settles_at()
  claim after.fee.due == 0 and after.travel.due == 0
}

// What an entry may be waiting for.
pub type Hold = claim_line | report | fee_price | travel_price | query
pub Hold is Json { claim_line as "claim" }

pub fn Entry.waiting_for(self) -> List<Hold> {
  // No money is held back without a reason being given.
  claim if result.is_empty() {
    @fee.earned?.units == some(@fee.settles_at())
      and @travel.earned?.units == some(@travel.settles_at())
  }

  // Nobody is chased for a claim or a report that's in.
  claim if @appointment.is_claimed { not result.has(:claim_line) }
  claim result.has(:report)
    == (@appointment.duty == :referee
      and @appointment.call.notice is none
      and not @appointment.has_report)

  // A claim is asked for just if it could bring money, whatever else the entry is waiting for.
  claim result.has(:claim_line)
    == (not @appointment.is_claimed and (@fee.is_worth_claiming() or @travel.is_worth_claiming()))

  // The treasurer is asked for each price that's missing, and no other.
  claim result.has(:fee_price) == (@fee.earned is none)
  claim result.has(:travel_price) == (@travel.earned is none)

  // A query is named just if the travel has earned more than it's been paid, and comes last.
  claim result.has(:query) == (@awaits_ruling and (@travel.earned else @travel.paid) > @travel.paid)
  claim if result.has(:query) { result.last() is some(:query) }

  Hold.all.filter(hold => @lacks(hold))
}

fn Entry.lacks(self, hold: Hold) -> Bool {
  match hold {
    // An amount that can't be priced yet may well be worth claiming.
    :claim_line => not @appointment.is_claimed and not (@fee.earned == 0 and @travel.earned == 0)
    :report => @appointment.awaits_report()
    :fee_price => @fee.earned is none
    :travel_price => @travel.earned is none
    :query => @awaits_ruling and @travel.earned is some(amount) and amount > @travel.paid
  }
}
