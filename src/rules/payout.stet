// Turns what an official is due into one payment.
import sql { Row }
import ./balance { Balance }
import ./entry { Entry }
import ./prices { Euro }

// What a payment adds to one appointment's fee and travel. A correction is negative.
pub data Line is Row { appointment_id: Int, fee: Euro, travel: Euro }

// How many cents of an entry's fee or travel a payment has to settle.
spec fn payable(balance: Balance, entry: Entry, competition_id: Int?) -> Int {
  is_anothers = competition_id is some(chosen) and entry.appointment.competition_id != chosen
  if is_anothers and balance.due > 0 { 0 } else { balance.due.units }
}

// Another competition's match gets nothing more, but what it's had too much is still taken back.
fn line_for(entry: Entry, competition_id: Int?) -> Line {
  claim result.appointment_id == entry.appointment.id
  claim result.fee.units == payable(entry.fee, entry, competition_id)
  claim result.travel.units == payable(entry.travel, entry, competition_id)

  line = Line { appointment_id: entry.appointment.id, fee: entry.fee.due, travel: entry.travel.due }
  if competition_id is none or competition_id == entry.appointment.competition_id { return line }
  Line { ..line, fee: min(line.fee, 0), travel: min(line.travel, 0) }
}

pub data Payment { amount: Euro, lines: List<Line> }

// What's been overpaid isn't asked for. It comes off the next payment that can bear it.
pub type Payout = pay(Payment) | nothing | overpaid(Euro)

// Pays for one competition's matches, or for every match if none is given.
pub fn of_entries(entries: [Entry], competition_id: Int? = none) -> Payout {
  spec cents_due = entries.sum(entry => entry.fee.due.units + entry.travel.due.units)
  spec cents_payable = entries.sum(
    entry => payable(entry.fee, entry, competition_id)
      + payable(entry.travel, entry, competition_id)
  )

  claim match result {
    :pay(payment) => cents_payable > 0
      and payment.amount.units == cents_payable
      and payment.lines.sum(line => line.fee.units + line.travel.units) == cents_payable
    :nothing | :overpaid(_) => cents_payable <= 0
  }

  // With no competition, that's all that's due.
  claim if competition_id is none and result is :pay(payment) { payment.amount.units == cents_due }
  claim if competition_id is none and result is :nothing { cents_due == 0 }

  // Whichever competition is chosen, nobody is paid more than they're due in all.
  claim if result is :pay(payment) { payment.amount.units <= cents_due }

  // Nor does the competition change who is called overpaid, or by how much.
  claim if result is :overpaid(excess) {
    excess > 0 and excess.units == -cents_due
  } else {
    cents_due >= 0
  }

  // Each appointment's lines have just its own fee and its own travel that are payable.
  claim if result is :pay(payment) {
    every id: Int {
      paid = payment.lines.filter(line => line.appointment_id == id)
      owed = entries.filter(entry => entry.appointment.id == id)
      paid.sum(line => line.fee.units)
          == owed.sum(entry => payable(entry.fee, entry, competition_id))
        and paid.sum(line => line.travel.units)
          == owed.sum(entry => payable(entry.travel, entry, competition_id))
    }
  }

  // There's no line for anything else, and no appointment has more lines than entries.
  claim if result is :pay(payment) {
    every id: Int {
      payment.lines.count(line => line.appointment_id == id) == entries.count(
        entry => entry.appointment.id == id
          and (payable(entry.fee, entry, competition_id) != 0
            or payable(entry.travel, entry, competition_id) != 0)
      )
    }
  }

  // No line adds to the fee or the travel of another competition's match.
  claim if result is :pay(payment) and competition_id is some(chosen) {
    every line in payment.lines {
      (line.fee <= 0 and line.travel <= 0) or any entry in entries {
        entry.appointment.id == line.appointment_id and entry.appointment.competition_id == chosen
      }
    }
  }

  // No line adds to the travel of an appointment whose day is queried or lapsed.
  claim if result is :pay(payment) {
    every line in payment.lines {
      line.travel <= 0 or any entry in entries {
        entry.appointment.id == line.appointment_id
          and not (entry.awaits_ruling and entry.travel.paid >= 0)
      }
    }
  }

  var lines = List<Line>()
  for entry in entries {
    line = line_for(entry, competition_id)
    if line.fee != 0 or line.travel != 0 { lines.push(line) }
  }

  amount = Euro.units(lines.sum(line => line.fee.units + line.travel.units))
  if amount > 0 { return :pay(Payment { amount, lines }) }

  due_in_all = Euro.units(entries.sum(entry => entry.fee.due.units + entry.travel.due.units))
  if due_in_all < 0 { :overpaid(-due_in_all) } else { :nothing }
}
