// Turns what an official is due into one payment.
import sql { Row }
import ./ledger { Entry }
import ./prices { Euro }

// What a payment adds to one appointment's fee and travel. A correction is negative.
pub data Line is Row { appointment_id: Int, fee: Euro, travel: Euro }

fn line_for(entry: Entry) -> Line {
  Line { appointment_id: entry.appointment.id, fee: entry.fee.due, travel: entry.travel.due }
}

pub data Payment { amount: Euro, lines: List<Line> }

// What's been overpaid isn't asked for. It comes off the next payment that can bear it.
pub type Payout = pay(Payment) | settled | overpaid(Euro)

pub fn of_entries(entries: [Entry]) -> Payout {
  spec cents_due = entries.sum(entry => entry.fee.due.units + entry.travel.due.units)
  claim match result {
    :pay(payment) => cents_due > 0
      and payment.amount.units == cents_due
      and payment.lines.sum(line => line.fee.units + line.travel.units) == cents_due
    :settled => cents_due == 0
    :overpaid(excess) => cents_due < 0 and excess.units == -cents_due
  }

  // Each appointment's lines have just its own fee and its own travel that are due.
  claim if result is :pay(payment) {
    every id: Int {
      paid = payment.lines.filter(line => line.appointment_id == id)
      owed = entries.filter(entry => entry.appointment.id == id)
      paid.sum(line => line.fee.units) == owed.sum(entry => entry.fee.due.units)
        and paid.sum(line => line.travel.units) == owed.sum(entry => entry.travel.due.units)
    }
  }

  // There's no line for anything else, and no appointment has more lines than entries.
  claim if result is :pay(payment) {
    every id: Int {
      payment.lines.count(line => line.appointment_id == id) == entries.count(
        entry => entry.appointment.id == id and (entry.fee.due != 0 or entry.travel.due != 0)
      )
    }
  }

  // No line adds to the travel of an appointment whose day is queried or lapsed.
  claim if result is :pay(payment) {
    every line in payment.lines {
      line.travel <= 0 or any entry in entries {
        entry.appointment.id == line.appointment_id
          and not (entry.is_queried and entry.travel.paid >= 0)
      }
    }
  }

  lines = entries.filter(entry => entry.fee.due != 0 or entry.travel.due != 0).map(line_for)
  amount = Euro.units(lines.sum(line => line.fee.units + line.travel.units))
  if amount > 0 { return :pay(Payment { amount, lines }) }
  if amount == 0 { :settled } else { :overpaid(-amount) }
}
