// The cost of some entries, by what it's for and by where it stands.
import json { Json }
import ./entry { Entry }
import ./prices { Euro }

pub type Totals {
  pub readonly fees: Euro = 0,
  pub readonly travel: Euro = 0,
  pub readonly paid: Euro = 0,
  pub readonly due: Euro = 0,
  pub readonly waiting: Euro = 0,
}
  claim @fees.units + @travel.units == @paid.units + @due.units + @waiting.units

pub Totals is Json

pub fn Totals.new() -> Totals { Totals {} }

pub fn Totals.add(edit self, entry: Entry) {
  claim @fees.units == (old @fees).units + entry.fee.cost_in_cents()
  claim @travel.units == (old @travel).units + entry.travel.cost_in_cents()
  claim @paid.units == (old @paid).units + entry.fee.paid.units + entry.travel.paid.units
  claim @due.units == (old @due).units + entry.fee.due.units + entry.travel.due.units

  @fees += entry.fee.total()
  @travel += entry.travel.total()
  @paid += entry.fee.paid + entry.travel.paid
  @due += entry.fee.due + entry.travel.due
  @waiting += entry.fee.waiting + entry.travel.waiting
}
