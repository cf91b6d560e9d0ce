// The treasurer's ruling on a day's travel, and the state that it leaves the day in.
import json { Json }
import ./travel { Allowance, Pricing }

// What the treasurer has decided about one official's day.
pub type Ruling = query | allow(Allowance) | uphold

pub fn allowance_in(ruling: Ruling?) -> Allowance? {
  if ruling is some(:allow(allowance)) { allowance } else { none }
}

// Where a day's latest ruling leaves it. Its travel waits while it awaits another.
pub table State | awaits_ruling: Bool {
  queried       | true
  allowed       | false
  lapsed        | true
  upheld        | false
}

pub State is Json

pub fn Ruling.state(self, pricing: Pricing) -> State {
  match self {
    :query => :queried
    :allow(_) => if pricing is :priced(trip) and trip.is_allowed { :allowed } else { :lapsed }
    :uphold => :upheld
  }
}
