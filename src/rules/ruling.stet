// The treasurer's ruling on a day's travel, and the state that it leaves the day in.
import json { Json }
import sql { Row }
import unicode
import ./prices { RoadKm }
import ./travel { Allowance, Expenses, Pricing }

pub type RulingKind = query | allow | uphold
pub RulingKind is Json, Row

pub type Note = Text
  where it.char_count() <= 500 and not unicode.trim(it).is_empty(), "must have 1 to 500 characters"

// A ruling as the treasurer sent it.
pub data RulingTerms is Json, Row { kind: RulingKind, note: Note, km: RoadKm?, expenses: Expenses? }
  where if kind == :allow { km is not none } else { km is none and expenses is none },
    "an allowance needs km, and no other kind takes km or expenses"

// What the treasurer has decided about one official's day.
pub type Ruling = query | allow(Allowance) | uphold

pub fn allowance_in(ruling: Ruling?) -> Allowance? {
  if ruling is some(:allow(allowance)) { allowance } else { none }
}

// Where a day's latest ruling leaves it. Its travel waits while it awaits another.
pub table State | awaits_ruling: Bool {
  queried       | true
  allowed       | false
  lapsed        | true
  upheld        | false
}

pub State is Json

pub fn Ruling.state(self, pricing: Pricing) -> State {
  match self {
    :query => :queried
    :allow(_) => if pricing is :priced(trip) and trip.is_allowed { :allowed } else { :lapsed }
    :uphold => :upheld
  }
}
