// Where one appointment's fee, or its travel, stands.
import json { Json }
import ./prices { Euro }

// `earned` is none while a price is missing. `due` is negative if too much has been paid.
// `waiting` is what's been earned, but is held for a claim, a report or a ruling.
pub data Balance { earned: Euro?, paid: Euro, due: Euro, waiting: Euro = 0 }
pub Balance is Json { writes_null = true }

pub fn Balance.new(earned: Euro?, paid: Euro, is_held: Bool) -> Balance {
  if is_held {
    return Balance { earned, paid, due: -paid, waiting: earned else 0 }
  }

  // A missing price is no reason to take back what's been paid.
  amount = earned else return Balance { earned, paid, due: 0 }
  Balance { earned, paid, due: amount - paid }
}

// What would have been paid waits. What's been paid beyond the earnings is still taken back.
pub fn Balance.until_ruling(self) -> Balance {
  if @due > 0 { Balance { ..self, due: 0, waiting: @waiting + @due } } else { self }
}

pub fn Balance.total(self) -> Euro { @paid + @due + @waiting }

// What the official will have had in all, in cents, once what's due is paid.
pub spec fn Balance.settles_at(self) -> Int { @paid.units + @due.units }

// Whether all that's been earned is paid, due or waiting.
pub spec fn Balance.adds_up(self) -> Bool {
  match @earned {
    some(amount) => @settles_at() + @waiting.units == amount.units
    none => @waiting == 0
  }
}

// What it costs the board. Until it's priced, that's only what has been paid and is kept.
pub spec fn Balance.cost_in_cents(self) -> Int { @earned?.units else @settles_at() }

pub spec fn Balance.is_worth_claiming(self) -> Bool { @waiting != 0 or @earned is none }
