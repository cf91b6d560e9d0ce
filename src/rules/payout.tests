import ./appointment { Appointment }
import ./county { ann, far, league, match_day, minor, played }
import ./ledger

// An umpire's trip to the far ground earns 10.00 and 33.44.
fn umpired(paid_fee: Euro, paid_travel: Euro) -> Entry {
  appointment = Appointment {
    id: 1,
    competition_id: league,
    day: match_day,
    duty: :umpire,
    call: played(1, far, "15:00"),
    is_claimed: true,
    paid_fee,
    paid_travel,
  }

  ledger.settle(ann, [appointment], county.figures(), Map())[0].entries[0]
}

fn after_paying(paid_fee: Euro, paid_travel: Euro, competition_id: Int? = none) -> Payout {
  of_entries([umpired(paid_fee, paid_travel)], competition_id)
}

test "a payment makes up the difference, and is never zero or negative" {
  expect after_paying(0, 40)
    == :pay(Payment { amount: 3.44, lines: [Line { appointment_id: 1, fee: 10, travel: -6.56 }] })
  expect after_paying(10, 33.44) == :nothing
  expect after_paying(10, 40) == :overpaid(6.56)
  expect of_entries([]) == :nothing
}

test "a payment for a match's own competition is the same as one for them all" {
  (fee, travel) = (Euro.units(each(0, 1000, 1500)), Euro.units(each(0, 3344, 4000)))
  expect after_paying(fee, travel, league) == after_paying(fee, travel)
}

test "another competition's match gets nothing, and gives back an excess of fee or of travel" {
  expect after_paying(0, 0, minor) == :nothing
  expect line_for(umpired(0, 40), minor) == Line { appointment_id: 1, fee: 0, travel: -6.56 }
  expect line_for(umpired(15, 0), minor) == Line { appointment_id: 1, fee: -5, travel: 0 }
}

test "an official is overpaid by what they're due in all, whichever competition is paid" {
  expect after_paying(0, 40, minor) == :nothing
  expect after_paying(15, 0, minor) == :nothing
  expect after_paying(10, 40, minor) == :overpaid(6.56)
  expect after_paying(15, 30, minor) == :overpaid(1.56)
}
