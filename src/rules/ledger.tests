import ./county { ann, called_off, far, home, island, league, match_day, minor, near, played }
import ./journey { Call, Route }
import ./prices { Duty, Euro }
import ./travel { Allowance }

fn claimed(call: Call, duty: Duty = :referee) -> Appointment {
  Appointment {
    id: call.fixture_id,
    competition_id: league,
    day: match_day,
    duty,
    call,
    is_claimed: true,
  }
}

fn entries(appointments: [Appointment]) -> List<Entry> {
  settle(ann, appointments, county.figures(), Map()).flat_map(day => day.entries)
}

// The fee and the travel that are due for each, in cents.
fn due(appointments: [Appointment]) -> List<(Int, Int)> {
  entries(appointments).map(entry => (entry.fee.due.units, entry.travel.due.units))
}

test "only a referee's fee waits for the report" {
  call = played(1, far, "15:00")
  expect due([claimed(call)]) == [(0, 3344)]
  expect entries([claimed(call)])[0].fee.waiting == 40
  expect due([Appointment { ..claimed(call), has_report: true }]) == [(4000, 3344)]
  expect due([claimed(call, :linesman)]) == [(2000, 3344)]
}

test "a late postponement earns travel and no fee" {
  expect due([claimed(called_off(played(1, far, "15:00"), :postponed, "14:00"), :umpire)])
    == [(0, 3344)]
}

test "an unclaimed match keeps its share of the journey until it's claimed" {
  unclaimed = Appointment { ..claimed(played(2, far, "15:00"), :umpire), is_claimed: false }
  day = [unclaimed, claimed(played(1, near, "12:00"), :umpire)]
  expect due(day) == [(1000, 1184), (0, 0)]
  expect entries(day).map(entry => entry.waiting_for().has(:claim_line)) == [false, true]
}

test "a match that's added to a paid day moves part of the journey's cost" {
  paid = Appointment {
    ..claimed(played(1, near, "12:00"), :umpire),
    paid_fee: 10,
    paid_travel: 16.72,
  }

  expect due([paid]) == [(0, 0)]
  expect due([paid, claimed(played(2, far, "15:00"), :umpire)]) == [(0, -488), (1000, 2369)]

  // With no distance for the new ground, the day's travel stays as it is.
  expect due([paid, claimed(played(2, island, "15:00"), :umpire)]) == [(0, 0), (1000, 0)]
}

test "matches on two days are two journeys, in order of date" {
  first = claimed(played(1, far, "15:00"), :umpire)
  next = Appointment {
    ..first,
    id: 2,
    day: match_day.with_day(7),
    call: Call { ..first.call, fixture_id: 2, throw_in: first.call.throw_in + 24h },
  }

  expect due([next, first]) == [(1000, 3344), (1000, 3344)]
  expect entries([next, first]).map(entry => entry.appointment) == [first, next]
  expect due([]) == []
}

fn ruled(ruling: Ruling, appointments: [Appointment]) -> Day {
  settle(ann, appointments, county.figures(), Map.of_pairs([(match_day, ruling)]))[0]
}

// It has earned 33.44 of travel by the table.
fn umpired_at_far(paid_travel: Euro) -> Appointment {
  Appointment { ..claimed(played(1, far, "15:00"), :umpire), paid_travel }
}

test "a query holds only the travel that's earned beyond what's been paid" {
  for (paid, due_now, waiting) in [(0, 0, 3344), (3000, 0, 344), (3344, 0, 0), (4000, -656, 0)] {
    entry = ruled(:query, [umpired_at_far(Euro.units(paid))]).entries[0]
    expect (entry.travel.due.units, entry.travel.waiting.units) == (due_now, waiting)
    expect entry.fee.due == 10 and entry.waiting_for().has(:query) == (waiting > 0)
  }
}

test "a query comes last in what's waited for, and isn't named while there's no price" {
  unclaimed = Appointment {
    ..claimed(played(1, far, "15:00")),
    is_claimed: false,
    competition_id: minor,
  }

  expect ruled(:query, [unclaimed]).entries[0].waiting_for()
    == [:claim_line, :report, :fee_price, :query]
  expect ruled(:query, [claimed(played(1, island, "15:00"), :umpire)]).entries[0].waiting_for()
    == [:travel_price]
}

test "an allowance acts as a query while its route is different or can't be priced" {
  allow = Ruling.allow(Allowance {
    route: Route { home_id: home, ground_ids: [far] },
    km: 100,
    expenses: 0,
  })

  // Each is the ground of a second match, the day's state, and the cents of travel that are due.
  for (ground, state, cents) in [
    (far, State.allowed, [-2090, 2090]),
    (near, :lapsed, [-1811, 0]),
    (island, :lapsed, [0, 0]),
  ] {
    day = ruled(allow, [umpired_at_far(41.80), claimed(played(2, ground, "19:00"), :umpire)])
    expect day.state == state and day.entries.map(entry => entry.travel.due.units) == cents
  }
}

test "an upheld day is paid as one with no ruling is" {
  day = ruled(:uphold, [umpired_at_far(10)])
  expect day.state == :upheld and day.entries == entries([umpired_at_far(10)])
}
