import ./county { ann, called_off, far, island, league, match_day, near, played }

fn claimed(call: Call, duty: Duty = :referee) -> Appointment {
  Appointment {
    id: call.fixture_id,
    competition_id: league,
    day: match_day,
    duty,
    call,
    is_claimed: true,
  }
}

fn entries(appointments: [Appointment]) -> List<Entry> {
  settle(ann, appointments, county.figures()).flat_map(day => day.entries)
}

// The fee and the travel that are due for each, in cents.
fn due(appointments: [Appointment]) -> List<(Int, Int)> {
  entries(appointments).map(entry => (entry.fee.due.units, entry.travel.due.units))
}

test "only a referee's fee waits for the report" {
  call = played(1, far, "15:00")
  expect due([claimed(call)]) == [(0, 3344)]
  expect entries([claimed(call)])[0].fee.waiting == 40
  expect due([Appointment { ..claimed(call), has_report: true }]) == [(4000, 3344)]
  expect due([claimed(call, :linesman)]) == [(2000, 3344)]
}

test "a late postponement earns travel and no fee" {
  expect due([claimed(called_off(played(1, far, "15:00"), :postponed, "14:00"), :umpire)])
    == [(0, 3344)]
}

test "an unclaimed match keeps its share of the journey until it's claimed" {
  unclaimed = Appointment { ..claimed(played(2, far, "15:00"), :umpire), is_claimed: false }
  day = [unclaimed, claimed(played(1, near, "12:00"), :umpire)]
  expect due(day) == [(1000, 1184), (0, 0)]
  expect entries(day).map(entry => entry.lacks(:claim_line)) == [false, true]
}

test "a match that's added to a paid day moves part of the journey's cost" {
  paid = Appointment {
    ..claimed(played(1, near, "12:00"), :umpire),
    paid_fee: 10,
    paid_travel: 16.72,
  }

  expect due([paid]) == [(0, 0)]
  expect due([paid, claimed(played(2, far, "15:00"), :umpire)]) == [(0, -488), (1000, 2369)]

  // With no distance for the new ground, the day's travel stays as it is.
  expect due([paid, claimed(played(2, island, "15:00"), :umpire)]) == [(0, 0), (1000, 0)]
}

test "matches on two days are two journeys" {
  first = claimed(played(1, far, "15:00"), :umpire)
  next = Appointment {
    ..first,
    id: 2,
    day: match_day.with_day(7),
    call: Call { ..first.call, fixture_id: 2, throw_in: first.call.throw_in + 24h },
  }

  expect due([next, first]) == [(1000, 3344), (1000, 3344)]
  expect due([]) == []
}
