import ./county { far, league, match_day, played }

// Takes each appointment's fixture and throw-in, in the order that they were made, and numbers them
// from 1. Returns those numbers in the order of the journey.
fn journey_to(made: [(Int, Str)]) -> List<Int> {
  day = List.filled_by(made.size, at => Appointment {
    id: at + 1,
    competition_id: league,
    day: match_day,
    duty: :referee,
    call: played(made[at].0, far, made[at].1),
  })

  expect of_journey(day.reversed()) == of_journey(day)
  of_journey(day).map(one => one.id)
}

test "different matches, and one that's put back, go by throw-in" {
  expect journey_to([]) == []
  expect journey_to([(1, "15:00"), (2, "12:00"), (3, "15:00")]) == [2, 1, 3]
  expect journey_to([(1, "12:00"), (1, "19:00"), (2, "15:00")]) == [1, 3, 2]
  expect journey_to([(1, "15:00"), (2, "15:00"), (1, "15:00")]) == [1, 2, 3]
}

test "an appointment that's given up for an earlier throw-in goes just before the new one" {
  expect journey_to([(1, "19:00"), (2, "15:00"), (3, "10:00"), (1, "12:00")]) == [3, 1, 4, 2]
  expect journey_to([(1, "19:00"), (2, "12:00"), (1, "12:00"), (3, "12:00")]) == [2, 1, 3, 4]
  expect journey_to([(1, "19:00"), (2, "18:00"), (2, "12:00"), (1, "12:00")]) == [2, 3, 1, 4]
}

test "after several moves, a match's appointments go in the order that they were made" {
  expect journey_to([(1, "17:00"), (1, "15:00"), (1, "13:00"), (2, "14:00")]) == [1, 2, 3, 4]
  expect journey_to([(1, "15:00"), (1, "17:00"), (1, "13:00"), (2, "14:00")]) == [1, 2, 3, 4]
  expect journey_to([(1, "15:00"), (1, "13:00"), (1, "17:00"), (2, "14:00")]) == [1, 2, 4, 3]
  expect journey_to([(1, "13:00"), (1, "17:00"), (1, "15:00"), (2, "14:00")]) == [1, 4, 2, 3]
}
