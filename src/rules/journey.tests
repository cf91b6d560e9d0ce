import ./county { called_off, far, home, island, match_day, near, played }

fn km_of(calls: [Call]) -> Km { rebuild(home, calls, county.roads(), match_day).km() }

expect km_of([]) == 0
expect km_of([played(1, home, "15:00")]) == 0
expect km_of([played(1, far, "15:00")]) == 80

test "back-to-back matches are one journey" {
  expect km_of([played(1, near, "12:00"), played(2, far, "15:00")]) == 85
  expect km_of([played(1, far, "12:00"), played(2, far, "15:00")]) == 80
}

test "notice earns travel only if it came after the time to leave" {
  reason = each(Reason.postponed, Reason.cancelled, Reason.stood_down)
  call = played(1, far, "15:00")
  expect km_of([called_off(call, reason, "13:50")]) == 0
  expect km_of([called_off(call, reason, "13:50:01")]) == 80
}

test "an official who withdraws earns no travel, however late" {
  expect km_of([called_off(played(1, far, "15:00"), :withdrew, "14:59")]) == 0
}

test "the time to leave for a second match is from the first ground" {
  (first, second) = (played(1, near, "12:00"), played(2, far, "15:00"))
  expect km_of([first, called_off(second, :postponed, "14:05")]) == 40
  expect km_of([first, called_off(second, :postponed, "14:06")]) == 85
}

test "the time to leave is from home if the first match was called off in time" {
  first = called_off(played(1, near, "12:00"), :cancelled, "09:00")
  expect km_of([first, called_off(played(2, far, "15:00"), :postponed, "14:00")]) == 80
}

test "the time to leave is from a wasted trip's ground only if that match was called off first" {
  (first, second) = (played(1, near, "14:55"), played(2, far, "15:00"))
  off = called_off(second, :postponed, "14:00")
  expect km_of([called_off(first, :cancelled, "14:30"), off]) == 85

  early = called_off(played(1, near, "14:30"), :cancelled, "13:55")
  expect km_of([early, off]) == 40
}

fn is_last_travelled(calls: [Call]) -> Bool {
  rebuild(home, calls, county.roads(), match_day).legs[calls.size - 1].is_travelled
}

test "a notice is no more or less late for the match that the official is sent to instead" {
  (start, old_ground, new_ground) =
    (each(home, near, far), each(home, near, far), each(home, near, far))
  morning = played(1, start, "11:00")
  road = county.roads().between(start, new_ground, match_day) else panic("it's in the table")

  for minutes_of_notice in 0..120 by 3 {
    afternoon = played(2, old_ground, "15:00")
    notice_at = afternoon.throw_in - 1m * minutes_of_notice
    off = Call { ..afternoon, notice: Notice { reason: :postponed, notice_at } }

    // These are the earlier throw-ins that the official could still get to.
    for minutes_early in 1..minutes_of_notice - road.minutes {
      throw_in = off.throw_in - 1m * minutes_early
      instead = Call { fixture_id: 3, venue_id: new_ground, throw_in }
      expect is_last_travelled([morning, instead, off]) == is_last_travelled([morning, off])
    }
  }
}

test "a missing distance is named, unless it couldn't matter" {
  call = played(1, island, "15:00")
  expect km_of([call]) fails NoDistance { from_id: 1, to_id: 4 }
  expect km_of([called_off(call, :postponed, "12:00")]) fails NoDistance { from_id: 1, to_id: 4 }
  expect km_of([called_off(call, :postponed, "01:00")]) == 0
}
