import ./county { ann, called_off, far, home, island, match_day, near, played }
import ./journey { Notice, Reason }
import ./prices { Dated, Road }

fn travel(calls: [Call]) -> Travel { of_day(ann, match_day, calls, county.figures()) }
fn cents(calls: [Call]) -> List<Int> { travel(calls).shares.map(share => share.units) }

test "a journey is shared by each ground's distance from home" {
  calls = [played(1, near, "12:00"), played(2, far, "15:00")]
  expect travel(calls).cost == 35.53
  expect cents(calls) == [1184, 2369]
}

test "the odd cents go to the earlier matches" {
  calls = [played(1, far, "12:00"), played(2, far, "14:00"), played(3, far, "16:00")]
  expect cents(calls) == [1115, 1115, 1114]
}

test "a match at home, or one that was called off in time, bears nothing" {
  expect cents([played(1, home, "12:00")]) == [0]
  expect cents([played(1, home, "12:00"), played(2, far, "15:00")]) == [0, 3344]

  off = called_off(played(1, near, "12:00"), :postponed, "09:00")
  expect cents([off, played(2, far, "15:00")]) == [0, 3344]
}

test "a match whose throw-in was put back counts once" {
  delayed = called_off(played(2, far, "14:00"), :postponed, "13:45")
  expect cents([played(1, far, "12:00"), delayed, played(2, far, "14:30")]) == [1672, 1672, 0]
}

test "a missing figure is named" {
  calls = [played(1, far, "12:00")]
  expect of_day(ann + 1, match_day, calls, county.figures()) fails :home
  expect of_day(ann, match_day, calls, Prices { ..county.figures(), rates: [] }) fails :mileage_rate
  expect travel([played(1, island, "12:00")]) fails :distance(NoDistance { from_id: 1, to_id: 4 })
}

test "a ground that's on the way needs its distance from home too" {
  var known = county.figures()
  for ground in [near, far] {
    known.roads.add(ground, island, Dated { since: match_day, value: Road { km: 9, minutes: 9 } })
  }

  calls = [played(1, near, "12:00"), played(2, island, "15:00"), played(3, far, "18:00")]
  expect of_day(ann, match_day, calls, known) fails :distance(NoDistance { from_id: 1, to_id: 4 })
  expect of_day(ann, match_day, calls[..2], known) fails :distance(NoDistance {
    from_id: 4,
    to_id: 1,
  })
}

// The shares, in cents, once Ann is allowed 2.5 km and 3.96 for a route. That comes to 5.01.
fn allowed_cents(ground_ids: List<Int>, calls: [Call], home_id: Int = home) -> List<Int> {
  allowance = Allowance { route: Route { home_id, ground_ids }, km: 2.5, expenses: 3.96 }
  of_day(ann, match_day, calls, county.figures(), allowance).shares.map(share => share.units)
}

test "an allowance is shared by each ground's distance from home" {
  later = played(2, far, "15:00")
  expect allowed_cents([near, far], [played(1, near, "12:00"), later]) == [167, 334]
  expect allowed_cents([home, far], [played(1, home, "12:00"), later]) == [0, 501]
}

test "an allowance is shared equally if every match that's travelled to is at home" {
  off = called_off(played(1, each(home, far), "11:00"), :postponed, "08:00")
  delayed = called_off(played(3, home, "14:00"), :postponed, "13:45")
  calls = [off, played(2, home, "12:00"), delayed, played(3, home, "14:30")]
  expect allowed_cents([home], calls) == [0, 251, 250, 0]
  expect cents(calls) == [0, 0, 0, 0]
}

test "a ground that follows itself counts once in a route, even past a match that's off" {
  (first, last) = (played(1, far, "12:00"), played(3, far, "19:00"))
  between = played(2, near, "15:00")
  expect allowed_cents([far], [first, called_off(between, :cancelled, "09:00"), last])
    == [251, 0, 250]
  expect allowed_cents([far, near, far], [first, between, last]) == [201, 100, 200]
}

test "an allowance for any other route leaves the table's figures" {
  calls = [played(1, near, "12:00"), played(2, far, "15:00")]
  others: List<List<Int>> = [[near], [far], [far, near], [near, far, near], [home, near, far]]
  for ground_ids in others { expect allowed_cents(ground_ids, calls) == cents(calls) }
  expect allowed_cents([near, far], calls, home_id: near) == cents(calls)
  expect allowed_cents([home], [called_off(played(1, home, "12:00"), :cancelled, "09:00")]) == [0]
}

type Ground = Int where 1 <= it <= 3
data Drawn { ground: Ground, reason: Reason?, minutes_of_notice: u8 }

test "a day costs no more than separate trips, and no share is negative" (
  first: Drawn,
  rest: List<Drawn>,
) {
  var calls = List<Call>()
  for at, drawn in [first] + rest {
    throw_in = county.at("09:00") + 10m * at
    notice = drawn.reason.map(reason => Notice {
      reason,
      notice_at: throw_in - 1m * drawn.minutes_of_notice,
    })

    calls.push(Call { fixture_id: at, venue_id: drawn.ground, throw_in, notice })
  }

  day = travel(calls)
  for at, share in day.shares {
    alone = travel([Call { ..calls[at], notice: none }]).cost
    expect 0 <= share <= alone
    expect day.journey.legs[at].is_travelled or share == 0
  }
}
