// Prices a day's journey, and shares its cost among the day's matches.
import json { Json }
import time { Date }
import ./journey { Call, Journey, NoDistance }
import ./prices { Euro, PerKm, Prices, Roads }

// `shares` has one for each of the journey's legs.
pub type Travel {
  pub readonly home_id: Int,
  pub readonly journey: Journey,
  pub readonly rate: PerKm,
  pub readonly cost: Euro,
  pub readonly shares: List<Euro>,
}
  claim @shares.size == @journey.legs.size
  claim @shares.sum(share => share.units) == @cost.units
  claim every at, share in @shares { @journey.legs[at].is_travelled or share == 0 }

// A figure that the treasurer has to enter before a day's travel can be priced.
pub type Missing = home | mileage_rate | distance(NoDistance)
pub Missing is Json { tag = :member("what") }

fn share_out(cost: Euro, weights: [Size]) -> List<Euro> {
  proved require cost == 0 or weights.sum() > 0
  claim result.size == weights.size
  claim result.sum(share => share.units) == cost.units
  claim every at, share in result {
    if weights[at] == 0 { share == 0 }
  }

  // No share is a cent or more from its exact proportion.
  spec whole = weights.sum()
  claim if whole > 0 {
    every at, share in result {
      -whole < share.units * whole - cost.units * weights[at] < whole
    }
  }

  if cost == 0 { return List.filled(weights.size, cost) }
  cost.split_by_weights(weights) else panic("some weight is positive")
}

// A match bears the cost by its ground's distance from home. One whose throw-in was put back has
// two calls to the same ground, and counts once.
fn weigh(home_id: Int, calls: [Call], made: Journey, roads: Roads, day: Date) -> List<Size> {
  proved require made.legs.size == calls.size
  claim if succeeds {
    result.size == calls.size
      and (result.sum() > 0 or journey.stays_at(home_id, calls, made.legs))
      and every at, weight in result { made.legs[at].is_travelled or weight == 0 }
  }

  var weights = List<Size>(), counted = Set<(Int, Int)>()
  for at, call in calls {
    invariant weights.sum() > 0
      or (journey.stays_at(home_id, calls, made.legs[..at])
        and every seen in counted { seen.1 == home_id })

    visit = (call.fixture_id, call.venue_id)
    if made.legs[at].is_travelled and not counted.has(visit) {
      road = roads.between(home_id, call.venue_id, day)
        else fail NoDistance { from_id: home_id, to_id: call.venue_id }
      counted.add(visit)
      weights.push(road.km.units)
    } else {
      weights.push(0)
    }
  }

  weights
}

pub fn of_day(official_id: Int, day: Date, calls: [Call], known: Prices) -> Travel {
  claim if succeeds {
    known.home(official_id, day) == some(result.home_id)
      and known.rate(day) == some(result.rate)
      and result.journey.legs.size == calls.size
      and result.cost == prices.mileage(result.journey.km(), result.rate)
  }

  home_id = known.home(official_id, day) else fail Missing.home
  rate = known.rate(day) else fail Missing.mileage_rate
  made = journey.rebuild(home_id, calls, known.roads, day) catch gap { fail Missing.distance(gap) }
  weights = weigh(home_id, calls, made, known.roads, day) catch gap { fail Missing.distance(gap) }
  cost = prices.mileage(made.km(), rate)
  Travel { home_id, journey: made, rate, cost, shares: share_out(cost, weights) }
}
