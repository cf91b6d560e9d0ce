// Prices a day's journey, and shares its cost among the day's matches.
import json { Json }
import time { Date }
import ./journey { Call, Journey, Leg, NoDistance, Route }
import ./prices { Euro, PerKm, Prices, RoadKm, Roads }

pub type Expenses = Euro where 0 <= it <= 500

// What the treasurer has allowed for a whole day, for as long as its journey takes this route.
pub data Allowance { route: Route, km: RoadKm, expenses: Expenses }

// `shares` has one for each of the journey's legs. `journey` is always the table's, but if
// `is_allowed`, `cost` is an allowance's.
pub type Travel {
  pub readonly home_id: Int,
  pub readonly journey: Journey,
  pub readonly rate: PerKm,
  pub readonly is_allowed: Bool,
  pub readonly cost: Euro,
  pub readonly shares: List<Euro>,
}
  claim @shares.size == @journey.legs.size
  claim @shares.sum(share => share.units) == @cost.units
  claim every at, share in @shares { @journey.legs[at].is_travelled or share == 0 }
  claim every share in @shares { share >= 0 }

// A figure that the treasurer has to enter before a day's travel can be priced.
pub type Missing = home | mileage_rate | distance(NoDistance)
pub Missing is Json { tag = :member("what") }

// No share is a cent or more from its exact proportion.
spec fn is_shared_by(cost: Euro, shares: [Euro], weights: [Int]) -> Bool {
  whole = weights.sum()
  shares.size == weights.size and every at, share in shares {
    if whole > 0 {
      -whole < share.units * whole - cost.units * weights[at] < whole
    } else {
      share == 0
    }
  }
}

fn share_out(cost: Euro, weights: [Size]) -> List<Euro> {
  proved require cost == 0 or weights.sum() > 0
  claim result.size == weights.size
  claim result.sum(share => share.units) == cost.units
  claim every at, share in result {
    if weights[at] == 0 { share == 0 }
  }

  claim is_shared_by(cost, result, weights)
  claim if cost >= 0 {
    every share in result { share >= 0 }
  }

  if cost == 0 { return List.filled(weights.size, cost) }
  cost.split_by_weights(weights) else panic("some weight is positive")
}

// Whether call `at` takes the official to this match at this ground.
spec fn is_visit(calls: [Call], legs: [Leg], at: Int, fixture_id: Int, venue_id: Int) -> Bool {
  calls.get(at) is some(call)
    and call.fixture_id == fixture_id
    and call.venue_id == venue_id
    and legs.get(at) is some(leg)
    and leg.is_travelled
}

// The ground's distance from home for the first visit to a match there, and otherwise nothing. If
// the official never leaves their home place, each first visit weighs the same.
spec fn weight_of(
  home_id: Int,
  calls: [Call],
  legs: [Leg],
  roads: Roads,
  day: Date,
  at: Int,
) -> Int {
  call = calls.get(at) else return 0
  is_first_visit = is_visit(calls, legs, at, call.fixture_id, call.venue_id)
    and every earlier in 0..at {
      not is_visit(calls, legs, earlier, call.fixture_id, call.venue_id)
    }

  if is_first_visit and roads.between(home_id, call.venue_id, day) is some(road) {
    if journey.stays_at(home_id, calls, legs) { 1 } else { road.km.units }
  } else {
    0
  }
}

spec fn weights_of(home_id: Int, calls: [Call], legs: [Leg], roads: Roads, day: Date) -> [Int] {
  range_list(0, calls.size).map(at => weight_of(home_id, calls, legs, roads, day, at))
}

// A match bears the cost by its ground's distance from home, or equally if they're all at home.
// One whose throw-in was put back has two calls to the same ground, and counts once.
fn weigh(home_id: Int, calls: [Call], made: Journey, roads: Roads, day: Date) -> List<Size> {
  proved require made.follows(home_id, calls, roads, day)
  claim if succeeds { result == weights_of(home_id, calls, made.legs, roads, day) }
  claim if fails gap { gap.is_gap(home_id, calls, roads, day) }
  claim if succeeds {
    result.size == calls.size
      and (result.sum() > 0 or made.legs.all(leg => not leg.is_travelled))
      and every at, weight in result { made.legs[at].is_travelled or weight == 0 }
  }

  is_at_home = every at, leg in made.legs { not leg.is_travelled or calls[at].venue_id == home_id }
  var weights = List<Size>(), counted = Set<(Int, Int)>()
  for at, call in calls {
    invariant weights.sum() > 0
      or (journey.stays_at(home_id, calls, made.legs[..at])
        and every seen in counted { seen.1 == home_id })
    invariant every done, weight in weights {
      weight == weight_of(home_id, calls, made.legs, roads, day, done)
    }

    invariant every seen: (Int, Int) {
      counted.has(seen) == any done in 0..at { is_visit(calls, made.legs, done, seen.0, seen.1) }
    }

    visit = (call.fixture_id, call.venue_id)
    if made.legs[at].is_travelled and not counted.has(visit) {
      road = roads.between(home_id, call.venue_id, day)
        else fail NoDistance { from_id: home_id, to_id: call.venue_id }
      counted.add(visit)
      weights.push(if is_at_home { 1 } else { road.km.units })
    } else {
      weights.push(0)
    }
  }

  weights
}

// Whether the cost is by the table's distance, or else by an allowance for this very route.
spec fn Travel.has_right_cost(self, calls: [Call], allowance: Allowance?) -> Bool {
  if allowance is some(allowed) and allowed.route.is_taken(@home_id, calls, @journey.legs) {
    return @is_allowed and @is_priced_for(allowed.km.units, allowed.expenses)
  }

  not @is_allowed
    and @is_priced_for(@journey.legs.sum(leg => leg.km.units) + @journey.km_home.units, 0)
}

// Whether the cost is this distance at the day's rate, to the nearest cent, plus the expenses.
spec fn Travel.is_priced_for(self, tenths_of_a_km: Int, expenses: Euro) -> Bool {
  -500 < (@cost.units - expenses.units) * 1000 - tenths_of_a_km * @rate.units <= 500
}

// Whether this is the official's one journey to `calls`, at the figures that applied on `day`.
pub spec fn Travel.is_for(
  self,
  official_id: Int,
  day: Date,
  calls: [Call],
  known: Prices,
  allowance: Allowance?,
) -> Bool {
  known.home(official_id, day) == some(@home_id)
    and known.rate(day) == some(@rate)
    and @journey.follows(@home_id, calls, known.roads, day)
    and @has_right_cost(calls, allowance)
    and is_shared_by(@cost, @shares, weights_of(@home_id, calls, @journey.legs, known.roads, day))
}

// Whether the board really lacks this figure.
pub spec fn Missing.is_gap(
  self,
  official_id: Int,
  day: Date,
  calls: [Call],
  known: Prices,
) -> Bool {
  match self {
    :home => known.home(official_id, day) is none
    :mileage_rate => known.rate(day) is none
    :distance(gap) =>
      known.home(official_id, day) is some(home_id) and gap.is_gap(home_id, calls, known.roads, day)
  }
}

pub fn of_day(
  official_id: Int,
  day: Date,
  calls: [Call],
  known: Prices,
  allowance: Allowance? = none,
) -> Travel {
  claim if succeeds { result.is_for(official_id, day, calls, known, allowance) }
  claim if fails missing { missing.is_gap(official_id, day, calls, known) }

  home_id = known.home(official_id, day) else fail Missing.home
  rate = known.rate(day) else fail Missing.mileage_rate
  made = journey.rebuild(home_id, calls, known.roads, day) catch gap { fail Missing.distance(gap) }
  weights = weigh(home_id, calls, made, known.roads, day) catch gap { fail Missing.distance(gap) }

  var is_allowed = false, cost = prices.mileage(made.km(), rate)
  if allowance is some(allowed) and journey.route_of(home_id, calls, made.legs) == allowed.route {
    is_allowed = true
    cost = prices.mileage(allowed.km, rate) + allowed.expenses
  }

  Travel { home_id, journey: made, rate, is_allowed, cost, shares: share_out(cost, weights) }
}

// An allowance never changes the journey, and one for another route doesn't move a cent.
pub proof fn is_only_for_its_route(
  official_id: Int,
  day: Date,
  calls: [Call],
  known: Prices,
  allowance: Allowance,
) {
  claim if of_day(official_id, day, calls, known) succeeds {
    by_table = of_day(official_id, day, calls, known)
    ruled = of_day(official_id, day, calls, known, allowance)
    ruled.journey == by_table.journey
      and (ruled.shares == by_table.shares
        or allowance.route.is_taken(by_table.home_id, calls, by_table.journey.legs))
  }
}

// A day's travel, or the figure that it's waiting for.
pub type Pricing = priced(Travel) | missing(Missing)

pub fn price(
  official_id: Int,
  day: Date,
  calls: [Call],
  known: Prices,
  allowance: Allowance?,
) -> Pricing {
  trip = of_day(official_id, day, calls, known, allowance) catch missing {
    return :missing(missing)
  }

  :priced(trip)
}

// What each of the day's calls has earned, or none if that depends on the missing figure.
pub fn Pricing.shares(self, calls: [Call]) -> List<Euro?> {
  match self {
    :priced(trip) => trip.shares.map(share => some(share))
    :missing(_) => calls.map(share_if_unpriced)
  }
}

fn share_if_unpriced(call: Call) -> Euro? {
  if call.could_earn_travel() { none } else { Euro.units(0) }
}
