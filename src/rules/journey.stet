// Rebuilds an official's day as one journey: from home, to each ground in turn, and home again.
import json { Json }
import sql { Row }
import time { Date }
import ./prices { DriveMinutes, Km, RoadKm, Roads, longest_drive_minutes }

// How long before throw-in an official has to be at the ground.
const early_arrival = 30m

// Why an appointment didn't go ahead. An official is `stood_down` by the board, but `withdrew` by
// their own choice.
pub type Reason = postponed | cancelled | stood_down | withdrew
pub Reason is Json, Row

pub data Notice is Json { reason: Reason, notice_at: Moment }

// Where and when an official was asked to be, and the notice that called that off, if one came.
pub data Call { fixture_id: Int, venue_id: Int, throw_in: Moment, notice: Notice? = none }

fn Call.leave_by(self, drive: DriveMinutes) -> Moment { @throw_in - early_arrival - 1m * drive }

fn Call.earns_travel(self, drive: DriveMinutes) -> Bool {
  notice = @notice else return true
  match notice.reason {
    :postponed | :cancelled | :stood_down => notice.notice_at > @leave_by(drive)
    :withdrew => false
  }
}

// Whether the official withdrew, or was told in time for even the longest drive.
pub spec fn Call.is_never_travelled(self) -> Bool {
  @notice is some(notice)
    and (notice.reason == :withdrew or notice.notice_at <= @throw_in - 30m - 12h)
}

// If this is false, the call earns no travel wherever the official was, so it needs no distance.
pub fn Call.could_earn_travel(self) -> Bool {
  claim result == not @is_never_travelled()

  @earns_travel(longest_drive_minutes)
}

// Whether the official went to this call instead of `later`, and not on the way to it. It was
// still ahead of them when `later` was called off, and they couldn't have gone to both.
spec fn Call.is_instead_of(self, later: Call, roads: Roads, day: Date) -> Bool {
  later.notice is some(notice)
    and notice.notice_at < @throw_in
    and (if @notice is some(own) { notice.notice_at < own.notice_at })
    and roads.between(@venue_id, later.venue_id, day) is some(road)
    and later.throw_in - 30m - 1m * road.minutes < @throw_in
}

fn Call.is_on_the_way_to(self, later: Call, roads: Roads, day: Date) -> Bool {
  claim result == not @is_instead_of(later, roads, day)

  notice = later.notice else return true
  road = roads.between(@venue_id, later.venue_id, day) else return true
  ahead_until = min(@throw_in, @notice?.notice_at else @throw_in)
  notice.notice_at >= ahead_until or later.leave_by(road.minutes) >= @throw_in
}

// The way to one call's ground. If it isn't travelled, the official stays at `from_id`. `leave_by`
// is when they needed to leave `leave_from_id`, which is the last place that was on their way.
pub data Leg is Json {
  from_id: Int,
  is_travelled: Bool = false,
  km: RoadKm = 0,
  leave_from_id: Int,
  leave_by: Moment? = none,
}

pub data NoDistance is Json { from_id: Int, to_id: Int }

// Whether `leg` is the right way to `call`, for an official who is at `leg.from_id`.
spec fn is_right_leg(leg: Leg, call: Call, roads: Roads, day: Date) -> Bool {
  road = roads.between(leg.from_id, call.venue_id, day)
  planned = roads.between(leg.leave_from_id, call.venue_id, day)
  drive: Int = planned?.minutes else longest_drive_minutes
  needed_to_leave = call.throw_in - 30m - 1m * drive
  sets_out = match call.notice {
    none => true
    some(notice) => notice.reason != :withdrew and notice.notice_at > needed_to_leave
  }

  is_timed_right = match leg.leave_by {
    none => call.is_never_travelled()
    some(shown) => planned is not none and shown == needed_to_leave
  }

  leg.is_travelled == sets_out
    and is_timed_right
    and if sets_out { road is some(known) and leg.km == known.km } else { leg.km == 0 }
}

fn leg_to(call: Call, from_id: Int, leave_from_id: Int, roads: Roads, day: Date) -> Leg {
  claim if succeeds {
    result.from_id == from_id
      and result.leave_from_id == leave_from_id
      and is_right_leg(result, call, roads, day)
  }

  claim if fails gap {
    (gap.from_id == from_id or gap.from_id == leave_from_id)
      and gap.to_id == call.venue_id
      and roads.between(gap.from_id, gap.to_id, day) is none
  }

  // Nobody who only heard at the ground goes unpaid, and nobody who had a day's notice is paid.
  claim if succeeds and call.notice is some(notice) and notice.reason != :withdrew {
    if notice.notice_at > call.throw_in - 30m { result.is_travelled }
  }

  claim if succeeds and call.notice is some(notice) {
    if notice.notice_at <= call.throw_in - 24h { not result.is_travelled }
  }

  if not call.could_earn_travel() { return Leg { from_id, leave_from_id } }

  planned = roads.between(leave_from_id, call.venue_id, day)
    else fail NoDistance { from_id: leave_from_id, to_id: call.venue_id }
  leave_by = call.leave_by(planned.minutes)
  if not call.earns_travel(planned.minutes) { return Leg { from_id, leave_from_id, leave_by } }

  road = roads.between(from_id, call.venue_id, day)
    else fail NoDistance { from_id, to_id: call.venue_id }
  Leg { from_id, is_travelled: true, km: road.km, leave_from_id, leave_by }
}

// `legs` has one for each of the day's calls.
pub data Journey { legs: List<Leg>, km_home: RoadKm }

pub fn Journey.km(self) -> Km { Km.units(@legs.sum(leg => leg.km.units) + @km_home.units) }

// Where the official is once the first `done` calls are over.
spec fn whereabouts(home_id: Int, calls: [Call], legs: [Leg], done: Int) -> Int {
  call = calls.get(done - 1) else return home_id
  leg = legs.get(done - 1) else return home_id
  if leg.is_travelled { call.venue_id } else { leg.from_id }
}

// The last ground that `legs` go to which is on the way to `later`, or else home.
spec fn start_for(
  later: Call,
  home_id: Int,
  calls: [Call],
  legs: [Leg],
  roads: Roads,
  day: Date,
) -> Int {
  claim result == home_id or any at, made in legs {
    made.is_travelled
      and calls.get(at) is some(stop)
      and stop.venue_id == result
      and not stop.is_instead_of(later, roads, day)
  }

  leg = legs.last() else return home_id
  if leg.is_travelled
      and calls.get(legs.size - 1) is some(call)
      and not call.is_instead_of(later, roads, day) {
    return call.venue_id
  }

  start_for(later, home_id, calls, legs[..legs.size - 1], roads, day)
}

pub spec fn stays_at(home_id: Int, calls: [Call], legs: [Leg]) -> Bool {
  every at, leg in legs {
    not leg.is_travelled or calls.get(at)?.venue_id == some(home_id)
  }
}

// Each leg begins where the last one ended, and the only trip home is at the end.
pub spec fn Journey.follows(self, home_id: Int, calls: [Call], roads: Roads, day: Date) -> Bool {
  @legs.size == calls.size
    and (every at, leg in @legs {
      leg.from_id == whereabouts(home_id, calls, @legs, at)
        and leg.leave_from_id == start_for(calls[at], home_id, calls, @legs[..at], roads, day)
        and is_right_leg(leg, calls[at], roads, day)
    })
    and roads.between(whereabouts(home_id, calls, @legs, calls.size), home_id, day) is some(road)
    and @km_home == road.km
}

// Whether the official could have had to be at this place.
pub spec fn is_stop(place_id: Int, home_id: Int, calls: [Call]) -> Bool {
  place_id == home_id
    or any call in calls { call.venue_id == place_id and not call.is_never_travelled() }
}

// Whether the table really lacks this distance, and it's between two of the day's stops.
pub spec fn NoDistance.is_gap(self, home_id: Int, calls: [Call], roads: Roads, day: Date) -> Bool {
  roads.between(@from_id, @to_id, day) is none
    and is_stop(@from_id, home_id, calls)
    and is_stop(@to_id, home_id, calls)
}

// Whether the official didn't yet need to leave home for any of these calls.
spec fn is_still_at_home(
  now: Moment,
  home_id: Int,
  calls: [Call],
  roads: Roads,
  day: Date,
) -> Bool {
  every call in calls {
    drive: Int = roads.between(home_id, call.venue_id, day)?.minutes else 0
    now <= call.throw_in - 30m - 1m * drive
  }
}

// Where the official was to set out from for the call that comes after `legs`.
fn next_start(home_id: Int, calls: [Call], legs: [Leg], roads: Roads, day: Date) -> Int {
  require legs.size < calls.size
  claim result == start_for(calls[legs.size], home_id, calls, legs, roads, day)

  next = calls[legs.size]
  for at, leg in reverse legs {
    if leg.is_travelled and calls[at].is_on_the_way_to(next, roads, day) {
      return calls[at].venue_id
    }
  }

  home_id
}

// Follows `calls` in the order that they're given, which order.stet decides.
pub fn rebuild(home_id: Int, calls: [Call], roads: Roads, day: Date) -> Journey {
  claim if succeeds { result.follows(home_id, calls, roads, day) }
  claim if fails gap { gap.is_gap(home_id, calls, roads, day) }

  // An official who never has to leave home goes no distance.
  claim if succeeds and stays_at(home_id, calls, result.legs) { result.km() == 0 }

  // Notice earns nothing if it came before the official had to leave home for anything.
  claim if succeeds {
    every at, call in calls {
      if call.notice is some(notice) and result.legs[at].is_travelled {
        not is_still_at_home(notice.notice_at, home_id, calls, roads, day)
      }
    }
  }

  var legs = List<Leg>(), here = home_id
  for at, call in calls {
    invariant legs.size == at and here == whereabouts(home_id, calls, legs, at)
    invariant is_stop(here, home_id, calls)
    invariant if stays_at(home_id, calls, legs) {
      here == home_id and legs.sum(made => made.km.units) == 0
    }

    invariant every done, made in legs {
      if calls[done].notice is some(notice) and made.is_travelled {
        not is_still_at_home(notice.notice_at, home_id, calls, roads, day)
      }
    }

    leg = leg_to(call, here, next_start(home_id, calls, legs, roads, day), roads, day)
    if leg.is_travelled { here = call.venue_id }
    legs.push(leg)
  }

  road_home = roads.between(here, home_id, day)
    else fail NoDistance { from_id: here, to_id: home_id }
  Journey { legs, km_home: road_home.km }
}

pub type Grounds = List<Int> where not it.is_empty()

// Where a journey goes, whatever its distances and times. A ground that follows itself counts once.
pub data Route { home_id: Int, ground_ids: Grounds }

// The ground of each call that `legs` travel to, in order.
spec fn grounds_reached(calls: [Call], legs: [Leg]) -> [Int] {
  claim if legs.size <= calls.size { result.is_empty() == legs.all(leg => not leg.is_travelled) }

  last = legs.last() else return []
  earlier = grounds_reached(calls, legs[..legs.size - 1])
  if last.is_travelled and calls.get(legs.size - 1) is some(call) {
    earlier + [call.venue_id]
  } else {
    earlier
  }
}

pub spec fn Route.is_taken(self, home_id: Int, calls: [Call], legs: [Leg]) -> Bool {
  @home_id == home_id and @ground_ids == grounds_reached(calls, legs).deduped()
}

// Returns none if no match is travelled to.
pub fn route_of(home_id: Int, calls: [Call], legs: [Leg]) -> Route? {
  require legs.size == calls.size
  claim (result is none) == legs.all(leg => not leg.is_travelled)
  claim if result is some(route) { route.is_taken(home_id, calls, legs) }

  var ground_ids = List<Int>()
  for at, leg in legs {
    if leg.is_travelled { ground_ids.push(calls[at].venue_id) }
  }

  ground_ids.dedup()
  if ground_ids.is_empty() { none } else { Route { home_id, ground_ids } }
}
