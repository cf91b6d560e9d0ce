// A small county for the rules' tests. Every road takes a minute for each kilometre.
import time { Date }
import ./journey { Call, Notice, Reason }
import ./prices { Dated, Fees, Prices, Road, Roads }

pub const home = 1
pub const near = 2    // 20 km from home
pub const far = 3     // 40 km from home, and 25 from near
pub const island = 4  // It isn't in the table.

pub const match_day = Date { year: 2027, month: 2, day: 6 }

pub fn roads() -> Roads {
  var known = Roads()
  known.add(home, near, Dated { since: match_day, value: Road { km: 20, minutes: 20 } })
  known.add(home, far, Dated { since: match_day, value: Road { km: 40, minutes: 40 } })
  known.add(near, far, Dated { since: match_day, value: Road { km: 25, minutes: 25 } })
  known
}

pub fn at(clock: Str) -> Moment {
  match_day.at(time.TimeOfDay.parse(clock) else panic("that's a time"))
}

pub fn played(fixture_id: Int, venue_id: Int, throw_in: Str) -> Call {
  Call { fixture_id, venue_id, throw_in: at(throw_in) }
}

pub fn called_off(call: Call, reason: Reason, told: Str) -> Call {
  Call { ..call, notice: Notice { reason, notice_at: at(told) } }
}

pub const ann = 7
pub const league = 1
pub const minor = 2  // It has no fees yet.

// Ann lives at `home`, and a kilometre is worth 41.8 cents.
pub fn figures() -> Prices {
  var known = Prices { roads: roads(), rates: [Dated { since: match_day, value: 0.418 }] }
  fees = Fees { referee: 40, linesman: 20, umpire: 10, sideline: 5 }
  known.homes[ann] = [Dated { since: match_day, value: home }]
  known.fees[league] = [Dated { since: match_day, value: fees }]
  known
}
