// The board's figures: fees, the mileage rate, officials' homes and the table of distances. Each
// applies from a date, so a new rate or a move of house leaves earlier matches as they were.
import json { Json }
import sql { Row }
import time { Date }

pub type Euro = Decimal(2)
pub type Km = Decimal(1)

pub type Fee = Euro where 0 <= it <= 10_000
pub type PerKm = Decimal(4) where 0 <= it <= 100

pub const longest_drive_minutes = 720

pub type RoadKm = Km where 0 <= it <= 2_000
pub type DriveMinutes = Int where 0 <= it <= longest_drive_minutes

pub data Road { km: RoadKm, minutes: DriveMinutes }

// Two different places are always some way apart.
pub type TableRoad = Road where it.km > 0

pub type Duty = referee | linesman | umpire | sideline
pub Duty is Json, Row

// What one competition pays for each duty.
pub data Fees { referee: Fee, linesman: Fee, umpire: Fee, sideline: Fee }
pub Fees is Json, Row

pub fn Fees.of_duty(self, duty: Duty) -> Fee {
  match duty {
    :referee => @referee
    :linesman => @linesman
    :umpire => @umpire
    :sideline => @sideline
  }
}

pub data Dated<T> { since: Date, value: T }

// Returns the latest entry that had begun by `day`. The history may be in any order.
fn in_force<T: Plain + Equal>(history: [Dated<T>], day: Date) -> Dated<T>? {
  claim (result is none) == history.all(entry => entry.since > day)
  claim if result is some(found) {
    history.has(found)
      and found.since <= day
      and every entry in history { entry.since <= found.since or entry.since > day }
  }

  history.filter(entry => entry.since <= day).max_by(entry => entry.since)
}

// Whether `found` is the value of the latest entry that had begun by `day`, or none if none had.
spec fn applies<T: Plain + Equal>(found: T?, history: [Dated<T>], day: Date) -> Bool {
  value = found else return every entry in history { entry.since > day }
  any entry in history {
    entry.value == value and is_latest(entry.since, history, day)
  }
}

spec fn is_latest<T: Plain + Equal>(since: Date, history: [Dated<T>], day: Date) -> Bool {
  since <= day and every entry in history { entry.since <= since or entry.since > day }
}

// The table of distances between places, which are the same both ways.
pub type Roads { by_ends: Map<(Int, Int), List<Dated<TableRoad>>> }

pub fn Roads.new() -> Roads { Roads { by_ends: Map() } }

fn ends(a: Int, b: Int) -> (Int, Int) { (min(a, b), max(a, b)) }

// All that has been added for the road from `a` to `b`.
spec fn Roads.history(self, a: Int, b: Int) -> [Dated<TableRoad>] {
  @by_ends.get(if a < b { (a, b) } else { (b, a) }) else []
}

pub fn Roads.add(edit self, a: Int, b: Int, road: Dated<TableRoad>) {
  // It's added both ways, and to no other road.
  claim every from: Int {
    every to: Int {
      is_added = (from == a and to == b) or (from == b and to == a)
      @history(from, to) == (old self).history(from, to) + if is_added { [road] } else { [] }
    }
  }

  @by_ends.get_or_insert(ends(a, b), []).push(road)
}

pub fn Roads.between(self, a: Int, b: Int, day: Date) -> Road? {
  claim if result is some(road) { (road.km == 0) == (a == b) }
  claim if a == b { result is some(road) and road.minutes == 0 }
  spec history = @history(a, b)
  claim a == b or match result {
    none => every entry in history { entry.since > day }
    some(road) => any entry in history {
      entry.value == road and is_latest(entry.since, history, day)
    }
  }

  if a == b { return Road { km: 0, minutes: 0 } }
  in_force(try @by_ends.get(ends(a, b)), day)?.value
}

pub data Prices {
  roads: Roads = Roads(),
  rates: List<Dated<PerKm>> = [],
  fees: Map<Int, List<Dated<Fees>>> = Map(),  // by competition
  homes: Map<Int, List<Dated<Int>>> = Map(),  // the ids of places, by official
}

pub fn Prices.rate(self, day: Date) -> PerKm? {
  claim applies<PerKm>(result, @rates, day)

  in_force(@rates, day)?.value
}

pub fn Prices.home(self, official_id: Int, day: Date) -> Int? {
  claim applies<Int>(result, @homes.get(official_id) else [], day)

  in_force(try @homes.get(official_id), day)?.value
}

pub fn Prices.fee(self, competition_id: Int, duty: Duty, day: Date) -> Fee? {
  spec scales = @fees.get(competition_id) else []
  claim match result {
    none => every scale in scales { scale.since > day }
    some(fee) => any scale in scales {
      is_latest(scale.since, scales, day) and fee == scale.value.of_duty(duty)
    }
  }

  fees = try in_force(try @fees.get(competition_id), day)
  fees.value.of_duty(duty)
}

pub fn mileage(km: Km, rate: PerKm) -> Euro {
  // It's the nearest cent, and half a cent goes to the official.
  claim if km >= 0 { -500 < result.units * 1000 - km.units * rate.units <= 500 }

  thousandths_of_a_cent = km.units * rate.units
  Euro.units((thousandths_of_a_cent + 500) / 1000)
}
