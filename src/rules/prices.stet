// The board's figures: fees, the mileage rate, officials' homes and the table of distances. Each
// applies from a date, so a new rate or a move of house leaves earlier matches as they were.
import json { Json }
import sql { Row }
import time { Date }

pub type Euro = Decimal(2)
pub type Km = Decimal(1)

pub type Fee = Euro where 0 <= it <= 10_000
pub type PerKm = Decimal(4) where 0 <= it <= 100

pub const longest_drive_minutes = 720

pub type RoadKm = Km where 0 <= it <= 2_000
pub type DriveMinutes = Int where 0 <= it <= longest_drive_minutes

pub data Road { km: RoadKm, minutes: DriveMinutes }

// Two different places are always some way apart.
pub type TableRoad = Road where it.km > 0

pub type Duty = referee | linesman | umpire | sideline
pub Duty is Json, Row

// What one competition pays for each duty.
pub data Fees { referee: Fee, linesman: Fee, umpire: Fee, sideline: Fee }
pub Fees is Json, Row

pub fn Fees.of_duty(self, duty: Duty) -> Fee {
  match duty {
    :referee => @referee
    :linesman => @linesman
    :umpire => @umpire
    :sideline => @sideline
  }
}

pub data Dated<T> { since: Date, value: T }

// Returns the latest entry that had begun by `day`. The history may be in any order.
fn in_force<T: Plain + Equal>(history: [Dated<T>], day: Date) -> Dated<T>? {
  claim (result is none) == history.all(entry => entry.since > day)
  claim if result is some(found) {
    history.has(found)
      and found.since <= day
      and every entry in history { entry.since <= found.since or entry.since > day }
  }

  history.filter(entry => entry.since <= day).max_by(entry => entry.since)
}

// The table of distances between places, which are the same both ways.
pub type Roads { by_ends: Map<(Int, Int), List<Dated<TableRoad>>> }

pub fn Roads.new() -> Roads { Roads { by_ends: Map() } }

fn ends(a: Int, b: Int) -> (Int, Int) { (min(a, b), max(a, b)) }

pub fn Roads.add(edit self, a: Int, b: Int, road: Dated<TableRoad>) {
  @by_ends.get_or_insert(ends(a, b), []).push(road)
}

pub fn Roads.between(self, a: Int, b: Int, day: Date) -> Road? {
  claim if result is some(road) { (road.km == 0) == (a == b) }

  if a == b { return Road { km: 0, minutes: 0 } }
  in_force(try @by_ends.get(ends(a, b)), day)?.value
}

pub data Prices {
  roads: Roads = Roads(),
  rates: List<Dated<PerKm>> = [],
  fees: Map<Int, List<Dated<Fees>>> = Map(),  // by competition
  homes: Map<Int, List<Dated<Int>>> = Map(),  // the ids of places, by official
}

pub fn Prices.rate(self, day: Date) -> PerKm? { in_force(@rates, day)?.value }

pub fn Prices.home(self, official_id: Int, day: Date) -> Int? {
  in_force(try @homes.get(official_id), day)?.value
}

pub fn Prices.fee(self, competition_id: Int, duty: Duty, day: Date) -> Fee? {
  fees = try in_force(try @fees.get(competition_id), day)
  fees.value.of_duty(duty)
}

pub fn mileage(km: Km, rate: PerKm) -> Euro {
  // It's the nearest cent, and half a cent goes to the official.
  claim if km >= 0 { -500 < result.units * 1000 - km.units * rate.units <= 500 }

  thousandths_of_a_cent = km.units * rate.units
  Euro.units((thousandths_of_a_cent + 500) / 1000)
}
