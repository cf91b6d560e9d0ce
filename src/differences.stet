// The days whose travel needs a ruling, or may.
import json { Json }
import time { Date }
import server/db { Tx }
import server/http
import server/verbs { Verbs }
import ./access { Treasurer }
import ./api { Period }
import ./books
import ./claims
import ./rules/prices { Km, RoadKm }
import ./rules/ruling { State }

pub fn add_routes(edit router: access.Router) {
  router.with(books.room_for_everyone, group => group.query("GET /differences", show_differences))
}

type Finding = queried | lapsed | differs

// Why a day is listed, if it is.
fn finding(state: State?, claimed_km: Km?, table_km: Km?, tolerance: RoadKm) -> Finding? {
  match state {
    some(:queried) => :queried
    some(:lapsed) => :lapsed
    some(:allowed | :upheld) => none
    none => if ((try claimed_km) - (try table_km)).abs() > tolerance { :differs } else { none }
  }
}

data Filter is http.Query { tolerance: RoadKm = 0 }

data Difference {
  official_id: Int,
  name: Text,
  day: Date,
  state: Finding,
  claimed_km: Km?,
  table_km: Km?,
}

data Differences is Json { days: List<Difference> }

fn show_differences(by: Treasurer, edit tx: Tx, period: Period, filter: Filter) -> Differences {
  claimed = claims.sum_by_day(edit tx, by.viewer, period)

  var listed = List<Difference>()
  books.each_official(edit tx, by, period, (official, days) => {
    for day in days {
      claimed_km = claimed.get((official.id, day.date))?.km
      table_km: Km? = if day.travel is :priced(trip) { trip.journey.km() } else { none }
      state = finding(day.state, claimed_km, table_km, filter.tolerance) else continue
      listed.push(Difference {
        official_id: official.id,
        name: official.name,
        day: day.date,
        state,
        claimed_km,
        table_km,
      })
    }
  })

  listed.sort_by(one => (one.day, one.official_id))
  Differences { days: listed }
}
