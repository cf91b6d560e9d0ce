// What the treasurer watches: each competition's costs, and the fixtures that still lack something.
import json { Json }
import time
import server/db { Tx }
import server/verbs { Verbs }
import ./access { Competition, Fixture, Treasurer }
import ./api { Period }
import ./books
import ./rules/entry { Hold }
import ./rules/prices { Duty }
import ./rules/totals { Totals }
import ./rules/travel { Missing }

pub fn add_routes(edit router: access.Router) {
  router.with(books.room_for_everyone, group => {
    group.query("GET /costs", show_costs)
    group.query("GET /outstanding", show_outstanding)
  })
}

data Cost { id: Int, name: Text, totals: Totals = Totals() }
data Costs is Json { totals: Totals, competitions: List<Cost> }

fn show_costs(by: Treasurer, edit tx: Tx, period: Period) -> Costs {
  competitions = tx.all<Competition>("select * from {access.competitions()} order by id")
  var costs = Map.of(competitions, one => (one.id, Cost { id: one.id, name: one.name }))
  var totals = Totals()

  books.each_official(edit tx, by, period, (_, days) => {
    for entry in days.flat_map(day => day.entries) {
      edit cost =
        costs.get(entry.appointment.competition_id) else panic("a fixture has a competition")
      cost.totals.add(entry)
      totals.add(entry)
    }
  })

  Costs { totals, competitions: costs.values() }
}

// An appointment that can't be paid in full yet.
data Held {
  id: Int,
  official_id: Int,
  name: Text,
  duty: Duty,
  day: time.Date,
  waiting_for: List<Hold>,
  missing: Missing?,
}

data Unsettled { fixture: Fixture, lacks_report: Bool, lacks_claim: Bool, appointments: List<Held> }
data Outstanding is Json { fixtures: List<Unsettled> }

fn held_by_fixture(edit tx: Tx, by: Treasurer, period: Period) -> Map<Int, List<Held>> {
  var held = Map<Int, List<Held>>()
  books.each_official(edit tx, by, period, (official, days) => {
    for day in days {
      for entry in day.entries {
        waiting_for = entry.waiting_for()
        if waiting_for.is_empty() { continue }

        held.get_or_insert(entry.appointment.call.fixture_id, []).push(Held {
          id: entry.appointment.id,
          official_id: official.id,
          name: official.name,
          duty: entry.appointment.duty,
          day: day.date,
          waiting_for,
          missing: if day.travel is :missing(missing) { missing } else { none },
        })
      }
    }
  })

  held
}

fn show_outstanding(by: Treasurer, edit tx: Tx, period: Period) -> Outstanding {
  held = held_by_fixture(edit tx, by, period)

  // This goes by the fixtures, so it also finds one that has no referee.
  unreported = Set.of(tx.all<Int>("""
    select id from {access.fixtures()}
    where status = 'scheduled' and throw_in <= now() and day between {period.from} and {period.to}
      and not exists (select 1 from {access.reports(by.viewer)} where fixture_id = fixture.id)
    """))

  ids = held.keys() + unreported.keys()
  fixtures =
    tx.all<Fixture>("select * from {access.fixtures()} where id = any({ids}) order by throw_in, id")
  Outstanding {
    fixtures: fixtures.map(fixture => {
      appointments: List<Held> = held.get(fixture.id) else []
      lacks_claim = appointments.any(one => one.waiting_for.has(:claim_line))
      Unsettled { fixture, lacks_report: unreported.has(fixture.id), lacks_claim, appointments }
    }),
  }
}
