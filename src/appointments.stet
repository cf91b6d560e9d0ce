// Who is asked to officiate at each fixture. An appointment keeps the ground and the time that it
// was made for, even if its fixture moves, since the official may already have set out.
import error
import json { Json }
import sql { Row }
import time { Date }
import server/db { Page, Tx }
import server/http { Created }
import server/verbs { Verbs }
import ./access { Fixture, Secretary, Viewer }
import ./api { Added, Paging, Period }
import ./fixtures
import ./rules/journey { Reason }
import ./rules/prices { Duty }

pub fn add_routes(edit router: access.Router) {
  router.read("GET /appointments", list_appointments)
  router.change("POST /fixtures/:id/appointments", add_appointment)
}

// It stands until the official is given notice, which sets both `reason` and `notice_at`.
pub data Appointment is Json, Row {
  id: Int,
  fixture_id: Int,
  official_id: Int,
  duty: Duty,
  venue_id: Int,
  throw_in: Moment,
  day: Date,
  reason: Reason?,
  notice_at: Moment?,
}

data Filter is http.Query { fixture_id: Int? = none, official_id: Int? = none }

fn list_appointments(
  viewer: Viewer,
  filter: Filter,
  period: Period,
  paging: Paging,
) -> Page<Appointment> {
  var rows = access.appointments(viewer).where("day between {period.from} and {period.to}")
  if filter.fixture_id is some(id) { rows = rows.where("fixture_id = {id}") }
  if filter.official_id is some(id) { rows = rows.where("official_id = {id}") }
  db.page<Appointment>(rows, "throw_in, id", paging.page())
}

pub data Posting is Json, Row { official_id: Int, duty: Duty }

fn add_appointment(by: Secretary, edit tx: Tx, id: Int, posting: Posting) -> Created<Added> {
  fixture = fixtures.find(edit tx, id)
  Created(add(edit tx, by, fixture, posting))
}

pub fn add(edit tx: Tx, by: Secretary, fixture: Fixture, posting: Posting) -> Added {
  if fixture.status != :scheduled {
    fail error.conflict("That fixture is off.", code: "fixture_off")
  }

  added = tx.execute_one<Added>("""
    insert into {access.appointments_to_edit(by)}
      (fixture_id, official_id, duty, venue_id, throw_in, day)
    values (
      {fixture.id}, {posting.official_id}, {posting.duty},
      {fixture.venue_id}, {fixture.throw_in}, {fixture.day})
    on conflict do nothing returning id
    """)

  added else fail error.conflict(
    "The official already has a match at that time, or the fixture already has a referee.",
    code: "clash",
  )
}
