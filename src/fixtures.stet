// The list of fixtures.
import error
import json { Json }
import time { Date }
import tzdata
import server/db { Page, Tx }
import server/http { Created }
import server/row
import server/verbs { Verbs }
import ./access { Fixture, Official, Secretary }
import ./api { Added, Name, Paging, Period }

pub fn add_routes(edit router: access.Router) {
  router.read("GET /fixtures", list_fixtures)
  router.query("GET /fixtures/:id", show_fixture)
  router.change("POST /fixtures", create_fixture)
}

const ireland = tzdata.load("Europe/Dublin") else panic("that zone is built in")

// A fixture's day, and so its journey and its month, go by the clocks in Ireland.
pub fn day_of(throw_in: Moment) -> Date { ireland.to_local(throw_in).date }

pub fn find(edit tx: Tx, id: Int) -> Fixture {
  error.found(tx.find<Fixture>(access.fixtures(), id))
}

fn list_fixtures(_: Official, period: Period, paging: Paging) -> Page<Fixture> {
  rows = access.fixtures().where("day between {period.from} and {period.to}")
  db.page<Fixture>(rows, "throw_in, id", paging.page())
}

fn show_fixture(_: Official, edit tx: Tx, id: Int) -> Fixture { find(edit tx, id) }

data NewFixture is Json {
  competition_id: Int,
  home_team: Name,
  away_team: Name,
  venue_id: Int,
  throw_in: Moment,
}

fn create_fixture(by: Secretary, edit tx: Tx, new: NewFixture) -> Created<Added> {
  Created(row.required(tx.execute_one<Added>("""
    insert into {access.fixtures_to_edit(by)}
      (competition_id, home_team, away_team, venue_id, throw_in, day)
    values (
      {new.competition_id}, {new.home_team}, {new.away_team},
      {new.venue_id}, {new.throw_in}, {day_of(new.throw_in)})
    returning id
    """)))
}
