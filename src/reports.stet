// Referees' match reports.
import error
import json { Json }
import sql { Row }
import server/db { Tx }
import server/verbs { Verbs }
import ./access { Official, Secretary, Viewer }
import ./fixtures

pub fn add_routes(edit router: access.Router) {
  router.read("GET /fixtures/:id/report", show_report)
  router.change("PUT /fixtures/:id/report", put_report)
  router.change("DELETE /fixtures/:id/report", delete_report)
}

type Score = Int where 0 <= it <= 999
type Remarks = Text where it.char_count() <= 10_000

data Contents is Json, Row {
  home_goals: Score,
  home_points: Score,
  away_goals: Score,
  away_points: Score,
  remarks: Remarks = "",
}

data Report is Json, Row { fixture_id: Int, referee_id: Int, filed_at: Moment, report: Contents }

fn show_report(viewer: Viewer, id: Int) -> Report {
  error.found(db.one<Report>("select * from {access.reports(viewer)} where fixture_id = {id}"))
}

// A second report replaces the first.
fn put_report(referee: Official, edit tx: Tx, id: Int, new: Contents) {
  fixture = fixtures.find(edit tx, id)
  has_begun = tx.one<Bool>("""
    select throw_in <= now() from {access.own_appointments(referee)}
    where fixture_id = {fixture.id} and duty = 'referee' and reason is null
    """)
    else fail error.forbidden("Only a match's referee reports on it.", code: "not_the_referee")
  if not has_begun {
    fail error.conflict("That match hasn't begun.", code: "too_early")
  }

  tx.execute("""
    insert into {access.own_reports(referee)}
      (fixture_id, home_goals, home_points, away_goals, away_points, remarks)
    values (
      {fixture.id}, {new.home_goals}, {new.home_points},
      {new.away_goals}, {new.away_points}, {new.remarks})
    on conflict (fixture_id, referee_id) do update set
      home_goals = excluded.home_goals, home_points = excluded.home_points,
      away_goals = excluded.away_goals, away_points = excluded.away_points,
      remarks = excluded.remarks, filed_at = now()
    """)
}

// For a report that was filed in error. The referee's fee waits again.
fn delete_report(by: Secretary, edit tx: Tx, id: Int) {
  tx.must_change("delete from {access.reports_to_edit(by)} where fixture_id = {id}")
}
