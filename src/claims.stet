// Officials' monthly claims. A claim is never changed. To add a match or mend a line, an official
// sends another for the same month, and the lines that matched before are marked as repeats.
import clock
import error
import format
import json { Json }
import sql { Row }
import time { Date, YearMonth }
import server/db { Page, Tx }
import server/http { Created }
import server/row
import server/verbs { Verbs }
import ./access { Official, Viewer }
import ./api { Name, Paging, Period }
import ./rules/matching { Candidate, Description, Outing, Status, Verdict }
import ./rules/prices { Euro, Fee, Km, RoadKm }

pub fn add_routes(edit router: access.Router) {
  router.read("GET /claims", list_claims)
  router.query("GET /claims/:id", show_claim)
  router.change("POST /claims", submit)
}

const max_lines = 200
const max_claims_a_day = 24

type Teams = List<Name> where it.size <= 2

data NewLine { day: Date, fixture_id: Int? = none, teams: Teams = [], fee: Fee, km: RoadKm }
  where fixture_id is not none or not teams.is_empty(), "needs a fixture_id or teams"

type NewLines = List<NewLine> where 1 <= it.size <= max_lines
data NewClaim is Json { month: YearMonth, lines: NewLines }

// `fixture_id` is the fixture that the line was found to be about, or else the one that it gave.
pub data Line is Json, Row {
  claim_id: Int,
  number: Int,
  day: Date,
  fixture_id: Int?,
  teams: List<Text>,
  fee: Fee,
  km: RoadKm,
  status: Status,
}

data Outcome { number: Int, status: Status, fixture_id: Int? }
data Submitted is Json { id: Int, lines: List<Outcome> }

fn submit(me: Official, edit tx: Tx, new: NewClaim) -> Created<Submitted> {
  is_in_month = new.lines.all(line => line.day.year_month() == new.month)
  error.check(is_in_month, "Every line has to be in the claim's month.")
  check_quota(edit tx, me)

  verdicts = judge(edit tx, me, new)
  claim_id = new_id()
  tx.execute("insert into {access.own_claims(me)} (id, month) values ({claim_id}, {new.month})")

  lines = List.filled_by(new.lines.size, at => {
    NewLine { day, fixture_id: given, teams, fee, km } = new.lines[at]
    fixture_id = verdicts[at].outing?.fixture_id else given
    Line { claim_id, number: at + 1, day, fixture_id, teams, fee, km, status: verdicts[at].status }
  })

  _ = tx.insert_all(access.own_claim_lines(me), lines)

  outcomes = lines.map(line => Outcome {
    number: line.number,
    status: line.status,
    fixture_id: line.fixture_id,
  })

  Created(Submitted { id: claim_id, lines: outcomes })
}

// An id from a counter would tell an official how many claims the others had sent. JavaScript
// reads 15 digits exactly.
fn new_id() -> Int { 1 + clock.random_id(999_999_999_999_999) }

fn check_quota(edit tx: Tx, me: Official) {
  recent = row.required(
    tx.one<Int>("select count(*) from {access.own_claims(me)} where submitted_at > now() - {24h}")
  )

  if recent >= max_claims_a_day {
    fail error.new(429, "That's too many claims for one day.", code: "over_quota")
  }
}

fn judge(edit tx: Tx, me: Official, new: NewClaim) -> List<Verdict> {
  (first, last) = (new.month.first_day(), new.month.last_day())

  // A fixture that was moved within a day has several appointments, and one line covers them all.
  candidates = tx.all<Candidate>("""
    select fixture_id, appointment.day, home_team, away_team,
      coalesce(bool_or(appointment.throw_in <= now()), false) as has_begun
    from {access.own_appointments(me)} join {access.fixtures()} on fixture.id = fixture_id
    where appointment.day between {first} and {last}
    group by fixture_id, appointment.day, home_team, away_team
    """)

  earlier = tx.all<Outing>("""
    select fixture_id, day from {access.own_claim_lines(me)}
    where status = 'matched' and fixture_id is not null and day between {first} and {last}
    """)

  described = new.lines.map(line => Description {
    day: line.day,
    fixture_id: line.fixture_id,
    teams: line.teams,
  })

  matching.judge_all(described, candidates, earlier)
}

data Summary is Json, Row { id: Int, official_id: Int, month: YearMonth, submitted_at: Moment }
data Filter is http.Query { official_id: Int? = none, month: YearMonth? = none }

fn list_claims(viewer: Viewer, filter: Filter, paging: Paging) -> Page<Summary> {
  var rows = access.claims(viewer)
  if filter.official_id is some(id) { rows = rows.where("official_id = {id}") }
  if filter.month is some(month) { rows = rows.where("month = {month}") }
  db.page<Summary>(rows, "submitted_at, id", paging.page())
}

data Detail is Json { summary: format.Flat<Summary>, lines: List<Line> }

fn show_claim(viewer: Viewer, edit tx: Tx, id: Int) -> Detail {
  summary = error.found(tx.find<Summary>(access.claims(viewer), id))
  lines =
    tx.all<Line>("select * from {access.claim_lines(viewer)} where claim_id = {id} order by number")
  Detail { summary: format.Flat(summary), lines }
}

// The sum of an official's matched lines for one day.
pub data Claimed { fees: Euro, km: Km }

data MatchedLine is Row { official_id: Int, day: Date, fee: Euro, km: Km }

// Returns those sums by official and day, for one official or else for all that the viewer sees.
pub fn sum_by_day(
  edit tx: Tx,
  viewer: Viewer,
  period: Period,
  official_id: Int? = none,
) -> Map<(Int, Date), Claimed> {
  var rows = access.claim_lines(viewer)
  if official_id is some(id) { rows = rows.where("official_id = {id}") }
  lines = tx.all<MatchedLine>("""
    select official_id, day, fee, km from {rows}
    where status = 'matched' and day between {period.from} and {period.to}
    """)

  // Most days have just one line, so this is quicker than having the database group them.
  var sums = Map<(Int, Date), Claimed>()
  for line in lines {
    edit sum = sums.get_or_insert((line.official_id, line.day), Claimed { fees: 0, km: 0 })
    sum.fees += line.fee
    sum.km += line.km
  }

  sums
}
