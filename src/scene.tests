// The steps that the routes' tests share. They run the real server beside an empty database, on a
// simulated network and clock, which starts on 2027-03-01 just after 09:00.
import keys { FakeKeys }
import server/db { Schema }
import server/scenarios { Reply, TestClient, as_user }
import server/test_db
import ./database
import ./main

pub const admin_id = 1
const admin_token: Str = "the admin's token for tests"

// The test database accepts any client, so its password is empty.
pub fn fake_keys() -> FakeKeys {
  FakeKeys.with_keys([("DATABASE_URL", "".bytes), ("ADMIN_TOKEN", admin_token.bytes)])
}

pub fn with_server(scene: fn()) { test_db.run(main.main, database.Migrations.steps, scene) }

fn with_token(name: Str, token: Str) -> TestClient {
  as_user(name).with_header("authorization", "Bearer {token}")
}

pub fn treasurer() -> TestClient { with_token("treasurer", admin_token) }

// Makes a JSON object from members that are written with single quotes.
pub fn object(members: Str) -> Text { "\{" + members.replace("'", "\"") + "}" }

// The code of a reply that has to be a 409.
pub fn conflict(reply: Reply) -> Text {
  expect reply.status() == 409
  reply.text_at("code")
}

pub data Person { id: Int, client: TestClient }

// Returns a client that signs in with a new token for the account.
pub fn issue_token(name: Str, account_id: Int) -> TestClient {
  with_token(name, treasurer().post("/accounts/{account_id}/token", "").text_at("token"))
}

pub fn add_person(name: Str, role: Str = "official") -> Person {
  id = treasurer().post("/accounts", object("'name':'{name}','role':'{role}'")).int_at("id")
  Person { id, client: issue_token(name, id) }
}

// ## Places, competitions and figures
// Every county in these tests has the same ids, and sets its own figures.

pub const home = 1
pub const near = 2
pub const far = 3
pub const island = 4  // It isn't in the table of distances.

pub const league = 1
pub const minor = 2

pub fn add_places_and_competitions() {
  for name in ["Home", "Near", "Far", "Island"] {
    expect treasurer().post("/places", object("'name':'{name}'")).status() == 201
  }

  for name in ["League", "Minor"] {
    expect treasurer().post("/competitions", object("'name':'{name}'")).status() == 201
  }
}

// With no `minutes`, the drive takes one for each kilometre.
pub fn set_distance(
  from_id: Int,
  to_id: Int,
  km: Int,
  minutes: Int? = none,
  since: Str = "2026-01-01",
) -> Reply {
  distance = object("'from_id':{from_id},'to_id':{to_id},'km':{km},'minutes':{minutes else km}")
  treasurer().put("/distances/{since}", object("'distances':[{distance}]"))
}

pub fn set_fees(competition_id: Int, referee: Int, since: Str = "2026-01-01") -> Reply {
  fees = object("'referee':{referee},'linesman':20,'umpire':10,'sideline':5")
  treasurer().put("/competitions/{competition_id}/fees/{since}", fees)
}

pub fn set_rate(per_km: Str, since: Str = "2026-01-01") -> Reply {
  treasurer().put("/mileage-rates/{since}", object("'per_km':{per_km}"))
}

pub fn set_home(official_id: Int, place_id: Int, since: Str = "2026-01-01") -> Reply {
  treasurer().put("/accounts/{official_id}/homes/{since}", object("'place_id':{place_id}"))
}

// Runs a scene in the usual county. example_county.tests has the other, whose figures are rounder.
pub fn with_county(scene: fn()) {
  with_server(() => {
    add_places_and_competitions()
    replies = [
      set_distance(home, near, km: 20),
      set_distance(home, far, km: 40),
      set_distance(far, near, km: 25),
      set_fees(league, referee: 40),
      set_fees(minor, referee: 60),
      set_rate("0.418"),
    ]

    for reply in replies { expect reply.status() == 204 }
    scene()
  })
}

pub fn add_official(name: Str) -> Person {
  official = add_person(name)
  expect set_home(official.id, home).status() == 204
  official
}

// ## Fixtures
// These are on a Saturday before the test's clock starts, so they can be reported and claimed.

pub const saturday: Str = "2027-02-06"

pub fn at(clock: Str, day: Str = saturday) -> Text { "{day}T{clock}:00Z" }

pub fn add_fixture(
  venue_id: Int,
  throw_in: Str,
  competition_id: Int = league,
  home_team: Str = "Naomh Pádraig",
) -> Int {
  teams = "'home_team':'{home_team}','away_team':'Gaels'"
  slot = "'venue_id':{venue_id},'throw_in':'{throw_in}'"
  treasurer()
    .post("/fixtures", object("'competition_id':{competition_id},{teams},{slot}"))
    .int_at("id")
}

pub fn appoint(official: Person, fixture_id: Int, duty: Str = "referee") -> Reply {
  posting = object("'official_id':{official.id},'duty':'{duty}'")
  treasurer().post("/fixtures/{fixture_id}/appointments", posting)
}

pub fn file_report(referee: Person, fixture_id: Int, remarks: Str = "") -> Reply {
  score = "'home_goals':1,'home_points':12,'away_goals':0,'away_points':14"
  referee.client.put("/fixtures/{fixture_id}/report", object("{score},'remarks':'{remarks}'"))
}

pub fn delete_report(fixture_id: Int) -> Reply {
  treasurer().delete("/fixtures/{fixture_id}/report")
}

// `how` is "postpone" or "cancel".
pub fn call_off(fixture_id: Int, how: Str, told: Str) -> Reply {
  treasurer().post("/fixtures/{fixture_id}/{how}", object("'notice_at':'{told}'"))
}

pub fn move_fixture(
  fixture_id: Int,
  venue_id: Int,
  throw_in: Str,
  told: Str,
  keep: Bool = true,
) -> Reply {
  slot = "'venue_id':{venue_id},'throw_in':'{throw_in}'"
  body = object("{slot},'notice_at':'{told}','keep_officials':{keep}")
  treasurer().post("/fixtures/{fixture_id}/move", body)
}

pub fn replace_with(official: Person, appointment_id: Int, reason: Str, told: Str) -> Reply {
  body = object("'official_id':{official.id},'reason':'{reason}','notice_at':'{told}'")
  treasurer().post("/appointments/{appointment_id}/substitute", body)
}

pub fn set_notice(appointment_id: Int, reason: Str, told: Str) -> Reply {
  notice = object("'reason':'{reason}','notice_at':'{told}'")
  treasurer().put("/appointments/{appointment_id}/notice", notice)
}

// ## Claims and statements

pub fn line_for(fixture_id: Int, day: Str = saturday, fee: Int = 50, km: Int = 100) -> Text {
  object("'day':'{day}','fixture_id':{fixture_id},'fee':{fee},'km':{km}")
}

pub fn send_claim(official: Person, lines: [Text], month: Str = "2027-02") -> Reply {
  official.client.post("/claims", object("'month':'{month}','lines':[{lines.join(",")}]"))
}

pub fn statement_of(official: Person, month: Str = "2027-02") -> Reply {
  official.client.get("/accounts/{official.id}/statements/{month}")
}

// The fees and the travel on the official's statement for February.
pub fn earned(official: Person) -> Text {
  statement = statement_of(official)
  "{statement.json_at("totals.fees")} + {statement.json_at("totals.travel")}"
}

// ## Rulings

pub const a_query: Str = "'kind':'query','note':'Why?'"

pub fn send_ruling(official: Person, terms: Str, day: Str = saturday) -> Reply {
  treasurer().post("/accounts/{official.id}/days/{day}/rulings", object(terms))
}

// ## Payments

pub fn whole_list() -> Reply { treasurer().get("/payment-list") }

pub fn list_for(competition_id: Int) -> Reply {
  treasurer().get("/payment-list?competition_id={competition_id}")
}

pub fn total_due() -> Text { whole_list().json_at("total") }

// Each name and amount in a list's or a run's `payments`, or a list's `overpaid`.
pub fn payees(reply: Reply, field: Str = "payments") -> List<Text> {
  List.filled_by(reply.int_at("{field}.size"), index => {
    "{reply.text_at("{field}.{index}.name")} {reply.json_at("{field}.{index}.amount")}"
  })
}

// Asks for a run of a payment list that was fetched earlier.
pub fn approve(listed: Reply) -> Reply { treasurer().post("/payment-runs", listed.body) }

// Asks for a run of the payments that are due now, which is refused unless they come to `total`.
pub fn pay(total: Str) -> Reply {
  list = whole_list()
  listed = "'after_run':{list.int_at("after_run")},'payments':{list.json_at("payments")}"
  treasurer().post("/payment-runs", object("'total':{total},{listed},'overpaid':[]"))
}

// Makes a competition's run, and returns its total.
pub fn pay_for(competition_id: Int) -> Text { approve(list_for(competition_id)).json_at("total") }

pub fn paid_and_due(reply: Reply, totals: Str) -> Text {
  "{reply.json_at("{totals}.paid")} paid, {reply.json_at("{totals}.due")} due"
}

pub fn cost_of(competition_id: Int) -> Text {
  paid_and_due(treasurer().get("/costs"), "competitions.{competition_id - 1}.totals")
}
