// The steps of the board's own examples, whose matches are in June 2026.
import server/scenarios { Reply }
import ./scene {
  Person, add_fixture, add_official, appoint, approve, file_report, june_6, line_for, send_claim,
  treasurer, with_example_county,
}

pub const june_7: Str = "2026-06-07"

pub fn irish(clock: Str, day: Str = june_6) -> Text { "{day}T{clock}:00+01:00" }

pub fn with_ann(play: fn(Person)) { with_example_county(() => play(add_official("Ann"))) }

// ## Matches

// Returns the new fixture's id.
pub fn appointed(
  official: Person,
  duty: Str,
  competition_id: Int,
  venue_id: Int,
  day: Str,
  clock: Str = "15:00",
) -> Int {
  fixture = add_fixture(venue_id, irish(clock, day), competition_id)
  expect appoint(official, fixture, duty).status() == 201
  fixture
}

pub fn claim_match(official: Person, fixture_id: Int, day: Str) {
  reply = send_claim(official, [line_for(fixture_id, day)], "2026-06")
  expect reply.text_at("lines.0.status") == "matched"
}

// A reported and claimed match, which earns 80.00 at the far ground and 50.00 at the near one.
pub fn referee(
  official: Person,
  competition_id: Int,
  venue_id: Int,
  day: Str,
  clock: Str = "15:00",
) -> Int {
  fixture = appointed(official, "referee", competition_id, venue_id, day, clock)
  expect file_report(official, fixture).status() == 204
  claim_match(official, fixture, day)
  fixture
}

// ## Lists and runs

pub fn list_for(competition_id: Int) -> Reply {
  treasurer().get("/payment-list?competition_id={competition_id}")
}

pub fn whole_list() -> Reply { treasurer().get("/payment-list") }

// Each name and amount in a list's or a run's `payments`, or a list's `overpaid`.
pub fn payees(reply: Reply, field: Str = "payments") -> List<Text> {
  List.filled_by(reply.int_at("{field}.size"), index => {
    "{reply.text_at("{field}.{index}.name")} {reply.json_at("{field}.{index}.amount")}"
  })
}

// Makes a competition's run, and returns its total.
pub fn pay_for(competition_id: Int) -> Text { approve(list_for(competition_id)).json_at("total") }

pub fn conflict(reply: Reply) -> Text {
  expect reply.status() == 409
  reply.text_at("code")
}

pub fn paid_and_due(reply: Reply, totals: Str) -> Text {
  "{reply.json_at("{totals}.paid")} paid, {reply.json_at("{totals}.due")} due"
}

pub fn cost_of(competition_id: Int) -> Text {
  paid_and_due(treasurer().get("/costs"), "competitions.{competition_id - 1}.totals")
}
