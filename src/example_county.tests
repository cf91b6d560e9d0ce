// The county that the board uses in its own examples, and steps for its matches, which are in June
// 2026.
import ./scene {
  Person, add_fixture, add_official, add_places_and_competitions, appoint, far, file_report, home,
  league, line_for, minor, near, send_claim, set_distance, set_fees, set_rate, with_server,
}

pub const june_6: Str = "2026-06-06"  // a Saturday
pub const june_7: Str = "2026-06-07"

pub fn irish(clock: Str, day: Str = june_6) -> Text { "{day}T{clock}:00+01:00" }

// Runs a scene in this county, with one official who lives at Home.
pub fn with_ann(play: fn(Person)) {
  with_server(() => {
    add_places_and_competitions()
    replies = [
      set_distance(home, near, km: 10, minutes: 15),
      set_distance(home, far, km: 40, minutes: 45),
      set_distance(near, far, km: 50, minutes: 60),
      set_fees(league, referee: 40),
      set_fees(minor, referee: 40),
      set_rate("0.50"),
    ]

    for reply in replies { expect reply.status() == 204 }
    play(add_official("Ann"))
  })
}

// ## Matches

// Returns the new fixture's id.
pub fn appointed(
  official: Person,
  duty: Str,
  competition_id: Int,
  venue_id: Int,
  day: Str,
  clock: Str = "15:00",
) -> Int {
  fixture = add_fixture(venue_id, irish(clock, day), competition_id)
  expect appoint(official, fixture, duty).status() == 201
  fixture
}

// The line asks for no fee, since the board's own figures are paid whatever is claimed.
pub fn claim_match(official: Person, fixture_id: Int, day: Str, km: Int = 100) {
  reply = send_claim(official, [line_for(fixture_id, day, fee: 0, km: km)], "2026-06")
  expect reply.text_at("lines.0.status") == "matched"
}

// A reported and claimed match, which earns 80.00 at the far ground and 50.00 at the near one.
// `km` is what's claimed for it.
pub fn referee(
  official: Person,
  competition_id: Int,
  venue_id: Int,
  day: Str,
  clock: Str = "15:00",
  km: Int = 100,
) -> Int {
  fixture = appointed(official, "referee", competition_id, venue_id, day, clock)
  expect file_report(official, fixture).status() == 204
  claim_match(official, fixture, day, km)
  fixture
}
