// The steps that the routes' tests share. They run the real server beside an empty database, on a
// simulated network and clock, which starts on 2027-03-01 just after 09:00.
import keys { FakeKeys }
import server/db { Schema }
import server/scenarios { Reply, TestClient, as_user }
import server/test_db
import ./database
import ./main

const admin_token: Str = "the admin's token for tests"

// The test database accepts any client, so its password is empty.
pub fn fake_keys() -> FakeKeys {
  FakeKeys.with_keys([("DATABASE_URL", "".bytes), ("ADMIN_TOKEN", admin_token.bytes)])
}

pub fn with_server(scene: fn()) { test_db.run(main.main, database.Migrations.steps, scene) }

fn with_token(name: Str, token: Str) -> TestClient {
  as_user(name).with_header("authorization", "Bearer {token}")
}

pub fn treasurer() -> TestClient { with_token("treasurer", admin_token) }

// Makes a JSON object from members that are written with single quotes.
pub fn object(members: Str) -> Text { "\{" + members.replace("'", "\"") + "}" }

pub data Person { id: Int, client: TestClient }

pub fn add_person(name: Str, role: Str = "official") -> Person {
  id = treasurer().post("/accounts", object("'name':'{name}','role':'{role}'")).int_at("id")
  token = treasurer().post("/accounts/{id}/token", "").text_at("token")
  Person { id, client: with_token(name, token) }
}
