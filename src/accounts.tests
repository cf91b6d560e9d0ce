import keys
import tasks
import server/scenarios { anonymous, wait }
import ./scene { Person, add_person, admin_id, issue_token, object, treasurer, with_server }

with scenarios
with Keys, keys.KeyChecks = scene.fake_keys()

test "only the treasurer hands out tokens, and a new token ends the last one" {
  with_server(() => {
    (ann, sean) = (add_person("ann"), add_person("sean", "secretary"))
    expect anonymous().get("/accounts").status() == 401
    for person in [ann, sean] {
      expect person.client.post("/accounts/1/token", "").status() == 403
      expect person.client.post("/accounts", object("'name':'x','role':'treasurer'")).status()
        == 403
    }

    expect treasurer().post("/accounts/{ann.id}/token", "").status() == 201
    expect ann.client.get("/accounts").status() == 401
  })
}

test "ADMIN_TOKEN works beside a token that's issued for its account, and outlasts it" {
  with_server(() => {
    first = issue_token("first", admin_id)
    for caller in [first, treasurer()] { expect caller.get("/costs").status() == 200 }

    second = issue_token("second", admin_id)
    expect first.get("/costs").status() == 401
    for caller in [second, treasurer()] { expect caller.get("/costs").status() == 200 }
  })
}

data Request { method: Text, path: Text, body: Text = `{}` }

// Begins each request, and replaces its sender's token while their bodies are still on the way.
// They're too quick for the library, which only signs a request in again after a few seconds.
fn statuses_once_replaced(sender: Person, requests: [Request]) -> List<Int> {
  slow = sender.client.with_slow_body(1s)
  statuses = tasks.map_index(requests.size + 1, i => {
    if requests.get(i) is some(one) { return slow.call(one.method, one.path, one.body).status() }
    wait(500ms)
    treasurer().post("/accounts/{sender.id}/token", "").status()
  })

  expect statuses[requests.size] == 201
  copy statuses[..requests.size]
}

test "a treasurer whose token is replaced can't get another by a request that they'd held open" {
  with_server(() => {
    tom = add_person("tom", "treasurer")
    request = Request { method: "POST", path: "/accounts/{tom.id}/token" }
    expect statuses_once_replaced(tom, [request]) == [401]
  })
}

test "no route answers a request whose token was replaced while it was being sent" {
  with_server(() => {
    routes = scenarios.served_routes().filter(((_, path)) => path != "/healthz")
    requests = routes.map(((method, path)) => Request {
      method,
      path: path
        .replace(":id", "1")
        .replace(":since", "2027-01-01")
        .replace(":day", "2027-01-01")
        .replace(":month", "2027-01"),
    })

    expect not requests.is_empty()
    for at, status in statuses_once_replaced(add_person("tom", "treasurer"), requests) {
      expect (requests[at], status) == (requests[at], 401)
    }
  })
}

test "the secretary sees every account, and an official their own" {
  with_server(() => {
    (ann, sean) = (add_person("ann"), add_person("sean", "secretary"))
    expect sean.client.get("/accounts").int_at("items.size") == 3
    expect ann.client.get("/accounts").json_at("items")
      == `[{"id":2,"name":"ann","role":"official"}]`
  })
}
