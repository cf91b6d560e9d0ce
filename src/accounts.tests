import keys
import server/scenarios { anonymous }
import ./scene { add_person, object, treasurer, with_server }

with scenarios
with Keys, keys.KeyChecks = scene.fake_keys()

test "only the treasurer hands out tokens, and a new token ends the last one" {
  with_server(() => {
    (ann, sean) = (add_person("ann"), add_person("sean", "secretary"))
    expect anonymous().get("/accounts").status() == 401
    for person in [ann, sean] {
      expect person.client.post("/accounts/1/token", "").status() == 403
      expect person.client.post("/accounts", object("'name':'x','role':'treasurer'")).status()
        == 403
    }

    expect treasurer().post("/accounts/{ann.id}/token", "").status() == 201
    expect ann.client.get("/accounts").status() == 401
  })
}

test "the secretary sees every account, and an official their own" {
  with_server(() => {
    (ann, sean) = (add_person("ann"), add_person("sean", "secretary"))
    expect sean.client.get("/accounts").int_at("items.size") == 3
    expect ann.client.get("/accounts").json_at("items")
      == `[{"id":2,"name":"ann","role":"official"}]`
  })
}
