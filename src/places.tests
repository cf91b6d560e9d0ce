import keys
import server/scenarios
import ./scene { far, home, near, object, set_distance, treasurer, with_county }

with scenarios
with Keys, keys.KeyChecks = scene.fake_keys()

test "a distance is corrected from either end, or changed from a later date" {
  with_county(() => {
    expect set_distance(near, home, 22).status() == 204
    expect set_distance(near, home, 18, since: "2027-01-01").status() == 204

    listed = treasurer().get("/distances")
    expect listed.int_at("items.size") == 4
    expect listed.json_at("items.0")
      == `{"from_id":1,"to_id":2,"since":"2026-01-01","km":22.0,"minutes":22}`
    expect listed.json_at("items.1.km") == "18.0"
  })
}

test "a place or a distance that makes no sense is refused" {
  with_county(() => {
    expect treasurer().post("/places", object("'name':'Far'")).status() == 409
    expect treasurer().post("/places", object("'name':' '")).status() == 400
    expect set_distance(home, home, 5).status() == 400
    expect set_distance(home, far, 0).status() == 400
    expect set_distance(home, 99, 5).status() == 409
    expect set_distance(home, far, 5, since: "0000-01-01").status() == 400

    one = object("'from_id':1,'to_id':2,'km':5,'minutes':5")
    expect treasurer().put("/distances/2026-01-01", object("'distances':[{one},{one}]")).status()
      == 400
  })
}
