import keys
import server/scenarios
import ./scene { add_official, league, near, set_fees, set_home, set_rate, treasurer, with_county }

with scenarios
with Keys, keys.KeyChecks = scene.fake_keys()

test "the same date corrects a figure, and another date adds one" {
  with_county(() => {
    expect set_fees(league, 45).status() == 204
    fees = treasurer().get("/fees")
    expect fees.int_at("items.size") == 2 and fees.json_at("items.0.fees.referee") == "45.00"

    expect set_rate("0.5", since: "2027-01-01").status() == 204
    rates = treasurer().get("/mileage-rates")
    expect rates.json_at("items.0.per_km") == "0.4180"
      and rates.json_at("items.1.per_km") == "0.5000"
  })
}

test "a figure that makes no sense is refused" {
  with_county(() => {
    expect set_fees(league, -1).status() == 400 and set_fees(99, 40).status() == 404
    expect set_rate("-0.1").status() == 400 and set_rate("0.12345").status() == 400
    expect set_home(99, near).status() == 404 and set_home(1, 99).status() == 409
  })
}

test "an official sees only their own home" {
  with_county(() => {
    (ann, _) = (add_official("ann"), add_official("bo"))
    expect ann.client.get("/homes").int_at("items.size") == 1
    expect treasurer().get("/homes").int_at("items.size") == 2
  })
}
