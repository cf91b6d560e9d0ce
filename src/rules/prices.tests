fn date(text: Str) -> Date { Date.parse(text) else panic("that's a date") }

test "a rate applies from its own date until the next one's" {
  prices = Prices {
    rates: [
      Dated { since: date("2027-02-01"), value: 0.45 },
      Dated { since: date("2026-01-01"), value: 0.40 },
    ],
  }

  expect prices.rate(date("2025-12-31")) is none
  expect prices.rate(date("2027-01-31")) == 0.40
  expect prices.rate(date("2027-02-01")) == 0.45
  expect prices.rate(date("9999-12-31")) == 0.45
}

test "a road is the same both ways, and a place is no distance from itself" {
  (day, road) = (date("2027-02-01"), Road { km: 12.5, minutes: 15 })
  var roads = Roads()
  roads.add(2, 1, Dated { since: day, value: road })
  expect roads.between(1, 2, day) == road and roads.between(2, 1, day) == road
  expect roads.between(3, 3, day) == Road { km: 0, minutes: 0 }
  expect roads.between(1, 3, day) is none
}

test "each duty has its own fee" {
  fees = Fees { referee: 40, linesman: 20, umpire: 10, sideline: 5 }
  expect Duty.all.map(duty => fees.of_duty(duty).units) == [4000, 2000, 1000, 500]
}

expect mileage(100, 0.418) == 41.80
expect mileage(0.1, 0.45) == 0.05
expect mileage(0.1, 0.4499) == 0.04
