import server/access_test { Customer }
import server/scenarios
import server/two_worlds
import ./scene {
  add_fixture, add_official, add_person, appoint, at, far, file_report, line_for, move_fixture,
  near, object, pay, replace_with, send_claim, send_ruling, set_home, statement_of, total_due,
  treasurer, with_county,
}

with scenarios
with Keys, keys.KeyChecks = scene.fake_keys()

const for_the_treasurer: [Str] = [
  "POST PUT /accounts/*",
  "PUT /distances/*",
  "PUT /competitions/*",
  "PUT /mileage-rates/*",
  "/payment-list",
  "/payment-runs/*",
  "/costs",
  "/outstanding",
  "/differences",
]

const for_the_secretary: [Str] = [
  "POST /places",
  "POST /competitions",
  "POST DELETE /fixtures/*",
  "POST PUT /appointments/*",
]

fn set_up_official(name: Str) -> Customer {
  (official, secretary) = (add_official(name), add_person("secretary", "secretary").client)
  for clock in ["12:00", "15:00"] {
    fixture = add_fixture(far, at(clock))
    stray = object("'day':'2027-02-06','teams':['{name} rovers'],'fee':40,'km':80")
    _ = (appoint(official, fixture), file_report(official, fixture, "remarks by {name}"))
    _ = (send_claim(official, [line_for(fixture), stray]), pay(total_due()))
  }

  // The test can't make up requests like these by itself.
  spare = appoint(add_person("spare"), add_fixture(far, at("19:00"))).int_at("id")
  _ = replace_with(official, spare, "withdrew", at("09:00"))
  _ = move_fixture(add_fixture(far, at("20:00")), near, at("20:00"), at("09:00"), keep: false)
  distances = [1, 2].map(id => object("'from_id':{id},'to_id':4,'km':9,'minutes':9"))
  _ = treasurer().put("/distances/2026-01-01", object("'distances':[{distances.join(",")}]"))
  _ = send_ruling(official, "'kind':'query','note':'a lift for {name}?'")
  _ = send_ruling(official, "'kind':'uphold','note':'{name} drove'")
  _ = send_ruling(official, "'kind':'allow','km':90,'expenses':2,'note':'tolls for {name}'")
  _ = statement_of(official)

  Customer {
    people: [official.client],
    staff: [treasurer(), secretary],
    staff_only: (for_the_treasurer + for_the_secretary).map(route => copy route),
    refused: for_the_treasurer.map(route => (secretary, copy route)),
  }
}

// This finds each route by itself, and fails if one official can see or change another's data.
test "each route keeps officials apart, and each role to its own work" {
  set_time_limit(10m)
  access_test.run(with_county, set_up_official, [
    :shared("GET /places"),
    :shared("GET /distances"),
    :shared("GET /competitions"),
    :shared("GET /fees"),
    :shared("GET /mileage-rates"),
    :shared("GET /fixtures"),
    :shared("GET /fixtures/:id"),
  ])
}

// This plays the scene with and without Ann's claim, and compares every reply that Bo can get.
test "Bo can't tell what Ann has claimed or been paid, even for a match that they shared" {
  set_time_limit(10m)
  two_worlds.run(with_county, worlds => {
    (ann, bo, fixture) = (add_official("ann"), add_official("bo"), add_fixture(far, at("15:00")))
    _ = (appoint(ann, fixture), appoint(bo, fixture, "umpire"))
    _ = worlds.secretly(owner: ann.client, outsiders: [bo.client], () => {
      _ = (set_home(ann.id, near), file_report(ann, fixture))
      send_claim(ann, [line_for(fixture)])
    })

    _ = send_claim(bo, [line_for(fixture)])
    expect pay(total_due()).status() == 201
    _ = (statement_of(bo), bo.client.get("/accounts/{ann.id}/statements/2027-02"))
  })
}

test "Bo can't tell that Ann's day has a ruling, even if his own has one after it" {
  set_time_limit(10m)
  two_worlds.run(with_county, worlds => {
    (ann, bo, fixture) = (add_official("ann"), add_official("bo"), add_fixture(far, at("15:00")))
    _ = (appoint(ann, fixture), appoint(bo, fixture, "umpire"))
    _ = worlds.secretly(owner: ann.client, outsiders: [bo.client], () => {
      expect send_ruling(ann, "'kind':'allow','km':90,'note':'She drove Bo'").status() == 201
      statement_of(ann)
    })

    _ = statement_of(bo)
    expect send_ruling(bo, "'kind':'query','note':'A lift?'").status() == 201
    _ = (statement_of(bo), bo.client.get("/accounts/{ann.id}/statements/2027-02"))
  })
}
