import keys
import server/scenarios
import ./scene {
  a_query, add_fixture, add_official, add_person, appoint, at, far, home, island, line_for,
  saturday, send_claim, send_ruling, set_distance, treasurer, with_county,
}

with scenarios
with Keys, keys.KeyChecks = scene.fake_keys()

// Each listed day's name, and its day of the month.
fn listed(query: Str = "") -> List<Text> {
  reply = treasurer().get("/differences?{query}")
  found = json.decode<Differences>(reply.body) catch e { panic("{e}") }
  found.days.map(one => "{one.name} {one.day.day}")
}

test "claims that are too long or too short are listed by day, and then by official" {
  with_county(() => {
    (zoe, bo) = (add_official("zoe"), add_official("bo"))
    _ = set_distance(home, island, 65)

    // Each line is for 100 km, and its repeat doesn't count. The table has 80 and 130.
    for (day, ground) in [("2027-02-07", far), (saturday, island)] {
      fixture = add_fixture(ground, at("15:00", day))
      line = line_for(fixture, day)
      for official in [bo, zoe] {
        _ = (appoint(official, fixture, "umpire"), send_claim(official, [line, line]))
      }
    }

    expect listed() == ["zoe 6", "bo 6", "zoe 7", "bo 7"]
    expect listed("tolerance=20") == ["zoe 6", "bo 6"] and listed("tolerance=30") == []
    expect listed("to=2027-02-06") == ["zoe 6", "bo 6"]
    expect listed("from=2027-02-07") == ["zoe 7", "bo 7"]

    _ = send_ruling(zoe, "'kind':'uphold','note':'The table is right'")
    expect listed() == ["bo 6", "zoe 7", "bo 7"]
  })
}

test "a day that lacks one of the figures is only listed once it's queried" {
  with_county(() => {
    (ann, bo, unpriced) =
      (add_official("ann"), add_official("bo"), add_fixture(island, at("15:00")))
    _ = (appoint(ann, unpriced), send_claim(ann, [line_for(unpriced)]))
    _ = appoint(bo, add_fixture(far, at("15:00")))
    expect listed() == []

    for official in [ann, bo] { _ = send_ruling(official, a_query) }
    reply = treasurer().get("/differences")
    expect reply.json_at("days.0")
      == `{"official_id":2,"name":"ann","day":"2027-02-06","state":"queried","claimed_km":100.0}`
    expect reply.json_at("days.1")
      == `{"official_id":3,"name":"bo","day":"2027-02-06","state":"queried","table_km":80.0}`
  })
}

test "differences are for a treasurer, with a tolerance of 0 to 2,000 km" {
  with_county(() => {
    for role in ["official", "secretary"] {
      expect add_person(role, role).client.get("/differences").status() == 403
    }

    for (tolerance, status) in [("-0.1", 400), ("0", 200), ("2000", 200), ("2000.1", 400)] {
      expect treasurer().get("/differences?tolerance={tolerance}").status() == status
    }
  })
}
