import keys
import server/scenarios
import ./scene { add_fixture, add_official, appoint, at, far, file_report, treasurer, with_county }

with scenarios
with Keys, keys.KeyChecks = scene.fake_keys()

test "only the referee files a report, and only they and the board read it" {
  with_county(() => {
    (ann, bo, fixture) = (add_official("ann"), add_official("bo"), add_fixture(far, at("15:00")))
    _ = (appoint(ann, fixture), appoint(bo, fixture, "linesman"))
    expect file_report(bo, fixture).status() == 403
    expect file_report(ann, fixture).status() == 204
    expect file_report(ann, fixture, "A red card").status() == 204

    path = "/fixtures/{fixture}/report"
    expect treasurer().get(path).text_at("report.remarks") == "A red card"
    expect ann.client.get(path).int_at("report.away_points") == 14
    expect bo.client.get(path).status() == 404

    expect ann.client.delete(path).status() == 403 and treasurer().delete(path).status() == 204
    expect ann.client.get(path).status() == 404
  })
}

test "a match can't be reported before its throw-in" {
  with_county(() => {
    (ann, fixture) = (add_official("ann"), add_fixture(far, at("10:00", "2027-03-01")))
    _ = appoint(ann, fixture)
    expect file_report(ann, fixture).text_at("code") == "too_early"
  })
}
