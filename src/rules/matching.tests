import ./county { match_day }

fn candidate(fixture_id: Int, home_team: Str, away_team: Str, has_begun: Bool = true) -> Candidate {
  Candidate { outing: Outing { fixture_id, day: match_day }, home_team, away_team, has_begun }
}

fn statuses(lines: [Description], earlier: [Outing] = []) -> List<Status> {
  candidates = [
    candidate(1, "St. Pádraig's", "Gaels"),
    candidate(2, "Rovers", "Harps"),
    candidate(3, "Harps", "Rovers"),
    candidate(4, "Emmets", "Gaels 2", has_begun: false),
  ]

  judge_all(lines, candidates, earlier).map(verdict => verdict.status)
}

fn naming(take teams: List<Text>, fixture_id: Int? = none) -> Description {
  Description { day: match_day, fixture_id, teams }
}

test "teams match in either order, whatever their case, fadas and punctuation" {
  expect statuses([naming(["GAELS", "st padraigs"])]) == [:matched]
  expect statuses([naming(["gaels"])]) == [:matched]
  expect statuses([naming(["gaels", "harps"])]) == [:no_appointment]
}

test "all that a line gives has to fit" {
  expect statuses([naming(["Gaels"], 2)]) == [:no_appointment]
  expect statuses([Description { day: match_day.with_day(7), fixture_id: 1 }]) == [:no_appointment]
}

test "a double-header needs the fixture's id" {
  expect statuses([naming(["Rovers", "Harps"]), naming(["Rovers", "Harps"], 3)])
    == [:ambiguous, :matched]
}

test "a match is claimed once, and not before it begins" {
  expect statuses([naming(["Gaels"]), naming([], 1)]) == [:matched, :already_claimed]
  expect statuses([naming([], 1)], [Outing { fixture_id: 1, day: match_day }]) == [:already_claimed]
  expect statuses([naming(["Emmets"])]) == [:too_early]
}

test "names that are typed differently are one team, and different teams stay apart" {
  expect team_key("St. Pádraig's") == team_key(each("ST PÁDRAIG’S", "St Pa\u{301}draigs"))
  expect team_key("Gaels") != team_key(each("Gaels 2", "Gaels B", "Geals", "Gael", "?"))
}
