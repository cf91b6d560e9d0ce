// Matches the lines of an official's claim to their appointments.
import json { Json }
import sql { Row }
import text_search
import time { Date }
import unicode

// A fixture, on one of the days that it was fixed for. That's what an official claims, once.
pub data Outing is Row { fixture_id: Int, day: Date }

// An outing that the official was appointed to, whether or not it went ahead.
pub data Candidate { outing: Outing, home_team: Text, away_team: Text, has_begun: Bool }
pub Candidate is Row

// How a line names its match. All that it gives has to fit.
pub data Description { day: Date, fixture_id: Int? = none, teams: List<Text> = [] }

// "St. Pádraig's" and "st padraigs" are one team.
fn team_key(name: Str) -> List<Char> {
  text_search.fold(name).char_list().filter(c => unicode.is_letter(c) or c.is_digit())
}

fn Candidate.has_teams(self, teams: [Text]) -> Bool {
  sides = [team_key(@home_team), team_key(@away_team)]
  teams.all(team => sides.has(team_key(team)))
}

// How two spellings of a team compare is left to `team_key`, which is only tested.
spec fn Description.names(self, one: Candidate) -> Bool {
  @day == one.outing.day
    and (if @fixture_id is some(id) { id == one.outing.fixture_id })
    and every team in @teams {
      team_key(team) == team_key(one.home_team) or team_key(team) == team_key(one.away_team)
    }
}

fn Candidate.fits(self, line: Description) -> Bool {
  claim result == line.names(self)

  @outing.day == line.day
    and (line.fixture_id is none or line.fixture_id == some(@outing.fixture_id))
    and @has_teams(line.teams)
}

pub type Status = matched | already_claimed | too_early | ambiguous | no_appointment
pub Status is Json, Row

pub data Verdict { status: Status, outing: Outing? = none }

// Whether the verdict is about the one candidate that the line names, or says why there isn't one.
spec fn is_about(verdict: Verdict, line: Description, candidates: [Candidate]) -> Bool {
  named = candidates.count(one => line.names(one))
  match verdict.status {
    :no_appointment => named == 0 and verdict.outing is none
    :ambiguous => named > 1 and verdict.outing is none
    :already_claimed => named == 1
      and any one in candidates { line.names(one) and verdict.outing == some(one.outing) }
    :matched | :too_early => named == 1 and any one in candidates {
      line.names(one)
        and verdict.outing == some(one.outing)
        and one.has_begun == (verdict.status == :matched)
    }
  }
}

fn judge(line: Description, candidates: [Candidate], claimed: Set<Outing>) -> Verdict {
  claim is_about(result, line, candidates)
  claim if result.outing is some(outing) {
    (result.status == :already_claimed) == claimed.has(outing)
  }

  fitting = candidates.filter(candidate => candidate.fits(line))
  prove fitting.size == candidates.count(one => line.names(one)) by {
    count_same(candidates, one => one.fits(line), one => line.names(one))
  }

  found = fitting.first() else return Verdict { status: :no_appointment }
  if fitting.size > 1 { return Verdict { status: :ambiguous } }

  outing = found.outing
  if claimed.has(outing) { return Verdict { status: :already_claimed, outing } }
  Verdict { status: if found.has_begun { :matched } else { :too_early }, outing }
}

// `earlier` is what the official's other claims have matched.
pub fn judge_all(
  lines: [Description],
  candidates: [Candidate],
  earlier: [Outing],
) -> List<Verdict> {
  claim result.size == lines.size

  // A line that names just one appointment is matched to it, unless it's a repeat or too early.
  claim every at, verdict in result { is_about(verdict, lines[at], candidates) }
  claim every at, verdict in result {
    if verdict.outing is some(outing) {
      (verdict.status == :already_claimed) == is_taken(outing, earlier, result[..at])
    }
  }

  // So no two lines match the same one.
  claim has_no_repeats(result)

  var verdicts = List<Verdict>(), claimed = Set.of(earlier)
  for line in lines {
    invariant every outing: Outing { claimed.has(outing) == is_taken(outing, earlier, verdicts) }

    verdict = judge(line, candidates, claimed)
    if verdict.status == :matched and verdict.outing is some(outing) { claimed.add(outing) }
    verdicts.push(verdict)
  }

  verdicts
}

spec fn is_taken(outing: Outing, earlier: [Outing], above: [Verdict]) -> Bool {
  earlier.has(outing) or any verdict in above {
    verdict.status == :matched and verdict.outing == some(outing)
  }
}

spec fn has_no_repeats(verdicts: [Verdict]) -> Bool {
  every later in 0..verdicts.size {
    every first in 0..later {
      verdicts[first].status != :matched or verdicts[first] != verdicts[later]
    }
  }
}
