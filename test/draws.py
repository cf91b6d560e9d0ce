# Draws a season's events at random, and has the county make them happen.
import itertools
import os
import random
from datetime import date, datetime, timedelta, timezone
from decimal import Decimal

import model
from cases import met
from county import TEAMS, Line

SINCE = date(2020, 1, 1)
DUTIES = ["referee", "linesman", "umpire", "sideline"]

# These take in both changes of the clocks, and the last night of August. They span six months, so
# three rounds of claims fit in an official's quota.
SATURDAYS = [datetime(2024, month, first, tzinfo=timezone.utc) + timedelta(weeks=week)
             for month, first, weeks in [(3, 2, 9), (8, 3, 17)] for week in range(weeks)]

rng = random.Random(int(os.environ.get("SEED", 1)))


def some_match_day():
    return rng.choice(SATURDAYS).date() + timedelta(days=rng.randint(0, 1))


def some_notice(slot):
    return slot.throw_in - timedelta(minutes=rng.randint(0, 150 if rng.random() < 0.9 else 1500))


def some_roads(pairs):
    return {pair: (rng.randint(1, 900), rng.randint(1, 90)) for pair in pairs}


def some_fees():
    return {duty: rng.randint(5, 60) for duty in DUTIES}


def some_line(day, fixture, teams):
    km = Decimal(rng.randint(0, 1800)) / 10
    if rng.random() < 0.5:
        return Line(day, km, fixture=fixture)
    met["a line that names teams"] += 1
    choices = list(TEAMS) if rng.random() < 0.1 else sorted(teams)
    return Line(day, km, teams=rng.sample(choices, rng.randint(1, 2)))


def some_ruling(day):
    sent = {"kind": rng.choice(["query", "allow", "allow", "uphold"]), "note": f"On {day.on}"}
    if sent["kind"] == "allow":
        sent["km"] = Decimal(rng.randint(0, 3000)) / 10
        if rng.random() < 0.5:
            sent["expenses"] = Decimal(rng.randint(0, 2000)) / 100
    return sent


class Draws:
    def __init__(self, county):
        self.county, self.facts, self.throw_ins = county, county.facts, set()
        self.pairs = list(itertools.combinations(county.places, 2))
        rng.shuffle(self.pairs)
        self.gaps = len(self.pairs) // 22

    # ## Figures

    def set_figures(self, pairs, competitions, officials):
        self.county.set_roads(SINCE, some_roads(pairs))
        for competition in competitions:
            self.county.set_fees(SINCE, competition, some_fees())
        for official in officials:
            self.county.set_home(SINCE, official, rng.choice(self.county.places))

    def set_most_figures(self):
        """The first week has no rate, and a few of each other kind are left until later."""
        county = self.county
        county.set_rate(SATURDAYS[1].date(), 418)
        self.set_figures(self.pairs[self.gaps:], county.competitions[1:], county.officials[2:])

    def set_missing_figures(self):
        county = self.county
        county.set_rate(SINCE, 400)
        self.set_figures(self.pairs[:self.gaps], county.competitions[:1], county.officials[:2])

    def change_figures(self):
        """Changes some figures of each kind, from dates in the season."""
        county = self.county
        county.set_roads(some_match_day(), some_roads(rng.sample(self.pairs, len(self.pairs) // 4)))
        county.set_rate(some_match_day(), rng.randint(300, 500))
        for competition in rng.sample(county.competitions, 3):
            county.set_fees(some_match_day(), competition, some_fees())
        for official in rng.sample(county.officials, len(county.officials) // 3):
            county.set_home(some_match_day(), official, rng.choice(county.places))

    # ## Fixtures

    def free_time(self, wanted=None):
        """Returns a throw-in that no other match has. A quarter are near midnight."""
        if not wanted:
            minutes = rng.randint(660, 1200) if rng.random() < 0.75 else rng.randint(1350, 1470)
            wanted = rng.choice(SATURDAYS) + timedelta(minutes=minutes)
        while wanted in self.throw_ins:
            wanted += timedelta(seconds=1)
        self.throw_ins.add(wanted)
        is_next_day = model.irish_day(wanted) > wanted.date()
        met["a throw-in that's on the next day in summer time"] += is_next_day
        return wanted

    def fix_match(self):
        county = self.county
        competition, venue = rng.choice(county.competitions), rng.choice(county.places)
        throw_in, teams = self.free_time(), rng.sample(list(TEAMS), 2)
        spare, *officials = rng.sample(county.officials, 4)
        if rng.random() < 0.1:
            venue = self.facts.figures.histories["home", officials[0]].get(SINCE, venue)
        slot = county.add_fixture(competition, venue, throw_in, teams)
        crew = [county.appoint(official, duty, slot) for official, duty in zip(officials, DUTIES)]

        fate = rng.choice(["play", "play", "move", "move", "cancel", "stood_down", "withdrew"])
        told = some_notice(slot)
        if fate in ("stood_down", "withdrew"):
            county.substitute(rng.choice(crew), spare, fate, told)
        if fate == "cancel":
            county.cancel(crew, told)
        if fate == "move":
            self.move(crew, told)

    def some_other_slot(self, was):
        ground = rng.choice([place for place in self.county.places if place != was.venue])
        change = rng.choice(["ground", "time", "both", "earlier"])
        if change == "ground":
            throw_in = was.throw_in
        if change == "time":
            ground, throw_in = was.venue, self.free_time(was.throw_in + timedelta(minutes=45))
        if change == "both":
            throw_in = self.free_time()
        if change == "earlier":
            throw_in = self.free_time(was.throw_in - timedelta(minutes=15))
        return was._replace(venue=ground, throw_in=throw_in)

    def move(self, crew, told):
        was = crew[0].slot
        keep_officials = rng.random() < 0.5 or was.fixture in self.facts.reported
        if self.county.move(crew, self.some_other_slot(was), told, keep_officials):
            met["a move that keeps its officials"] += keep_officials
        else:
            met["a reported match that can't move to a later day"] += 1

    def move_some_again(self):
        crews = list(self.facts.crews().values())
        for crew in rng.sample(crews, len(crews) // 4):
            met["a paid match that's moved"] += any(self.facts.paid_fees[one.match] for one in crew)
            self.move(crew, some_notice(crew[0].slot))

    def correct_mistakes(self):
        """Deletes some reports, cancels some of those matches, and corrects some notices."""
        crews = self.facts.crews()
        for fixture in rng.sample(sorted(self.facts.reported), len(self.facts.reported) // 3):
            self.county.delete_report(fixture)
            if rng.random() < 0.5:
                self.county.cancel(crews[fixture], some_notice(crews[fixture][0].slot))
        for one in self.facts.appointments:
            if one.reason and rng.random() < 0.1:
                reason = rng.choice(["postponed", "cancelled", "stood_down", "withdrew"])
                self.county.correct_notice(one, reason, some_notice(one.slot))

    # ## Reports, claims and rulings

    def do_most_paperwork(self):
        lines = []
        for day in model.days(self.facts):
            for one in day.appointments:
                fixture = one.slot.fixture
                if one.duty == "referee" and not one.reason and rng.random() < 0.6:
                    self.county.report(one)
                if rng.random() < 0.7:
                    lines.append(some_line(day, fixture, self.facts.teams[fixture]))
        met.update(self.county.claim(lines))

    def rule_on_some_days(self):
        for day in model.days(self.facts):
            if rng.random() >= 0.85:
                is_allowed = self.county.rule(day, some_ruling(day))
                met["an allowance that's refused"] += not is_allowed
