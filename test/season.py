#!/usr/bin/env python3
# Plays a random season through the built server. On each pay day, it checks the statements,
# the costs, what's outstanding, the differences and the payment list against a model that's written
# from the rules in README.md and NOTES.md. Then it sends the largest requests that the limits allow.
# FIXTURES, OFFICIALS and PLACES set the season's size, and SEED picks another.
import http.client
import itertools
import json
import os
import random
import re
import subprocess
import time
from collections import Counter, defaultdict
from concurrent.futures import ThreadPoolExecutor
from dataclasses import dataclass
from datetime import date, datetime, timedelta, timezone
from decimal import Decimal
from functools import cached_property

FIXTURES = int(os.environ.get("FIXTURES", 600))
OFFICIALS = int(os.environ.get("OFFICIALS", 40))
PLACES = int(os.environ.get("PLACES", 95))  # enough for a request of 4,000 distances
TREASURER = "the-treasurer's-token-for-this-test"
SINCE = date(2020, 1, 1)
LONGEST_DRIVE = 720
DUTIES = ["referee", "linesman", "umpire", "sideline"]

# Each team as the board spells it, and as an official might.
TEAMS = {"Naomh Pádraig": "naomh padraig", "St. Mary's": "ST MARYS", "Gaels": "gaels",
         "Gaels 2": "Gaels-2", "Na Piarsaigh": "NaPiarsaigh", "Éire Óg": "Eire Og"}

# These take in both changes of the clocks, and the last night of August. They span six months, so
# three rounds of claims fit in an official's quota.
SATURDAYS = [datetime(2024, month, first, tzinfo=timezone.utc) + timedelta(weeks=week)
             for month, first, weeks in [(3, 2, 9), (8, 3, 17)] for week in range(weeks)]

rng = random.Random(int(os.environ.get("SEED", 1)))
slowest = defaultdict(float)
met = Counter()  # how often the season came to each case in CASES
CASES = ["a throw-in that's on the next day in summer time", "a move that keeps its officials",
         "a second call to the same match and ground", "a line that names teams",
         "a match that's instead of a later one",
         "matched", "already_claimed", "ambiguous", "no_appointment",
         "no home", "no rate", "no distance", "no fees", "paid travel that can't be priced now",
         "a paid fee that's repriced", "paid travel that's repriced",
         "a paid fee whose report is deleted", "a paid fee for a match that's now off",
         "an overpaid official", "a payment that takes back an overpayment",
         "queried", "allowed", "lapsed", "upheld", "an allowance that's refused",
         "an allowance for matches at home", "queried travel that waits",
         "queried travel that's taken back", "another competition's match that waits",
         "another competition's excess that's taken back", "a paid match that's moved",
         "a match that's brought forward after another move",
         "a reported match that can't move to a later day"]


def to_json(value):
    return float(value) if isinstance(value, Decimal) else value.isoformat()


def call(method, path, body=None, token=TREASURER, statuses=range(200, 300)):
    began = time.monotonic()
    connection = http.client.HTTPConnection("127.0.0.1", int(os.environ["PORT"]), timeout=120)
    headers = {"Content-Type": "application/json", "Authorization": f"Bearer {token}"}
    sent = body and json.dumps(body, default=to_json, ensure_ascii=False).encode()
    connection.request(method, path, sent, headers)
    reply = connection.getresponse()
    text = reply.read()
    connection.close()
    assert reply.status in statuses, (method, path, reply.status, text)
    route = f"{method} /{re.split('[/?]', path)[1]}"
    slowest[route] = max(slowest[route], time.monotonic() - began)
    return json.loads(text, parse_float=Decimal) if text else None


def add(path, **body):
    return call("POST", path, body)["id"]


def irish_day(moment):
    begins, ends = (datetime(2024, *day, 1, tzinfo=timezone.utc) for day in [(3, 31), (10, 27)])
    return (moment + timedelta(hours=begins <= moment < ends)).date()


def some_match_day():
    return rng.choice(SATURDAYS).date() + timedelta(days=rng.randint(0, 1))


def some_notice(throw_in):
    return throw_in - timedelta(minutes=rng.randint(0, 150 if rng.random() < 0.9 else 1500))


@dataclass
class Appointment:
    id: int
    official: int
    duty: str
    fixture: int
    competition: int
    venue: int
    throw_in: datetime
    reason: str = None
    notice_at: datetime = None

    @cached_property
    def day(self):
        return irish_day(self.throw_in)

    @property
    def match(self):
        return self.official, self.fixture, self.day

    def leave_by(self, drive):
        return self.throw_in - timedelta(minutes=30 + drive)

    def sets_out(self, drive):
        leave = self.leave_by(drive)
        return not self.reason or (self.reason != "withdrew" and self.notice_at > leave)

    def is_ahead(self, now):
        return now < self.throw_in and not (self.reason and self.notice_at <= now)


def balance(earned, paid, is_held):
    """Returns a fee or travel as a statement shows it, in cents."""
    deserved = 0 if is_held else paid if earned is None else earned
    waiting = (earned or 0) if is_held else 0
    return {"earned": earned, "paid": paid, "due": deserved - paid, "waiting": waiting}


def in_cents(amounts):
    return {name: euro and int(euro * 100) for name, euro in amounts.items()}


def sum_if_priced(amounts):
    return None if None in amounts else sum(amounts)


@dataclass
class Entry:
    """A match, which is one official's appointments to a fixture on one day."""
    appointment: Appointment  # the first of them
    fee: dict
    travel: dict
    waits_for_query: bool
    parts: dict  # by appointment's id: the fee and travel that it earned, and its other holds


@dataclass
class Journey:
    home: int
    grounds: list
    tenths: int
    rate: int
    weights: dict  # by the id of each appointment that has a share

    @property
    def route(self):
        return self.home, [ground for ground, _ in itertools.groupby(self.grounds)]

    def shares(self, tenths, expenses=0):
        """Returns each appointment's travel in cents, by its id."""
        cost = (tenths * self.rate + 50) // 100 + expenses
        weights = self.weights
        if cost and set(self.grounds) == {self.home}:
            met["an allowance for matches at home"] += 1
            weights = dict.fromkeys(weights, 1)
        whole = sum(weights.values()) or 1
        shares = Counter({id: cost * weight // whole for id, weight in weights.items()})
        by_remainder = sorted(weights, key=lambda id: -(cost * weights[id] % whole))
        shares.update(by_remainder[:cost - sum(shares.values())])
        return shares


@dataclass
class Ruling:
    sent: dict
    route: tuple

    def state(self, journey):
        if self.sent["kind"] == "allow":
            return "allowed" if journey and journey.route == self.route else "lapsed"
        return {"query": "queried", "uphold": "upheld"}[self.sent["kind"]]


def totals(entries):
    sums = dict.fromkeys(["fees", "travel", "paid", "due", "waiting"], 0)
    for entry, state in itertools.product(entries, ["paid", "due", "waiting"]):
        sums["fees"] += entry.fee[state]
        sums["travel"] += entry.travel[state]
        sums[state] += entry.fee[state] + entry.travel[state]
    return sums


def grouped(entries, key):
    groups = defaultdict(list)
    for entry in entries:
        groups[key(entry.appointment)].append(entry)
    return groups


class Missing(Exception):
    pass


class Figures:
    """The board's figures, which are set both here and on the server."""

    def __init__(self):
        self.histories = defaultdict(dict)

    def on(self, day, *key):
        history = self.histories[key]
        begun = [since for since in history if since <= day]
        if not begun:
            met[f"no {key[0]}"] += 1
            raise Missing
        return history[max(begun)]

    def road(self, day, a, b):
        """Returns tenths of a km, and minutes."""
        return (0, 0) if a == b else self.on(day, "distance", min(a, b), max(a, b))

    def set_roads(self, since, pairs):
        rows = []
        for a, b in pairs:
            tenths, minutes = rng.randint(1, 900), rng.randint(1, 90)
            self.histories["distance", a, b][since] = (tenths, minutes)
            rows.append({"from_id": b, "to_id": a, "km": tenths / 10, "minutes": minutes})
        for at in range(0, len(rows), 4000):
            call("PUT", f"/distances/{since}", {"distances": rows[at:at + 4000]})

    def set_rate(self, since, tenths_of_a_cent):
        self.histories["rate",][since] = tenths_of_a_cent
        call("PUT", f"/mileage-rates/{since}", {"per_km": tenths_of_a_cent / 1000})

    def set_fees(self, since, competition):
        fees = self.histories["fees", competition][since] = {d: rng.randint(5, 60) for d in DUTIES}
        call("PUT", f"/competitions/{competition}/fees/{since}", fees)

    def set_home(self, since, official, place):
        self.histories["home", official][since] = place
        call("PUT", f"/accounts/{official}/homes/{since}", {"place_id": place})


class County:
    def __init__(self):
        self.places = [add("/places", name=f"Place {n}") for n in range(PLACES)]
        self.competitions = [add("/competitions", name=f"Competition {n}") for n in range(8)]
        self.next_to_pay = itertools.cycle(self.competitions)
        self.officials = [add("/accounts", name=f"Official {n}", role="official")
                          for n in range(OFFICIALS)]
        self.tokens = {id: call("POST", f"/accounts/{id}/token")["token"] for id in self.officials}
        self.appointments, self.teams, self.throw_ins = [], {}, set()
        self.reported, self.claimed = set(), set()
        self.paid_fees, self.paid_travel = Counter(), Counter()  # by match
        self.claimed_km, self.rulings = Counter(), defaultdict(list)  # by official and date

        self.figures, self.pairs = Figures(), list(itertools.combinations(self.places, 2))
        rng.shuffle(self.pairs)
        self.gaps = len(self.pairs) // 22

        # The first week has no rate, and a few of each other kind of figure are left until later.
        self.figures.set_rate(SATURDAYS[1].date(), 418)
        self.set_figures(self.pairs[self.gaps:], self.competitions[1:], self.officials[2:])
        self.change_figures()

    def set_figures(self, pairs, competitions, officials):
        self.figures.set_roads(SINCE, pairs)
        for competition in competitions:
            self.figures.set_fees(SINCE, competition)
        for official in officials:
            self.figures.set_home(SINCE, official, rng.choice(self.places))

    def set_missing_figures(self):
        self.figures.set_rate(SINCE, 400)
        self.set_figures(self.pairs[:self.gaps], self.competitions[:1], self.officials[:2])

    def change_figures(self):
        """Changes some figures of each kind, from dates in the season."""
        self.figures.set_roads(some_match_day(), rng.sample(self.pairs, len(self.pairs) // 4))
        self.figures.set_rate(some_match_day(), rng.randint(300, 500))
        for competition in rng.sample(self.competitions, 3):
            self.figures.set_fees(some_match_day(), competition)
        for official in rng.sample(self.officials, OFFICIALS // 3):
            self.figures.set_home(some_match_day(), official, rng.choice(self.places))

    def free_time(self, wanted=None):
        """Returns a throw-in that no other match has. A quarter are near midnight."""
        if not wanted:
            minutes = rng.randint(660, 1200) if rng.random() < 0.75 else rng.randint(1350, 1470)
            wanted = rng.choice(SATURDAYS) + timedelta(minutes=minutes)
        while wanted in self.throw_ins:
            wanted += timedelta(seconds=1)
        self.throw_ins.add(wanted)
        met["a throw-in that's on the next day in summer time"] += irish_day(wanted) > wanted.date()
        return wanted

    def appoint(self, official, duty, *slot, path=None, **more):
        path = path or f"/fixtures/{slot[0]}/appointments"
        id = add(path, official_id=official, **(more or {"duty": duty}))
        self.appointments.append(Appointment(id, official, duty, *slot))
        return self.appointments[-1]

    def fix_match(self):
        competition, venue = rng.choice(self.competitions), rng.choice(self.places)
        throw_in, teams = self.free_time(), rng.sample(list(TEAMS), 2)
        spare, *officials = rng.sample(self.officials, 4)
        if rng.random() < 0.1:
            venue = self.figures.histories["home", officials[0]].get(SINCE, venue)
        fixture = add("/fixtures", competition_id=competition, venue_id=venue, throw_in=throw_in,
                      home_team=teams[0], away_team=teams[1])
        self.teams[fixture] = set(teams)
        slot = (fixture, competition, venue, throw_in)
        crew = [self.appoint(official, duty, *slot) for official, duty in zip(officials, DUTIES)]

        fate = rng.choice(["play", "play", "move", "move", "cancel", "stood_down", "withdrew"])
        told = some_notice(throw_in)
        if fate in ("stood_down", "withdrew"):
            old = rng.choice(crew)
            old.reason, old.notice_at = fate, told
            path = f"/appointments/{old.id}/substitute"
            self.appoint(spare, old.duty, *slot, path=path, reason=fate, notice_at=told)
        if fate == "cancel":
            call("POST", f"/fixtures/{fixture}/cancel", {"notice_at": told})
            for old in crew:
                old.reason, old.notice_at = "cancelled", told
        if fate == "move":
            self.move(crew, told)

    def move(self, crew, told):
        was, keeps = crew[0], rng.random() < 0.5 or crew[0].fixture in self.reported
        ground = rng.choice([place for place in self.places if place != was.venue])
        change = rng.choice(["ground", "time", "both", "earlier"])
        if change == "ground":
            throw_in = was.throw_in
        if change == "time":
            ground, throw_in = was.venue, self.free_time(was.throw_in + timedelta(minutes=45))
        if change == "both":
            throw_in = self.free_time()
        if change == "earlier":
            throw_in = self.free_time(was.throw_in - timedelta(minutes=15))

        is_refused = was.fixture in self.reported and irish_day(throw_in) > was.day
        call("POST", f"/fixtures/{was.fixture}/move",
             dict(venue_id=ground, throw_in=throw_in, notice_at=told, keep_officials=keeps),
             statuses=[409 if is_refused else 204])
        if is_refused:
            met["a reported match that can't move to a later day"] += 1
            return

        for old in crew:
            old.reason, old.notice_at = "postponed", told

        slot = (was.fixture, was.competition, ground, throw_in)
        if keeps:
            met["a move that keeps its officials"] += 1
            listed = call("GET", f"/appointments?fixture_id={was.fixture}")["items"]
            ids = {one["official_id"]: one["id"] for one in listed if "reason" not in one}
            # The random draws follow this order, so a seed only repeats if the server keeps it.
            assert sorted(ids, key=ids.get) == [old.official for old in crew], listed
            self.appointments += [Appointment(ids[old.official], old.official, old.duty, *slot)
                                  for old in crew]
        else:
            for old in crew:
                self.appoint(old.official, old.duty, *slot)

    def move_some_again(self):
        crews = defaultdict(list)
        for one in self.appointments:
            if not one.reason:
                crews[one.fixture].append(one)
        for crew in rng.sample(list(crews.values()), len(crews) // 4):
            met["a paid match that's moved"] += any(self.paid_fees[one.match] for one in crew)
            self.move(crew, some_notice(crew[0].throw_in))

    def correct_mistakes(self):
        """Deletes some reports, cancels some of those matches, and corrects some notices."""
        for fixture in rng.sample(sorted(self.reported), len(self.reported) // 3):
            call("DELETE", f"/fixtures/{fixture}/report")
            self.reported.remove(fixture)
            if rng.random() < 0.5:
                crew = [one for one in self.appointments if one.fixture == fixture]
                told = some_notice(crew[-1].throw_in)
                call("POST", f"/fixtures/{fixture}/cancel", {"notice_at": told})
                for one in crew:
                    if not one.reason:
                        one.reason, one.notice_at = "cancelled", told
        for one in self.appointments:
            if one.reason and rng.random() < 0.1:
                one.reason = rng.choice(["postponed", "cancelled", "stood_down", "withdrew"])
                one.notice_at = some_notice(one.throw_in)
                notice = {"reason": one.reason, "notice_at": one.notice_at}
                call("PUT", f"/appointments/{one.id}/notice", notice)

    def days(self):
        """Returns the appointments by official and date, each day's in its journey's order."""
        # A block is an appointment, preceded by those that were given up for its earlier throw-in.
        blocks = defaultdict(list)
        for new in sorted(self.appointments, key=lambda one: one.id):
            of_day = blocks[new.official, new.day]
            given_up = [block for block in of_day
                        if block[-1].fixture == new.fixture and block[-1].throw_in > new.throw_in]
            of_day[:] = [block for block in of_day if block not in given_up]
            of_day.append(sum(given_up, []) + [new])
            met["a match that's brought forward after another move"] += len(of_day[-1]) > 2
        return {key: sum(sorted(of_day, key=lambda block: block[-1].throw_in), [])
                for key, of_day in blocks.items()}

    def write_line(self, one, day):
        """Returns a claim's line for one of the day's appointments, and its right status."""
        line = {"day": one.day, "fee": 99, "km": Decimal(rng.randint(0, 1800)) / 10}
        if rng.random() < 0.5:
            line["fixture_id"], named = one.fixture, {one.fixture}
        else:
            met["a line that names teams"] += 1
            choices = list(TEAMS) if rng.random() < 0.1 else sorted(self.teams[one.fixture])
            teams = rng.sample(choices, rng.randint(1, 2))
            line["teams"] = [TEAMS[team] for team in teams]
            named = {other.fixture for other in day if self.teams[other.fixture].issuperset(teams)}

        if len(named) != 1:
            return line, "ambiguous" if named else "no_appointment"
        outing = (one.official, named.pop(), one.day)
        status = "already_claimed" if outing in self.claimed else "matched"
        self.claimed.add(outing)
        if status == "matched":
            self.claimed_km[one.official, one.day] += line["km"]
        return line, status

    def do_most_paperwork(self):
        claims = defaultdict(list)
        for day in self.days().values():
            for one in day:
                if one.duty == "referee" and not one.reason and rng.random() < 0.6:
                    score = {"home_goals": 1, "home_points": 9, "away_goals": 0, "away_points": 11}
                    call("PUT", f"/fixtures/{one.fixture}/report", score, self.tokens[one.official])
                    self.reported.add(one.fixture)
                if rng.random() < 0.7:
                    claims[f"{one.day:%Y-%m}", one.official].append(self.write_line(one, day))

        def send(key):
            lines, statuses = zip(*claims[key])
            sent = call("POST", "/claims", {"month": key[0], "lines": lines}, self.tokens[key[1]])
            assert tuple(line["status"] for line in sent["lines"]) == statuses, (lines, sent)

        met.update(status for claim in claims.values() for _, status in claim)
        with ThreadPoolExecutor(8) as pool:
            list(pool.map(send, sorted(claims)))

    def rule_on_some_days(self):
        for (official, on), journey, _, _ in self.review():
            if rng.random() < 0.85:
                continue
            sent = {"kind": rng.choice(["query", "allow", "allow", "uphold"]), "note": f"On {on}"}
            if sent["kind"] == "allow":
                sent["km"] = Decimal(rng.randint(0, 3000)) / 10
                if rng.random() < 0.5:
                    sent["expenses"] = Decimal(rng.randint(0, 2000)) / 100

            is_refused = sent["kind"] == "allow" and not (journey and journey.grounds)
            met["an allowance that's refused"] += is_refused
            path = f"/accounts/{official}/days/{on}/rulings"
            call("POST", path, sent, statuses=[409 if is_refused else 201])
            if not is_refused:
                self.rulings[official, on].append(Ruling(sent, journey and journey.route))

    def journey(self, official, on, day):
        def road(a, b):
            return self.figures.road(on, a, b)

        home = here = self.figures.on(on, "home", official)
        tenths, weights, visited = 0, {}, []

        def drive_to(one):
            for stop in reversed(visited):
                drive = road(stop.venue, one.venue)[1]
                if not (one.reason and stop.is_ahead(one.notice_at)
                        and one.leave_by(drive) < stop.throw_in):
                    return drive
                met["a match that's instead of a later one"] += 1
            return road(home, one.venue)[1]

        for one in day:
            if one.sets_out(LONGEST_DRIVE) and one.sets_out(drive_to(one)):
                visited.append(one)
                tenths, here = tenths + road(here, one.venue)[0], one.venue
                met["a second call to the same match and ground"] += (one.fixture, here) in weights
                weights.setdefault((one.fixture, here), (one.id, road(home, here)[0]))
        return Journey(home, [one.venue for one in visited], tenths + road(here, home)[0],
                       self.figures.on(on, "rate"), dict(weights.values()))

    def review(self):
        """Yields each official and date, with its journey if priced, its state and appointments."""
        for key, day in self.days().items():
            try:
                journey = self.journey(*key, day)
            except Missing:
                journey = None
            rulings = self.rulings[key]
            yield key, journey, rulings[-1].state(journey) if rulings else None, day

    def part(self, one, share):
        try:
            scale = {} if one.reason else self.figures.on(one.day, "fees", one.competition)
            fee = scale.get(one.duty, 0) * 100
        except Missing:
            fee = None
        unreported = one.duty == "referee" and not one.reason and one.fixture not in self.reported
        holds = {"claim": one.match not in self.claimed and (fee, share) != (0, 0),
                 "report": unreported, "fee_price": fee is None, "travel_price": share is None}
        return fee, share, [hold for hold, is_held in holds.items() if is_held]

    def entry(self, match, shares, is_queried):
        parts = {one.id: self.part(one, shares[one.id]) for one in match}
        fees, travels, holds = zip(*parts.values())
        fee, share = sum_if_priced(fees), sum_if_priced(travels)
        paid_fee, paid_travel = self.paid_fees[match[0].match], self.paid_travel[match[0].match]
        unclaimed = match[0].match not in self.claimed
        unreported = any("report" in one for one in holds)

        travel = balance(share, paid_travel, unclaimed)
        waits_for_query = is_queried and (share or 0) > paid_travel
        if waits_for_query:
            met["queried travel that waits"] += 1
            travel.update(due=0, waiting=share - paid_travel)

        if paid_fee:
            met["a paid fee that's repriced"] += fee not in (0, paid_fee)
            met["a paid fee whose report is deleted"] += unreported
            met["a paid fee for a match that's now off"] += all(one.reason for one in match)
        if paid_travel:
            met["paid travel that's repriced"] += share not in (None, paid_travel)
            met["paid travel that can't be priced now"] += share is None
            met["queried travel that's taken back"] += is_queried and travel["due"] < 0
        return Entry(match[0], balance(fee, paid_fee, unclaimed or unreported), travel,
                     waits_for_query, parts)

    def ledger(self):
        entries = []
        for key, journey, state, day in self.review():
            met[state] += 1
            if state == "allowed":
                sent = self.rulings[key][-1].sent
                shares = journey.shares(int(sent["km"] * 10), int(sent.get("expenses", 0) * 100))
            elif journey:
                shares = journey.shares(journey.tenths)
            else:
                shares = {one.id: None if one.sets_out(LONGEST_DRIVE) else 0 for one in day}
            is_queried = state in ("queried", "lapsed")
            for fixture in {one.fixture for one in day}:
                match = [one for one in day if one.fixture == fixture]
                entries.append(self.entry(match, shares, is_queried))
        return entries


def but_query(holds):
    """A query comes last, and any of a match's appointments may be the one to show it."""
    return holds[:-1] if holds[-1:] == ["query"] else holds


def check_match(entry, shown):
    """`shown` has the match's appointments from a statement, by id."""
    fees, travels = ([in_cents(one[name]) for one in shown.values()] for name in ["fee", "travel"])
    holds = [one["waiting_for"] for one in shown.values()]
    assert [(fee["earned"], travel["earned"], but_query(held)) for fee, travel, held
            in zip(fees, travels, holds)] == list(entry.parts.values()), (entry, shown)
    assert any("query" in held for held in holds) == entry.waits_for_query, (entry, shown)
    for state in ["paid", "due", "waiting"]:
        for parts, whole in [(fees, entry.fee), (travels, entry.travel)]:
            assert sum(part[state] for part in parts) == whole[state], (entry, shown)


def check_statements(county, ledger):
    months = grouped(ledger, lambda one: (one.official, f"{one.day:%Y-%m}"))
    states = {key: state for key, _, state, _ in county.review()}
    days = sorted(county.days().items())

    def check(key):
        (official, month), entries = key, months[key]
        path = f"/accounts/{official}/statements/{month}"
        statement = call("GET", path, token=county.tokens[official])
        listed = [(day["day"], one) for day in statement["days"] for one in day["appointments"]]
        expected = [(str(on), one.id) for (whose, on), day in days
                    if whose == official and f"{on:%Y-%m}" == month for one in day]
        assert [(on, one["id"]) for on, one in listed] == expected, (path, listed, expected)
        by_id = {one["id"]: one for _, one in listed}
        for entry in entries:
            check_match(entry, {id: by_id[id] for id in entry.parts})
        assert in_cents(statement["totals"]) == totals(entries), path
        for day in statement["days"]:
            on = date.fromisoformat(day["day"])
            assert day.get("state") == states[official, on], (path, day)
            assert [{**one, "made_at": None} for one in day.get("rulings", [])] == [
                {**one.sent, "made_by": 1, "made_at": None} for one in county.rulings[official, on]]

    with ThreadPoolExecutor(4) as pool:
        list(pool.map(check, months))


def check_overview(county, ledger):
    costs = call("GET", "/costs")
    by_competition = grouped(ledger, lambda one: one.competition)
    assert in_cents(costs["totals"]) == totals(ledger)
    assert [(cost["id"], in_cents(cost["totals"])) for cost in costs["competitions"]] == [
        (id, totals(by_competition[id])) for id in county.competitions]

    listed = call("GET", "/outstanding")["fixtures"]
    played = {one.fixture for one in county.appointments if not one.reason}
    holds = {id: held for entry in ledger for id, (_, _, held) in entry.parts.items() if held}
    unclaimed = {one.fixture for one in county.appointments if "claim" in holds.get(one.id, [])}
    for flag, fixtures in [("lacks_report", played - county.reported), ("lacks_claim", unclaimed)]:
        assert {one["fixture"]["id"] for one in listed if one[flag]} == fixtures, flag
    shown = {held["id"]: held["waiting_for"] for one in listed for held in one["appointments"]}
    assert {id: but_query(held) for id, held in shown.items() if held != ["query"]} == holds
    for entry in ledger:
        assert any("query" in shown.get(id, []) for id in entry.parts) == entry.waits_for_query


def check_differences(county, tolerance):
    expected = []
    for (official, on), journey, state, _ in county.review():
        claimed = county.claimed_km.get((official, on))
        table = journey and Decimal(journey.tenths) / 10
        if not state and None not in (claimed, table) and abs(claimed - table) > tolerance:
            state = "differs"
        if state in ("queried", "lapsed", "differs"):
            expected.append((str(on), official, state, claimed, table))

    listed = call("GET", f"/differences?tolerance={tolerance}")["days"]
    fields = ["day", "official_id", "state", "claimed_km", "table_km"]
    assert [tuple(map(one.get, fields)) for one in listed] == sorted(expected), tolerance


def payable(entry, competition):
    """Returns the fee and the travel that a run settles. It never adds to another competition's."""
    dues = [entry.fee["due"], entry.travel["due"]]
    if competition in (None, entry.appointment.competition):
        return dues
    met["another competition's match that waits"] += max(dues) > 0
    return [min(due, 0) for due in dues]


def check_payment_list(ledger, runs, competition=None):
    by_official = grouped(ledger, lambda one: one.official)
    due = {official: sum(sum(payable(entry, competition)) for entry in entries)
           for official, entries in sorted(by_official.items())}
    query = f"?competition_id={competition}" if competition else ""
    listed = call("GET", f"/payment-list{query}")
    assert listed.get("competition_id") == competition
    overlapping = [run["run"]["id"] for run, _ in runs
                   if competition in (None, run["run"].get("competition_id", competition))]
    assert listed["after_run"] == [0, *overlapping][-1]
    due_in_all = {official: totals(by_official[official])["due"] for official in due}
    for name, sign, sums in [("payments", 1, due), ("overpaid", -1, due_in_all)]:
        shown = [(one["official_id"], sign * one["amount"] * 100) for one in listed[name]]
        assert shown == [(id, cents) for id, cents in sums.items() if sign * cents > 0], name
    assert listed["total"] * 100 == sum(cents for cents in due.values() if cents > 0)
    return listed


def pay(county, ledger, listed, runs):
    """`runs` has each earlier run as it was first shown, and who was left overpaid by it."""
    run = call("GET", f"/payment-runs/{add('/payment-runs', **listed)}")
    assert (run["run"]["total"], run["payments"]) == (listed["total"], listed["payments"])
    competition = listed.get("competition_id")
    assert run["run"].get("competition_id") == competition

    paid = {one["official_id"] for one in listed["payments"]}
    overpaid = {one["official_id"] for one in listed["overpaid"]}
    for entry in ledger:
        if entry.appointment.official in paid:
            fee, travel = payable(entry, competition)
            county.paid_fees[entry.appointment.match] += fee
            county.paid_travel[entry.appointment.match] += travel
            if competition not in (None, entry.appointment.competition):
                met["another competition's excess that's taken back"] += fee + travel < 0

    met["an overpaid official"] += len(overpaid)
    for _, was_overpaid in runs:
        met["a payment that takes back an overpayment"] += len(paid & was_overpaid)
    runs.append((run, overpaid))


def pay_competition(county, competition, runs):
    ledger = county.ledger()
    listed = check_payment_list(ledger, runs, competition)
    if listed["payments"]:
        pay(county, ledger, listed, runs)

    ledger = county.ledger()
    assert not check_payment_list(ledger, runs, competition)["payments"]
    check_overview(county, ledger)


def check_and_pay(county, runs):
    ledger = county.ledger()
    check_statements(county, ledger)
    check_overview(county, ledger)
    for tolerance in [0, 50, 2000]:
        check_differences(county, tolerance)
    check_payment_list(ledger, runs)

    for competition in itertools.islice(county.next_to_pay, 2):
        pay_competition(county, competition, runs)

    ledger = county.ledger()
    listed = check_payment_list(ledger, runs)

    # Corrections can leave everyone overpaid, and then there's no run to make.
    if listed["payments"]:
        pay(county, ledger, listed, runs)

    settled = check_payment_list(county.ledger(), runs)
    assert not settled["payments"]
    assert call("POST", "/payment-runs", settled, statuses=[409])["code"] == "nothing_due"
    assert call("GET", "/payment-runs")["items"] == [run["run"] for run, _ in runs]
    for run, _ in runs:
        assert call("GET", f"/payment-runs/{run['run']['id']}") == run


def play_season(county):
    # The second half adds matches to days that the first has paid for.
    runs = []
    for _ in range(2):
        for _ in range(FIXTURES // 2):
            county.fix_match()
        county.do_most_paperwork()
        county.rule_on_some_days()
        check_and_pay(county, runs)

        county.rule_on_some_days()
        county.change_figures()
        county.move_some_again()
        county.correct_mistakes()
        check_and_pay(county, runs)

    county.set_missing_figures()
    county.do_most_paperwork()
    check_and_pay(county, runs)

    ledger = county.ledger()
    check_statements(county, ledger)
    check_overview(county, ledger)
    assert all(met[case] for case in CASES), [case for case in CASES if not met[case]]


def send_largest_requests(county):
    one = next(one for one in county.appointments if one.duty == "referee" and not one.reason)
    token, month = county.tokens[one.official], f"{one.day:%Y-%m}"
    line = {"day": one.day, "teams": ["🏐" * 100] * 2, "fee": 10_000, "km": 2_000}
    claim = call("POST", "/claims", {"month": month, "lines": [line] * 200}, token)
    assert len(call("GET", f"/claims/{claim['id']}", token=token)["lines"]) == 200
    score = dict.fromkeys(["home_goals", "home_points", "away_goals", "away_points"], 999)
    call("PUT", f"/fixtures/{one.fixture}/report", {**score, "remarks": "🏐" * 10_000}, token)
    allowance = {"kind": "allow", "note": "🏐" * 500, "km": 2_000, "expenses": 500}
    call("POST", f"/accounts/{one.official}/days/{one.day}/rulings", allowance)
    assert call("GET", f"/accounts/{one.official}/statements/{month}", token=token)["days"]


settings = {**os.environ, "ADMIN_TOKEN": TREASURER}
server = subprocess.Popen([os.environ["PROGRAM"]], env=settings, stdout=subprocess.PIPE, text=True)
try:
    assert server.stdout.readline().startswith("ready"), "the server didn't start"
    county = County()
    play_season(county)
    send_largest_requests(county)
    for route, seconds in sorted(slowest.items()):
        print(f"{route}: at most {seconds:.2f} s")
finally:
    server.kill()
