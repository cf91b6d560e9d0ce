#!/usr/bin/env python3
# Plays a random season through the built server. On each pay day, it checks the statements,
# the costs, what's outstanding, the differences and the payment list against a model that's written
# from the rules in README.md and NOTES.md. Then it sends the largest requests that the limits allow.
# FIXTURES, OFFICIALS and PLACES set the season's size, and SEED picks another.
import http.client
import itertools
import json
import os
import random
import re
import subprocess
import time
from collections import defaultdict
from concurrent.futures import ThreadPoolExecutor
from dataclasses import dataclass
from datetime import date, datetime, timedelta, timezone
from decimal import Decimal

import cases
import model
from cases import met
from model import Appointment, Ruling, Slot, grouped, irish_day, totals

FIXTURES = int(os.environ.get("FIXTURES", 600))
OFFICIALS = int(os.environ.get("OFFICIALS", 40))
PLACES = int(os.environ.get("PLACES", 95))  # enough for a request of 4,000 distances
TREASURER = "the-treasurer's-token-for-this-test"
SINCE = date(2020, 1, 1)
LONGEST_DRIVE = 720
DUTIES = ["referee", "linesman", "umpire", "sideline"]

# Each team as the board spells it, and as an official might.
TEAMS = {"Naomh Pádraig": "naomh padraig", "St. Mary's": "ST MARYS", "Gaels": "gaels",
         "Gaels 2": "Gaels-2", "Na Piarsaigh": "NaPiarsaigh", "Éire Óg": "Eire Og"}

# These take in both changes of the clocks, and the last night of August. They span six months, so
# three rounds of claims fit in an official's quota.
SATURDAYS = [datetime(2024, month, first, tzinfo=timezone.utc) + timedelta(weeks=week)
             for month, first, weeks in [(3, 2, 9), (8, 3, 17)] for week in range(weeks)]

rng = random.Random(int(os.environ.get("SEED", 1)))
slowest = defaultdict(float)


def to_json(value):
    return float(value) if isinstance(value, Decimal) else value.isoformat()


def call(method, path, body=None, token=TREASURER, statuses=range(200, 300)):
    began = time.monotonic()
    connection = http.client.HTTPConnection("127.0.0.1", int(os.environ["PORT"]), timeout=120)
    headers = {"Content-Type": "application/json", "Authorization": f"Bearer {token}"}
    sent = body and json.dumps(body, default=to_json, ensure_ascii=False).encode()
    connection.request(method, path, sent, headers)
    reply = connection.getresponse()
    text = reply.read()
    connection.close()
    assert reply.status in statuses, (method, path, reply.status, text)
    route = f"{method} /{re.split('[/?]', path)[1]}"
    slowest[route] = max(slowest[route], time.monotonic() - began)
    return json.loads(text, parse_float=Decimal) if text else None


def add(path, **body):
    return call("POST", path, body)["id"]


def some_match_day():
    return rng.choice(SATURDAYS).date() + timedelta(days=rng.randint(0, 1))


def some_notice(throw_in):
    return throw_in - timedelta(minutes=rng.randint(0, 150 if rng.random() < 0.9 else 1500))


@dataclass
class Run:
    id: int
    competition: int
    shown: dict  # as the server first showed it
    paid: set  # of officials
    overpaid: set


class County:
    def __init__(self):
        self.places = [add("/places", name=f"Place {n}") for n in range(PLACES)]
        self.competitions = [add("/competitions", name=f"Competition {n}") for n in range(8)]
        self.next_to_pay = itertools.cycle(self.competitions)
        self.officials = [add("/accounts", name=f"Official {n}", role="official")
                          for n in range(OFFICIALS)]
        self.tokens = {id: call("POST", f"/accounts/{id}/token")["token"] for id in self.officials}
        self.facts, self.throw_ins = model.Facts(), set()

        self.pairs = list(itertools.combinations(self.places, 2))
        rng.shuffle(self.pairs)
        self.gaps = len(self.pairs) // 22

        # The first week has no rate, and a few of each other kind of figure are left until later.
        self.set_rate(SATURDAYS[1].date(), 418)
        self.set_figures(self.pairs[self.gaps:], self.competitions[1:], self.officials[2:])
        self.change_figures()

    def set_roads(self, since, pairs):
        rows = []
        for a, b in pairs:
            tenths, minutes = rng.randint(1, 900), rng.randint(1, 90)
            self.facts.figures.histories["distance", a, b][since] = (tenths, minutes)
            rows.append({"from_id": b, "to_id": a, "km": tenths / 10, "minutes": minutes})
        for at in range(0, len(rows), 4000):
            call("PUT", f"/distances/{since}", {"distances": rows[at:at + 4000]})

    def set_rate(self, since, tenths_of_a_cent):
        self.facts.figures.histories["rate",][since] = tenths_of_a_cent
        call("PUT", f"/mileage-rates/{since}", {"per_km": tenths_of_a_cent / 1000})

    def set_fees(self, since, competition):
        fees = self.facts.figures.histories["fees", competition][since] = {d: rng.randint(5, 60) for d in DUTIES}
        call("PUT", f"/competitions/{competition}/fees/{since}", fees)

    def set_home(self, since, official, place):
        self.facts.figures.histories["home", official][since] = place
        call("PUT", f"/accounts/{official}/homes/{since}", {"place_id": place})

    def set_figures(self, pairs, competitions, officials):
        self.set_roads(SINCE, pairs)
        for competition in competitions:
            self.set_fees(SINCE, competition)
        for official in officials:
            self.set_home(SINCE, official, rng.choice(self.places))

    def set_missing_figures(self):
        self.set_rate(SINCE, 400)
        self.set_figures(self.pairs[:self.gaps], self.competitions[:1], self.officials[:2])

    def change_figures(self):
        """Changes some figures of each kind, from dates in the season."""
        self.set_roads(some_match_day(), rng.sample(self.pairs, len(self.pairs) // 4))
        self.set_rate(some_match_day(), rng.randint(300, 500))
        for competition in rng.sample(self.competitions, 3):
            self.set_fees(some_match_day(), competition)
        for official in rng.sample(self.officials, OFFICIALS // 3):
            self.set_home(some_match_day(), official, rng.choice(self.places))

    def free_time(self, wanted=None):
        """Returns a throw-in that no other match has. A quarter are near midnight."""
        if not wanted:
            minutes = rng.randint(660, 1200) if rng.random() < 0.75 else rng.randint(1350, 1470)
            wanted = rng.choice(SATURDAYS) + timedelta(minutes=minutes)
        while wanted in self.throw_ins:
            wanted += timedelta(seconds=1)
        self.throw_ins.add(wanted)
        met["a throw-in that's on the next day in summer time"] += irish_day(wanted) > wanted.date()
        return wanted

    def appoint(self, official, duty, slot, path=None, **more):
        path = path or f"/fixtures/{slot.fixture}/appointments"
        id = add(path, official_id=official, **(more or {"duty": duty}))
        self.facts.appointments.append(Appointment(id, official, duty, slot))
        return self.facts.appointments[-1]

    def fix_match(self):
        competition, venue = rng.choice(self.competitions), rng.choice(self.places)
        throw_in, teams = self.free_time(), rng.sample(list(TEAMS), 2)
        spare, *officials = rng.sample(self.officials, 4)
        if rng.random() < 0.1:
            venue = self.facts.figures.histories["home", officials[0]].get(SINCE, venue)
        fixture = add("/fixtures", competition_id=competition, venue_id=venue, throw_in=throw_in,
                      home_team=teams[0], away_team=teams[1])
        self.facts.teams[fixture] = set(teams)
        slot = Slot(fixture, competition, venue, throw_in)
        crew = [self.appoint(official, duty, slot) for official, duty in zip(officials, DUTIES)]

        fate = rng.choice(["play", "play", "move", "move", "cancel", "stood_down", "withdrew"])
        told = some_notice(throw_in)
        if fate in ("stood_down", "withdrew"):
            old = rng.choice(crew)
            old.reason, old.notice_at = fate, told
            path = f"/appointments/{old.id}/substitute"
            self.appoint(spare, old.duty, slot, path=path, reason=fate, notice_at=told)
        if fate == "cancel":
            call("POST", f"/fixtures/{fixture}/cancel", {"notice_at": told})
            for old in crew:
                old.reason, old.notice_at = "cancelled", told
        if fate == "move":
            self.move(crew, told)

    def move(self, crew, told):
        was, keeps = crew[0], rng.random() < 0.5 or crew[0].slot.fixture in self.facts.reported
        ground = rng.choice([place for place in self.places if place != was.slot.venue])
        change = rng.choice(["ground", "time", "both", "earlier"])
        if change == "ground":
            throw_in = was.slot.throw_in
        if change == "time":
            ground, throw_in = was.slot.venue, self.free_time(was.slot.throw_in + timedelta(minutes=45))
        if change == "both":
            throw_in = self.free_time()
        if change == "earlier":
            throw_in = self.free_time(was.slot.throw_in - timedelta(minutes=15))

        slot = was.slot._replace(venue=ground, throw_in=throw_in)
        is_refused = not model.may_move(self.facts, was.slot, slot)
        call("POST", f"/fixtures/{was.slot.fixture}/move",
             dict(venue_id=ground, throw_in=throw_in, notice_at=told, keep_officials=keeps),
             statuses=[409 if is_refused else 204])
        if is_refused:
            met["a reported match that can't move to a later day"] += 1
            return

        for old in crew:
            old.reason, old.notice_at = "postponed", told

        if keeps:
            met["a move that keeps its officials"] += 1
            listed = call("GET", f"/appointments?fixture_id={was.slot.fixture}")["items"]
            ids = {one["official_id"]: one["id"] for one in listed if "reason" not in one}
            # The random draws follow this order, so a seed only repeats if the server keeps it.
            assert sorted(ids, key=ids.get) == [old.official for old in crew], listed
            self.facts.appointments += [Appointment(ids[old.official], old.official, old.duty, slot)
                                  for old in crew]
        else:
            for old in crew:
                self.appoint(old.official, old.duty, slot)

    def move_some_again(self):
        crews = defaultdict(list)
        for one in self.facts.appointments:
            if not one.reason:
                crews[one.slot.fixture].append(one)
        for crew in rng.sample(list(crews.values()), len(crews) // 4):
            met["a paid match that's moved"] += any(self.facts.paid_fees[one.match] for one in crew)
            self.move(crew, some_notice(crew[0].slot.throw_in))

    def correct_mistakes(self):
        """Deletes some reports, cancels some of those matches, and corrects some notices."""
        for fixture in rng.sample(sorted(self.facts.reported), len(self.facts.reported) // 3):
            call("DELETE", f"/fixtures/{fixture}/report")
            self.facts.reported.remove(fixture)
            if rng.random() < 0.5:
                crew = [one for one in self.facts.appointments if one.slot.fixture == fixture]
                told = some_notice(crew[-1].slot.throw_in)
                call("POST", f"/fixtures/{fixture}/cancel", {"notice_at": told})
                for one in crew:
                    if not one.reason:
                        one.reason, one.notice_at = "cancelled", told
        for one in self.facts.appointments:
            if one.reason and rng.random() < 0.1:
                one.reason = rng.choice(["postponed", "cancelled", "stood_down", "withdrew"])
                one.notice_at = some_notice(one.slot.throw_in)
                notice = {"reason": one.reason, "notice_at": one.notice_at}
                call("PUT", f"/appointments/{one.id}/notice", notice)

    def write_line(self, one, day):
        """Returns a claim's line for one of the day's appointments, and its right status."""
        line = {"day": one.day, "fee": 99, "km": Decimal(rng.randint(0, 1800)) / 10}
        teams = []
        if rng.random() < 0.5:
            line["fixture_id"] = one.slot.fixture
        else:
            met["a line that names teams"] += 1
            choices = list(TEAMS) if rng.random() < 0.1 else sorted(self.facts.teams[one.slot.fixture])
            teams = rng.sample(choices, rng.randint(1, 2))
            line["teams"] = [TEAMS[team] for team in teams]

        status, match = model.judge_line(self.facts, day, line.get("fixture_id"), teams)
        if status == "matched":
            self.facts.claimed.add(match)
            self.facts.claimed_km[one.official, one.day] += line["km"]
        return line, status

    def do_most_paperwork(self):
        claims = defaultdict(list)
        for day in model.days(self.facts):
            for one in day.appointments:
                if one.duty == "referee" and not one.reason and rng.random() < 0.6:
                    score = {"home_goals": 1, "home_points": 9, "away_goals": 0, "away_points": 11}
                    call("PUT", f"/fixtures/{one.slot.fixture}/report", score, self.tokens[one.official])
                    self.facts.reported.add(one.slot.fixture)
                if rng.random() < 0.7:
                    claims[f"{one.day:%Y-%m}", one.official].append(self.write_line(one, day))

        def send(key):
            lines, statuses = zip(*claims[key])
            sent = call("POST", "/claims", {"month": key[0], "lines": lines}, self.tokens[key[1]])
            assert tuple(line["status"] for line in sent["lines"]) == statuses, (lines, sent)

        met.update(status for claim in claims.values() for _, status in claim)
        with ThreadPoolExecutor(8) as pool:
            list(pool.map(send, sorted(claims)))

    def rule_on_some_days(self):
        for day in model.days(self.facts):
            official, on, journey = day.official, day.on, day.journey
            if rng.random() < 0.85:
                continue
            sent = {"kind": rng.choice(["query", "allow", "allow", "uphold"]), "note": f"On {on}"}
            if sent["kind"] == "allow":
                sent["km"] = Decimal(rng.randint(0, 3000)) / 10
                if rng.random() < 0.5:
                    sent["expenses"] = Decimal(rng.randint(0, 2000)) / 100

            is_refused = not model.may_rule(day, sent["kind"])
            met["an allowance that's refused"] += is_refused
            path = f"/accounts/{official}/days/{on}/rulings"
            call("POST", path, sent, statuses=[409 if is_refused else 201])
            if not is_refused:
                self.facts.rulings[official, on].append(Ruling(sent, journey and journey.route))


def in_cents(amounts):
    return {name: euro and int(euro * 100) for name, euro in amounts.items()}


def but_query(holds):
    """A query comes last, and any of a match's appointments may be the one to show it."""
    return holds[:-1] if holds[-1:] == ["query"] else holds


def check_match(entry, shown):
    """`shown` has the match's appointments from a statement, by id."""
    fees, travels = ([in_cents(one[name]) for one in shown.values()] for name in ["fee", "travel"])
    holds = [one["waiting_for"] for one in shown.values()]
    assert [(fee["earned"], travel["earned"], but_query(held)) for fee, travel, held
            in zip(fees, travels, holds)] == list(entry.parts.values()), (entry, shown)
    assert any("query" in held for held in holds) == entry.waits_for_query, (entry, shown)
    for state in ["paid", "due", "waiting"]:
        for parts, whole in [(fees, entry.fee), (travels, entry.travel)]:
            assert sum(part[state] for part in parts) == whole[state], (entry, shown)


def check_statements(county, ledger):
    def statement_of(day):
        return day.official, f"{day.on:%Y-%m}"

    months = grouped(ledger, lambda entry: statement_of(entry.day))
    days = grouped(sorted(model.days(county.facts), key=lambda day: day.on), statement_of)

    def check(key):
        (official, month), entries = key, months[key]
        path = f"/accounts/{official}/statements/{month}"
        statement = call("GET", path, token=county.tokens[official])
        listed = [(day["day"], one) for day in statement["days"] for one in day["appointments"]]
        expected = [(str(day.on), one.id) for day in days[key] for one in day.appointments]
        assert [(on, one["id"]) for on, one in listed] == expected, (path, listed, expected)
        by_id = {one["id"]: one for _, one in listed}
        for entry in entries:
            check_match(entry, {id: by_id[id] for id in entry.parts})
        assert in_cents(statement["totals"]) == totals(entries), path
        for shown, day in zip(statement["days"], days[key], strict=True):
            assert shown.get("state") == day.state, (path, shown)
            assert [{**one, "made_at": None} for one in shown.get("rulings", [])] == [
                {**one.sent, "made_by": 1, "made_at": None} for one in day.rulings]

    with ThreadPoolExecutor(4) as pool:
        list(pool.map(check, months))


def check_overview(county, ledger):
    costs = call("GET", "/costs")
    by_competition = grouped(ledger, lambda entry: entry.competition)
    assert in_cents(costs["totals"]) == totals(ledger)
    assert [(cost["id"], in_cents(cost["totals"])) for cost in costs["competitions"]] == [
        (id, totals(by_competition[id])) for id in county.competitions]

    listed = call("GET", "/outstanding")["fixtures"]
    played = {one.slot.fixture for one in county.facts.appointments if not one.reason}
    holds = {id: held for entry in ledger for id, (_, _, held) in entry.parts.items() if held}
    unclaimed = {one.slot.fixture for one in county.facts.appointments if "claim" in holds.get(one.id, [])}
    for flag, fixtures in [("lacks_report", played - county.facts.reported), ("lacks_claim", unclaimed)]:
        assert {one["fixture"]["id"] for one in listed if one[flag]} == fixtures, flag
    shown = {held["id"]: held["waiting_for"] for one in listed for held in one["appointments"]}
    assert {id: but_query(held) for id, held in shown.items() if held != ["query"]} == holds
    for entry in ledger:
        assert any("query" in shown.get(id, []) for id in entry.parts) == entry.waits_for_query


def check_differences(county, tolerance):
    expected = model.differences(county.facts, tolerance)
    listed = call("GET", f"/differences?tolerance={tolerance}")["days"]
    fields = ["day", "official_id", "state", "claimed_km", "table_km"]
    assert [tuple(map(one.get, fields)) for one in listed] == sorted(expected), tolerance


def check_payment_list(ledger, runs, competition=None):
    by_official = grouped(ledger, lambda entry: entry.day.official)
    due = {official: sum(sum(model.payable(entry, competition)) for entry in entries)
           for official, entries in sorted(by_official.items())}
    query = f"?competition_id={competition}" if competition else ""
    listed = call("GET", f"/payment-list{query}")
    assert listed.get("competition_id") == competition
    overlapping = [run.id for run in runs
                   if competition is None or run.competition in (None, competition)]
    assert listed["after_run"] == [0, *overlapping][-1]
    due_in_all = {official: totals(by_official[official])["due"] for official in due}
    for name, sign, sums in [("payments", 1, due), ("overpaid", -1, due_in_all)]:
        shown = [(one["official_id"], sign * one["amount"] * 100) for one in listed[name]]
        assert shown == [(id, cents) for id, cents in sums.items() if sign * cents > 0], name
    assert listed["total"] * 100 == sum(cents for cents in due.values() if cents > 0)
    return listed


def pay(county, ledger, listed, runs):
    id, competition = add("/payment-runs", **listed), listed.get("competition_id")
    shown = call("GET", f"/payment-runs/{id}")
    assert (shown["run"]["total"], shown["payments"]) == (listed["total"], listed["payments"])
    assert (shown["run"]["id"], shown["run"].get("competition_id")) == (id, competition)

    paid = {one["official_id"] for one in listed["payments"]}
    overpaid = {one["official_id"] for one in listed["overpaid"]}
    for entry in ledger:
        if entry.day.official in paid:
            fee, travel = model.payable(entry, competition)
            county.facts.paid_fees[entry.match] += fee
            county.facts.paid_travel[entry.match] += travel

    run = Run(id, competition, shown, paid, overpaid)
    cases.count_run(ledger, run, runs)
    runs.append(run)


def pay_competition(county, competition, runs):
    ledger = model.ledger(county.facts)
    listed = check_payment_list(ledger, runs, competition)
    if listed["payments"]:
        pay(county, ledger, listed, runs)

    ledger = model.ledger(county.facts)
    assert not check_payment_list(ledger, runs, competition)["payments"]
    check_overview(county, ledger)


def check_and_pay(county, runs):
    ledger = model.ledger(county.facts)
    cases.count_pay_day(county.facts, ledger)
    check_statements(county, ledger)
    check_overview(county, ledger)
    for tolerance in [0, 50, 2000]:
        check_differences(county, tolerance)
    check_payment_list(ledger, runs)

    for competition in itertools.islice(county.next_to_pay, 2):
        pay_competition(county, competition, runs)

    ledger = model.ledger(county.facts)
    listed = check_payment_list(ledger, runs)

    # Corrections can leave everyone overpaid, and then there's no run to make.
    if listed["payments"]:
        pay(county, ledger, listed, runs)

    settled = check_payment_list(model.ledger(county.facts), runs)
    assert not settled["payments"]
    assert call("POST", "/payment-runs", settled, statuses=[409])["code"] == "nothing_due"
    assert call("GET", "/payment-runs")["items"] == [run.shown["run"] for run in runs]
    for run in runs:
        assert call("GET", f"/payment-runs/{run.id}") == run.shown


def play_season(county):
    # The second half adds matches to days that the first has paid for.
    runs = []
    for _ in range(2):
        for _ in range(FIXTURES // 2):
            county.fix_match()
        county.do_most_paperwork()
        county.rule_on_some_days()
        check_and_pay(county, runs)

        county.rule_on_some_days()
        county.change_figures()
        county.move_some_again()
        county.correct_mistakes()
        check_and_pay(county, runs)

    county.set_missing_figures()
    county.do_most_paperwork()
    check_and_pay(county, runs)

    ledger = model.ledger(county.facts)
    check_statements(county, ledger)
    check_overview(county, ledger)
    cases.check_all_were_met()


def send_largest_requests(county):
    one = next(one for one in county.facts.appointments if one.duty == "referee" and not one.reason)
    token, month = county.tokens[one.official], f"{one.day:%Y-%m}"
    line = {"day": one.day, "teams": ["🏐" * 100] * 2, "fee": 10_000, "km": 2_000}
    claim = call("POST", "/claims", {"month": month, "lines": [line] * 200}, token)
    assert len(call("GET", f"/claims/{claim['id']}", token=token)["lines"]) == 200
    score = dict.fromkeys(["home_goals", "home_points", "away_goals", "away_points"], 999)
    call("PUT", f"/fixtures/{one.slot.fixture}/report", {**score, "remarks": "🏐" * 10_000}, token)
    allowance = {"kind": "allow", "note": "🏐" * 500, "km": 2_000, "expenses": 500}
    call("POST", f"/accounts/{one.official}/days/{one.day}/rulings", allowance)
    assert call("GET", f"/accounts/{one.official}/statements/{month}", token=token)["days"]


settings = {**os.environ, "ADMIN_TOKEN": TREASURER}
server = subprocess.Popen([os.environ["PROGRAM"]], env=settings, stdout=subprocess.PIPE, text=True)
try:
    assert server.stdout.readline().startswith("ready"), "the server didn't start"
    county = County()
    play_season(county)
    send_largest_requests(county)
    for route, seconds in sorted(slowest.items()):
        print(f"{route}: at most {seconds:.2f} s")
finally:
    server.kill()
