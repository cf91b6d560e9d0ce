#!/usr/bin/env python3
# Plays a random season through the built server, and checks each official's pay and each
# competition's costs against a model that's written from README.md's rules. Then it sends the
# largest requests that the limits allow. FIXTURES and OFFICIALS set the season's size.
import http.client
import itertools
import json
import os
import random
import subprocess
import time
from collections import Counter, defaultdict
from concurrent.futures import ThreadPoolExecutor
from dataclasses import dataclass
from datetime import datetime, timedelta, timezone
from decimal import Decimal

FIXTURES = int(os.environ.get("FIXTURES", 600))
OFFICIALS = int(os.environ.get("OFFICIALS", 40))
TREASURER = "the-treasurer's-token-for-this-test"
SINCE = "2020-01-01"
DUTIES = ["referee", "linesman", "umpire", "sideline"]
rng = random.Random(1)
slowest = defaultdict(float)


def call(method, path, body=None, token=TREASURER):
    began = time.monotonic()
    connection = http.client.HTTPConnection("127.0.0.1", int(os.environ["PORT"]), timeout=120)
    headers = {"Content-Type": "application/json", "Authorization": f"Bearer {token}"}
    sent = body and json.dumps(body, default=lambda t: t.isoformat(), ensure_ascii=False).encode()
    connection.request(method, path, sent, headers)
    reply = connection.getresponse()
    text = reply.read()
    connection.close()
    assert reply.status < 300, (method, path, reply.status, text)
    route = f"{method} /{path.split('/')[1]}"
    slowest[route] = max(slowest[route], time.monotonic() - began)
    return json.loads(text, parse_float=Decimal) if text else None


def add(path, **body):
    return call("POST", path, body)["id"]


@dataclass
class Appointment:
    id: int
    official: int
    duty: str
    fixture: int
    competition: int
    venue: int
    throw_in: datetime
    reason: str = None
    notice_at: datetime = None


class County:
    def __init__(self):
        self.places = [add("/places", name=f"Place {n}") for n in range(150)]
        self.roads = {(place, place): (0, 0) for place in self.places}  # tenths of a km, minutes
        rows = []
        for a, b in itertools.combinations(self.places, 2):
            tenths, minutes = rng.randint(1, 900), rng.randint(1, 90)
            self.roads[a, b] = self.roads[b, a] = (tenths, minutes)
            rows.append({"from_id": b, "to_id": a, "km": tenths / 10, "minutes": minutes})
        for at in range(0, len(rows), 4000):
            call("PUT", f"/distances/{SINCE}", {"distances": rows[at:at + 4000]})
        call("PUT", f"/mileage-rates/{SINCE}", {"per_km": 0.418})

        self.fees, self.homes, self.tokens = {}, {}, {}
        for n in range(8):
            competition = add("/competitions", name=f"Competition {n}")
            self.fees[competition] = {duty: rng.randint(5, 60) for duty in DUTIES}
            call("PUT", f"/competitions/{competition}/fees/{SINCE}", self.fees[competition])
        for n in range(OFFICIALS):
            official = add("/accounts", name=f"Official {n}", role="official")
            self.homes[official] = rng.choice(self.places)
            self.tokens[official] = call("POST", f"/accounts/{official}/token")["token"]
            call("PUT", f"/accounts/{official}/homes/{SINCE}", {"place_id": self.homes[official]})
        self.appointments, self.reported, self.claimed = [], set(), set()

    def appoint(self, official, duty, *slot, path=None, **more):
        path = path or f"/fixtures/{slot[0]}/appointments"
        id = add(path, official_id=official, **(more or {"duty": duty}))
        self.appointments.append(Appointment(id, official, duty, *slot))
        return self.appointments[-1]

    def fix_match(self, throw_in, other_time):
        competition, venue = rng.choice(list(self.fees)), rng.choice(self.places)
        fixture = add("/fixtures", competition_id=competition, venue_id=venue, throw_in=throw_in,
                      home_team="Gaels", away_team="Harps")
        slot = (fixture, competition, venue, throw_in)
        spare, *officials = rng.sample(list(self.homes), 4)
        crew = [self.appoint(official, duty, *slot) for official, duty in zip(officials, DUTIES)]

        fate = rng.choice(["play", "play", "move", "cancel", "stood_down", "withdrew"])
        told = throw_in - timedelta(minutes=rng.randint(0, 150))
        if fate in ("stood_down", "withdrew"):
            old = rng.choice(crew)
            old.reason, old.notice_at = fate, told
            path = f"/appointments/{old.id}/substitute"
            self.appoint(spare, old.duty, *slot, path=path, reason=fate, notice_at=told)
        if fate == "cancel":
            call("POST", f"/fixtures/{fixture}/cancel", {"notice_at": told})
        if fate == "move":
            ground = rng.choice(self.places)
            call("POST", f"/fixtures/{fixture}/move",
                 dict(venue_id=ground, throw_in=other_time, notice_at=told, keep_officials=False))
            for old in crew:
                self.appoint(old.official, old.duty, fixture, competition, ground, other_time)
        if fate in ("cancel", "move"):
            for old in crew:
                old.reason, old.notice_at = fate, told

    def do_most_paperwork(self):
        claims = defaultdict(list)
        for one in self.appointments:
            if one.duty == "referee" and not one.reason and rng.random() < 0.6:
                score = {"home_goals": 1, "home_points": 9, "away_goals": 0, "away_points": 11}
                call("PUT", f"/fixtures/{one.fixture}/report", score, self.tokens[one.official])
                self.reported.add(one.fixture)
            if rng.random() < 0.7:
                day = one.throw_in.date()
                line = {"day": day, "fixture_id": one.fixture, "fee": 99, "km": 999}
                claims[f"{day:%Y-%m}", one.official].append(line)
                self.claimed.add((one.official, one.fixture, day))

        def send(key):
            call("POST", "/claims", {"month": key[0], "lines": claims[key]}, self.tokens[key[1]])

        with ThreadPoolExecutor(8) as pool:
            list(pool.map(send, sorted(claims)))

    def travel_shares(self, official, day):
        """Returns each of the day's appointments' travel in cents, by its id."""
        home = here = self.homes[official]
        tenths, weights = 0, {}
        for one in sorted(day, key=lambda one: (one.throw_in, one.id)):
            length, minutes = self.roads[here, one.venue]
            leave = one.throw_in - timedelta(minutes=30 + minutes)
            if not one.reason or (one.reason != "withdrew" and one.notice_at > leave):
                tenths, here = tenths + length, one.venue
                weights.setdefault((one.fixture, here), (one.id, self.roads[home, here][0]))
        cost = ((tenths + self.roads[here, home][0]) * 418 + 50) // 100
        whole = sum(weight for _, weight in weights.values()) or 1
        shares = Counter({id: cost * weight // whole for id, weight in weights.values()})
        by_remainder = sorted(weights.values(), key=lambda pair: -(cost * pair[1] % whole))
        shares.update(id for id, _ in by_remainder[:cost - sum(shares.values())])
        return shares

    def expected_pay(self):
        """Returns what should have been paid by now in cents, by official and by competition."""
        days, by_official, by_competition = defaultdict(list), Counter(), Counter()
        for one in self.appointments:
            days[one.official, one.throw_in.date()].append(one)
        for (official, date), day in days.items():
            shares = self.travel_shares(official, day)
            for one in day:
                if (official, one.fixture, date) in self.claimed:
                    cents = shares[one.id]
                    if not one.reason and (one.duty != "referee" or one.fixture in self.reported):
                        cents += self.fees[one.competition][one.duty] * 100
                    by_official[official] += cents
                    by_competition[one.competition] += cents
        return by_official, by_competition


def pay(paid):
    listed = call("GET", "/payment-list")
    run = add("/payment-runs", total=float(listed["total"]))
    assert call("GET", f"/payment-runs/{run}")["payments"] == listed["payments"]
    for payment in listed["payments"]:
        paid[payment["official_id"]] += int(payment["amount"] * 100)


def play_season(county):
    first = datetime(2024, 3, 2, 11, tzinfo=timezone.utc)
    slots = [first + timedelta(weeks=n % 30, seconds=n // 30 * 15) for n in range(60_000)]
    times = iter(rng.sample(slots, 2 * FIXTURES))

    # The second round adds matches to days that the first has paid for.
    paid = Counter()
    for _ in range(2):
        for _ in range(FIXTURES // 2):
            county.fix_match(next(times), next(times))
        county.do_most_paperwork()
        pay(paid)

    by_official, by_competition = county.expected_pay()
    assert call("GET", "/payment-list") == {"total": 0, "payments": [], "overpaid": []}
    assert paid == by_official
    for cost in call("GET", "/costs")["competitions"]:
        assert cost["totals"]["paid"] * 100 == by_competition[cost["id"]], cost

    played = {one.fixture for one in county.appointments if not one.reason}
    listed = call("GET", "/outstanding")["fixtures"]
    unreported = {one["fixture"]["id"] for one in listed if one["lacks_report"]}
    assert unreported == played - county.reported


def send_largest_requests(county):
    one = next(one for one in county.appointments if one.duty == "referee" and not one.reason)
    token, month = county.tokens[one.official], f"{one.throw_in:%Y-%m}"
    line = {"day": one.throw_in.date(), "teams": ["🏐" * 100] * 2, "fee": 10_000, "km": 2_000}
    claim = call("POST", "/claims", {"month": month, "lines": [line] * 200}, token)
    assert len(call("GET", f"/claims/{claim['id']}", token=token)["lines"]) == 200
    score = dict.fromkeys(["home_goals", "home_points", "away_goals", "away_points"], 999)
    call("PUT", f"/fixtures/{one.fixture}/report", {**score, "remarks": "🏐" * 10_000}, token)
    assert call("GET", f"/accounts/{one.official}/statements/{month}", token=token)["days"]


settings = {**os.environ, "ADMIN_TOKEN": TREASURER}
server = subprocess.Popen([os.environ["PROGRAM"]], env=settings, stdout=subprocess.PIPE, text=True)
try:
    assert server.stdout.readline().startswith("ready"), "the server didn't start"
    county = County()
    play_season(county)
    send_largest_requests(county)
    for route, seconds in sorted(slowest.items()):
        print(f"{route}: at most {seconds:.2f} s")
finally:
    server.kill()
