# The board's rules, written from README.md and NOTES.md and not from the server's code. Nothing
# here draws a number or calls the server. What's earned and paid is in cents.
import itertools
from collections import Counter, defaultdict
from dataclasses import dataclass
from datetime import date, datetime, timedelta, timezone
from decimal import Decimal
from functools import cached_property
from typing import NamedTuple

LONGEST_DRIVE = 720


# ## The facts

def irish_day(moment):
    begins, ends = (datetime(2024, *day, 1, tzinfo=timezone.utc) for day in [(3, 31), (10, 27)])
    return (moment + timedelta(hours=begins <= moment < ends)).date()


class Slot(NamedTuple):
    """A fixture, at one of the grounds and times that it has had."""
    fixture: int
    competition: int
    venue: int
    throw_in: datetime


@dataclass
class Appointment:
    id: int
    official: int
    duty: str
    slot: Slot
    reason: str = None
    notice_at: datetime = None

    @cached_property
    def day(self):
        return irish_day(self.slot.throw_in)

    @property
    def match(self):
        return self.official, self.slot.fixture, self.day

    def leave_by(self, drive):
        return self.slot.throw_in - timedelta(minutes=30 + drive)

    def sets_out(self, drive):
        leave = self.leave_by(drive)
        return not self.reason or (self.reason != "withdrew" and self.notice_at > leave)

    def is_ahead(self, now):
        return now < self.slot.throw_in and not (self.reason and self.notice_at <= now)


@dataclass
class Ruling:
    sent: dict
    route: tuple


class Missing(Exception):
    """Its text is the kind of figure that the board lacks."""


class Figures:
    def __init__(self):
        self.histories = defaultdict(dict)  # by the figure's kind and ids, and then by date

    def on(self, day, *key):
        history = self.histories[key]
        begun = [since for since in history if since <= day]
        if not begun:
            raise Missing(key[0])
        return history[max(begun)]

    def road(self, day, a, b):
        """Returns tenths of a km, and minutes."""
        return (0, 0) if a == b else self.on(day, "distance", min(a, b), max(a, b))


class Facts:
    """All that the server has been told."""

    def __init__(self):
        self.figures = Figures()
        self.appointments = []
        self.teams = {}  # by fixture
        self.reported = set()  # of fixtures
        self.claimed = set()  # of matches
        self.paid_fees, self.paid_travel = Counter(), Counter()  # by match
        self.claimed_km, self.rulings = Counter(), defaultdict(list)  # by official and date

    def crews(self):
        """Returns the standing appointments, by fixture."""
        standing = [one for one in self.appointments if not one.reason]
        return grouped(standing, lambda one: one.slot.fixture)


def grouped(items, key):
    groups = defaultdict(list)
    for item in items:
        groups[key(item)].append(item)
    return groups


# ## Journeys

def blocks(of_day):
    """A block is an appointment, preceded by those that were given up for its earlier throw-in."""
    found = []
    for new in sorted(of_day, key=lambda one: one.id):
        given_up = [block for block in found if block[-1].slot.fixture == new.slot.fixture
                    and block[-1].slot.throw_in > new.slot.throw_in]
        found = [block for block in found if block not in given_up] + [sum(given_up, []) + [new]]
    return found


def in_journey_order(of_day):
    return sum(sorted(blocks(of_day), key=lambda block: block[-1].slot.throw_in), [])


def is_instead_of(figures, stop, later):
    """Whether the official went to `stop` instead of `later`, and not on the way to it."""
    drive = figures.road(later.day, stop.slot.venue, later.slot.venue)[1]
    return (later.reason is not None and stop.is_ahead(later.notice_at)
            and later.leave_by(drive) < stop.slot.throw_in)


@dataclass
class Journey:
    home: int
    stops: list  # the appointments that are travelled to
    tenths: int
    rate: int
    weights: dict  # by the id of each appointment that has a share

    @property
    def route(self):
        grounds = [stop.slot.venue for stop in self.stops]
        return self.home, [ground for ground, _ in itertools.groupby(grounds)]

    @property
    def stays_at_home(self):
        return {stop.slot.venue for stop in self.stops} == {self.home}

    def shares(self, tenths, expenses=0):
        """Returns each appointment's travel, by its id."""
        cost = (tenths * self.rate + 50) // 100 + expenses
        weights = dict.fromkeys(self.weights, 1) if self.stays_at_home else self.weights
        whole = sum(weights.values()) or 1
        shares = Counter({id: cost * weight // whole for id, weight in weights.items()})
        by_remainder = sorted(weights, key=lambda id: -(cost * weights[id] % whole))
        shares.update(by_remainder[:cost - sum(shares.values())])
        return shares


def journey_to(figures, official, on, appointments):
    def road(place, one):
        return figures.road(on, place, one.slot.venue)

    home = here = figures.on(on, "home", official)
    tenths, weights, stops = 0, {}, []

    def drive_to(one):
        on_the_way = (stop for stop in reversed(stops) if not is_instead_of(figures, stop, one))
        return road(next((stop.slot.venue for stop in on_the_way), home), one)[1]

    for one in appointments:
        if one.sets_out(LONGEST_DRIVE) and one.sets_out(drive_to(one)):
            stops.append(one)
            tenths, here = tenths + road(here, one)[0], one.slot.venue
            weights.setdefault((one.slot.fixture, here), (one.id, road(home, one)[0]))
    tenths += figures.road(on, here, home)[0]
    return Journey(home, stops, tenths, figures.on(on, "rate"), dict(weights.values()))


# ## Days and rulings

@dataclass
class Day:
    official: int
    on: date
    appointments: list  # in the journey's order
    rulings: list
    journey: Journey  # or None, if a figure is missing
    missing: str

    @property
    def state(self):
        if not self.rulings:
            return None
        latest = self.rulings[-1]
        if latest.sent["kind"] == "allow":
            return "allowed" if self.journey and self.journey.route == latest.route else "lapsed"
        return {"query": "queried", "uphold": "upheld"}[latest.sent["kind"]]

    @property
    def awaits_ruling(self):
        return self.state in ("queried", "lapsed")

    @cached_property
    def shares(self):
        """Each appointment's travel by its id, or None if it can't be priced."""
        if self.state == "allowed":
            sent = self.rulings[-1].sent
            return self.journey.shares(int(sent["km"] * 10), int(sent.get("expenses", 0) * 100))
        if self.journey:
            return self.journey.shares(self.journey.tenths)
        return {one.id: None if one.sets_out(LONGEST_DRIVE) else 0 for one in self.appointments}


def days(facts):
    as_made = sorted(facts.appointments, key=lambda one: one.id)
    for (official, on), of_day in grouped(as_made, lambda one: (one.official, one.day)).items():
        appointments = in_journey_order(of_day)
        try:
            journey, missing = journey_to(facts.figures, official, on, appointments), None
        except Missing as kind:
            journey, missing = None, str(kind)
        yield Day(official, on, appointments, list(facts.rulings[official, on]), journey, missing)


def differences(facts, tolerance):
    """Yields each listed day's date, official and state, the km claimed, and the table's km."""
    for day in days(facts):
        state, claimed = day.state, facts.claimed_km.get((day.official, day.on))
        table = day.journey and Decimal(day.journey.tenths) / 10
        if not state and None not in (claimed, table) and abs(claimed - table) > tolerance:
            state = "differs"
        if state in ("queried", "lapsed", "differs"):
            yield str(day.on), day.official, state, claimed, table


# ## Claims and refusals

def judge_line(facts, day, fixture, teams):
    """Returns the status of a claim's line, and its match if it names just one."""
    named = {one.match for one in day.appointments if fixture in (None, one.slot.fixture)
             and facts.teams[one.slot.fixture].issuperset(teams)}
    if len(named) != 1:
        return "ambiguous" if named else "no_appointment", None
    match = named.pop()
    return "already_claimed" if match in facts.claimed else "matched", match


def may_move(facts, old, new):
    return old.fixture not in facts.reported or irish_day(new.throw_in) <= irish_day(old.throw_in)


def may_rule(day, kind):
    return kind != "allow" or bool(day.journey and day.journey.stops)


# ## Pay

class Part(NamedTuple):
    """What one appointment has earned, and all that it's waiting for but a query."""
    fee: int
    travel: int
    holds: list


def part_of(facts, one, share):
    try:
        scale = {} if one.reason else facts.figures.on(one.day, "fees", one.slot.competition)
        fee = scale.get(one.duty, 0) * 100
    except Missing:
        fee = None
    unreported = one.duty == "referee" and not one.reason and one.slot.fixture not in facts.reported
    holds = {"claim": one.match not in facts.claimed and (fee, share) != (0, 0),
             "report": unreported, "fee_price": fee is None, "travel_price": share is None}
    return Part(fee, share, [hold for hold, is_held in holds.items() if is_held])


def balance(earned, paid, is_held):
    """Returns a fee or travel as a statement shows it."""
    deserved = 0 if is_held else paid if earned is None else earned
    waiting = (earned or 0) if is_held else 0
    return {"earned": earned, "paid": paid, "due": deserved - paid, "waiting": waiting}


def sum_if_priced(amounts):
    return None if None in amounts else sum(amounts)


@dataclass
class Entry:
    """A match, which is one official's appointments to a fixture on one day."""
    day: Day
    appointments: list
    parts: dict  # by appointment's id
    fee: dict
    travel: dict
    waits_for_query: bool

    @property
    def match(self):
        return self.appointments[0].match

    @property
    def competition(self):
        return self.appointments[0].slot.competition


def entry_of(facts, day, appointments):
    match = appointments[0].match
    parts = {one.id: part_of(facts, one, day.shares[one.id]) for one in appointments}
    fees, travels, holds = zip(*parts.values())
    unclaimed = match not in facts.claimed
    unreported = any("report" in held for held in holds)

    fee = balance(sum_if_priced(fees), facts.paid_fees[match], unclaimed or unreported)
    travel = balance(sum_if_priced(travels), facts.paid_travel[match], unclaimed)
    waits_for_query = day.awaits_ruling and (travel["earned"] or 0) > travel["paid"]
    if waits_for_query:
        travel.update(due=0, waiting=travel["earned"] - travel["paid"])
    return Entry(day, appointments, parts, fee, travel, waits_for_query)


def ledger(facts):
    return [entry_of(facts, day, appointments) for day in days(facts)
            for appointments in grouped(day.appointments, lambda one: one.match).values()]


def totals(entries):
    sums = dict.fromkeys(["fees", "travel", "paid", "due", "waiting"], 0)
    for entry, state in itertools.product(entries, ["paid", "due", "waiting"]):
        sums["fees"] += entry.fee[state]
        sums["travel"] += entry.travel[state]
        sums[state] += entry.fee[state] + entry.travel[state]
    return sums


def payable(entry, competition):
    """Returns the fee and the travel that a run settles. It never adds to another competition's."""
    dues = [entry.fee["due"], entry.travel["due"]]
    return dues if competition in (None, entry.competition) else [min(due, 0) for due in dues]
