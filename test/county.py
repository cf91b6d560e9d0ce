# What can happen in a county. Each is sent to the server, and added to the model's facts.
from concurrent.futures import ThreadPoolExecutor
from decimal import Decimal
from typing import NamedTuple

import model
from client import add, call

# Each team as the board spells it, and as an official might.
TEAMS = {"Naomh Pádraig": "naomh padraig", "St. Mary's": "ST MARYS", "Gaels": "gaels",
         "Gaels 2": "Gaels-2", "Na Piarsaigh": "NaPiarsaigh", "Éire Óg": "Eire Og"}


class Line(NamedTuple):
    """A claim's line, which gives either a fixture or teams."""
    day: model.Day
    km: Decimal
    fixture: int = None
    teams: list = ()

    def as_sent(self):
        spelt = [TEAMS[team] for team in self.teams]
        names = {"teams": spelt} if spelt else {"fixture_id": self.fixture}
        return {"day": self.day.on, "fee": 99, "km": self.km, **names}


class Run(NamedTuple):
    id: int
    competition: int
    shown: dict  # as the server first showed it
    paid: set  # of officials
    overpaid: set


class County:
    def __init__(self, places, competitions, officials):
        self.places = [add("/places", name=f"Place {n}") for n in range(places)]
        self.competitions = [add("/competitions", name=f"Competition {n}")
                             for n in range(competitions)]
        self.officials = [add("/accounts", name=f"Official {n}", role="official")
                          for n in range(officials)]
        self.tokens = {id: call("POST", f"/accounts/{id}/token")["token"] for id in self.officials}
        self.facts, self.runs = model.Facts(), []

    # ## Figures

    def set_roads(self, since, roads):
        """`roads` has the tenths of a km and the minutes for each pair of places."""
        rows = []
        for (a, b), (tenths, minutes) in roads.items():
            self.facts.figures.histories["distance", a, b][since] = (tenths, minutes)
            rows.append({"from_id": b, "to_id": a, "km": tenths / 10, "minutes": minutes})
        for at in range(0, len(rows), 4000):
            call("PUT", f"/distances/{since}", {"distances": rows[at:at + 4000]})

    def set_rate(self, since, tenths_of_a_cent):
        call("PUT", f"/mileage-rates/{since}", {"per_km": tenths_of_a_cent / 1000})
        self.facts.figures.histories["rate",][since] = tenths_of_a_cent

    def set_fees(self, since, competition, fees):
        call("PUT", f"/competitions/{competition}/fees/{since}", fees)
        self.facts.figures.histories["fees", competition][since] = fees

    def set_home(self, since, official, place):
        call("PUT", f"/accounts/{official}/homes/{since}", {"place_id": place})
        self.facts.figures.histories["home", official][since] = place

    # ## Fixtures
    # A crew is a fixture's standing appointments.

    def add_fixture(self, competition, venue, throw_in, teams):
        fixture = add("/fixtures", competition_id=competition, venue_id=venue, throw_in=throw_in,
                      home_team=teams[0], away_team=teams[1])
        self.facts.teams[fixture] = set(teams)
        return model.Slot(fixture, competition, venue, throw_in)

    def appoint(self, official, duty, slot):
        id = add(f"/fixtures/{slot.fixture}/appointments", official_id=official, duty=duty)
        self.facts.appointments.append(model.Appointment(id, official, duty, slot))
        return self.facts.appointments[-1]

    def substitute(self, old, official, reason, told):
        path = f"/appointments/{old.id}/substitute"
        id = add(path, official_id=official, reason=reason, notice_at=told)
        old.reason, old.notice_at = reason, told
        self.facts.appointments.append(model.Appointment(id, official, old.duty, old.slot))

    def correct_notice(self, one, reason, told):
        call("PUT", f"/appointments/{one.id}/notice", {"reason": reason, "notice_at": told})
        one.reason, one.notice_at = reason, told

    def cancel(self, crew, told):
        call("POST", f"/fixtures/{crew[0].slot.fixture}/cancel", {"notice_at": told})
        for old in crew:
            old.reason, old.notice_at = "cancelled", told

    def move(self, crew, slot, told, keep_officials):
        """Returns whether it's allowed. A crew that the move doesn't keep is appointed again."""
        is_allowed = model.may_move(self.facts, crew[0].slot, slot)
        body = {"venue_id": slot.venue, "throw_in": slot.throw_in, "notice_at": told,
                "keep_officials": keep_officials}
        call("POST", f"/fixtures/{slot.fixture}/move", body, statuses=[204 if is_allowed else 409])
        if not is_allowed:
            return False

        for old in crew:
            old.reason, old.notice_at = "postponed", told
        if keep_officials:
            self.fetch_kept_crew(crew, slot)
        else:
            for old in crew:
                self.appoint(old.official, old.duty, slot)
        return True

    def fetch_kept_crew(self, crew, slot):
        listed = call("GET", f"/appointments?fixture_id={slot.fixture}")["items"]
        ids = {one["official_id"]: one["id"] for one in listed if "reason" not in one}
        # The random draws follow this order, so a seed only repeats if the server keeps it.
        assert sorted(ids, key=ids.get) == [old.official for old in crew], listed
        self.facts.appointments += [
            model.Appointment(ids[old.official], old.official, old.duty, slot) for old in crew]

    # ## Reports and claims

    def report(self, referee):
        score = {"home_goals": 1, "home_points": 9, "away_goals": 0, "away_points": 11}
        fixture = referee.slot.fixture
        call("PUT", f"/fixtures/{fixture}/report", score, self.tokens[referee.official])
        self.facts.reported.add(fixture)

    def delete_report(self, fixture):
        call("DELETE", f"/fixtures/{fixture}/report")
        self.facts.reported.remove(fixture)

    def record_line(self, line):
        status, match = model.judge_line(self.facts, line.day, line.fixture, line.teams)
        if status == "matched":
            self.facts.claimed.add(match)
            self.facts.claimed_km[line.day.official, line.day.on] += line.km
        return status

    def claim(self, lines):
        """Sends the lines in monthly claims, several at once. Returns all of their statuses."""
        claims = model.grouped(lines, lambda line: (f"{line.day.on:%Y-%m}", line.day.official))
        statuses = {key: [self.record_line(line) for line in claims[key]] for key in claims}

        def send(key):
            month, official = key
            body = {"month": month, "lines": [line.as_sent() for line in claims[key]]}
            reply = call("POST", "/claims", body, self.tokens[official])
            assert [line["status"] for line in reply["lines"]] == statuses[key], (body, reply)

        with ThreadPoolExecutor(8) as pool:
            list(pool.map(send, sorted(claims)))
        return sum(statuses.values(), [])

    # ## Rulings and payments

    def rule(self, day, sent):
        """Returns whether it's allowed."""
        is_allowed = model.may_rule(day, sent["kind"])
        path = f"/accounts/{day.official}/days/{day.on}/rulings"
        call("POST", path, sent, statuses=[201 if is_allowed else 409])
        if is_allowed:
            ruling = model.Ruling(sent, day.journey and day.journey.route)
            self.facts.rulings[day.official, day.on].append(ruling)
        return is_allowed

    def pay(self, ledger, listed):
        """Makes the run for a list that has been checked against `ledger`."""
        id = add("/payment-runs", **listed)
        run = Run(id, listed.get("competition_id"), shown=call("GET", f"/payment-runs/{id}"),
                  paid={one["official_id"] for one in listed["payments"]},
                  overpaid={one["official_id"] for one in listed["overpaid"]})
        for entry in ledger:
            if entry.day.official in run.paid:
                fee, travel = model.payable(entry, run.competition)
                self.facts.paid_fees[entry.match] += fee
                self.facts.paid_travel[entry.match] += travel
        self.runs.append(run)
        return run
