#!/usr/bin/env python3
# Plays a random season through the built server. On each pay day, it checks the statements,
# the costs, what's outstanding, the differences and the payment list against a model that's written
# from the rules in README.md and NOTES.md. Then it sends the largest requests that the limits
# allow. FIXTURES, OFFICIALS and PLACES set the season's size, and SEED picks another.
#
# draws.py picks the events, and county.py sends them. model.py has the rules, checks.py compares
# the server with them, and cases.py makes sure that the season came to each hard case.
import itertools
import os
import subprocess

import cases
import model
from checks import (check_differences, check_overview, check_payment_list, check_runs_are_unchanged,
                    check_statements)
from client import TREASURER, call, slowest
from county import County
from draws import Draws

FIXTURES = int(os.environ.get("FIXTURES", 600))
OFFICIALS = int(os.environ.get("OFFICIALS", 40))
PLACES = int(os.environ.get("PLACES", 95))  # enough for a request of 4,000 distances


def check_list_and_pay(county, competition=None):
    """Returns the list as it is afterwards."""
    ledger = model.ledger(county.facts)
    listed = check_payment_list(ledger, county.runs, competition)

    # Corrections can leave everyone overpaid, and then there's no run to make.
    if listed["payments"]:
        run = county.pay(ledger, listed)
        shown = run.shown["run"]
        assert (shown["total"], run.shown["payments"]) == (listed["total"], listed["payments"])
        assert (shown["id"], shown.get("competition_id")) == (run.id, competition)
        cases.count_run(ledger, run, county.runs[:-1])

    settled = check_payment_list(model.ledger(county.facts), county.runs, competition)
    assert not settled["payments"]
    return settled


def hold_pay_day(county, next_to_pay):
    """Checks everything, and pays the next two competitions by themselves and then the rest."""
    ledger = model.ledger(county.facts)
    cases.count_pay_day(county.facts, ledger)
    check_statements(county, ledger)
    check_overview(county, ledger)
    for tolerance in [0, 50, 2000]:
        check_differences(county, tolerance)
    check_payment_list(ledger, county.runs)

    for competition in itertools.islice(next_to_pay, 2):
        check_list_and_pay(county, competition)
        check_overview(county, model.ledger(county.facts))

    settled = check_list_and_pay(county)
    assert call("POST", "/payment-runs", settled, statuses=[409])["code"] == "nothing_due"
    check_runs_are_unchanged(county.runs)


def play_season(county):
    draws, next_to_pay = Draws(county), itertools.cycle(county.competitions)
    draws.set_most_figures()
    draws.change_figures()

    # The second half adds matches to days that the first has paid for.
    for _ in range(2):
        for _ in range(FIXTURES // 2):
            draws.fix_match()
        draws.do_most_paperwork()
        draws.rule_on_some_days()
        hold_pay_day(county, next_to_pay)

        draws.rule_on_some_days()
        draws.change_figures()
        draws.move_some_again()
        draws.correct_mistakes()
        hold_pay_day(county, next_to_pay)

    draws.set_missing_figures()
    draws.do_most_paperwork()
    hold_pay_day(county, next_to_pay)

    ledger = model.ledger(county.facts)
    check_statements(county, ledger)
    check_overview(county, ledger)
    cases.check_all_were_met()


def send_largest_requests(county):
    one = next(one for one in county.facts.appointments
               if one.duty == "referee" and not one.reason)
    token, month = county.tokens[one.official], f"{one.day:%Y-%m}"
    line = {"day": one.day, "teams": ["🏐" * 100] * 2, "fee": 10_000, "km": 2_000}
    claim = call("POST", "/claims", {"month": month, "lines": [line] * 200}, token)
    assert len(call("GET", f"/claims/{claim['id']}", token=token)["lines"]) == 200
    score = dict.fromkeys(["home_goals", "home_points", "away_goals", "away_points"], 999)
    call("PUT", f"/fixtures/{one.slot.fixture}/report", {**score, "remarks": "🏐" * 10_000}, token)
    allowance = {"kind": "allow", "note": "🏐" * 500, "km": 2_000, "expenses": 500}
    call("POST", f"/accounts/{one.official}/days/{one.day}/rulings", allowance)
    assert call("GET", f"/accounts/{one.official}/statements/{month}", token=token)["days"]


settings = {**os.environ, "ADMIN_TOKEN": TREASURER}
server = subprocess.Popen([os.environ["PROGRAM"]], env=settings, stdout=subprocess.PIPE, text=True)
try:
    assert server.stdout.readline().startswith("ready"), "the server didn't start"
    county = County(places=PLACES, competitions=8, officials=OFFICIALS)
    play_season(county)
    send_largest_requests(county)
    for route, seconds in sorted(slowest.items()):
        print(f"{route}: at most {seconds:.2f} s")
finally:
    server.kill()
