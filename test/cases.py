# The cases that a season has to come to, so that it can't pass just by being dull. Those about an
# event are counted where it's drawn, and the rest here, from the model's answers.
from collections import Counter

import model

met = Counter()  # how often the season came to each case in CASES
CASES = ["a throw-in that's on the next day in summer time", "a move that keeps its officials",
         "a second call to the same match and ground", "a line that names teams",
         "a match that's instead of a later one",
         "matched", "already_claimed", "ambiguous", "no_appointment",
         "no home", "no rate", "no distance", "no fees", "paid travel that can't be priced now",
         "a paid fee that's repriced", "paid travel that's repriced",
         "a paid fee whose report is deleted", "a paid fee for a match that's now off",
         "an overpaid official", "a payment that takes back an overpayment",
         "queried", "allowed", "lapsed", "upheld", "an allowance that's refused",
         "an allowance for matches at home", "queried travel that waits",
         "queried travel that's taken back", "another competition's match that waits",
         "another competition's excess that's taken back", "a paid match that's moved",
         "a match that's brought forward after another move",
         "a reported match that can't move to a later day"]


def count_day(figures, day):
    met[day.state] += 1
    met["a match that's brought forward after another move"] += any(
        len(block) > 2 for block in model.blocks(day.appointments))
    if day.missing:
        met[f"no {day.missing}"] += 1
        return

    journey, last_stop = day.journey, None
    met["a second call to the same match and ground"] += len(journey.weights) < len(journey.stops)
    met["an allowance for matches at home"] += journey.stays_at_home and any(day.shares.values())
    for one in day.appointments:
        if last_stop and one.sets_out(model.LONGEST_DRIVE):
            is_instead = model.is_instead_of(figures, last_stop, one)
            met["a match that's instead of a later one"] += is_instead
        if one in journey.stops:
            last_stop = one


def count_entry(entry):
    fee, travel = entry.fee, entry.travel
    met["no fees"] += fee["earned"] is None
    met["queried travel that waits"] += entry.waits_for_query
    if fee["paid"]:
        is_unreported = any("report" in part.holds for part in entry.parts.values())
        is_off = all(one.reason for one in entry.appointments)
        met["a paid fee that's repriced"] += fee["earned"] not in (0, fee["paid"])
        met["a paid fee whose report is deleted"] += is_unreported
        met["a paid fee for a match that's now off"] += is_off
    if travel["paid"]:
        met["paid travel that's repriced"] += travel["earned"] not in (None, travel["paid"])
        met["paid travel that can't be priced now"] += travel["earned"] is None
        met["queried travel that's taken back"] += entry.day.awaits_ruling and travel["due"] < 0


def count_pay_day(facts, ledger):
    for day in model.days(facts):
        count_day(facts.figures, day)
    for entry in ledger:
        count_entry(entry)


def count_run(ledger, run, earlier_runs):
    met["an overpaid official"] += len(run.overpaid)
    for earlier in earlier_runs:
        met["a payment that takes back an overpayment"] += len(run.paid & earlier.overpaid)
    for entry in ledger:
        if run.competition not in (None, entry.competition) and entry.day.official in run.paid:
            dues = entry.fee["due"], entry.travel["due"]
            met["another competition's match that waits"] += max(dues) > 0
            met["another competition's excess that's taken back"] += min(dues) < 0


def check_all_were_met():
    assert all(met[case] for case in CASES), [case for case in CASES if not met[case]]
