# Compares the server's answers with the model's.
from concurrent.futures import ThreadPoolExecutor

import model
from client import call
from model import grouped, totals


def in_cents(amounts):
    return {name: euro and int(euro * 100) for name, euro in amounts.items()}


def but_query(holds):
    """A query comes last, and any of a match's appointments may be the one to show it."""
    return holds[:-1] if holds[-1:] == ["query"] else holds


def check_match(entry, shown):
    """`shown` has the match's appointments from a statement, by id."""
    fees, travels = ([in_cents(one[name]) for one in shown.values()] for name in ["fee", "travel"])
    holds = [one["waiting_for"] for one in shown.values()]
    assert [(fee["earned"], travel["earned"], but_query(held)) for fee, travel, held
            in zip(fees, travels, holds)] == list(entry.parts.values()), (entry, shown)
    assert any("query" in held for held in holds) == entry.waits_for_query, (entry, shown)
    for state in ["paid", "due", "waiting"]:
        for parts, whole in [(fees, entry.fee), (travels, entry.travel)]:
            assert sum(part[state] for part in parts) == whole[state], (entry, shown)


def check_statements(county, ledger):
    def statement_of(day):
        return day.official, f"{day.on:%Y-%m}"

    months = grouped(ledger, lambda entry: statement_of(entry.day))
    days = grouped(sorted(model.days(county.facts), key=lambda day: day.on), statement_of)

    def check(key):
        (official, month), entries = key, months[key]
        path = f"/accounts/{official}/statements/{month}"
        statement = call("GET", path, token=county.tokens[official])
        listed = [(day["day"], one) for day in statement["days"] for one in day["appointments"]]
        expected = [(str(day.on), one.id) for day in days[key] for one in day.appointments]
        assert [(on, one["id"]) for on, one in listed] == expected, (path, listed, expected)
        by_id = {one["id"]: one for _, one in listed}
        for entry in entries:
            check_match(entry, {id: by_id[id] for id in entry.parts})
        assert in_cents(statement["totals"]) == totals(entries), path
        for shown, day in zip(statement["days"], days[key], strict=True):
            assert shown.get("state") == day.state, (path, shown)
            assert [{**one, "made_at": None} for one in shown.get("rulings", [])] == [
                {**one.sent, "made_by": 1, "made_at": None} for one in day.rulings]

    with ThreadPoolExecutor(4) as pool:
        list(pool.map(check, months))


def check_overview(county, ledger):
    costs = call("GET", "/costs")
    by_competition = grouped(ledger, lambda entry: entry.competition)
    assert in_cents(costs["totals"]) == totals(ledger)
    assert [(cost["id"], in_cents(cost["totals"])) for cost in costs["competitions"]] == [
        (id, totals(by_competition[id])) for id in county.competitions]

    listed = call("GET", "/outstanding")["fixtures"]
    facts = county.facts
    unreported = facts.crews().keys() - facts.reported
    holds = {id: held for entry in ledger for id, (_, _, held) in entry.parts.items() if held}
    unclaimed = {one.slot.fixture for one in facts.appointments if "claim" in holds.get(one.id, [])}
    for flag, fixtures in [("lacks_report", unreported), ("lacks_claim", unclaimed)]:
        assert {one["fixture"]["id"] for one in listed if one[flag]} == fixtures, flag
    shown = {held["id"]: held["waiting_for"] for one in listed for held in one["appointments"]}
    assert {id: but_query(held) for id, held in shown.items() if held != ["query"]} == holds
    for entry in ledger:
        assert any("query" in shown.get(id, []) for id in entry.parts) == entry.waits_for_query


def check_differences(county, tolerance):
    expected = model.differences(county.facts, tolerance)
    listed = call("GET", f"/differences?tolerance={tolerance}")["days"]
    fields = ["day", "official_id", "state", "claimed_km", "table_km"]
    assert [tuple(map(one.get, fields)) for one in listed] == sorted(expected), tolerance


def check_payment_list(ledger, runs, competition=None):
    by_official = grouped(ledger, lambda entry: entry.day.official)
    due = {official: sum(sum(model.payable(entry, competition)) for entry in entries)
           for official, entries in sorted(by_official.items())}
    query = f"?competition_id={competition}" if competition else ""
    listed = call("GET", f"/payment-list{query}")
    assert listed.get("competition_id") == competition
    overlapping = [run.id for run in runs
                   if competition is None or run.competition in (None, competition)]
    assert listed["after_run"] == [0, *overlapping][-1]
    due_in_all = {official: totals(by_official[official])["due"] for official in due}
    for name, sign, sums in [("payments", 1, due), ("overpaid", -1, due_in_all)]:
        shown = [(one["official_id"], sign * one["amount"] * 100) for one in listed[name]]
        assert shown == [(id, cents) for id, cents in sums.items() if sign * cents > 0], name
    assert listed["total"] * 100 == sum(cents for cents in due.values() if cents > 0)
    return listed


def check_runs_are_unchanged(runs):
    assert call("GET", "/payment-runs")["items"] == [run.shown["run"] for run in runs]
    for run in runs:
        assert call("GET", f"/payment-runs/{run.id}") == run.shown
