# Referees' Match Claims

This HTTP service works out what a Gaelic football county board owes its referees and other officials, and keeps its data in Postgres. The **secretary** enters the fixtures, appoints officials and records each change. **Officials** send match reports and monthly claims. The **treasurer** sets the fees and the mileage rate, fetches a list of who is owed what, and records that list as paid, which is called a run. The treasurer can also see each competition's costs, and the fixtures that still lack a report or a claim.

- A **fixture** is a game between two teams in a competition. It has a ground and a throw-in time, and is still the same fixture if those change.
- An **appointment** asks one official to do one duty at a fixture, at a given ground and time. Moving the fixture ends the appointment, and an official who is kept gets a new one.
- A **match** is all of one official's appointments to one fixture on one day, which is usually just one. It's what the official claims and is paid for.

## Paying a referee
You need Stet, Postgres 14 or later, curl and openssl. From the project's top folder, this starts the service on 127.0.0.1:8080 with a development database, and waits until it's ready. `ADMIN_TOKEN` signs in the first treasurer, who has account 1.

    export ADMIN_TOKEN=$(openssl rand -hex 16)
    stet build
    kit/bin/with-database tmp/main &
    curl -s -o /dev/null --retry 30 --retry-delay 1 --retry-connrefused 127.0.0.1:8080/healthz

The rest goes in the same shell, and its ids are those of an empty database. First the treasurer enters the board's figures, and gives Ann an account and a home.

    api() { curl -s -X "$1" "127.0.0.1:8080$2" -H "Authorization: Bearer ${TOKEN:-$ADMIN_TOKEN}" ${3:+--json "$3"}; echo; }
    api POST /places '{"name": "Dingle"}'
    api POST /places '{"name": "Castlemaine"}'
    api PUT /distances/2026-01-01 '{"distances": [{"from_id": 1, "to_id": 2, "km": 40, "minutes": 45}]}'
    api PUT /mileage-rates/2026-01-01 '{"per_km": 0.418}'
    api POST /competitions '{"name": "County League"}'
    api PUT /competitions/1/fees/2026-01-01 '{"referee": 40, "linesman": 20, "umpire": 10, "sideline": 10}'
    api POST /accounts '{"name": "Ann", "role": "official"}'
    api PUT /accounts/2/homes/2026-01-01 '{"place_id": 1}'
    ann=$(api POST /accounts/2/token | cut -d '"' -f 4)

Ann is appointed to referee at Castlemaine, which is 40 km from her home. Afterwards she sends her report, and claims 84 km.

    api POST /fixtures '{"competition_id": 1, "home_team": "Gaels", "away_team": "Harps", "venue_id": 2, "throw_in": "2026-06-06T15:00:00+01:00"}'
    api POST /fixtures/1/appointments '{"official_id": 2, "duty": "referee"}'
    TOKEN=$ann api PUT /fixtures/1/report '{"home_goals": 1, "home_points": 12, "away_goals": 0, "away_points": 14}'
    TOKEN=$ann api POST /claims '{"month": "2026-06", "lines": [{"day": "2026-06-06", "teams": ["harps", "gaels"], "fee": 40, "km": 84}]}'

The treasurer looks at her statement, fetches the payment list, and sends that back to record it as paid.

    api GET /accounts/2/statements/2026-06
    list=$(api GET /payment-list); echo "$list"
    api POST /payment-runs "$list"

Ann gets 73.44, which is her fee of 40.00 and the table's 80 km at 0.418. The list is:

```json
{"after_run":0,"total":73.44,"payments":[{"official_id":2,"name":"Ann","amount":73.44}],"overpaid":[]}
```

Stop the service with `kill %1`. To deploy it, build with `stet release`, and set `DATABASE_URL`, `ADMIN_TOKEN`, `HOST`, `PORT` and `HOSTS` (the names that it answers to).

## What it pays
- **Each appointment that went ahead earns a fee,** which depends on its competition and duty. A referee's fee waits for the match report.
- **A day's travel is one journey,** from home, to each ground in order of throw-in, and home again. An appointment that was given up for an earlier throw-in of the same match goes just before the new one. The journey is priced by the board's table of distances, whatever was claimed. Its cost is rounded to the cent, and shared among the matches in proportion to each ground's distance from home.
- **Late notice earns travel, but no fee.** That goes for a postponement, a cancellation, a move or being stood down. Notice is late if it came after the official needed to leave, from home or their previous ground, to arrive 30 minutes before throw-in by the table's driving time. An official who withdrew earns nothing.
- **Nothing is paid until it's claimed.** A payment is what's been earned and claimed, less what's been paid, so a late report or a correction turns up in the next one. An overpayment comes off that official's later payments.
- **A match is paid as a whole.** Its fee, and separately its travel, are due, held or taken back by what the whole match has earned and been paid.

NOTES.md has the finer rules, and those that must always hold.

### Paying one competition at a time
A list or a run with no `competition_id` pays all that's due. With one, it pays that competition's fees and shares of travel, and adds nothing to any other's. An overpayment still comes off it, whichever competition's match it was for, so it can be less than the costs show as `due` for that competition. What it leaves is paid by a later run.

### Querying a day's travel
The treasurer can rule on one official's day, and only its latest ruling counts. Fees aren't affected, and travel still waits for its claim.

| `kind` | The day's `state` | Its travel |
|-|-|-|
| `query` | `queried` | Is priced by the table. What a match has earned beyond what it's been paid waits, and what it's been paid beyond its earnings is corrected as usual |
| `allow` | `allowed` | Costs `km` at the day's rate, plus `expenses`. That's shared as usual, or equally if every match that's travelled to is at the official's home place |
| `allow` | `lapsed` | Is treated as if queried, while the route isn't the one that was allowed, or can't be priced |
| `uphold` | `upheld` | Is paid by the table |

A route is the home, and the grounds that are travelled to, in order, counting once a ground that follows itself.

## Known limits
- With four or more seasons of 900 fixtures stored, and an official reporting and claiming each second, a competition's run can get 503. It records nothing, and the list can be sent again once they stop.
- A treasurer can issue any account's token, or add another treasurer, and so rule on their own day under another name.

## Routes
Amounts are in euro, and times are RFC 3339. A list that has `items` is paged by `limit` and `after`, which takes its `next`. `from` and `to` are match days. A write may have an `idempotency-key` header. An unknown id gets 404 in a path, and 409 in a body.

**An official** sees the board's lists, and only their own account, home, appointments, reports, claims and pay.

| Route | Takes or gives |
|-|-|
| `PUT /fixtures/:id/report` | The score as in the example, and any `remarks`. Only its referee may send it |
| `POST /claims` | `month`, and `lines` of `day`, `fee`, `km`, and `teams` or `fixture_id`. Each line comes back `matched`, `already_claimed`, `too_early`, `ambiguous` (give its `fixture_id`) or `no_appointment` |
| `GET /accounts/:id/statements/:month` | Each day's journey beside what was claimed, and what each appointment has `earned`, been `paid`, is `due` and is `waiting_for`. A moved match's pay may be shown on any of its appointments. A day with rulings has its `state` and `rulings`, oldest first. The journey's `km` is always the table's, and its `cost` is the one that's shared |
| `GET /appointments` | Filter by `from`, `to`, `fixture_id`, `official_id` |
| `GET /claims`, `/claims/:id` | Filter by `month`, `official_id` |
| `GET /fixtures`, `/fixtures/:id`, `/fixtures/:id/report` | Filter by `from`, `to` |
| `GET /payments`, `/accounts`, `/homes`, `/places`, `/distances`, `/competitions`, `/fees`, `/mileage-rates` | |

**A secretary** sees all of those for everyone, and keeps the fixtures. `notice_at` is when the officials were told.

| Route | Takes |
|-|-|
| `POST /places`, `/competitions`, `/fixtures` | As in the example |
| `POST /fixtures/:id/appointments` | `official_id`, `duty` (`referee`, `linesman`, `umpire` or `sideline`) |
| `POST /fixtures/:id/postpone`, `/fixtures/:id/cancel` | `notice_at` |
| `POST /fixtures/:id/move` | `venue_id`, `throw_in`, `notice_at`, `keep_officials`. It also refixes a fixture that's off. Moving a reported match to a later day, by Irish time, gets 409 until its report is deleted |
| `POST /appointments/:id/substitute` | `official_id`, `reason` (`stood_down` or `withdrew`), `notice_at` |
| `PUT /appointments/:id/notice` | `reason` (those, `postponed` or `cancelled`), `notice_at`. It ends one appointment, or corrects its notice |
| `DELETE /fixtures/:id/report` | For a report that was filed in error |

If a match is abandoned, leave it as played, and add its replay as a new fixture. Both days then earn their fees.

**A treasurer** may do all that a secretary may, and handles the money. A figure applies from the date `:since`.

| Route | Takes or gives |
|-|-|
| `POST /accounts`, `/accounts/:id/token` | `name`, `role` (`official`, `secretary` or `treasurer`). A new token ends the last |
| `PUT /distances/:since`, `/mileage-rates/:since`, `/competitions/:id/fees/:since`, `/accounts/:id/homes/:since` | As in the example |
| `GET /payment-list` | What each official is due, and who has been `overpaid`. With `competition_id`, it has that competition's payments and the same `overpaid`, and gives the id back. An unknown id gets 404. `after_run` is the id of the latest run for that competition or for all, or 0. With no competition, every run counts |
| `POST /payment-runs` | The payment list, as it was fetched. It records that as paid, or gets 409 if its `after_run` or anyone's payment has changed, nothing is due or its competition is unknown. With no `after_run`, it gets 400 |
| `GET /payment-runs`, `/payment-runs/:id` | Earlier runs, and whom each paid. A run for one competition has its `competition_id` |
| `GET /costs` | Each competition's fees and travel, and how much is paid, due or waiting. Filter by `from`, `to` |
| `GET /outstanding` | The fixtures that lack a report, a claim or a price, or whose travel waits for a query. Filter by `from`, `to` |
| `GET /differences` | The `days` that are `queried` or `lapsed`, and as `differs`, those with no ruling whose `claimed_km` and `table_km` are more than `tolerance` km apart (default 0). Filter by `from`, `to` |
| `POST /accounts/:id/days/:day/rulings` | `kind`, and a `note` of up to 500 characters. `allow` also takes `km` (up to 2,000) and any `expenses` (up to 500). It gets 403 for the treasurer's own day, and 409 if no throw-in has come. An allowance also gets 409 if the table can't price the journey or no match is travelled to |

## What's proved, and what's only tested
`stet prove --thorough` checks the proofs, and `stet test --thorough --scripts` runs the tests.

### Proved
These hold for every input to the calculations in src/rules. The proofs take the stored facts as they're given, and end at the calculation's answer. They say nothing of the SQL or the routes, or of a calculation that panics.

- **A claim finds the right match.** A line is matched exactly when its day, and the id or teams that it gives, fit just one of the official's matches, which has begun and wasn't claimed before. Any other line gets the status that says why not.
- **A day is one journey.** Each appointment is counted once, in the order given above. Each leg starts where the last one ended and has the table's distance, and the only trip home is at the end.
- **A match that's off only earns travel if the notice was late.** It's travelled to exactly when the official didn't withdraw, and was told after they needed to leave. It never is if they were told before they had to leave home for anything.
- **The shares add up to the cent.** A journey's cost is right to the nearest cent. Each share is less than a cent from its exact part, and none is negative. A match that isn't travelled to has no share, and nor has a second trip to the same match and ground.
- **The figures are those that applied on the day.** A fee or a journey is only left unpriced if the board really lacks a figure for it.
- **An official ends up with what they've earned and claimed.** Once what's due is paid, they've had nothing for an unclaimed match, and no fee for one that's off or that they refereed and haven't reported. Otherwise they've had just what it earned, with two exceptions. An amount that can't be priced stays as it was paid, and travel on a queried or lapsed day can fall to what it earned, but can't rise.
- **A moved match keeps its pay.** Between them, its appointments show exactly the fee and the travel that it's been paid. One is only shown as paid more than it earned if the whole match has been. One is only shown as paid less if the whole match has been, or can't be priced.
- **An allowance is only for its own route.** It sets the cost exactly when the table can price the day and the journey takes that route. Otherwise it has lapsed, and changes no share. A day always has the state that its ruling gives it.
- **A payment is positive, and never more than the official is due in all.** For all competitions, it has all that each appointment is due. For one, it has all that's due for that competition, less any fee or travel that another's match has had too much of.
- **Every list calls the same officials overpaid.** They're those who are overpaid over all competitions, and by that amount.
- **No money is held without a reason.** Adding an appointment to a total adds all that it's known to have earned, as paid, due or waiting. If any of it is held, the appointment names what it's waiting for. It never names a claim, a report or a price that's in, and only names a query for travel that's been earned and not paid.

### Checked by the database
The database checks these on every write, whichever route or program makes it.

- An official claims a fixture once for each day, and a claim's lines are never changed or deleted.
- A standing appointment is at its fixture's ground and time, and that fixture isn't off. A fixture has at most one referee, and a report is theirs. A reported fixture isn't moved to a later day.
- A payment's line is for that official's own appointment. It only adds money if that's claimed, and only adds a fee if it still stands and, for a referee, is reported. It adds no travel while the day's latest ruling is a query. The database doesn't know when an allowance has lapsed.
- A run for one competition adds no fee or travel to another competition's match.
- A ruling is never changed or deleted, and isn't made from the account whose day it is.
- A run equals its payments, and a payment is positive and equals its lines. Once the run is made, none of those is changed, deleted or added to.

### Only tested
- **Some small rules** are tested by example: which spellings are the same team, which date a throw-in is on in Ireland, which fee goes with each duty, who gets the odd cents, and the order of a statement's days.
- **Corrections** are tried on generated days and moves. One that keeps the route and each match's earnings changes no payment, and paying a moved match leaves nothing due.
- **Reading the right facts, and passing on the answers,** is tested through the routes. That includes finding a day's latest ruling, storing an allowance's route, choosing the competition and listing the differences. test/season.py also takes a random season through five pay days on the built server. At each, it compares the statements, the costs, what's outstanding, the differences and the payment lists with the separate model in test/model.py.
- **Who may see and do what** is tried on every route, in each role, and with a token that's replaced during the request. Two more tests compare all that an official is sent, with and without a colleague's claim, report, new home and pay, or a ruling on their day. They don't compare how long a reply takes.
- **No list is paid twice.** The tests send lists again after their amounts come due again, retry runs after a crash, and send several at once. They also check that an overpayment is taken back once, and that a run which follows or races another change pays just the list that was approved.
