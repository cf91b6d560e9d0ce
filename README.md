# Referees' Match Claims

A county board's HTTP service, on Postgres, that matches officials' fee and travel claims to fixtures. The secretary records appointments and changes. Officials send match reports and monthly claims. The treasurer gets a payment list for one competition or for all, costs by competition, and the fixtures that still lack a report or a claim, and can query a day's travel and rule on it.

## What it pays
- **A fee** for each appointment that went ahead, by competition and duty. A referee's waits for the match report.
- **One journey a day:** from home, to each ground in order of throw-in, and home again. An appointment that was given up for an earlier throw-in, of the same fixture on the same day, goes just before the new one. The journey's cost is rounded to the cent, and shared among the matches by each ground's distance from home.
- **Travel, but no fee, for late notice** of a postponement, cancellation, move or being stood down. Notice is late if it came after the official needed to leave, from home or their previous ground, to arrive 30 minutes before throw-in. An official who withdrew earns nothing.
- **Nothing until it's claimed.** A payment is what's been earned and claimed, less what's been paid, so a late report or a correction turns up in the next one.
- **By the whole match.** An official's appointments to one fixture on one day are one match. Its fee, and separately its travel, are due, held or taken back by what the whole match has earned and been paid.

### One competition at a time
A list or a run with a `competition_id` pays that competition's fees and shares of travel, and adds nothing to any other's. An overpayment still comes off it, whichever competition's match it was for, so it can be less than the costs show as `due` for that competition. What it leaves is paid by a later run.

### Rulings
The treasurer can rule on one official's day, and only its latest ruling counts. Fees aren't affected, and travel still waits for its claim.

| `kind` | The day's `state` | Its travel |
|-|-|-|
| `query` | `queried` | Is priced by the table. What a match has earned beyond what it's been paid waits, and what it's been paid beyond its earnings is corrected as usual |
| `allow` | `allowed` | Costs `km` at the day's rate, plus `expenses`. That's shared as usual, or equally if every match that's travelled to is at the official's home place |
| `allow` | `lapsed` | Is treated as if queried, while the route isn't the one that was allowed, or can't be priced |
| `uphold` | `upheld` | Is paid by the table |

A route is the home, and the grounds that are travelled to, in order, counting once a ground that follows itself.

## Running it
With Postgres 14 or later installed, this serves on 127.0.0.1:8080, on a development database:

    export ADMIN_TOKEN=$(openssl rand -hex 16)
    stet build
    kit/bin/with-database tmp/main &

To deploy, build with `stet release`, and set `DATABASE_URL`, `ADMIN_TOKEN`, `HOST`, `PORT` and `HOSTS` (the names that it answers to). `ADMIN_TOKEN` signs in the first treasurer. On an empty database, this pays Ann 73.44 for one match:

    api() { curl -s -X "$1" "127.0.0.1:8080$2" -H "Authorization: Bearer ${TOKEN:-$ADMIN_TOKEN}" ${3:+--json "$3"}; echo; }
    api POST /places '{"name": "Dingle"}'
    api POST /places '{"name": "Castlemaine"}'
    api PUT /distances/2026-01-01 '{"distances": [{"from_id": 1, "to_id": 2, "km": 40, "minutes": 45}]}'
    api PUT /mileage-rates/2026-01-01 '{"per_km": 0.418}'
    api POST /competitions '{"name": "County League"}'
    api PUT /competitions/1/fees/2026-01-01 '{"referee": 40, "linesman": 20, "umpire": 10, "sideline": 10}'
    api POST /accounts '{"name": "Ann", "role": "official"}'
    api PUT /accounts/2/homes/2026-01-01 '{"place_id": 1}'
    ann=$(api POST /accounts/2/token | cut -d '"' -f 4)

    api POST /fixtures '{"competition_id": 1, "home_team": "Gaels", "away_team": "Harps", "venue_id": 2, "throw_in": "2026-06-06T15:00:00+01:00"}'
    api POST /fixtures/1/appointments '{"official_id": 2, "duty": "referee"}'
    TOKEN=$ann api PUT /fixtures/1/report '{"home_goals": 1, "home_points": 12, "away_goals": 0, "away_points": 14}'
    TOKEN=$ann api POST /claims '{"month": "2026-06", "lines": [{"day": "2026-06-06", "teams": ["harps", "gaels"], "fee": 40, "km": 84}]}'

    api GET /accounts/2/statements/2026-06
    list=$(api GET /payment-list); echo "$list"
    api POST /payment-runs "$list"

## Routes
Amounts are in euro, and times are RFC 3339. A list that has `items` is paged by `limit` and `after`, which takes its `next`. `from` and `to` are match days. A write may have an `idempotency-key` header. An unknown id gets 404 in a path, and 409 in a body.

**An official** sees the board's lists, and only their own account, home, appointments, reports, claims and pay.

| Route | Takes or gives |
|-|-|
| `PUT /fixtures/:id/report` | The score as above, and any `remarks`. Only its referee may send it |
| `POST /claims` | `month`, and `lines` of `day`, `fee`, `km`, and `teams` or `fixture_id`. Each line comes back `matched`, `already_claimed`, `too_early`, `ambiguous` (give its `fixture_id`) or `no_appointment` |
| `GET /accounts/:id/statements/:month` | Each day's journey beside what was claimed, and what each appointment has `earned`, been `paid`, is `due` and is `waiting_for`. A moved match's pay may be shown on any of its appointments. A day with rulings has its `state` and `rulings`, oldest first. The journey's `km` is always the table's, and its `cost` is the one that's shared |
| `GET /appointments` | Filter by `from`, `to`, `fixture_id`, `official_id` |
| `GET /claims`, `/claims/:id` | Filter by `month`, `official_id` |
| `GET /fixtures`, `/fixtures/:id`, `/fixtures/:id/report` | Filter by `from`, `to` |
| `GET /payments`, `/accounts`, `/homes`, `/places`, `/distances`, `/competitions`, `/fees`, `/mileage-rates` | |

**A secretary** sees all of those for everyone, and keeps the fixtures. `notice_at` is when the officials were told.

| Route | Takes |
|-|-|
| `POST /places`, `/competitions`, `/fixtures` | As above |
| `POST /fixtures/:id/appointments` | `official_id`, `duty` (`referee`, `linesman`, `umpire` or `sideline`) |
| `POST /fixtures/:id/postpone`, `/fixtures/:id/cancel` | `notice_at` |
| `POST /fixtures/:id/move` | `venue_id`, `throw_in`, `notice_at`, `keep_officials`. It also refixes a fixture that's off. Moving a reported match to a later day, by Irish time, gets 409 until its report is deleted |
| `POST /appointments/:id/substitute` | `official_id`, `reason` (`stood_down` or `withdrew`), `notice_at` |
| `PUT /appointments/:id/notice` | `reason` (those, `postponed` or `cancelled`), `notice_at`. It ends one appointment, or corrects its notice |
| `DELETE /fixtures/:id/report` | For a report that was filed in error |

If a match is abandoned, leave it as played, and add its replay as a new fixture. Both days then earn their fees.

**A treasurer** may do all that a secretary may, and handles the money. A figure applies from the date `:since`.

| Route | Takes or gives |
|-|-|
| `POST /accounts`, `/accounts/:id/token` | `name`, `role` (`official`, `secretary` or `treasurer`). A new token ends the last |
| `PUT /distances/:since`, `/mileage-rates/:since`, `/competitions/:id/fees/:since`, `/accounts/:id/homes/:since` | As above |
| `GET /payment-list` | What each official is due, and who has been `overpaid`. With `competition_id`, it has that competition's payments and the same `overpaid`, and gives the id back. An unknown id gets 404. `after_run` is the id of the latest run for that competition or for all, or 0. With no competition, every run counts |
| `POST /payment-runs` | The payment list, as it was fetched. It records that as paid, or gets 409 if its `after_run` or anyone's payment has changed, nothing is due or its competition is unknown. With no `after_run`, it gets 400 |
| `GET /payment-runs`, `/payment-runs/:id` | Earlier runs, and whom each paid. A run for one competition has its `competition_id` |
| `GET /costs` | Each competition's fees and travel, and how much is paid, due or waiting. Filter by `from`, `to` |
| `GET /outstanding` | The fixtures that lack a report, a claim or a price, or whose travel waits for a query. Filter by `from`, `to` |
| `GET /differences` | The `days` that are `queried` or `lapsed`, and as `differs`, those with no ruling whose `claimed_km` and `table_km` are more than `tolerance` km apart (default 0). Filter by `from`, `to` |
| `POST /accounts/:id/days/:day/rulings` | `kind`, and a `note` of up to 500 characters. `allow` also takes `km` (up to 2,000) and any `expenses` (up to 500). It gets 403 for the treasurer's own day, and 409 if no throw-in has come. An allowance also gets 409 if the table can't price the journey or no match is travelled to |

## What's proved, and what's tested
**Proved,** of the calculations in src/rules, whenever they give an answer:
- **Claims.** A line is matched exactly when its day, and the id or teams that it gives, fit just one of the official's fixtures, which has begun and wasn't claimed before. It's matched to that fixture, and no two lines match the same one. Any other line gets the status that says why not.
- **Days.** Each appointment is counted once. All of an official's on one date are one journey. A match's appointments are in the order that they were made, so no wasted trip comes after it. One that was given up for an earlier throw-in comes just before its match's next, and the rest are in order of throw-in.
- **Journeys.** Each leg starts where the last one ended, at the table's distance, and the only trip home is at the end. A match that's off is travelled to exactly when the official didn't withdraw and notice came after they needed to leave. Its leg shows that time, which is from home or from the last ground that was on their way, as NOTES.md describes. Notice never earns travel if it came before they had to leave home for anything.
- **Shares.** A journey's cost is right to the nearest cent, by the table or by an allowance, and its shares add up to it exactly. Each is less than a cent from its proportion by distance from home, or from an equal part if the official stays at their home place, and none is negative. A match that isn't travelled to has no share, and nor has a second trip to the same match and ground.
- **Figures.** The fee, rate, home and distances that are used are the latest that had begun by the day. A day's travel is only left unpriced if the board really lacks the rate, the home, or a distance between two places that the official may have had to be at. None of it then has an amount, except that it's nothing for a withdrawal, or for notice of 12½ hours or more.
- **Matches.** A match's appointments are credited with exactly what it's been paid between them, for the fee and for the travel. One only has more than it earned if the whole match is priced and has too. One only has less if the whole match has too, or can't be priced.
- **What's due.** What an appointment is credited with and what it's due come to nothing if it's unclaimed, and to no fee if it was called off or is a referee's with no report. Otherwise they come to exactly what it earned, or it keeps its credit if a price is missing. On a queried or lapsed day, it keeps the travel that it's credited with, up to what it earned. If it's then credited with those amounts, nothing more is due until its facts, its earnings or its day's state change.
- **Rulings.** A day has the state that its ruling gives it. An allowance sets the cost exactly when the day is priced and takes the allowance's route, and otherwise has lapsed. One for another route leaves every share as the table's. No payment's line adds to an appointment's travel while its day is queried or lapsed, given that what it's had so far isn't negative.
- **Payments.** A payment is positive, and equals the sum of its lines. With no competition, it's all that the official is due. Each appointment's line then has just its own fee and its own travel that are due, and there are no other lines.
- **One competition's payments.** That competition's appointments have those same lines. Nothing is added to another competition's appointment, but any fee or travel that it's had beyond what it may keep is taken back. So the payment is never more than the official is due in all. It can be less than the competition owes them, or nothing.
- **Overpaid.** Whichever competition is chosen, an official is called overpaid exactly when they are in all, and by that amount.
- **Totals.** Adding an appointment to a total adds all that it's known to have earned, as paid, due or waiting. If it isn't waiting for anything, all that it earned is paid or due.
- **What's lacking.** An appointment waits for a claim exactly when it's unclaimed and has earned something, or can't be priced yet. It waits for a report exactly when it's a referee's that stands and has none, and for a price exactly when that's missing. It waits for a query, which is listed last, exactly when its day is queried or lapsed and its travel has earned more than it's credited with.

**Where the proofs stop.** They take the appointments, claims, reports, figures, latest rulings and earlier payments as they're given, and end at the calculation's answer. They say nothing of the SQL or the routes, or of a calculation that panics.

**Checked by the database** on every write, whichever route or program makes it:
- An official claims a fixture once for each day, and a claim's lines are never changed or deleted.
- A standing appointment is at its fixture's ground and time, and that fixture isn't off. A fixture has at most one referee, and a report is theirs. A reported fixture isn't moved to a later day.
- A payment's line is for that official's own appointment. It only adds money if that's claimed, and only adds a fee if it still stands and, for a referee, is reported. It adds no travel while the day's latest ruling is a query. The database doesn't know when an allowance has lapsed.
- A run for one competition adds no fee or travel to another competition's match.
- A ruling is never changed or deleted, and isn't made by the official whose day it is.
- A run equals its payments, and a payment is positive and equals its lines. Once the run is made, none of those is changed, deleted or added to.

**Only tested:**
- Which spellings are the same team, which date a throw-in is on in Ireland, which of a competition's fees goes with each duty, and who gets the odd cents.
- That a correction which keeps the route and each match's earnings changes no list's payment, and that paying a moved match leaves nothing due. Both are tried on generated days and moves.
- Finding a day's latest ruling, storing an allowance's route, and which days are listed as differences.
- Reading the right facts from the database, giving the calculation the competition that was asked for, and passing the answers on to the replies and the payment's rows. test/season.py takes a random season through five pay days on the built server, with moves of paid matches, repricings, missing figures, deleted reports, rulings and overpayments. At each, it compares the statements, the costs, what's outstanding, the differences and the payment lists with a separate model, and pays two competitions by themselves and then the rest.
- Who may see and do what. One test tries every route in each role, and one with a token that's replaced during the request. Two more compare all that an official is sent, with and without a colleague's claim, report, new home and pay, or a ruling on their day. They don't compare how long a reply takes.
- That a paid list is refused, though its amounts come due again, and which runs change a list's `after_run`.
- That two payment runs at once, or one that's retried after a crash, pay once, that runs for different competitions take an overpayment back once, and that a run which follows or races another change pays just the list that was approved.
