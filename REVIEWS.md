# Reviews
Bugs 1 to 3 have since been fixed, and questions 2, 3 and 7 answered by those rules in README.md that cover `overpaid`, whole matches and `after_run`. Bug 4 is still open.

## 2027-01-08, of 30cd21c
Two bugs, both after a paid match's throw-in is corrected. In each, an official is paid too little for a time. Nobody was paid more than they were due in all.

The examples use the ticket's county. The rate is 0.50 a km. Ann lives at Home, which is 40 km and 45 minutes from Far, and 10 km from Near. League and Minor both pay a referee 40.00. Saturday is 2026-06-06, times are Irish, and matches are at 15:00, reported and claimed unless it says otherwise. **The correction** is this request, which keeps the day, the ground and the referee, and so what the match earns:

    POST /fixtures/:id/move
    {"venue_id": <Far>, "throw_in": "2026-06-06T15:30:00+01:00", "notice_at": "2026-06-01T12:00:00+01:00", "keep_officials": true}

### Bug 1. One competition's list takes back all the pay for another's match that wasn't overpaid
**Input.** Ann referees a Minor match at Far on Saturday, and a run for Minor pays her 80.00. She referees a League match at Far on Sunday, and League's list has 80.00 for her. The secretary then sends the correction for the Minor match.

**Right answer.** League's list still has 80.00, and the list that was fetched before gets 201. The ticket says that a list "pays for that competition's matches". README.md and NOTES.md let only an overpayment come off it, and there is none, even counting the fee and the travel apart: the Minor match earned 40.00 of each, and has been paid 40.00 of each. NOTES.md says that a fixture has "one fee for each official".

**What it did.** League's list and Minor's both have no `payments` and no `overpaid`, and both runs get 409 `nothing_due`. Yet `/costs` has 80.00 due for League and 0.00 for Minor, and nothing is outstanding. Only a run for all competitions pays her.

If she also referees a League match at Near on Monday, League's run pays her 50.00 in place of 130.00. `/costs` then shows Minor, which had paid in full, with 0.00 paid and 80.00 due, and Minor's next run pays for Saturday's match a second time. So her League pay waits for the Minor's grant, which is what the ticket set out to end.

It also happens if she was only told at the ground. With `notice_at` at 14:50 on Saturday, League's list has 40.00 in place of 80.00.

### Bug 2. A missing distance takes back travel that's been paid
**Input.** Ann referees a League match at Far on Saturday, and is paid 80.00. The secretary then enters a League match that she refereed at 19:00 that day, at a new ground that has no distances yet. The list with no competition rightly has 40.00 for her, the second fee. The secretary then sends the correction for the first match.

**Right answer.** The list still has 40.00. NOTES.md says that a missing distance "holds only the amounts that need it, and takes back nothing". She still went to the same match at Far.

**What it did.** The list has nothing for her, as the 40.00 of travel that she was paid comes off the second fee. Once the distances are entered (40 km from Home, 80 km from Far), the list has 80.00, just as it does without the correction.

### For the owner to decide
Each of these was tried, and follows README.md or NOTES.md, but could hurt someone.

1. **A treasurer can rule on their own day under another's name.** One who got 403 `own_day` called `POST /accounts/1/token`, and with that token allowed themselves 2,000 km and 500.00. Their 80.00 became 1,540.00. The ruling shows `made_by` 1, and `ADMIN_TOKEN` goes on working, so its holder has no cause to notice. The extra token also outlives the replacing of that treasurer's own. Should one treasurer be able to issue another's token?
2. **Every competition's list can call an official overpaid while she's owed money.** Ann is paid 80.00 for a League match and 80.00 for a Minor one. Both fees are corrected to 30.00, and the distance to 56 km. Each competition then owes her 6.00, but each list has her `overpaid` by 4.00, and only a run for all pays the 12.00. This bears on the open question in NOTES.md.
3. **A query can take back a whole journey.** Ann is paid 80.00, her day is queried, and then the correction is sent. She's `overpaid` by 40.00, and the list has 10.00 for her next match, at Near, in place of 50.00. The journey and its cost haven't changed. NOTES.md says that a query holds each appointment's travel by itself, but this is one match. It's worth settling with the two bugs.
4. **An unclaimed match makes a paid one overpaid.** Ann is paid 80.00, and a second match at Far is then entered for that day. She's `overpaid` by 20.00 until she claims it.
5. **Overlapping matches are both paid, with no warning.** Refereeing at Far at 15:00 and at Near, 50 km away, at 15:01 earns 130.00. The same teams entered twice, at 15:00 and 15:05, earn two fees if each is claimed by its id.
6. **A long gap costs a late notice its travel.** Ann referees at Far at 10:00, and her 19:00 match there is postponed at 18:15. It earns nothing, though from home she'd have left at 17:45. An allowance can pay her, but the first match's competition bears it all.

Also seen: a match is put off late on 6 June, refixed for 4 July, and never reported. `/outstanding?to=2026-06-30` lists it for June's claim, with its July date and `lacks_report` false.

### Tried, with nothing wrong
All on the running server, with Postgres.
- **Journeys.** Notice at the time to leave and a microsecond after it, a late change of ground, a double-header that's called off or moved late, and a linesman who takes over from the referee.
- **Odd input.** Malformed and repeated `competition_id`s, names with NULs, quotes and emoji, years 0 to 9999, a leap second, too many decimals, bad cursors, and every list paged one item at a time. Nothing panicked or got a 5xx.
- **Strangers.** The lists with no token, and an official asking for a colleague's statement, claims, appointments, report and pay.
- **Repeats and races.** A run sent again with its idempotency key, with none, with another body and by an official. Nine runs at once, for League, Minor and all, over a shared journey: 15 rounds each paid exactly once.
- **A restart.** A server that was killed during a run had paid nothing, and the retry paid once.
- **Size.** 2,700 fixtures, 18,900 appointments, 300 officials and 11,175 distances. Lists and costs took 0.5 s. A run took 2.4 s while another competition's matches were being entered and claimed.

## 2027-01-08, a second review, of 59e7f60
Two more bugs, numbered on from those above. One pays the wrong travel with no warning. The other refuses a run, and loses nothing. The code hasn't changed since the first review, and its bugs weren't tried again.

The county is the same, and Far is 50 km and 60 minutes from Near, which is 15 minutes from Home.

### Bug 3. After a late move to an earlier throw-in, the next match is reckoned from the ground that was given up
**Input.** Ann is to referee a League match at Far at 15:00 on Saturday. At 13:50, five minutes after she had to leave home, she's told that it's now at Near at 14:45:

    POST /fixtures/:id/move
    {"venue_id": <Near>, "throw_in": "2026-06-06T14:45:00+01:00", "notice_at": "2026-06-06T13:50:00+01:00", "keep_officials": true}

She referees it there, and reports. She also has a Minor match at 17:00, as in the table, and claims both.

**Right answer.** She goes by Far to Near, and is at Near when the League match ends. So the Minor match is reckoned from Near. That's what the service does if the same move keeps 15:00, and the right answers below are the ones that it then gives.

**What it did.** It sends her from Near back to Far, for the match that she has just refereed, and reckons the Minor match from there.

| The Minor match at 17:00 | She needed to leave Near | Right: the day, and Minor's part | What it did |
|-|-|-|-|
| At Far, postponed at 16:00 | 15:30 | 130.00, 40.00 | 90.00, nothing |
| At Near, postponed at 15:45 | Never, and was due there at 16:30 | 90.00, nothing | 100.00, 10.00 |
| At Far, played | 15:30 | 170.00, 80.00 | 130.00, 62.22 |
| At Near, played | Never | 130.00, 48.33 | 140.00, 50.00 |

The first two break SPEC.md's rule on postponements, and NOTES.md's rule that she leaves from her "previous ground". In the second, her statement says that she had to leave Far at 15:30, when she was refereeing at Near. NOTES.md does say that the old ground "keeps its place in the order of throw-ins", so that line would have to change too. It wasn't among the questions that the owner settled. A run paid these amounts.

### Bug 4. After some seasons, one competition's run is refused while another's officials are busy
**Input.** 200 officials, and seasons of 900 fixtures with 7 officials each, all paid but for League's latest. League's list is fetched and sent. Meanwhile, once a second, an official reports a third competition's match, claims it and fetches their statement.

**Right answer.** 201. The ticket says that "a change that leaves that list the same doesn't stop it".

**What it did.** With one to four seasons stored, it got 201, in 1 to 7 s. With each of five to nine, it got 503 "it can't be done now", after 20 to 48 s. With ten, that happened in three tries of four. Those three recorded no run, and the two whose list was still the same got 201 in 2 s once the officials had stopped.

That's a heavy load for a county. With ten seasons, an official every 2 s made the run take 17 s, and one every 3 s didn't delay it.

### For the owner to decide
Each of these was tried, and follows README.md or NOTES.md, but could hurt someone.

7. **A list that's been paid can be recorded as paid again.** League's list of 80.00 for Ann gets 201. She then claims another match at Far, and the old list, sent again with no idempotency key, gets 201 too. If that was a repeat, she's down as paid 160.00 and has had 80.00. Fixed fees make equal lists likely in a small competition. Should a list say which run it follows?
8. **Notice during a match can pay for a trip that wasn't begun.** Ann referees at Near at 14:00, and her 16:00 match at Far is postponed at 14:35, in the first half. She "needed to leave" at 14:30, so she's paid for 100 km in place of 20. Should a match be taken to last some time?
9. **A lapse takes back an allowance that's been paid.** Ann is allowed 160 km and 20.00 for Saturday at Far, and is paid 140.00. A match that evening at her home place is then entered, reported and claimed. She gets none of its 40.00 fee, and is `overpaid` by 20.00 until the treasurer rules again. `/differences` does list the day.
10. **An upheld day is never listed as a difference again.** After Bo's day is upheld, a match at Near is added to it, and he claims 500 km for that. He's paid by the table, and `/differences` doesn't show it.

Also seen: a misspelt filter is ignored, so `/payment-list?competition=1` is the list for every competition. A misspelt field in a body gets 400.

### Tried, with nothing wrong
All on the running server, with Postgres.
- **An upgrade.** A database made by b91ba4b, from before rulings and competitions' runs. Its run shows no `competition_id`, and its tokens, idempotency key and fetched list all still work.
- **Two copies of the server.** Six runs at once across both, for 20 rounds, with the database's connections cut in half of them. Each round paid once. A token that's replaced on one copy is refused by the other.
- **Clocks.** Throw-ins near midnight at both changes of the clocks, at a month's end and in 2050. Another time zone for the server, and another zone and date style for the database, changed no reply.
- **Team names.** Curly and other apostrophes, fadas as separate marks, wide digits, hard spaces, `NULL`, braces and backslashes all matched, and were stored as sent.
- **Many callers.** 199 officials claiming, 100 at a time, all got 201. Of 40 copies of one claim at once, one matched and 16 were over the quota. Two officials who used the same idempotency key each got their own claim.
- **Size.** With 463,200 distances, a statement, a list and a ruling each took 0.5 s. With up to ten seasons, and nobody else calling, a list, the costs and a run each took under 5 s.
- **README.md's example** pays 73.44, as it says.
