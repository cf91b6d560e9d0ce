# Reviews

## 2027-01-08, of 30cd21c
Two bugs, both after a paid match's throw-in is corrected. In each, an official is paid too little for a time. Nobody was paid more than they were due in all.

The examples use the ticket's county. The rate is 0.50 a km. Ann lives at Home, which is 40 km and 45 minutes from Far, and 10 km from Near. League and Minor both pay a referee 40.00. Saturday is 2026-06-06, times are Irish, and matches are at 15:00, reported and claimed unless it says otherwise. **The correction** is this request, which keeps the day, the ground and the referee, and so what the match earns:

    POST /fixtures/:id/move
    {"venue_id": <Far>, "throw_in": "2026-06-06T15:30:00+01:00", "notice_at": "2026-06-01T12:00:00+01:00", "keep_officials": true}

### Bug 1. One competition's list takes back all the pay for another's match that wasn't overpaid
**Input.** Ann referees a Minor match at Far on Saturday, and a run for Minor pays her 80.00. She referees a League match at Far on Sunday, and League's list has 80.00 for her. The secretary then sends the correction for the Minor match.

**Right answer.** League's list still has 80.00, and the list that was fetched before gets 201. The ticket says that a list "pays for that competition's matches". README.md and NOTES.md let only an overpayment come off it, and there is none, even counting the fee and the travel apart: the Minor match earned 40.00 of each, and has been paid 40.00 of each. NOTES.md says that a fixture has "one fee for each official".

**What it did.** League's list and Minor's both have no `payments` and no `overpaid`, and both runs get 409 `nothing_due`. Yet `/costs` has 80.00 due for League and 0.00 for Minor, and nothing is outstanding. Only a run for all competitions pays her.

If she also referees a League match at Near on Monday, League's run pays her 50.00 in place of 130.00. `/costs` then shows Minor, which had paid in full, with 0.00 paid and 80.00 due, and Minor's next run pays for Saturday's match a second time. So her League pay waits for the Minor's grant, which is what the ticket set out to end.

It also happens if she was only told at the ground. With `notice_at` at 14:50 on Saturday, League's list has 40.00 in place of 80.00.

### Bug 2. A missing distance takes back travel that's been paid
**Input.** Ann referees a League match at Far on Saturday, and is paid 80.00. The secretary then enters a League match that she refereed at 19:00 that day, at a new ground that has no distances yet. The list with no competition rightly has 40.00 for her, the second fee. The secretary then sends the correction for the first match.

**Right answer.** The list still has 40.00. NOTES.md says that a missing distance "holds only the amounts that need it, and takes back nothing". She still went to the same match at Far.

**What it did.** The list has nothing for her, as the 40.00 of travel that she was paid comes off the second fee. Once the distances are entered (40 km from Home, 80 km from Far), the list has 80.00, just as it does without the correction.

### For the owner to decide
Each of these was tried, and follows README.md or NOTES.md, but could hurt someone.

1. **A treasurer can rule on their own day under another's name.** One who got 403 `own_day` called `POST /accounts/1/token`, and with that token allowed themselves 2,000 km and 500.00. Their 80.00 became 1,540.00. The ruling shows `made_by` 1, and `ADMIN_TOKEN` goes on working, so its holder has no cause to notice. The extra token also outlives the replacing of that treasurer's own. Should one treasurer be able to issue another's token?
2. **Every competition's list can call an official overpaid while she's owed money.** Ann is paid 80.00 for a League match and 80.00 for a Minor one. Both fees are corrected to 30.00, and the distance to 56 km. Each competition then owes her 6.00, but each list has her `overpaid` by 4.00, and only a run for all pays the 12.00. This bears on the open question in NOTES.md.
3. **A query can take back a whole journey.** Ann is paid 80.00, her day is queried, and then the correction is sent. She's `overpaid` by 40.00, and the list has 10.00 for her next match, at Near, in place of 50.00. The journey and its cost haven't changed. NOTES.md says that a query holds each appointment's travel by itself, but this is one match. It's worth settling with the two bugs.
4. **An unclaimed match makes a paid one overpaid.** Ann is paid 80.00, and a second match at Far is then entered for that day. She's `overpaid` by 20.00 until she claims it.
5. **Overlapping matches are both paid, with no warning.** Refereeing at Far at 15:00 and at Near, 50 km away, at 15:01 earns 130.00. The same teams entered twice, at 15:00 and 15:05, earn two fees if each is claimed by its id.
6. **A long gap costs a late notice its travel.** Ann referees at Far at 10:00, and her 19:00 match there is postponed at 18:15. It earns nothing, though from home she'd have left at 17:45. An allowance can pay her, but the first match's competition bears it all.

Also seen: a match is put off late on 6 June, refixed for 4 July, and never reported. `/outstanding?to=2026-06-30` lists it for June's claim, with its July date and `lacks_report` false.

### Tried, with nothing wrong
All on the running server, with Postgres.
- **Journeys.** Notice at the time to leave and a microsecond after it, a late change of ground, a double-header that's called off or moved late, and a linesman who takes over from the referee.
- **Odd input.** Malformed and repeated `competition_id`s, names with NULs, quotes and emoji, years 0 to 9999, a leap second, too many decimals, bad cursors, and every list paged one item at a time. Nothing panicked or got a 5xx.
- **Strangers.** The lists with no token, and an official asking for a colleague's statement, claims, appointments, report and pay.
- **Repeats and races.** A run sent again with its idempotency key, with none, with another body and by an official. Nine runs at once, for League, Minor and all, over a shared journey: 15 rounds each paid exactly once.
- **A restart.** A server that was killed during a run had paid nothing, and the retry paid once.
- **Size.** 2,700 fixtures, 18,900 appointments, 300 officials and 11,175 distances. Lists and costs took 0.5 s. A run took 2.4 s while another competition's matches were being entered and claimed.
