# Notes

## Rules that must always hold
1. Nobody is paid twice for a match, or for one that they weren't appointed to or haven't claimed.
2. My matches on one day are paid as one journey, and the competitions' shares of it add up to the cent, with or without an allowance.
3. A match that's put off earns me travel only if I was told after I needed to leave, and never a fee.
4. My wasted trip for a moved match never comes after that match in the day's journey.
5. A referee's fee isn't paid until the match report is in.
6. My travel differs from the table's only by a treasurer's allowance for that very route.
7. No run adds to an appointment's travel while its day is queried or lapsed.
8. A run for one competition never adds to the fee or the travel of another competition's match.
9. A run pays each official just what the treasurer approved, and no list is recorded as paid twice. A run's total equals its payments, and no payment is ever negative.
10. A payment, a run or a ruling is never changed or removed. A correction shows up in a later one.
11. A correction that keeps my day, my route and each match's earnings changes nothing that any list pays me.
12. No other official sees my claims or my pay, or can learn of a ruling on my day. Only the treasurer sets prices or pays.
13. A token that's been replaced is refused, even in a request that was still being sent.

## Other rules
These are the ones that SPEC.md and README.md don't give.

### Accounts
- A secretary or a treasurer may officiate. They can appoint themselves, set the time of their own notice, and still see everyone's claims and rulings, notes included. So "no other official" means an account whose role is `official`. A treasurer can approve their own pay.
- `ADMIN_TOKEN` is only ended by changing that setting. A token that's issued for account 1 works beside it, until it's replaced.
- A claim's id is random, and a statement doesn't show a ruling's, so that neither counts other officials'. Runs are numbered in order, so a gap in an official's own payments shows that there was a run without them, but not who was paid or how much.

### Fixtures and appointments
- An official can't have two duties with the same throw-in. Any other overlap is left to the secretary, and both matches earn their fee and travel.
- Officials who are kept in a move are appointed again in the same order, and so are listed in it.
- Cancelling a fixture that's already postponed keeps the first notice. A fixture that's refixed after being off has no officials until they're appointed again.
- An official who is stood down during the match earns only travel. A substitute earns the full fee and their own travel.
- A fixture has one report, and one fee for each official. A reported fixture can't be called off, lose its referee or move to a time after the report, until the report is deleted. That takes the referee's fee back until another is filed. So refixing an abandoned match leaves its first day with travel only.
- An appointment counts toward pay, costs and statements only once its throw-in has come. So a paid match that's moved to a time that's still to come is overpaid until then.

### Claims
- One line covers a whole match, and may be sent once its first throw-in has come. A wasted trip and the refixed match on another day need a line each.
- Team names match in either order, ignoring case, fadas, spaces and punctuation. One team is enough. Words aren't translated, so "Saint" isn't "St", and "and" isn't "&".
- A claim is never changed, and a line that didn't match isn't tried again. The official sends it in another claim for that month. There's no deadline.
- A claim has up to 200 lines, and an official may send 24 claims in 24 hours. Claims are listed in the order that they were sent.

### Journeys
- A day goes by Irish time, and is one journey however long the gaps between its matches.
- There's one mileage rate for everyone. Every distance, including a `tolerance`, is in kilometres, to a tenth. One in the table is the same both ways, and is never guessed from others.
- In finding where an official needed to leave from, a ground is passed over if its match was still ahead of them when they were told, and they'd have had to leave it before its throw-in. They're taken to have gone there instead. So if Ann is told at 13:50 that her 15:00 match is postponed, and referees another at 14:45 instead, her time to leave for the postponed one is from home.
- An appointment counts as given up for any that the official gets afterwards in the same match, whatever reason its notice gives. A late change of ground pays the way by the old ground.
- An unclaimed match keeps its share of the journey, which waits for its claim.
- Half a cent of a journey's cost rounds up. Odd cents go to the shares that lost most in rounding, and on a tie to the one that comes first in the journey.

### Rulings
- A query holds each match's travel by itself. If a day's shares have moved, one match's excess is taken back while another's shortfall waits.
- A route has only the matches whose throw-in has come, and includes a ground at the official's home place. So an allowance that's made partway through a day lapses at a later throw-in on another ground. One can also lapse though the distance is the same, if the order changes or a match at home is added or dropped.
- A ruling's refusals come in the order 403, 404, 400, 409. A throw-in that was called off still counts as having come.
- A ruling shows `expenses` only if they were sent.

### Pay
- A missing fee, rate, home or distance holds only the amounts that need it, and takes back nothing. Costs leave those amounts out until they can be priced. A day's travel is held as a whole, except that it's known to be nothing for a withdrawal, or for notice of 12½ hours or more.
- A statement spreads what a match has been paid over its appointments in order, each up to what it earned. The rest is shown on one that can't be priced, or else on the last.
- A figure that's corrected or backdated reprices matches that have been paid. Each match's fee and travel count separately, so one competition's overpayment comes off another's payment even while the first owes that official more for something else. After a wide repricing, the first competition to be paid therefore takes back every fall, while the others' rises wait for their own runs.
- A change to `overpaid` alone doesn't stop a run. A list whose `after_run` is wrong gets the code `list_changed`, or `nothing_due` if nobody is due a payment.
- An empty `competition_id` in a payment list's query gets 400. A null one in a run's body means no competition.
