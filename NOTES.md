# Notes

## Rules that must always hold
1. Nobody is paid twice for a match, or for one that they weren't appointed to or haven't claimed.
2. My matches on one day are paid as one journey, and the competitions' shares of it add up to the cent.
3. A match that's put off earns me travel only if I was told after I needed to leave, and never a fee.
4. A referee's fee isn't paid until the match report is in.
5. A run pays each official just what the treasurer approved. A payment or a run that's been made never changes, and a run's total equals its payments. A correction shows up in a later one, and no payment is ever negative.
6. No other official sees my claims or my pay, and only the treasurer sets prices or pays.
7. A token that's been replaced is refused, even in a request that was still being sent.
8. My travel differs from the table's only by a treasurer's allowance for that very route, and its shares add up to the cent.
9. No run adds to an appointment's travel while its day is queried or lapsed.
10. A ruling is never changed or removed, and no other official can learn of it.
11. A run for one competition never adds to the fee or the travel of another competition's match.
12. With no competition given, a list and its run pay all that's due, for every competition.
13. A correction that keeps my day, my route and each match's earnings changes nothing that any list pays me.
14. No list is recorded as paid twice.
15. My wasted trip for a moved match never comes after that match in the day's journey.

## Other rules
- All of an official's matches on one day, by Irish time, are one journey, however long the gap between them.
- An official needs to leave in time to be at the ground 30 minutes before throw-in, by the table's driving time from home, or from their previous ground that day. A ground is passed over if its match was still ahead of them when they were told, and they'd have had to leave it before its throw-in. They're taken to have gone there instead, as when a match is brought forward.
- A late cancellation or substitution earns what a late postponement does: travel, and no fee. That includes an official who is replaced during the match. One who withdrew earns nothing, and a substitute earns the full fee and their own travel.
- A journey is shared in proportion to each ground's distance from the official's home, or equally if every match that's travelled to is at their home place.
- The board's figures are paid whatever an official claims, unless the treasurer allows others. The claimed ones are shown beside them.
- A fixture has one report, and one fee for each official. So refixing an abandoned match needs its report deleted, and leaves the first day with travel only.
- An official can't have two duties with the same throw-in. Any other overlap is left to the secretary, and both matches earn their fee and travel.
- A secretary or a treasurer may officiate. They can appoint themselves, set the time of their own notice, and still see everyone's claims. A treasurer can approve their own pay, but can't rule on their own day.
- Distances are in kilometres, with one rate for everyone, in euro.
- Payment runs are numbered in order, so a gap in an official's own payments shows that there was a run without them. It doesn't show who was paid, or how much.
- An appointment counts toward pay, costs and statements only once its throw-in time has come. So a paid match that's moved to a time that's still to come is overpaid until then.
- One claim line covers all of an official's appointments to a fixture on its day, and may be sent once the first of their throw-ins has come. A wasted trip and the refixed match on another day need a line each.
- A claim is never changed, and a line that didn't match isn't tried again. The official sends it in another claim for that month. There's no deadline.
- Team names match in either order, ignoring case, fadas, spaces and punctuation. One team is enough. Words aren't translated, so "Saint" isn't "St", and "and" isn't "&".
- An unclaimed match keeps its share of the day's journey, which waits for its claim.
- Odd cents go to the shares that lost most in rounding, and on a tie to the one that comes first in the journey. Half a cent of a journey's cost rounds up.
- A late change of ground pays the way by the old ground. A fixture whose time is changed late counts once in the sharing.
- An appointment counts as given up for any that the official gets afterwards to the same fixture on the same day, whatever reason its notice gives.
- A missing fee, rate, home or distance holds only the amounts that need it, and takes back nothing. A day's travel is held as a whole. Costs leave those amounts out until they can be priced. A distance is never guessed from others, and is the same both ways.
- A statement spreads what a match has been paid over its appointments in order, each up to what it earned. The rest is shown on one that can't be priced, or else on the last.
- A figure that's corrected or backdated reprices matches that have been paid. An overpayment comes off that official's later payments.
- An overpayment for one competition's match comes off a payment for another. Each match's fee and travel count separately, so it comes off even while the first competition owes that official more for something else. After a wide repricing, the first competition to be paid therefore takes back every fall, while the others' rises wait for their own runs.
- A change to `overpaid` alone doesn't stop a run.
- A list whose `after_run` is wrong gets the code `list_changed`, or `nothing_due` if nobody is due a payment.
- An empty `competition_id` in a payment list's query gets 400. A null one in a run's body means no competition.
- A query holds each match's travel by itself. If a day's shares have moved, one match's excess is taken back while another's shortfall waits.
- An allowance's route has only the matches whose throw-in has come. One that's made partway through a day lapses at a later throw-in on another ground.
- An allowance's route has its grounds in the journey's order, so it lapses if that order changes, even for the same distance.
- A ground at the official's home place is part of the route. So adding or dropping a match there can lapse an allowance, though the table's distance is the same.
- A secretary may see rulings, notes included, even if they also officiate. "No other official" means an account whose role is `official`.
- A ruling's refusals come in the order 403, 404, 400, 409. A throw-in that was called off still counts as having come.
- A ruling shows `expenses` only if they were sent. A statement doesn't show its id, which would count other officials' rulings.
- A `tolerance` is in tenths of a km, like every other distance.
- Officials who are kept in a move are appointed again in the same order, and so are listed in it.
- Cancelling a fixture that's already postponed keeps the first notice. A fixture that's refixed after being off has no officials until they're appointed again.
- A reported match can't be called off, lose its referee, or move to a later day or a time after the report, until the report is deleted. Deleting it takes the fee back until another is filed.
- A fixture has one referee.
- A claim's id is random, so that it doesn't count other officials' claims. Claims are listed in the order that they were sent.
- `ADMIN_TOKEN` is only ended by changing that setting. A token that's issued for account 1 works beside it, until it's replaced.
- A claim has up to 200 lines, and an official may send 24 claims in 24 hours.
