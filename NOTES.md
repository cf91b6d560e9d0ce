# Notes

## Open questions for the owner
SPEC.md leaves these open. Each says what the service does until you decide otherwise.

- **How close is "back-to-back"?** All of an official's matches on one day, by Irish time, are one journey, however long the gap between them.
- **When did an official "need to leave"?** In time to be at the ground 30 minutes before throw-in, by the table's driving time from home, or from their previous ground that day.
- **What does a late cancellation or substitution earn?** What a late postponement does: travel, and no fee. That includes an official who is replaced during the match. One who withdrew earns nothing, and a substitute earns the full fee and their own travel.
- **How is a journey shared?** In proportion to each ground's distance from the official's home.
- **What if an official claims more or less than the board's figures give?** The board's figures are paid, and the claimed ones are shown beside them.
- **Miles or kilometres?** Kilometres, with one rate for everyone, in euro.

## Rules that must always hold
1. Nobody is paid twice for a match, or for one that they weren't appointed to or haven't claimed.
2. My matches on one day are paid as one journey, and the competitions' shares of it add up to the cent.
3. A match that's put off earns me travel only if I was told after I needed to leave, and never a fee.
4. A referee's fee isn't paid until the match report is in.
5. A payment that's been made never changes. A correction shows up in a later one, and no payment is ever negative.
6. No other official sees my claims or my pay, and only the treasurer sets prices or pays.
