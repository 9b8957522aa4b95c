# Notes

## Open questions
None.

## Rules that must always hold
1. Nobody but its author sees a bid before the deadline, or learns that it exists or was withdrawn.
2. No bid is placed, changed or withdrawn after the deadline.
3. An award always respects the bidder's minimum, capacity and whole packs.
4. A line never holds more than its `quantity` plus `max_surplus`, and no supplier gets more than the
   share limit. Nothing is awarded while nothing is uncovered, and no award is larger than its bid's
   smallest order that covers what was uncovered.
5. Awards go in order of delivered unit cost. Whenever a cheaper bid is passed over, the award
   records the constraint that ruled it out.
6. Whatever a decline or a lapse leaves uncovered is offered to the others, and what a winner
   confirmed stays theirs.
7. The report accounts for every unit: confirmed, awaiting and uncovered add up to the quantity plus
   the surplus, and a line never has both uncovered units and a surplus.
8. No new award costs more than its quantity times the line's ceiling, and no supplier is ever shown
   that ceiling.
9. Changing a limit never alters an award that's already made. Once a line is opened its limits only
   loosen, and a loosening offers what's uncovered at once.
10. A deadline never moves earlier.
11. An extension loses no bid and changes none.
12. Nothing is awarded before the tender's deadline, as extended.
13. Sending a standing bid again changes nothing.
14. Retrying a tender under its key within a day never publishes it twice.

## Other rules

### Accounts
- Nobody can sign up by themselves, since a supplier could get around the share limit by doing so
  twice. An account is a buyer or a supplier for good.
- A buyer's idempotency key from before keys belonged to accounts is only recognized if its token was
  still the current one at that upgrade.
- A request is 401 if its token is replaced while it's under way. But it may be 409 `already_done` if a
  retry with the new token has used its key in the meantime.

### Tenders and limits
- There's no limit on an account's tenders, and none is ever removed. A buyer can't cancel one, veto an
  award, or change anything but the deadline and a line's limits.
- A line whose share limit is less than one unit is refused, since nobody could ever win it.
- A line that an extension seals again no longer counts as opened for rule 9, so its limits may be
  tightened until it's next opened.
- A change of limits that names neither, or repeats them, is taken. A null `max_surplus` is 400, and so
  is a change that's both out of range and a tightening.
- An extension that repeats a deadline which has passed is 400.
- A buyer may use the ceiling just to look at the bids. Under a ceiling of 0 only a free bid wins, and
  the buyer reads the ranking before choosing whether to raise it. Suppliers aren't told.

### Bids
- A bid is refused if no whole number of packs lies between its minimum and its capacity. It can't
  have a flat charge per shipment.
- Bidding is closed from the very moment of the deadline, by the server's clock, and on an opened line
  by any clock. But a bid stays sealed until the database's clock has passed the deadline too. Until
  then its line isn't opened, and a new invitation withdraws it.
- Rivals never see a bid, even after the deadline.
- A bid binds its supplier for good. A buyer may loosen a line at any time, so an award can come
  months after a final report, at the old price. Its winner may still decline it.

### Awards
- A share is of each line's `quantity`, rounded down to whole units, and surplus units count toward
  it. The limit holds even if nobody else can cover the line.
- A minimum applies to each award, so a winner isn't topped up by less than its minimum.
- A bid that can't cover all that's uncovered takes all that it can, even if taking less would let a
  later bid's packs or minimum cover more of the line. No award is ever taken back to make room.
- Each round starts from the top of the ranking, and offers all that's uncovered. So a cheaper bid
  whose minimum didn't fit before can win then.
- An award's `passed_over` includes a higher bid that ties with it, or that won a part.
- Of several constraints, `declined` and `lapsed` are named first, then `price_ceiling`, and then the
  tightest of the rest.
- A supplier that declines any part of an award, or lets one lapse, is offered no more of that line,
  even after a loosening. It keeps its other awards.
- The time to answer runs while the service is down. An award whose time has run out lapses before any
  new round, so its supplier wins nothing in that.
- An award from before ceilings were exact may be above its ceiling, by up to half a millionth a
  unit. It stands with its reasons, and can be answered, but later rounds on its line are exact.
