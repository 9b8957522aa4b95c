# Notes

## Open questions
None.

## Rules that must always hold
1. Nobody but its author sees a bid before the deadline, or learns that it exists or was withdrawn.
2. No bid is placed, changed or withdrawn after the deadline.
3. An award always respects the bidder's minimum, capacity and whole packs.
4. A line never holds more than its `quantity` plus `max_surplus`, and no supplier gets more than the
   share limit. Nothing is awarded while nothing is uncovered, and no award is larger than its bid's
   smallest order that covers what was uncovered.
5. Awards go in order of delivered unit cost. Whenever a cheaper bid is passed over, the award
   records the constraint that ruled it out.
6. Whatever a decline or a lapse leaves uncovered is offered to the others, and what a winner
   confirmed stays theirs.
7. The report accounts for every unit: confirmed, awaiting and uncovered add up to the quantity plus
   the surplus, and a line never has both uncovered units and a surplus.
8. No new award costs more than its quantity times the line's ceiling, and no supplier is ever shown
   that ceiling.
9. Changing a limit never alters an award that's already made. Once a line is opened its limits only
   loosen, and a loosening offers what's uncovered at once.
10. A deadline never moves earlier.
11. An extension loses no bid and changes none.
12. Nothing is awarded before the tender's deadline, as extended.
13. Sending a standing bid again changes nothing.
14. Retrying a tender under its key within a day never publishes it twice.

## Other rules

### Accounts
- The admin adds every account, so that a supplier can't get around the share limit by signing up
  twice. An account is a buyer or a supplier for good.
- By a new invitation the admin can take over any account. That withdraws the account's sealed bids,
  but the admin can then read those whose deadlines have passed, and act in the account's name.
- A buyer's idempotency key belongs to its account on every route, and not only in publishing. A
  supplier's belongs to the token that sent it, since a replayed withdrawal would break rule 1.
- A buyer's key from before keys belonged to accounts is only recognized if its token was still the
  current one at that upgrade.

### Tenders and bids
- A tender has one currency, and a line has one unit. There's no limit on an account's tenders, and
  none is ever removed.
- A buyer may change a line's ceiling and surplus, extend the deadline, and nothing else. It can't
  cancel a tender or veto an award.
- A tender may be extended even after its deadline, until one of its bids could have been read by
  someone but its author. That's once a line with a bid is opened, or once a new invitation has left
  the admin a bid whose line had yet to be opened. It's then refused even if nothing was awarded.
- An extension seals again the lines that were opened with no bids. They no longer count as opened
  for rule 9, so their limits may be tightened until they're next opened.
- Repeating a deadline that has passed is 400, since it isn't in the future.
- A change that names neither limit, or repeats them, is taken. A null `max_surplus` is 400. A change
  that's both out of range and a tightening is 400.
- A line whose share limit is less than one unit is refused, since nobody could ever win it.
- Bidding is closed from the very moment of the deadline, by the server's clock. A line that has been
  opened is closed, whatever that clock says, unless an extension seals it again.
- A bid stays sealed until the database's clock has passed the deadline too. Until then its line isn't
  opened, and a new invitation withdraws it.
- After the deadline a bid is seen by its author and the tender's buyer. Rivals never see it.
- A bid binds its supplier for good. A buyer may loosen a line at any time, so an award can come
  months after a final report, at the old price. Its winner may still decline it.
- A buyer may use the ceiling just to look at the bids. Under a ceiling of 0 only a free bid wins, and
  the buyer reads the ranking before choosing whether to raise it. Suppliers aren't told.
- A bid is refused if no whole number of packs lies between its minimum and its capacity.

### Awards
- The delivered unit cost is the price of a pack plus its delivery charge, divided by the pack's size.
  There's no flat charge per shipment. The ranking and the ceiling go by the exact cost.
- An award from before ceilings were exact may be above its ceiling, by up to half a millionth a
  unit. It stands with its reasons, and can be answered, but later rounds on its line are exact.
- Of two bids with exactly the same delivered unit cost, the one placed earlier ranks first, and then
  the older account's.
- A share is of each line's `quantity`, rounded down to whole units, and surplus units count toward
  it. The limit holds even if nobody else can cover the line. 100 percent means no limit.
- A minimum applies to each award. So a winner isn't topped up by less than its minimum, and can't
  confirm less.
- A bid that can't cover all that's uncovered takes all that it can, even if taking less would let a
  later bid's packs or minimum cover more of the line.
- Of several constraints, `declined` and `lapsed` are named first, then `price_ceiling`, and then the
  tightest of the rest. For that, the allowed surplus counts as part of what's left.
- An award lists every bid that ranks above its own, even one that ties with it or won a part, with
  the constraint that kept that bid from taking more in that round.
- An answer is final. A supplier that turns down any part of an award is offered no more of that
  line, even after a loosening, but keeps its other awards.
- An award that isn't answered in the buyer's time lapses, and counts as declined. That time runs
  while the service is down.
- Each reopening starts from the top of the ranking, and offers all that's uncovered. So a cheaper
  bid whose minimum didn't fit before can win then. No award is ever taken back to make room.
- An award whose time has run out lapses before any new round, so its supplier wins nothing in that.
