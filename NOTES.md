# Notes

## Open questions
SPEC.md leaves these open. Each says what the program does today.

- **What is a supplier's share a share of?** Of each line's quantity, rounded down to whole units,
  and not of the tender's value. The limit holds even if nobody else can cover the line.
- **What makes up the delivered unit cost?** The price of a pack plus the delivery charge for a
  pack, divided by the pack's size. A tender has one currency, and a line has one unit. There is no
  flat charge per shipment, since the ranking would then depend on the quantities awarded.
- **Does a minimum apply to each award, or to a supplier's total?** To each award, since each is
  answered by itself. So a winner isn't topped up by less than its minimum, and can't confirm less.
- **May the last pack overshoot the need?** No. What no whole pack fits into stays uncovered.
- **What if a winner never answers?** The award lapses after a time that the buyer sets, and its
  quantity is passed on as if it had been declined.
- **Should an outage count against a winner?** It does. The time to answer runs while the service is
  down, so a winner can lose the line with no chance to answer. The buyer could be let extend it.
- **Who sees a bid after the deadline?** Its author and the tender's buyer. Rivals never do.
- **How far is the admin trusted?** By a new invitation it can take over any account. That withdraws
  the account's sealed bids, but the admin can then read those whose deadlines have passed, and bid
  or answer awards in the account's name. To stop that, accounts need a way back in without the admin.
- **What if the reply to `POST /token` is lost?** The old token has ended, so the account needs a new
  invitation, and loses its sealed bids. The old token could last until the new one is first used,
  but so would a stolen one.
- **Should a retry be recognized after the token has changed?** It isn't, so it can publish a tender
  twice. An idempotency key belongs to the token that sent it. If it were the account's, an admin who
  took that over could repeat a withdrawal, and so learn that there had been a bid.
- **How much may one account store?** There's no limit on tenders, and none is ever removed.
- **May a buyer change or cancel a tender, or veto an award?** No.

## Rules that must always hold
1. Nobody but its author sees a bid before the deadline, or learns that it exists.
2. No bid is placed, changed or withdrawn after the deadline.
3. An award always respects the bidder's minimum, capacity and whole packs.
4. A buyer is never awarded more than a line needs, and no supplier gets more than the share limit.
5. Awards go in order of delivered unit cost. Whenever a cheaper bid is passed over, the award
   records the constraint that ruled it out.
6. Whatever a winner turns down is offered to the others, and what a winner confirmed stays theirs.
7. The report accounts for every unit, as confirmed, awaiting an answer or uncovered.

## Other rules
- The admin adds every account, so that a supplier can't get around the share limit by signing up
  twice. An account is a buyer or a supplier for good.
- A line whose share limit is less than one unit is refused, since nobody could ever win it.
- Bidding is closed from the very moment of the deadline, by the server's clock. A line that has been
  opened is closed, whatever that clock says.
- A bid stays sealed until the database's clock has passed the deadline too. Until then its line isn't
  opened, and a new invitation withdraws it.
- A bid is refused if no whole number of packs lies between its minimum and its capacity.
- Of two bids with exactly the same delivered unit cost, the one placed earlier ranks first, and then
  the older account's. A bid that's replaced counts as placed anew.
- The cheapest bid takes all that it can, even if taking less would let a later bid's packs or
  minimum cover more of the line.
- If several constraints rule a bid out, the award names the tightest.
- An award lists every bid that ranks above its own, even one that ties with it or won a part, with
  the constraint that kept that bid from taking more in that round.
- An answer is final. A supplier that turns down any part of an award is offered no more of that
  line, but keeps its other awards.
- Each reopening starts from the top of the ranking, and offers all that's uncovered. So a cheaper
  bid whose minimum didn't fit before can win then. No award is ever taken back to make room.
- A supplier whose award lapses is offered no more of that line either.
