# Split Tender Awards

An HTTP service on Postgres for sourcing goods. A buyer publishes a tender, and suppliers place sealed
bids on any of its lines. At the deadline the service ranks each line's bids by delivered unit cost
and proposes awards, within a limit on any supplier's share. Winners confirm all or some, the rest
passes down the ranking, and a report shows what remains uncovered. A buyer may cap a line's price
and allow a surplus, and loosen either if the line ends short. It may also extend the deadline.
NOTES.md has the finer rules.

## Running it

`stet release` writes the program to out/. It needs `DATABASE_URL` (Postgres 14 or later) and an
`ADMIN_TOKEN` of at least 16 bytes, and it listens on `HOST` and `PORT` (127.0.0.1:8080). Any number
of copies can share the database. Keep their clocks in step with its clock, since each copy takes
bids and answers by its own. To upgrade, stop every older copy first: it wouldn't keep the newer rules.
To try it on a development database:

    export ADMIN_TOKEN=$(openssl rand -hex 16)
    stet run

Then, in a shell with the same `ADMIN_TOKEN`:

```sh
call() { token=$1 method=$2 route=$3; shift 3
  curl -s -X "$method" "127.0.0.1:8080$route" -H "Authorization: Bearer $token" "$@"; echo; }
field() { sed "s/.*\"$1\":\"\([^\"]*\)\".*/\1/"; }
account() {
  invitation=$(call "$ADMIN_TOKEN" POST /accounts --json "{\"name\":\"$1\",\"role\":\"$2\"}" | field invitation)
  call "$invitation" POST /token | field token; }
ann=$(account Ann buyer) sam=$(account Sam supplier) tia=$(account Tia supplier)

call "$ann" POST /tenders --json '{"title": "Fasteners", "currency": "EUR", "max_share_percent": 60,
  "deadline": "'"$(date -u -d '10 seconds' +%FT%TZ)"'",
  "lines": [{"item": "M8 bolt", "unit": "piece", "quantity": 100}]}'
call "$sam" PUT /lines/1/bid --json '{"pack_size": 10, "pack_price": 9, "delivery_per_pack": 1, "capacity": 80}'
call "$tia" PUT /lines/1/bid --json '{"pack_size": 5, "pack_price": 6, "minimum": 10, "capacity": 50}'
sleep 12

call "$ann" GET /awards/2            # Tia wins 40, since Sam was stopped by the share limit.
call "$sam" POST /awards/1/answer --json '{"confirmed": 30}'  # Tia is offered 10 more.
call "$ann" GET /tenders/1/report    # 30 are confirmed, 50 await an answer and 20 are uncovered.
```

## Routes

Send a token as `Authorization: Bearer …`. A failure is `{"error": …}`, and a 409 has a `code`.

| Route | Who | What it does |
|-|-|-|
| `POST /accounts` | Admin | Takes `name` and `role` (`buyer` or `supplier`), and returns an `invitation` |
| `POST /accounts/:id/invitation` | Admin | Replaces a lost token with an invitation. This withdraws the account's sealed bids, so that the admin can't read them |
| `POST /token` | Any account | Exchanges the invitation or token that it's sent with for a new `token`, and returns `sealed_bids_withdrawn_at` too. The old one ends at once, so if the reply is lost, the account needs a new invitation |
| `GET /me` | Any account | The caller's `id`, `name`, `role` and `sealed_bids_withdrawn_at` |
| `POST /tenders` | Buyer | Takes `title`, `currency`, `deadline`, `max_share_percent`, `answer_hours` (72) and `lines`. A line has `item`, `unit` and `quantity`, and may have its own `max_share_percent`, a `max_unit_cost` (null) and a `max_surplus` (0) |
| `GET /tenders`, `GET /tenders/:id` | Supplier, or its buyer | The list takes `?open=true` or `false`. Only the buyer sees a line's `max_unit_cost` and `max_surplus`. `original_deadline` is the one that the tender was published with |
| `PATCH /tenders/:id` | Its buyer | Takes a future `deadline` that's no earlier than the current one, and returns the tender. It's 409 `cannot_extend` once there's an award, or anyone but its author could have read a bid. Lines that were opened with no bids are sealed again |
| `PATCH /lines/:id` | Its buyer | Changes `max_unit_cost`, `max_surplus` or both, and returns the line. A null removes the ceiling. Once the line is opened, a tightening is 409 `cannot_tighten`, and a loosening offers what's uncovered at once |
| `PUT /lines/:id/bid` | Supplier | Places or replaces a bid: `pack_size`, `pack_price`, `delivery_per_pack` (0), `minimum` (0) and `capacity`. Returns it with its `placed_at`, which breaks ties |
| `DELETE /lines/:id/bid` | Supplier | Withdraws it |
| `GET /tenders/:id/bids` | Supplier | The caller's own bids |
| `GET /lines/:id/ranking` | Its buyer | The bids by delivered unit cost, each with the `constraint` that keeps it from what's uncovered now, or null if nothing is. It's 409 until the line is opened, which is a moment after the deadline, or up to a minute or so on a very large tender |
| `GET /awards` | Winner or buyer | Takes `?tender_id=`, `line_id=` and `status=` (`proposed`, `confirmed`, `partly_confirmed`, `declined` or `lapsed`) |
| `GET /awards/:id` | Winner or buyer | The buyer also gets `passed_over`: each bid that ranks higher, with its `constraint` |
| `POST /awards/:id/answer` | Winner | Takes the quantity that's `confirmed`, and declines the rest. It's due before the award's `answer_by` |
| `GET /tenders/:id/report` | Its buyer | What's `confirmed`, `awaiting`, `uncovered` and `surplus` on each line, and whether that `is_final`. A final report still changes if a limit is loosened, or if a tender with no bids is extended. Each line and the whole have a `confirmed_cost` and an `awaiting_cost` |
| `GET /healthz` | Anyone | Whether this copy of the server is running. It doesn't ask the database |

Every quantity, pack size, minimum and capacity counts the line's units, up to 1,000,000,000. A price
has two decimal places, up to 10,000,000. A tender has up to 1,000 lines, and a deadline before the
year 10000. `GET /tenders` and `GET /awards` return 100 `items` at a time, so pass their `next` as
`?after=`.

To retry a tender or an answer safely, send the same bytes under the same `Idempotency-Key` header.
For a day, a repeat does nothing and gets the first reply, and a different request under that key is
409 `key_reused`. A buyer's key belongs to its account, whichever of its tokens sends it, so two
buyers may use the same key. A supplier's key belongs to the token that sent it.

A bid is safe to send again. If its five terms all equal those of the supplier's standing bid, it
changes nothing, and is 200 with the standing `placed_at`. A term that's left out counts as its
default. A bid that changes any term, or follows a withdrawal, is placed anew. After the deadline even
a repeat is 409 `bidding_closed`. An `Idempotency-Key` plays no part in placing a bid, so the last
request to arrive stands, even if it's a late retry of an earlier bid.

`sealed_bids_withdrawn_at` is the time of a supplier's latest new invitation, whether or not it had
any bids. The supplier has to place again any bid that was still sealed then. It's null for a buyer,
and for a supplier that has had no new invitation since the service began to record them.

`max_unit_cost` is a ceiling on the exact delivered unit cost, with up to six places and up to
20,000,000. An equal cost may win. A `delivered_unit_cost` is shown rounded up to six places, so a
ceiling that's copied from the ranking admits that bid.

`max_surplus` is how many units a line may hold above its `quantity`, and the two come to at most
1,000,000,000. A bid that can cover all that's uncovered within that gets its smallest order that does.
A report's costs are exact numbers of up to 22 digits, so don't read them as floats.

| A `constraint` of | Means that the bid got no more because |
|-|-|
| `price_ceiling` | its exact delivered unit cost is above the line's `max_unit_cost` |
| `capacity` | another order would exceed its capacity |
| `share_limit` | another order would take its supplier over the share limit. 100 percent is no limit |
| `minimum` | the whole packs that fit in what was left, with the allowed surplus, came to less than its minimum |
| `whole_packs` | less than one of its packs was left, with the allowed surplus |
| `declined`, `lapsed` | its supplier turned down an award on the line, or didn't answer one in time |

## What's proved, and what's tested

A proof covers every input, but it can't see inside a SQL statement. So under every rule below, it's
only tested that the right rows are read, and that they're saved as the code worked them out. The
database also checks much of what's saved, at each commit.

These are only tested too: who a caller is and which routes it may call, the prices in a reply, that
a valid request is taken, and what happens in races, crashes and retries. The tests compare the whole
server with a plain model. They also compare what outsiders are sent with and without a sealed bid,
and under different limits.

The numbers are those of the rules in NOTES.md. A line is *opened* when the service unseals its bids,
just after the deadline. A *round* is one walk down its ranking, which proposes awards.

1. **Nobody but its author sees a bid before the deadline.**
   - Proved: whoever asks for bids gets only their own, and those on the opened lines of their own
     tenders. Another's sealed bid makes no difference to what they get. A round uses only opened bids.
   - The database checks: a line starts sealed, and its recorded time of opening isn't before the
     deadline. It's only sealed again if it has no bids and its tender has been extended.
   - Only tested: that the deadline has really passed when a line is opened, that the admin can't read
     a sealed bid by taking over an account, and that no other reply or refusal gives away a bid or
     its withdrawal.
   - Not kept: **the admin may be able to tell, from how long a new invitation takes, that it withdrew
     bids.**
2. **Bidding closes at the deadline.**
   - Proved: a supplier places, replaces or withdraws a bid only if the server has found that its
     clock is before the deadline and the line is sealed.
   - The database checks: an opened line's bids never change.
   - Only tested: that a new invitation withdraws bids only before their deadlines.
3. **An award respects the bidder's minimum, capacity and whole packs.**
   - Proved: each award fits all three, counting what its supplier already holds. A winner can only
     confirm nothing, or whole packs from its minimum up to the award.
   - The database checks the same.
4. **No line gets too much, and no supplier too large a share.**
   - Proved: a round takes no line over its quantity plus `max_surplus`, and no supplier over the share
     limit. It awards nothing on a covered line, and no more than a bid's smallest order that covers it.
   - The database checks the same.
5. **The cheapest bid wins first, and a bid that's passed over has a reason.**
   - Proved: a round goes by exact delivered unit cost, then by time and then by account. Each bid in
     turn covers the rest if it may, or else gets the most that it may. Every bid above a winner is
     recorded with a constraint that really kept it from more.
   - The database checks: each winner has its true rank, no bid above it could have had more, and a
     recorded reason never changes.
   - Only tested: which constraint is named when several apply, and that the buyer is shown the ranking
     in that order, with each reason beside the right bid.
6. **What's turned down is offered to the others.**
   - Proved: an award is answered only while it's proposed, and before its `answer_by`. Turning any of
     it down starts a round on its line. A round gives nothing to a supplier that has declined or
     lapsed, and leaves nothing uncovered that another could take.
   - The database checks: an opened line has nothing uncovered that a willing bidder could take within
     its limits. An answer is final, and no award is deleted.
   - Only tested: that lines are opened, and awards lapse, when they're due.
7. **The report accounts for every unit.**
   - Proved: a line's confirmed, awaiting and uncovered units add up to its quantity plus its surplus,
     it never has both a surplus and a gap, and its state agrees with them. The report `is_final` just
     when every line is opened and awaits no answer. The cost of one award is worked out exactly.
   - Only tested: adding up the awards' quantities and costs.
8. **Nothing is awarded above the ceiling, and suppliers aren't shown it.**
   - Proved: no award of a round costs more than its quantity times the ceiling, and the ceiling stops
     only a bid whose exact unit cost is above it. A unit cost is rounded up to the next millionth. The
     supplier's version of a line has neither the ceiling nor the surplus.
   - The database checks: no new award is above the ceiling.
   - Only tested: that an award from before ceilings were exact can still be answered, that suppliers
     are always sent their version of a line, and that no other reply gives a limit away.
9. **An opened line's limits only loosen, and no award is altered.**
   - Proved: a change to an opened line is only taken if it tightens nothing. A change to a sealed line
     starts no round.
   - The database checks: an opened line's limits only loosen, and what that makes possible is offered
     at once. An award's supplier, quantity, round, rank and `answer_by` never change.
   - Only tested: that a loosening leaves each award's status alone, unless its answer is overdue.
10. **A deadline never moves earlier.**
    - Proved: an extension moves it only to the time that was asked for, and only if that's in the
      future and after the current deadline.
    - The database checks: a deadline never moves earlier, and the original never changes.
11. **An extension loses no bid and changes none.**
    - The compiler checks: an extension reaches bids only through the function that reads them.
    - Only tested: that every bid is still there afterwards, with its terms and its place in a tie.
12. **Nothing is awarded before the deadline, as extended.**
    - Proved: an extension makes no award. It's refused if a bid is found on an opened line, or if the
      tender is flagged as one where a new invitation let the admin read a bid.
    - The database checks: an extension leaves all of its lines sealed, a sealed line gets no award, and
      a flagged tender isn't extended.
    - Only tested: that the lines then stay sealed until the new deadline has really passed, and that a
      new invitation flags the right tenders.
13. **Sending a standing bid again changes nothing.**
    - Only tested, since the terms are compared inside a statement.
14. **A retry under its key never publishes a tender twice.**
    - Only tested, with new tokens, new invitations, restarts, races and lost replies.

Only src/tender_box.stet can name the bids' table, and src/main.stet lists the five functions there
that use it. The compiler checks both, but code that's added to that one file could go around the
list. Nothing is proved about what the speed of a reply gives away. Bids are sealed from the service's
users, and not from someone who can read its database. Its log shows when a bid was sent, under a code
for the sender, but not its line or its terms.
