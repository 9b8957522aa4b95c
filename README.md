# Split Tender Awards

This is an HTTP service for buying goods from several suppliers at once. A buyer publishes what it
needs, and suppliers bid in secret. After the deadline the service splits each item among the
cheapest bids, and offers whatever a winner turns down to the next in line. It keeps its data in
Postgres.

## How a tender runs

1. The *admin* adds an account for each buyer and supplier, and hands out an *invitation* for it.
   The holder exchanges that for a token, which the admin never sees.
2. A buyer publishes a *tender*, which has a deadline and a *line* for each item. A *share limit*
   says how much of a line one supplier may hold.
3. Suppliers bid on any of the lines, each with its own pack size, price, minimum and capacity. The
   bids are *sealed*, which means that only their authors can see them.
4. Just after the deadline the service *opens* each line, so that its buyer can read the bids. It
   ranks them by *delivered unit cost*, which is a pack's price plus its delivery charge, divided by
   the pack's size.
5. The service then walks down the ranking and proposes *awards*, which is called a *round*. Each
   bid gets as much as it may, until the line is covered. When a cheaper bid is passed over, the
   award records the *constraint* that stopped it.
6. Each winner confirms all, some or none of its award. An award that isn't answered in time
   *lapses*. Whatever is declined or lapses goes to a new round.
7. A report tells the buyer what's confirmed, what awaits an answer and what remains *uncovered*.

A buyer may also give a line two *limits*, which suppliers aren't shown. The *ceiling* is the
highest delivered unit cost that it will pay. The allowed *surplus* is how many units it will take
above the line's quantity, so that a last pack or a minimum can fit. If a line ends short, the buyer
can *loosen* its limits, by raising or removing the ceiling or by allowing more surplus. The
opposite is to *tighten* them. A buyer can also *extend* the deadline, as long as nobody could have
read another's bid.

NOTES.md has the rules that must always hold, and the finer ones that this page leaves out.

## Trying it

You need Stet, Postgres 14 or later, curl 7.82 or later, and GNU date. This starts the service on a
development database of its own:

```sh
ADMIN_TOKEN=only-for-trying-it-out stet run
```

Once it's listening, run this in another shell. Ann needs 100 bolts, and Sam and Tia bid for them.
The ids in the paths are those of a new database, so it only works once on each.

```sh
ADMIN_TOKEN=only-for-trying-it-out
call() { token=$1 method=$2 route=$3; shift 3
  curl -s -X "$method" "127.0.0.1:8080$route" -H "Authorization: Bearer $token" "$@"; echo; }
field() { sed "s/.*\"$1\":\"\([^\"]*\)\".*/\1/"; }
account() {
  invitation=$(call "$ADMIN_TOKEN" POST /accounts --json "{\"name\":\"$1\",\"role\":\"$2\"}" | field invitation)
  call "$invitation" POST /token | field token; }
ann=$(account Ann buyer) sam=$(account Sam supplier) tia=$(account Tia supplier)

call "$ann" POST /tenders --json '{"title": "Fasteners", "currency": "EUR", "max_share_percent": 60,
  "deadline": "'"$(date -u -d '10 seconds' +%FT%TZ)"'",
  "lines": [{"item": "M8 bolt", "unit": "piece", "quantity": 100}]}'
call "$sam" PUT /lines/1/bid --json '{"pack_size": 10, "pack_price": 9, "delivery_per_pack": 1, "capacity": 80}'
call "$tia" PUT /lines/1/bid --json '{"pack_size": 5, "pack_price": 6, "minimum": 10, "capacity": 50}'
sleep 12

call "$ann" GET /awards/2            # Tia wins 40, since Sam was stopped by the share limit.
call "$sam" POST /awards/1/answer --json '{"confirmed": 30}'  # Tia is offered 10 more.
call "$ann" GET /tenders/1/report    # 30 are confirmed, 50 await an answer and 20 are uncovered.
```

## Deploying it

`stet release` writes the program to out/. It needs a `DATABASE_URL`, and a secret `ADMIN_TOKEN` of
at least 16 bytes. It listens on `HOST` and `PORT`, which are 127.0.0.1 and 8080 by default.

Any number of copies can share the database. Keep their clocks in step with its clock, since each
copy takes bids and answers by its own. Before you upgrade, stop every older copy, because it
wouldn't keep the newer rules.

## Routes

Send a token as `Authorization: Bearer …`. A failure is `{"error": …}`, and a 409 also has a `code`.
The two lists, `GET /tenders` and `GET /awards`, return 100 `items` at a time. To get more, pass
their `next` as `?after=`.

| Route | Who may call it | What it does |
|-|-|-|
| `POST /accounts` | The admin | Adds an account |
| `POST /accounts/:id/invitation` | The admin | Replaces an account's token with a new invitation |
| `POST /token` | Any account | Exchanges an invitation or a token for a new token |
| `GET /me` | Any account | Shows the caller's account |
| `POST /tenders` | A buyer | Publishes a tender |
| `GET /tenders`, `GET /tenders/:id` | Any supplier, or its buyer | Lists tenders, or shows one with its lines |
| `PATCH /tenders/:id` | Its buyer | Extends the deadline |
| `PATCH /lines/:id` | Its buyer | Changes a line's limits |
| `PUT /lines/:id/bid` | A supplier | Places or replaces the caller's bid |
| `DELETE /lines/:id/bid` | A supplier | Withdraws the caller's bid |
| `GET /tenders/:id/bids` | A supplier | Lists the caller's own bids |
| `GET /lines/:id/ranking` | Its buyer | Ranks an opened line's bids |
| `GET /awards`, `GET /awards/:id` | Its winner or its buyer | Lists awards, or shows one |
| `POST /awards/:id/answer` | Its winner | Confirms or declines an award |
| `GET /tenders/:id/report` | Its buyer | Reports how much of each line is covered |
| `GET /healthz` | Anyone | Says that this copy is running, without asking the database |

### Accounts

A new account takes a `name` and a `role`, which is `buyer` or `supplier`, and the reply has its
`invitation`. `POST /token` returns a `token`, and ends the invitation or token that it was sent
with. So if that reply is lost, the account needs a new invitation. `GET /me` has the caller's `id`,
`name` and `role`.

A new invitation withdraws the account's sealed bids, so that the admin can't use it to read them.
`POST /token` and `GET /me` both tell a supplier the time of its latest one, in
`sealed_bids_withdrawn_at`, whether or not it had any bids. The supplier has to place again any bid
that was still sealed then. The field is null for a buyer, and for a supplier that has had no new
invitation since the service began to record them.

### Tenders

A tender takes a `title`, a `currency`, a `deadline`, a `max_share_percent` and its `lines`. It may
set `answer_hours`, which is how long a winner has to answer, and is 72 by default. A line has an
`item`, a `unit` and a `quantity`, and may have its own `max_share_percent`. A tender has up to
1,000 lines, and its deadline is before the year 10000. A quantity is at most 1,000,000,000.

`GET /tenders?open=true` lists the tenders whose deadlines are still to come, and `?open=false`
lists the others.

An extension takes a future `deadline` that's no earlier than the current one, and returns the
tender. Its `original_deadline` is still the one that it was published with. An extension may come
after the deadline, and then seals again any lines that were opened with no bids. It's 409
`cannot_extend` once anyone but its author could have read a bid, even if nothing was awarded.
That's so when a line with a bid has been opened, or when a new invitation has left the admin a bid
whose deadline had passed.

### A line's limits

`max_unit_cost` is the ceiling, and is null by default. It has up to six decimal places, and is at
most 20,000,000. It's compared with a bid's exact cost, and an equal cost may win. A
`delivered_unit_cost` is shown rounded up to six places, so a ceiling that's copied from the ranking
admits that bid.

`max_surplus` is the allowed surplus, and is 0 by default. It and the line's `quantity` come to at
most 1,000,000,000. A bid that can cover all that's uncovered, within the surplus, gets its smallest
order that does.

Set the limits on a line as you publish it, or send either or both to `PATCH /lines/:id`, which
returns the line. A null there removes the ceiling. Once the line is opened, a tightening is 409
`cannot_tighten`, and a loosening offers what's uncovered at once.

### Bids

A bid has five terms. It needs a `pack_size`, a `pack_price` and a `capacity`, and its
`delivery_per_pack` and `minimum` are 0 by default. The pack size, the minimum and the capacity all
count the line's units, up to 1,000,000,000. A price has two decimal places, and is at most
10,000,000. The reply has the bid's `placed_at`. Of two bids that cost the same, the earlier ranks
first, and then the older account's.

### Awards

A line is opened a moment after its deadline, or up to a minute or so later on a very large tender.
Until then its ranking is 409. The ranking shows each bid with the `constraint` that keeps it from
what's uncovered now, or null if nothing is uncovered. When a buyer reads one award, its
`passed_over` lists each bid that ranks higher, with the `constraint` that stopped it in that round.

| A `constraint` of | Means that the bid got no more because |
|-|-|
| `price_ceiling` | its exact delivered unit cost is above the line's `max_unit_cost` |
| `capacity` | another order would exceed its capacity |
| `share_limit` | another order would take its supplier over the share limit. 100 percent is no limit |
| `minimum` | the whole packs that fit in what was left, with the allowed surplus, came to less than its minimum |
| `whole_packs` | less than one of its packs was left, with the allowed surplus |
| `declined`, `lapsed` | its supplier turned down an award on the line, or didn't answer one in time |

`GET /awards` can be filtered by `?tender_id=`, `line_id=` and `status=`. A status is `proposed`,
`confirmed`, `partly_confirmed`, `declined` or `lapsed`. A winner answers with the quantity that's
`confirmed`, and so declines the rest. The answer is due before the award's `answer_by`, and is
final.

### The report

The report says what's `confirmed`, `awaiting`, `uncovered` and `surplus` on each line, and whether
all of that `is_final`. A final report still changes if a limit is loosened, or if a tender with no
bids is extended. Each line and the whole report have a `confirmed_cost` and an `awaiting_cost`.
Those are exact numbers of up to 22 digits, so don't read them as floats.

### Retries

To retry a tender or an answer safely, send the same bytes under the same `Idempotency-Key` header.
For a day, a repeat does nothing and gets the first reply, and a different request under that key is
409 `key_reused`. Extensions, changes of limits and withdrawals take a key too. A buyer's keys
belong to its account, whichever of its tokens sends them, so two buyers may use the same key. A
supplier's belong to the token that sent them, or the admin could replay a withdrawal and learn of
the bid.

A bid is safe to send again. If its five terms all equal those of the supplier's standing bid, it
changes nothing, and is 200 with the standing `placed_at`. A term that's left out counts as its
default. A bid that changes any term, or follows a withdrawal, is placed anew. After the deadline
even a repeat is 409 `bidding_closed`. An `Idempotency-Key` plays no part in placing a bid, so the
last request to arrive stands, even if it's a late retry of an earlier bid.

## What's proved, and what's only tested

A proof covers every input, but it can't see inside a SQL statement. So under every rule below, it's
only tested that the right rows are read, and that they're saved as the code worked them out. The
database also checks much of what's saved, at each commit.

It's also only tested who a caller is and which routes it may call, that the prices in a reply are
right, that a valid request is taken, and what happens in races, crashes and retries. The tests
compare the whole server with a plain model. They also compare what outsiders are sent with and
without a sealed bid, and under different limits.

`stet prove --thorough` checks the proofs, and `stet test --thorough --scripts` runs the tests. The
numbers below are those of the rules in NOTES.md.

**1. Nobody but its author sees a bid before the deadline.** It's proved that whoever asks for bids
gets only their own, and those on the opened lines of their own tenders. It's also proved that
another's sealed bid makes no difference to what they get, and that a round uses only opened bids.
The database checks that a line starts sealed, that its recorded time of opening isn't before the
deadline, and that it's only sealed again if it has no bids and its tender has been extended. It's
only tested that the deadline has really passed when a line is opened, that the admin can't read a
sealed bid by taking over an account, and that no other reply or refusal gives away a bid or its
withdrawal. This rule has gaps, which the last section lists.

**2. Bidding closes at the deadline.** It's proved that a supplier places, replaces or withdraws a
bid only if the server has found that its clock is before the deadline and the line is sealed. The
database checks that an opened line's bids never change. It's only tested that a new invitation
withdraws bids only before their deadlines.

**3. An award respects the bidder's minimum, capacity and whole packs.** It's proved that each award
fits all three, counting what its supplier already holds, and that a winner can only confirm
nothing, or whole packs from its minimum up to the award. The database checks the same.

**4. No line gets too much, and no supplier too large a share.** It's proved that a round takes no
line over its quantity plus `max_surplus`, and no supplier over the share limit. It's also proved
that a round awards nothing on a covered line, and no more than a bid's smallest order that covers
it. The database checks the same.

**5. The cheapest bid wins first, and a bid that's passed over has a reason.** It's proved that a
round goes by exact delivered unit cost, then by time and then by account, and that each bid in turn
covers the rest if it may, or else gets the most that it may. It's also proved that every bid above
a winner is recorded with a constraint that really kept it from more. The database checks that each
winner has its true rank, that no bid above it could have had more, and that a recorded reason never
changes. It's only tested which constraint is named when several apply, and that the buyer is shown
the ranking in that order, with each reason beside the right bid.

**6. What's turned down is offered to the others.** It's proved that an award is answered only while
it's proposed and before its `answer_by`, and that turning any of it down starts a round on its
line. It's also proved that a round gives nothing to a supplier that has declined or lapsed, and
leaves nothing uncovered that another could take. The database checks that an opened line has
nothing uncovered that a willing bidder could take within its limits, that an answer is final, and
that no award is deleted. It's only tested that lines are opened, and awards lapse, when they're
due.

**7. The report accounts for every unit.** It's proved that a line's confirmed, awaiting and
uncovered units add up to its quantity plus its surplus, that it never has both a surplus and a gap,
and that its state agrees with them. It's also proved that the report `is_final` just when every
line is opened and awaits no answer, and that the cost of one award is worked out exactly. Adding up
the awards' quantities and costs is only tested.

**8. Nothing is awarded above the ceiling, and suppliers aren't shown it.** It's proved that no
award of a round costs more than its quantity times the ceiling, and that the ceiling stops only a
bid whose exact unit cost is above it. It's also proved that a unit cost is rounded up to the next
millionth, and that the supplier's version of a line has neither the ceiling nor the surplus. The
database checks that no new award is above the ceiling. It's only tested that an award from before
ceilings were exact can still be answered, that suppliers are always sent their version of a line,
and that no other reply gives a limit away.

**9. An opened line's limits only loosen, and no award is altered.** It's proved that a change to an
opened line is only taken if it tightens nothing, and that a change to a sealed line starts no
round. The database checks that an opened line's limits only loosen, that what this makes possible
is offered at once, and that an award's supplier, quantity, round, rank and `answer_by` never
change. It's only tested that a loosening leaves each award's status alone, unless its answer is
overdue.

**10. A deadline never moves earlier.** It's proved that an extension moves it only to the time that
was asked for, and only if that's in the future and after the current deadline. The database checks
that a deadline never moves earlier, and that the original never changes.

**11. An extension loses no bid and changes none.** The compiler checks that an extension reaches
bids only through the function that reads them. It's only tested that every bid is still there
afterwards, with its terms and its place in a tie.

**12. Nothing is awarded before the deadline, as extended.** It's proved that an extension makes no
award. It's also proved that one is refused if a bid is found on an opened line, or if the tender is
flagged as one where a new invitation let the admin read a bid. The database checks that an
extension leaves all of its lines sealed, that a sealed line gets no award, and that a flagged
tender isn't extended. It's only tested that the lines then stay sealed until the new deadline has
really passed, and that a new invitation flags the right tenders.

**13. Sending a standing bid again changes nothing.** This is only tested, since the terms are
compared inside a statement.

**14. A retry under its key never publishes a tender twice.** This is only tested, with new tokens,
new invitations, restarts, races and lost replies.

## What sealing doesn't protect

**The admin may be able to tell, from how long a new invitation takes, that it withdrew bids.** That
breaks rule 1, though it shows none of their terms. Nothing is proved about what the speed of any
reply gives away.

The admin can take over any account with a new invitation. That withdraws the account's sealed bids,
but the admin can then read those whose deadlines have passed, and act in the account's name.

Bids are sealed from the service's users, and not from someone who can read its database. The
service's log shows when a bid was sent, under a code for the sender, but not its line or its terms.

Only src/tender_box.stet can name the bids' table, and src/main.stet lists the five functions there
that use it. The compiler checks both, but code that's added to that one file could go around the
list.
