# Split Tender Awards

An HTTP service on Postgres for sourcing goods. A buyer publishes a tender, and suppliers place sealed
bids on any of its lines. At the deadline the service ranks each line's bids by delivered unit cost
and proposes awards, within a limit on any supplier's share. Winners confirm all or some, the rest
passes down the ranking, and a report shows what remains uncovered. A buyer may cap a line's price
and allow a surplus, and loosen either if the line ends short. It may also extend the deadline.
NOTES.md has the finer rules.

## Running it

`stet release` writes the program to out/. It needs `DATABASE_URL` (Postgres 14 or later) and an
`ADMIN_TOKEN` of at least 16 bytes, and it listens on `HOST` and `PORT` (127.0.0.1:8080). Any number
of copies can share the database. Keep their clocks in step with its clock, since each copy takes
bids and answers by its own. Stop any copy from before limits or extensions before a buyer uses them.
To try it on a development database:

    export ADMIN_TOKEN=$(openssl rand -hex 16)
    stet run

Then, in a shell with the same `ADMIN_TOKEN`:

```sh
call() { token=$1 method=$2 route=$3; shift 3
  curl -s -X "$method" "127.0.0.1:8080$route" -H "Authorization: Bearer $token" "$@"; echo; }
field() { sed "s/.*\"$1\":\"\([^\"]*\)\".*/\1/"; }
account() {
  invitation=$(call "$ADMIN_TOKEN" POST /accounts --json "{\"name\":\"$1\",\"role\":\"$2\"}" | field invitation)
  call "$invitation" POST /token | field token; }
ann=$(account Ann buyer) sam=$(account Sam supplier) tia=$(account Tia supplier)

call "$ann" POST /tenders --json '{"title": "Fasteners", "currency": "EUR", "max_share_percent": 60,
  "deadline": "'"$(date -u -d '10 seconds' +%FT%TZ)"'",
  "lines": [{"item": "M8 bolt", "unit": "piece", "quantity": 100}]}'
call "$sam" PUT /lines/1/bid --json '{"pack_size": 10, "pack_price": 9, "delivery_per_pack": 1, "capacity": 80}'
call "$tia" PUT /lines/1/bid --json '{"pack_size": 5, "pack_price": 6, "minimum": 10, "capacity": 50}'
sleep 12

call "$ann" GET /awards/2            # Tia wins 40, since Sam was stopped by the share limit.
call "$sam" POST /awards/1/answer --json '{"confirmed": 30}'  # Tia is offered 10 more.
call "$ann" GET /tenders/1/report    # 30 are confirmed, 50 await an answer and 20 are uncovered.
```

## Routes

Send a token as `Authorization: Bearer …`. A failure is `{"error": …}`, and a 409 has a `code`.

| Route | Who | What it does |
|-|-|-|
| `POST /accounts` | Admin | Takes `name` and `role` (`buyer` or `supplier`), and returns an `invitation` |
| `POST /accounts/:id/invitation` | Admin | Replaces a lost token with an invitation. This withdraws the account's sealed bids, so that the admin can't read them |
| `POST /token` | Any account | Exchanges the invitation or token that it's sent with for a new `token`. The old one ends at once, so if the reply is lost, the account needs a new invitation |
| `GET /me` | Any account | The caller's id, name and role |
| `POST /tenders` | Buyer | Takes `title`, `currency`, `deadline`, `max_share_percent`, `answer_hours` (72) and `lines`. A line has `item`, `unit` and `quantity`, and may have its own `max_share_percent`, a `max_unit_cost` (null) and a `max_surplus` (0) |
| `GET /tenders`, `GET /tenders/:id` | Supplier, or its buyer | The list takes `?open=true` or `false`. Only the buyer sees a line's `max_unit_cost` and `max_surplus`. `original_deadline` is the one that the tender was published with |
| `PATCH /tenders/:id` | Its buyer | Takes a future `deadline` that's no earlier than the current one, and returns the tender. It's 409 `cannot_extend` once there's an award, or anyone but its author could have read a bid. Lines that were opened with no bids are sealed again |
| `PATCH /lines/:id` | Its buyer | Changes `max_unit_cost`, `max_surplus` or both, and returns the line. A null removes the ceiling. Once the line is opened, a tightening is 409 `cannot_tighten`, and a loosening offers what's uncovered at once |
| `PUT /lines/:id/bid` | Supplier | Places or replaces a bid: `pack_size`, `pack_price`, `delivery_per_pack` (0), `minimum` (0) and `capacity` |
| `DELETE /lines/:id/bid` | Supplier | Withdraws it |
| `GET /tenders/:id/bids` | Supplier | The caller's own bids |
| `GET /lines/:id/ranking` | Its buyer | The bids by delivered unit cost, each with the `constraint` that keeps it from what's uncovered now, or null if nothing is. It's 409 until the line is opened, which takes from a moment to some seconds after the deadline |
| `GET /awards` | Winner or buyer | Takes `?tender_id=`, `line_id=` and `status=` (`proposed`, `confirmed`, `partly_confirmed`, `declined` or `lapsed`) |
| `GET /awards/:id` | Winner or buyer | The buyer also gets `passed_over`: each bid that ranks higher, with its `constraint` |
| `POST /awards/:id/answer` | Winner | Takes the quantity that's `confirmed`, and declines the rest. It's due before the award's `answer_by` |
| `GET /tenders/:id/report` | Its buyer | What's `confirmed`, `awaiting`, `uncovered` and `surplus` on each line, and whether that `is_final` unless a limit is loosened. Each line and the whole have a `confirmed_cost` and an `awaiting_cost` |
| `GET /healthz` | Anyone | Whether this copy of the server is running. It doesn't ask the database |

Every quantity, pack size, minimum and capacity counts the line's units, up to 1,000,000,000. A price
has two decimal places, up to 10,000,000. A tender has up to 1,000 lines, and a deadline before the
year 10000. `GET /tenders` and `GET /awards` return 100 `items` at a time, so pass their `next` as
`?after=`. To retry a tender or an answer safely, send an `Idempotency-Key` header.

`max_unit_cost` is a ceiling on the delivered unit cost, with up to six places and up to 20,000,000.
`max_surplus` is how many units a line may hold above its `quantity`, and the two come to at most
1,000,000,000. A bid that can cover all that's uncovered within that gets its smallest order that does.
A report's costs are exact numbers of up to 22 digits, so don't read them as floats.

| A `constraint` of | Means that the bid got no more because |
|-|-|
| `price_ceiling` | its delivered unit cost is above the line's `max_unit_cost` |
| `capacity` | another order would exceed its capacity |
| `share_limit` | another order would take its supplier over the share limit. 100 percent is no limit |
| `minimum` | the whole packs that fit in what was left, with the allowed surplus, came to less than its minimum |
| `whole_packs` | less than one of its packs was left, with the allowed surplus |
| `declined`, `lapsed` | its supplier turned down an award on the line, or didn't answer one in time |

## What's proved, and what's tested

A proof covers every input, but it can't see which rows a SQL statement finds or changes. So each
proof here stops at the statements, and the last column says what's left to tests. The numbers are
those of the rules in NOTES.md.

| Rule | Proved | Checked by the database at each commit | Only tested |
|-|-|-|-|
| 1. Sealed bids | Whatever rows are found, a party is handed only its own bids, and the opened ones on its own tenders. Another's sealed bid makes no difference to what it's handed, and isn't a cause of refusal. A round is handed only opened bids | A line starts sealed, and has no award until it's opened. The time that's recorded for that isn't before its deadline. It's only sealed again if it has no bids and its tender has been extended. A tender that's marked as having shown the admin a bid isn't extended | That the deadline has really passed by then, that a new invitation marks the right tenders, that a caller is who its token says, that each bid is loaded with its own line's buyer and state, and that no write or whole reply gives a bid away |
| 2. The deadline | A supplier places, replaces or withdraws a bid only after the clock was read as before the deadline, and the line as unopened | A line's bids can't change while it's opened | That the deadline is the right line's, that a bid in time is taken and replaces all of the old one, and that a new invitation withdraws bids only before their deadlines |
| 3. Packs, minimum and capacity | A round inserts just the awards that it planned, and each fits its own supplier's bid, counting what that supplier holds. An answer is only taken if it confirms nothing, or whole packs from the minimum up to the award | Awards and confirmations fit all three | That the terms which are looked up for an answer are its own bid's, and that a fitting answer is taken and saved as it was given |
| 4. Need, surplus and share | A round takes no line over its quantity plus `max_surplus`, and no supplier over the share limit. It awards nothing while nothing is uncovered, and no more than a bid's smallest order that covers the rest | All of those | |
| 5. Order and reasons | Bids are ranked by exact delivered unit cost, then by time and then by account. Each in turn covers the rest if it may, or else gets the most that it may. Every bid above a winner is saved with a constraint that really kept it from more. The constraints that are worked out for the ranking are those of a next turn | Each winner has its true rank, and no bid above it could have had more. A saved reason never changes | That the constraint is the first or the tightest, that the ranking shows each beside its own bid, and that an award shows those of its own line and round |
| 6. Passing on | An answer is taken only for a proposed award, before its `answer_by`. One that turns anything down succeeds only after a new round on its line. A round gives nothing to a supplier that has declined or lapsed, and leaves nothing uncovered that another could have taken on top of its award | An opened line has nothing uncovered that a willing bidder could take within its limits. An answer is final, and no award is deleted | That lines are opened, and awards lapse, when they're due |
| 7. The report | Each line's confirmed, awaiting and uncovered quantities add up to its need plus its surplus, it never has both a surplus and a gap, and its state agrees with them. It `is_final` if, and only if, every line is opened and awaits no answer | | The sums that it's made from. One award's cost is proved exact, and adding those up is only tested |
| 8. The ceiling | A round awards nothing to a bid whose shown cost is above it, and that cost is the nearest millionth. A line that's prepared for a supplier has neither limit | No award is made above it | Which way a half is rounded, and that no other reply gives a limit away |
| 9. Changing a limit | A change to an opened line succeeds only if it tightens nothing, and only after a new round. A change to a sealed line starts no round | An opened line's limits only loosen, and what that makes possible is offered. An award's supplier, quantity, round, rank and time never change | That the limits are saved as they were sent, that a loosening is taken, and that it leaves the status of each award that isn't overdue |
| 10. A later deadline | An extension only saves the time that was asked for, and only if that's after the clock and the deadline as they were read | A deadline never moves earlier, and the original never changes | That a fitting extension is taken, and is saved on the right tender and all of its lines |
| 11. Bids in an extension | The compiler checks that an extension reaches the bids' table only through the function that reads it | | That the bids keep their terms and their place in a tie |
| 12. No early award | An extension starts no round. It goes ahead only if the tender was read as unmarked, and no bid was found on any line that was found to be opened | An extension leaves none of its lines opened. With the checks for rule 1, no award comes before the deadline | Finding those lines and bids, and that the lines are opened at the new deadline |

Only src/tender_box.stet can name the bids' table, and src/main.stet lists the five functions there
that use it. The compiler checks both, but code that's added to that one file could go around the
list. The proofs of rule 1 are about what that file hands out, and say nothing of timing. Bids are
sealed from the service's users, and not from someone who can read its database. Its log shows when
a bid was sent, under a code for the sender, but not its line or its terms.

A round is proved for the line, the bids and the awards that it reads. That those are the right rows
is only tested, as are who may call each route, the prices in a reply, and what happens in races,
crashes and retries. The tests compare the whole server with a plain model, over several tenders
and lines, and compare what outsiders are sent with and without a sealed bid, and under other limits.
