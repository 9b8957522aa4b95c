# Split Tender Awards

An HTTP service on Postgres for sourcing goods. A buyer publishes a tender, and suppliers place sealed
bids on any of its lines. At the deadline the service ranks each line's bids by delivered unit cost
and proposes awards, within a limit on any supplier's share. Winners confirm all or some, the rest
passes down the ranking, and a report shows what remains uncovered. NOTES.md has the finer rules.

## Running it

`stet release` writes the program to out/. It needs `DATABASE_URL` (Postgres 14 or later) and an
`ADMIN_TOKEN` of at least 16 bytes, and it listens on `HOST` and `PORT` (127.0.0.1:8080). Any number
of copies can share the database. To try it on a development database:

    export ADMIN_TOKEN=$(openssl rand -hex 16)
    stet run

Then, in a shell with the same `ADMIN_TOKEN`:

```sh
call() { token=$1 method=$2 route=$3; shift 3
  curl -s -X "$method" "127.0.0.1:8080$route" -H "Authorization: Bearer $token" "$@"; echo; }
field() { sed "s/.*\"$1\":\"\([^\"]*\)\".*/\1/"; }
account() {
  invitation=$(call "$ADMIN_TOKEN" POST /accounts --json "{\"name\":\"$1\",\"role\":\"$2\"}" | field invitation)
  call "$invitation" POST /token | field token; }
ann=$(account Ann buyer) sam=$(account Sam supplier) tia=$(account Tia supplier)

call "$ann" POST /tenders --json '{"title": "Fasteners", "currency": "EUR", "max_share_percent": 60,
  "deadline": "'"$(date -u -d '10 seconds' +%FT%TZ)"'",
  "lines": [{"item": "M8 bolt", "unit": "piece", "quantity": 100}]}'
call "$sam" PUT /lines/1/bid --json '{"pack_size": 10, "pack_price": 9, "delivery_per_pack": 1, "capacity": 80}'
call "$tia" PUT /lines/1/bid --json '{"pack_size": 5, "pack_price": 6, "minimum": 10, "capacity": 50}'
sleep 12

call "$ann" GET /awards/2            # Tia wins 40, since Sam was stopped by the share limit.
call "$sam" POST /awards/1/answer --json '{"confirmed": 30}'  # Tia is offered 10 more.
call "$ann" GET /tenders/1/report    # 30 are confirmed, 50 await an answer and 20 are uncovered.
```

## Routes

Send a token as `Authorization: Bearer …`. A failure is `{"error": …}`, and a 409 has a `code`.

| Route | Who | What it does |
|-|-|-|
| `POST /accounts` | Admin | Takes `name` and `role` (`buyer` or `supplier`), and returns an `invitation` |
| `POST /accounts/:id/invitation` | Admin | Replaces a lost token with an invitation. This withdraws the account's sealed bids, so that the admin can't read them |
| `POST /token` | Any account | Exchanges the invitation or token that it's sent with for a new `token` |
| `GET /me` | Any account | The caller's id, name and role |
| `POST /tenders` | Buyer | Takes `title`, `currency`, `deadline`, `max_share_percent`, `answer_hours` (72) and `lines`. A line has `item`, `unit` and `quantity`, and may have its own `max_share_percent` |
| `GET /tenders`, `GET /tenders/:id` | Supplier, or its buyer | The list takes `?open=true` or `false` |
| `PUT /lines/:id/bid` | Supplier | Places or replaces a bid: `pack_size`, `pack_price`, `delivery_per_pack` (0), `minimum` (0) and `capacity` |
| `DELETE /lines/:id/bid` | Supplier | Withdraws it |
| `GET /tenders/:id/bids` | Supplier | The caller's own bids |
| `GET /lines/:id/ranking` | Its buyer | The bids by delivered unit cost. It's 409 until the line is opened, which takes from a moment to some seconds after the deadline |
| `GET /awards` | Winner or buyer | Takes `?tender_id=`, `line_id=` and `status=` (`proposed`, `confirmed`, `partly_confirmed`, `declined` or `lapsed`) |
| `GET /awards/:id` | Winner or buyer | The buyer also gets `passed_over`: each bid that ranks higher, with its `constraint` |
| `POST /awards/:id/answer` | Winner | Takes the quantity that's `confirmed`, and declines the rest. It's due before the award's `answer_by` |
| `GET /tenders/:id/report` | Its buyer | What's `confirmed`, `awaiting` and `uncovered` on each line, and whether that `is_final` |
| `GET /healthz` | Anyone | Whether the server is ready |

Every quantity, pack size, minimum and capacity counts the line's units, up to 1,000,000,000. A price
has two decimal places, up to 10,000,000. A tender has up to 1,000 lines. `GET /tenders` and
`GET /awards` return 100 `items` at a time, so pass their `next` as `?after=`. To retry a tender or an
answer safely, send an `Idempotency-Key` header.

| A `constraint` of | Means that the bid got no more because |
|-|-|
| `capacity` | another order would exceed its capacity |
| `share_limit` | another order would take its supplier over the share limit |
| `minimum` | the whole packs that fit in what was left came to less than its minimum |
| `whole_packs` | less than one of its packs was left |
| `declined`, `lapsed` | its supplier turned down an award on the line, or didn't answer one in time |

## What's proved, and what's tested

**Proved,** for every input to these calculations:
- The ranking keeps every bid, and orders them by exact delivered unit cost, with the earlier of two
  equal bids first.
- A round awards only whole packs, at least the bidder's minimum, and within its capacity and the
  share limit, counting what it already holds. It never awards more than is open.
- Each bidder in turn gets the most that it may, and the constraint that's named for it really keeps
  it from the rest. Nothing is left open that a willing bidder could have taken on top of its award.
- A quantity can be confirmed if, and only if, it's nothing or whole packs from the minimum up to
  the award.
- A line's confirmed, awaiting and uncovered quantities in the report add up to its need.

Loading what these are given (the bids, who holds what, who has declined and what's open), saving
their results and showing them are only tested, against examples and a plain model.

**Checked by the database on every write:** awards and confirmations fit the packs, the minimum, the
capacity, the share limit and the need. An answer is final. A line isn't opened before its deadline,
and its bids can't change once it is.

**Only tested:** that nobody but its author can see or detect a bid before the deadline, who may call
each route, the refusal of late bids and answers, lapses, and what happens in races, crashes and
retries. Bids are sealed from the service's users, and not from someone who can read its database.
