# Reviews

## 2027-01-07, at c66512d: no bug found

### What was tried
All of it was over HTTP, against `stet run` on Postgres 15.

- **Awards.** 400 random lines, with ties, packs, minimums, shares, ceilings and surpluses, and then
  answers and loosenings. All 722 awards, the bids that they passed over, the rankings and the report
  agreed with a separate brute-force model.
- **Odd input.** Deadlines with nanoseconds, offsets, a leap second and the last moment of 9999, each
  repeated as an extension. Prices and limits at and past their edges, odd text, ids and queries.
- **Strangers.** Twelve routes with no token, a wrong one, and as the admin, another buyer and a rival.
- **Repeats and races.** Tenders and answers repeated under one key, eight answers to one award at
  once, and 300 answers with 100 at a time. Extensions, new invitations and changes of limits while 40
  suppliers were bidding.
- **Restarts.** `kill -9` after 202 of 1,000 lines were opened: each line was awarded once. An award
  whose hour ran out while the service was down lapsed at the restart, and was passed on.
- **Size.** 1,000 lines with 100 winners each took about 55 s to open, and 1.2 s to report. Another
  buyer's small tender was opened meanwhile. 25 lines with 2,000 winners each took under 25 s.

Not tried: two copies with different clocks, and upgrading an older database.

### For the owner to decide
README.md or NOTES.md names each of these gaps. Each was seen, and could hurt a user.

1. **A lost token costs a supplier all of its sealed bids.** D bids, calls `POST /token` and loses the
   reply. The only way back is a new invitation, after which D has no bids, and nothing tells D so.
2. **The admin can answer in a winner's name.** After the deadline the admin invited A again, used the
   invitation itself, read A's price and declined A's award. That answer is final.
3. **A tender with no award may be impossible to extend.** The line needs 100, and the only bid has a
   minimum of 200, so nothing is awarded. An extension is then 409 `cannot_extend`, though the ticket
   allows one up to the first award. This is the first open question in NOTES.md.
4. **Retrying a bid can lose a tie.** A bids 1.00, C bids 1.00, and A sends its same request again, with
   the same `Idempotency-Key`. That counts as a new bid, so C wins all 100.
5. **A retry can publish a tender twice.** A buyer publishes with a key, replaces its token, and retries
   with that key. There are then two tenders. Neither can be canceled, so both can make awards.

## 2027-01-07, second review, at 27d232a: no bug found

### What was tried
This looked where the first review didn't. It ran the built program over HTTP, on Postgres 15.

- **Upgrades.** Four earlier builds (b6cad74, 01459d1, 81bd3a8 and 61a8d1d) each left a database with
  sealed bids, pending awards and answers. Today's build kept every award and reason, replayed the old
  idempotency keys, and then opened, extended, loosened and finished those tenders.
- **Clocks.** The database's `now()` was set 1 s and 20 s ahead of the server's clock, and 8 s behind.
  Bidding closed on time, and no line opened early. Openings and lapses came up to 15 s late.
- **A failing database.** It was cut off for 40 s after 187 of 1,000 lines were opened, and each line
  was still awarded once. With its connections cut every 0.7 s, 503 answers that were retried under
  their keys were each saved once.
- **Many lapses.** About 4,400 awards on 1,000 lines were made overdue at once, by SQL. They were passed
  on in 7 s, and the report's costs agreed with the awards.
- **Crowds.** Extensions of 1,000 lines, and new invitations, while 60 suppliers bid through two copies.
  An opening and 3,000 declines while others bid. Nothing got a 5xx, and the slowest call took 3.2 s.
- **A long history.** Beside 20,000 old tenders and 1,000,000 awards, added by SQL, a tender with 50,000
  awards opened in 19 s. No list, ranking or report took a second.
- **Input.** Misspelled, nested, repeated and null fields, and numbers with quotes or exponents. The
  largest tenders were retried under a key, and none was published twice.
- **Leaks.** The log named no line and no terms. Timing a rival's and the buyer's calls showed no clear
  sign of 4,000 sealed bids. The admin's calls did, as below.

Not tried: two copies whose own clocks differ from each other's.

### For the owner to decide
README.md or NOTES.md names each of these gaps, and each was seen. The first review's five still stand.

1. **A ceiling of 0 can award a bid that isn't free.** A line needs 1,000,000,000 under a ceiling of 0,
   and A bids 0.40 for a pack of 1,000,000. A wins it all for 400.00, and the buyer can't veto that.
   Under a ceiling of 0.000001, a bid of 1.49 a million wins for 1,490.00, which is 49% over. This
   follows the rule that a ceiling goes by the cost to six places. But NOTES.md also says that under a
   ceiling of 0 "only a free bid wins", so one of the two should change.
2. **A bid for one unit can keep a line short.** The line needs 100. B bids 1.00 with a minimum and a
   capacity of 100, and A bids 0.99 with a capacity of 1. A wins 1 and confirms it, B is stopped by
   `minimum`, and 99 are uncovered. A rival could do this on purpose. The buyer's only remedy is to
   allow a surplus.
3. **The admin can tell from a reply's speed that a supplier had sealed bids.** A new invitation took
   37 to 43 ms for each of five suppliers with 200 sealed bids, and 2 to 3 ms for five with none. Rule 1
   says that nobody learns that a bid exists. The call also withdraws those bids, and shows no terms.
