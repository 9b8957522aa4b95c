# Reviews

## 2027-01-07, at c66512d: no bug found

### What was tried
All of it was over HTTP, against `stet run` on Postgres 15.

- **Awards.** 400 random lines, with ties, packs, minimums, shares, ceilings and surpluses, and then
  answers and loosenings. All 722 awards, the bids that they passed over, the rankings and the report
  agreed with a separate brute-force model.
- **Odd input.** Deadlines with nanoseconds, offsets, a leap second and the last moment of 9999, each
  repeated as an extension. Prices and limits at and past their edges, odd text, ids and queries.
- **Strangers.** Twelve routes with no token, a wrong one, and as the admin, another buyer and a rival.
- **Repeats and races.** Tenders and answers repeated under one key, eight answers to one award at
  once, and 300 answers with 100 at a time. Extensions, new invitations and changes of limits while 40
  suppliers were bidding.
- **Restarts.** `kill -9` after 202 of 1,000 lines were opened: each line was awarded once. An award
  whose hour ran out while the service was down lapsed at the restart, and was passed on.
- **Size.** 1,000 lines with 100 winners each took about 55 s to open, and 1.2 s to report. Another
  buyer's small tender was opened meanwhile. 25 lines with 2,000 winners each took under 25 s.

Not tried: two copies with different clocks, and upgrading an older database.

### For the owner to decide
README.md or NOTES.md names each of these gaps. Each was seen, and could hurt a user.

1. **A lost token costs a supplier all of its sealed bids.** D bids, calls `POST /token` and loses the
   reply. The only way back is a new invitation, after which D has no bids, and nothing tells D so.
2. **The admin can answer in a winner's name.** After the deadline the admin invited A again, used the
   invitation itself, read A's price and declined A's award. That answer is final.
3. **A tender with no award may be impossible to extend.** The line needs 100, and the only bid has a
   minimum of 200, so nothing is awarded. An extension is then 409 `cannot_extend`, though the ticket
   allows one up to the first award. This is the first open question in NOTES.md.
4. **Retrying a bid can lose a tie.** A bids 1.00, C bids 1.00, and A sends its same request again, with
   the same `Idempotency-Key`. That counts as a new bid, so C wins all 100.
5. **A retry can publish a tender twice.** A buyer publishes with a key, replaces its token, and retries
   with that key. There are then two tenders. Neither can be canceled, so both can make awards.
