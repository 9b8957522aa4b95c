stet 55 sha384:26ddffcae810c9e652173bd82c143449b901fbec22662ef3d37be99e9c436ea6b13803723d2f2c6d0cbd96cded67af8a

// All that this program may access. If its code needs more, stet check says what to add.
limits src/main.stet
  may listen on ($HOST or 127.0.0.1):($PORT or 8080)
  may connect to $DATABASE_URL

  // Two files say which rows a statement can reach. Plain SQL can reach any (stet doc POSTGRES).
  only src/access, src/tender_box may use server/tables
  only src/tender_box may use src/access.lines_for_tender_box, src/access.all_tenders
  only src/rounds may use src/access.due_lines, src/access.tenders_for_rounds
  only src/rounds may use src/access.lines_for_rounds, src/tender_box.read_for_rounds
  only src/rounds may use src/access.awards_for_rounds, src/access.stopped_bids_for_rounds
  nobody may use db.unchecked
