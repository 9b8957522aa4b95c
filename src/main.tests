// Tests of the server as a whole. The others are in src/scenes, which has a file for each subject.
import server/access_test { Customer }
import server/db { Schema }
import server/scenarios { anonymous, run_command, wait }
import server/test_db
import ./scenes/helpers/clients { admin, buyer, supplier }
import ./scenes/helpers/drafts { Draft, DraftLine, bid_body, extension }
import ./scenes/helpers/sales { publish }
import ./scenes/helpers/winners { answer_latest }

with main

test "the server doesn't start without an admin's token of 16 bytes" {
  token: Str? = each(none, some("fifteen bytes.."))
  _ = Keys.known.swap_remove("ADMIN_TOKEN")
  if token is some(short) { Keys.known["ADMIN_TOKEN"] = copy short.bytes }
  test_db.run(main, database.Migrations.steps, autostart: false, () => {
    ended = run_command("")
    expect ended.exit_code == 2 and ended.stderr.contains("ADMIN_TOKEN")
  })
}

test "anyone may ask whether the server is running" {
  with_server(() => { expect anonymous().get("/healthz").status() == 200 })
}

// A buyer and a supplier, with an answered award, an unanswered one and a sealed bid.
fn set_up_parties(name: Str) -> Customer {
  (ann, sam) = (buyer("{name} buying"), supplier("{name} selling"))
  draft = Draft { title: name, max_share_percent: 60, lines: [DraftLine { item: "{name} bolt" }] }
  soon = "{Clock.now() + 2s}"
  for closes in [soon, soon, draft.deadline] {
    tender = publish(ann, Draft { ..draft, deadline: closes })
    _ = tender.bid(sam, bid_body("2.00"))
    _ = tender.withdraw(sam)
    _ = tender.bid(sam, bid_body("1.00"))
    _ = tender.change_limits(`{"max_unit_cost": 1234.567891, "max_surplus": 5}`)
    _ = ann.patch(tender.path, extension(closes))
  }

  wait(4s)
  _ = answer_latest(sam, 60)
  Customer { people: [ann, sam], staff: [admin()], staff_only: ["/accounts/*"] }
}

// This finds each route by itself, including any that's added later.
test "each route keeps parties apart" {
  set_time_limit(5m)
  access_test.run(with_server, set_up_parties, [
    // Every supplier may read every tender, and have a bid of its own on it.
    :shared_reply("GET /tenders"),
    :shared_input("GET /tenders/:id", "id"),
    :shared_input("GET /tenders/:id/bids", "id"),
    :shared_input("PUT /lines/:id/bid", "id"),
  ])
}
