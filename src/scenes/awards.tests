// Who wins a line, and what's recorded about the bids that were passed over (rules 3, 4 and 5).
import server/scenarios { becomes_true, kill, start, wait }
import ../main { with_server }
import ./helpers/clients { buyer, supplier }
import ./helpers/clock { skip }
import ./helpers/drafts { Draft, DraftLine, bid_body, oil }
import ./helpers/forgery { forged_round, hold_up_rounds, refusal, refusal_of_all }
import ./helpers/replies { described }
import ./helpers/sales { bid_on_contest, opened_contest, opened_sale, publish }
import ./helpers/winners { answer_latest, award_of, awards_seen_by }

with main

test "awards are proposed at the deadline, and name what ruled out each cheaper bid" {
  with_server(() => {
    contest = bid_on_contest()
    expect awards_seen_by(contest.buyer).is_empty()

    skip(1h)
    expect awards_seen_by(contest.buyer) == ["sam 60 1", "uma 30 1", "vic 8 1"]
    expect contest.passed_over_for("sam").is_empty()
    expect contest.passed_over_for("uma") == ["sam share_limit", "tia minimum"]
    expect contest.passed_over_for("vic") == ["sam share_limit", "tia minimum", "uma capacity"]
    costs = awards_seen_by(contest.buyer, ["packs", "delivered_unit_cost", "cost"])
    expect costs == ["6 1.000000 60.00", "30 1.300000 39.00", "2 1.400000 11.20"]
  })
}

test "an award lists only the bids that were passed over on its own line" {
  with_server(() => {
    contest = bid_on_contest()
    other = publish(contest.buyer, Draft { max_share_percent: 60 })
    _ = other.bid(contest.bidders["uma"], bid_body("1.00", capacity: 5))
    _ = other.bid(contest.bidders["tia"], bid_body("2.00"))
    skip(1h)
    expect contest.passed_over_for("tia") == ["uma capacity"]
    expect contest.passed_over_for("vic") == ["sam share_limit", "tia minimum", "uma capacity"]
  })
}

test "the ranking says what stops each bid now, and an award what did then" {
  with_server(() => {
    contest = opened_contest()
    expect contest.constraints() == ["share_limit", "whole_packs", "capacity", "whole_packs"]
    expect contest.passed_over_for("uma") == ["sam share_limit", "tia minimum"]

    expect answer_latest(contest.bidders["vic"], 0) == "declined"
    skip(73h)
    expect contest.constraints() == ["lapsed", "share_limit", "lapsed", "declined"]
  })
}

test "a share of 100 percent is never named as a constraint" {
  with_server(() => {
    sale = opened_sale(Draft {}, [("a", bid_body("30.00", pack_size: 30))])
    expect awards_seen_by(sale.buyer) == ["a 90 1"] and sale.constraints() == ["whole_packs"]
  })
}

test "whatever fails at the deadline, the awards are proposed once" {
  set_time_limit(5m)
  with_server(() => {
    contest = bid_on_contest()
    kill()
    wait(1h)
    simulate(() => {
      start([])
      wait(1s)
    })

    expect becomes_true(5m, () => not awards_seen_by(contest.buyer).is_empty())
    expect awards_seen_by(contest.buyer) == ["sam 60 1", "uma 30 1", "vic 8 1"]
  })
}

// ## Reading awards

test "an award, a ranking and a report say who and what each of their rows is about" {
  with_server(() => {
    // This keeps the ids of the contest's tender and line apart.
    _ = publish(buyer("bo"), Draft { lines: [oil, DraftLine {}] })
    contest = opened_contest()
    ann = contest.buyer
    award = ann.get(award_of(contest.bidders["vic"]))
    expect ["tender_id", "line_id", "supplier_id", "round"].map(field => award.int_at(field))
      == [2, 3, 6, 1]

    fields: List<Str> = ["rank", "supplier_id", "delivered_unit_cost"]
    ranked = described(contest.ranking(), "items", fields)
    expect ranked == ["1 3 1.000000", "2 4 1.200000", "3 5 1.300000", "4 6 1.400000"]
    expect described(award, "passed_over", fields) == ranked[..3]

    report = contest.report()
    expect report.int_at("tender_id") == 2
    expect described(report, "lines", ["line_id", "item", "unit", "quantity"])
      == ["3 M8 bolt piece 100"]
  })
}

test "a winner sees its own award, and nothing of its rivals" {
  with_server(() => {
    contest = opened_contest()
    path = award_of(contest.bidders["vic"])
    expect awards_seen_by(contest.bidders["vic"]) == ["vic 8 1"]
      and awards_seen_by(contest.bidders["tia"]).is_empty()
    expect contest.bidders["vic"].get(path).int_at("quantity") == 8
    expect not contest.bidders["vic"].get(path).contains("passed_over")
    expect contest.bidders["sam"].get(path).status() == 404
      and buyer("bo").get(path).status() == 404
  })
}

test "awards are filtered and paged" {
  with_server(() => {
    ann = opened_contest().buyer
    for filter in ["tender_id", "line_id"] {
      expect awards_seen_by(ann, query: "{filter}=1").size == 3
      expect awards_seen_by(ann, query: "{filter}=2").is_empty()
    }

    next = ann.get("/awards?limit=2").text_at("next")
    expect awards_seen_by(ann, query: "after={next}") == ["vic 8 1"]
  })
}

// ## The database's rules

test "the database refuses an award that breaks a constraint" {
  with_server(() => {
    _ = opened_contest()
    expect refusal("update award set status = 'partly_confirmed', held = 55 where rank = 1")
      == "award_is_an_order"
    expect refusal("update award set status = 'partly_confirmed', held = 10 where rank = 1")
      == "award_is_an_order"
    expect refusal("update award set quantity = 31, held = 31 where rank = 3")
      == "awards_fit_capacity"
    expect refusal("update award set quantity = 12, held = 12 where rank = 4")
      == "award_changes_only_by_answer"
    expect refusal("update line set quantity = 96, max_surplus = 1, max_share_percent = 100")
      == "awards_fit_need_and_surplus"
    expect refusal("update line set max_share_percent = 59") == "awards_fit_share_if_limited"
  })
}

const true_turns: [(Str, Int)] = [("sam", 60), ("tia", 0), ("uma", 30), ("vic", 8)]

// The deadline has passed, and the service has yet to open the line.
fn set_up_overdue_contest() {
  _ = bid_on_contest()
  hold_up_rounds()
  skip(1h)
}

test "the database refuses a round that passes over a bid which could have had more" {
  with_server(() => {
    set_up_overdue_contest()
    for turns in [
      [("sam", 60), ("uma", 30), ("tia", 0), ("vic", 8)],  // Uma's bid is third.
      [("sam", 0), ("tia", 60), ("uma", 30), ("vic", 8)],
      [("sam", 50), ("tia", 50), ("uma", 0), ("vic", 0)],
      [("sam", 60), ("tia", 0), ("uma", 0), ("vic", 40)],
      [("sam", 60), ("tia", 0), ("uma", 28), ("vic", 12)],
    ] {
      expect refusal_of_all(forged_round(turns)) == "round_follows_ranking_and_need"
    }

    expect refusal_of_all(forged_round(true_turns)[1..]) == "award_follows_opening"
    expect refusal_of_all(forged_round(true_turns)) is none
  })
}

test "the database keeps a round as it was recorded" {
  with_server(() => {
    _ = opened_contest()
    expect refusal("update stopped_bid set stopped_by = 'capacity'") == "reason_is_final"
    expect refusal("delete from stopped_bid where rank = 2") == "reason_is_kept"
    expect refusal("update award set rank = 2 where rank = 3") == "award_changes_only_by_answer"
  })
}

// If the two disagreed, the line could never be opened.
test "the database ranks as the service does, even at the least difference in cost" {
  with_server(() => {
    (ann, sam, tia, uma) = (buyer("ann"), supplier("sam"), supplier("tia"), supplier("uma"))
    most = 1_000_000_000
    tender = publish(ann, Draft { lines: [DraftLine { quantity: most }] })
    _ = tender.bid(uma, bid_body("9999999.98", pack_size: most - 1, capacity: most))
    _ = tender.bid(tia, bid_body("9999999.99", pack_size: most, capacity: most))
    _ = tender.bid(sam, bid_body("9999999.98", pack_size: most - 1, capacity: most))
    expect refusal("update bid set placed_at = now()") is none
    skip(1h)
    for winner in [sam, uma] { expect answer_latest(winner, 0) == "declined" }
    expect awards_seen_by(ann) == ["sam {most - 1} 1", "uma {most - 1} 2", "tia {most} 3"]
  })
}

test "the database refuses to leave uncovered what a bidder could take" {
  with_server(() => {
    set_up_overdue_contest()
    expect refusal_of_all(forged_round([])) == "shortfall_is_offered"
    expect refusal_of_all(forged_round(true_turns[..3])) == "shortfall_is_offered"
    expect refusal_of_all(forged_round(true_turns)) is none

    for (status, held) in [("declined", 0), ("lapsed", 0), ("partly_confirmed", 28)] {
      expect refusal("update award set status = {status}, held = {held} where rank = 3")
        == "shortfall_is_offered"
    }

    // That leaves three, and Vic's packs are of four.
    expect refusal("update award set status = 'partly_confirmed', held = 29 where rank = 3") is none
  })
}
