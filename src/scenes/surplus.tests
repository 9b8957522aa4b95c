// The units that a line may hold above its quantity (rule 4).
import ../main { with_server }
import ./helpers/clock { skip }
import ./helpers/drafts { Draft, DraftLine, bid_body }
import ./helpers/forgery { forged_round, hold_up_rounds, refusal_of_all }
import ./helpers/sales { bid_on_sale, opened_sale }
import ./helpers/winners { answer_latest, awards_seen_by }

with main

test "the last pack may go over, by no more than the surplus" {
  max_surplus = each(0, 19, 20, 50)
  with_server(() => {
    sale = opened_sale(Draft { lines: [DraftLine { max_surplus }] }, [
      ("a", bid_body("30.00", pack_size: 30)),
      ("b", bid_body("2.00")),
    ])
    expect sale.buyer.get(sale.path).int_at("lines.0.max_surplus") == max_surplus
    if max_surplus >= 20 {
      expect awards_seen_by(sale.buyer) == ["a 120 1"]
        and sale.coverage() == ["awaiting_answers 0 120 0 20"]
      expect sale.constraints() == ["null", "null"]
    } else {
      expect awards_seen_by(sale.buyer) == ["a 90 1", "b 10 1"]
      expect sale.passed_over_for("b") == ["a whole_packs"]
    }
  })
}

test "surplus units count toward a capacity and a share" {
  (capacity, max_surplus, max_share_percent, constraint) =
    each((110, 20, 100, "capacity"), (1000, 50, 99, "share_limit"))
  with_server(() => {
    sale = opened_sale(Draft { max_share_percent, lines: [DraftLine { max_surplus }] }, [
      ("a", bid_body("30.00", pack_size: 30, capacity: capacity)),
      ("b", bid_body("2.00")),
    ])
    expect awards_seen_by(sale.buyer) == ["a 90 1", "b 10 1"]
      and sale.passed_over_for("b") == ["a {constraint}"]
  })
}

test "only the shortfall below the quantity is passed on" {
  with_server(() => {
    sale = opened_sale(Draft { lines: [DraftLine { max_surplus: 20 }] }, [
      ("a", bid_body("0.50", capacity: 15)),
      ("b", bid_body("50.00", pack_size: 50)),
      ("c", bid_body("2.00")),
    ])
    expect awards_seen_by(sale.buyer) == ["a 15 1", "b 100 1"]
    expect sale.coverage() == ["awaiting_answers 0 115 0 15"]

    expect answer_latest(sale.bidders["a"], 0) == "declined"
    expect awards_seen_by(sale.buyer).size == 2
      and sale.coverage() == ["awaiting_answers 0 100 0 0"]
    expect answer_latest(sale.bidders["b"], 50) == "partly_confirmed"
    expect awards_seen_by(sale.buyer)[2..] == ["c 50 2"]
      and sale.coverage() == ["awaiting_answers 50 50 0 0"]
    expect sale.costs() == "50.00 100.00"
  })
}

test "a surplus makes room for a minimum, and the line is then covered" {
  with_server(() => {
    sale = opened_sale(Draft {}, [
      ("a", bid_body("1.00", capacity: 90)),
      ("b", bid_body("10.00", pack_size: 5, minimum: 22)),
    ])
    expect awards_seen_by(sale.buyer) == ["a 90 1"]
      and sale.constraints() == ["capacity", "minimum"]
    expect sale.change_limits(`{"max_surplus": 14}`).status() == 200
      and awards_seen_by(sale.buyer) == ["a 90 1"]
    expect sale.change_limits(`{"max_surplus": 15}`).status() == 200
    expect awards_seen_by(sale.buyer) == ["a 90 1", "b 25 2"]
    for (name, all) in [("a", 90), ("b", 25)] {
      expect answer_latest(sale.bidders[name], all) == "confirmed"
    }

    expect sale.coverage() == ["covered 115 0 0 15"] and sale.costs() == "140.00 0.00"
  })
}

test "the database refuses a round that misuses the surplus" {
  with_server(() => {
    _ = bid_on_sale(Draft { lines: [DraftLine { max_surplus: 50 }] }, [
      ("a", bid_body("30.00", pack_size: 30)),
      ("b", bid_body("2.00")),
    ])
    hold_up_rounds()
    skip(1h)
    for turns in [[("a", 150), ("b", 0)], [("a", 120), ("b", 1)], [("a", 90), ("b", 10)]] {
      expect refusal_of_all(forged_round(turns)) == "round_follows_ranking_and_need"
    }

    expect refusal_of_all(forged_round([("a", 120)])) is none
  })
}
