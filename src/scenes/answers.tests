// Answering awards, and passing on what's declined or lapses (rule 6).
import tasks
import time
import server/scenarios { wait }
import server/test_db
import ../main { with_server }
import ./helpers/clients { buyer, supplier, with_key }
import ./helpers/clock { skip }
import ./helpers/drafts { Draft, bid_body }
import ./helpers/forgery { hold_up_rounds, refusal }
import ./helpers/replies { is_conflict }
import ./helpers/sales { opened_contest, publish, two_bid_sale }
import ./helpers/winners { answer, answer_latest, award_of, awards_seen_by }

with main

test "a declined quantity passes down the ranking" {
  with_server(() => {
    contest = opened_contest()
    expect answer_latest(contest.bidders["uma"], 30) == "confirmed"
    expect answer_latest(contest.bidders["sam"], 0) == "declined"
    expect awards_seen_by(contest.buyer, query: "status=proposed") == ["vic 8 1", "tia 60 2"]
    expect contest.passed_over_for("tia") == ["sam declined"]

    expect answer_latest(contest.bidders["tia"], 45) == "partly_confirmed"
    expect awards_seen_by(contest.buyer, query: "status=proposed") == ["vic 8 1", "vic 16 3"]
    expect contest.passed_over_for("vic") == ["sam declined", "tia declined", "uma capacity"]
    expect awards_seen_by(contest.buyer, ["confirmed"]) == ["0", "30", "0", "45", "0"]

    // An earlier award keeps the reasons of its own round.
    expect contest.passed_over_for("uma") == ["sam share_limit", "tia minimum"]
  })
}

test "a cheaper bid that was passed over wins once enough is uncovered" {
  with_server(() => {
    contest = opened_contest()
    expect answer_latest(contest.bidders["vic"], 0) == "declined"
    expect answer_latest(contest.bidders["sam"], 50) == "partly_confirmed"
    expect awards_seen_by(contest.buyer, query: "status=proposed") == ["uma 30 1"]
    expect answer_latest(contest.bidders["uma"], 5) == "partly_confirmed"
    expect awards_seen_by(contest.buyer, query: "status=proposed") == ["tia 45 2"]
  })
}

test "a partly confirmed award keeps its quantity and cost, and is listed under that status" {
  with_server(() => {
    sale = two_bid_sale()
    expect answer_latest(sale.bidders["a"], 30) == "partly_confirmed"
    fields: List<Str> = ["supplier", "quantity", "packs", "cost", "confirmed"]
    expect awards_seen_by(sale.buyer, fields, "status=partly_confirmed") == ["a 100 10 100.00 30"]
    expect awards_seen_by(sale.buyer, query: "status=confirmed").is_empty()
    expect sale.buyer.get("/awards?status=won").status() == 400
    expect sale.costs() == "30.00 140.00"
  })
}

test "only its winner answers an award, once, and within the bid's terms" {
  with_server(() => {
    contest = opened_contest()
    path = award_of(contest.bidders["sam"])
    expect answer(contest.bidders["tia"], path, 0).status() == 404
    expect answer(contest.buyer, path, 0).status() == 403
    for confirmed in [-10, 10, 25, 70] {
      expect answer(contest.bidders["sam"], path, confirmed).status() == 400
    }

    expect contest.bidders["sam"].post("{path}/answer", `{}`).status() == 400

    expect answer(contest.bidders["sam"], path, 60).int_at("confirmed") == 60
    expect answer(contest.bidders["sam"], path, 0).status() == 409
    expect refusal("update award set status = 'declined', held = 0") == "answer_is_final"
    expect refusal("delete from award") == "award_is_kept"
  })
}

test "when winners decline at once, each unit is passed on once" {
  with_server(() => {
    contest = opened_contest()
    winners = [contest.bidders["sam"], contest.bidders["uma"], contest.bidders["sam"]]
    paths = winners.map(winner => award_of(winner))
    statuses = tasks.map_index(3, at => answer(winners[at], paths[at], 0).status())
    expect statuses.sorted() == [200, 200, 409]

    // Tia gets her share limit in either order, and Vic the rest.
    expect test_db.rows("select sum(held) from award group by rank order by rank")
      == [[some("0")], [some("60")], [some("0")], [some("40")]]
  })
}

test "whatever fails during a decline, its quantity is passed on once" {
  set_time_limit(5m)
  with_server(() => {
    contest = opened_contest()
    (sam, path) = (with_key(contest.bidders["sam"]), award_of(contest.bidders["sam"]))
    _ = simulate(() => answer(sam, path, 0))
    expect answer(sam, path, 0).text_at("status") == "declined"
    expect awards_seen_by(contest.buyer, query: "status=proposed")
      == ["uma 30 1", "vic 8 1", "tia 60 2"]
  })
}

// ## Lapses

test "an award that isn't answered in time is passed on" {
  with_server(() => {
    contest = opened_contest()
    late = award_of(contest.bidders["sam"])
    expect answer_latest(contest.bidders["uma"], 30) == "confirmed"
    skip(71h)
    expect awards_seen_by(contest.buyer, query: "status=proposed") == ["sam 60 1", "vic 8 1"]

    // Vic lapses along with Sam, and so isn't offered any of Sam's.
    skip(1h)
    expect answer(contest.bidders["sam"], late, 60).status() == 409
    expect awards_seen_by(contest.buyer, query: "status=proposed") == ["tia 60 2"]
    expect contest.passed_over_for("tia") == ["sam lapsed"]

    skip(72h)
    statuses = awards_seen_by(contest.buyer, ["supplier", "status"])
    expect statuses == ["sam lapsed", "uma confirmed", "vic lapsed", "tia lapsed"]
  })
}

test "a late answer is refused, even if the award has yet to be marked as lapsed" {
  with_server(() => {
    contest = opened_contest()
    (sam, path) = (contest.bidders["sam"], award_of(contest.bidders["sam"]))
    answer_by = time.parse(sam.get(path).text_at("answer_by")) else panic("it's a time")
    hold_up_rounds()
    skip(answer_by - Clock.now() - 10s)
    wait(answer_by - Clock.now() - 200ms)
    expect answer_latest(contest.bidders["uma"], 30) == "confirmed"

    wait(answer_by - Clock.now())
    for confirmed in [60, 30, 0] {
      late = answer(sam, path, confirmed)
      expect is_conflict(late, "lapsed")
    }

    expect sam.get(path).text_at("status") == "proposed"
  })
}

test "each award has the buyer's time to answer, from when it's proposed" {
  with_server(() => {
    (ann, sam, tia, uma) = (buyer("ann"), supplier("sam"), supplier("tia"), supplier("uma"))
    tender = publish(ann, Draft { max_share_percent: 50, answer_hours: 2 })
    for bidder in [sam, tia, uma] { _ = tender.bid(bidder, bid_body("1.00")) }
    skip(1h)
    expect ann.get(award_of(sam)).text_at("answer_by").starts_with("2027-03-01T12:00:0")

    skip(1h)
    expect answer_latest(sam, 0) == "declined"
    skip(1h)
    expect ann.get(award_of(tia)).text_at("status") == "lapsed"
    expect answer_latest(uma, 50) == "confirmed"
  })
}
