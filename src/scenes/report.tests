// The report accounts for every unit (rule 7).
import ../main { with_server }
import ./helpers/clients { buyer, supplier }
import ./helpers/clock { skip }
import ./helpers/drafts { Draft, DraftLine, bid_body, nuts, oil }
import ./helpers/sales { bid_on_contest, publish }
import ./helpers/winners { answer, answer_latest, awards_seen_by }

with main

test "the report follows a line until nothing more can be covered" {
  with_server(() => {
    contest = bid_on_contest()
    expect contest.coverage() == ["sealed 0 0 100 0"]
    skip(1h)
    expect contest.coverage() == ["awaiting_answers 0 98 2 0"]
    _ = answer_latest(contest.bidders["vic"], 8)
    _ = answer_latest(contest.bidders["sam"], 50)
    expect contest.coverage() == ["awaiting_answers 58 42 0 0"]
    expect contest.report().json_at("is_final") == "false"

    skip(73h)
    expect contest.coverage() == ["short 58 0 42 0"]
    expect contest.report().json_at("is_final") == "true"
    expect contest.bidders["sam"].get("{contest.path}/report").status() == 403
    expect buyer("bo").get("{contest.path}/report").status() == 404
  })
}

test "each line is awarded by itself, and one with no bids is uncovered" {
  with_server(() => {
    (ann, sam) = (buyer("ann"), supplier("sam"))
    tender = publish(ann, Draft { lines: [DraftLine { ..nuts, quantity: 50 }, oil, DraftLine {}] })
    for line_id in [1, 3] {
      _ = sam.put("/lines/{line_id}/bid", bid_body("1.00", capacity: 70))
    }

    skip(1h)
    for_nuts = awards_seen_by(sam, ["id"], "line_id=1")[0]
    expect answer(sam, "/awards/{for_nuts}", 50).status() == 200
    expect tender.coverage() == ["covered 50 0 0 0", "short 0 0 7 0", "awaiting_answers 0 70 30 0"]

    // The report isn't final until every line is.
    expect tender.report().json_at("is_final") == "false"
    for_bolts = awards_seen_by(sam, ["id"], "line_id=3")[0]
    expect answer(sam, "/awards/{for_bolts}", 70).status() == 200
    expect tender.report().json_at("is_final") == "true"
  })
}
