// Listing awards, and answering them.
import json
import server/scenarios { Reply, TestClient }
import ./replies { described }

// Describes each award that GET /awards lists, as in "sam 60 1".
pub fn awards_seen_by(
  client: TestClient,
  fields: [Str] = ["supplier", "quantity", "round"],
  query: Str = "",
) -> List<Text> {
  described(client.get("/awards?{query}"), "items", fields)
}

// The path of the supplier's latest award.
pub fn award_of(winner: TestClient) -> Text {
  "/awards/{awards_seen_by(winner, ["id"]).last() else panic("the supplier has won nothing")}"
}

pub fn answer(winner: TestClient, path: Str, confirmed: Int) -> Reply {
  winner.post("{path}/answer", json.object().int("confirmed", confirmed).finish())
}

pub fn answer_latest(winner: TestClient, confirmed: Int) -> Text {
  answer(winner, award_of(winner), confirmed).text_at("status")
}
