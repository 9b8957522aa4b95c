// The bodies of tenders, bids and extensions.
import json
import server/scenarios { Reply, TestClient }
import ./clock { today_at }

// A tender as its buyer sends it. By default it's one line of 100 bolts with no limits, which is
// due an hour after the scene begins. A field that's none is left out.
pub data Draft {
  title: Text = "Fasteners",
  currency: Text = "EUR",
  deadline: Text = today_at("10:00"),
  max_share_percent: Int = 100,
  answer_hours: Int? = none,
  lines: List<DraftLine> = [DraftLine {}],
}

pub data DraftLine {
  item: Text = "M8 bolt",
  unit: Text = "piece",
  quantity: Int = 100,
  max_share_percent: Int? = none,
  max_unit_cost: Text? = none,  // as it's written in JSON
  max_surplus: Int? = none,
  raw_member: (Text, Text)? = none,  // a name and its JSON, for what the other fields can't express
}

pub const nuts = DraftLine { item: "Nut" }

pub const oil = DraftLine { item: "Oil", unit: "l", quantity: 7 }

fn Draft.body(self) -> Text {
  var tender = json.object()
    .text("title", @title)
    .text("currency", @currency)
    .text("deadline", @deadline)
    .int("max_share_percent", @max_share_percent)
  if @answer_hours is some(hours) { tender = tender.int("answer_hours", hours) }
  tender.raw_list("lines", @lines.map(line => line.body())).finish()
}

fn DraftLine.body(self) -> Text {
  var line = json.object().text("item", @item).text("unit", @unit).int("quantity", @quantity)
  if @max_share_percent is some(percent) { line = line.int("max_share_percent", percent) }
  if @max_unit_cost is some(ceiling) { line = line.raw("max_unit_cost", ceiling) }
  if @max_surplus is some(units) { line = line.int("max_surplus", units) }
  if @raw_member is some((name, value)) { line = line.raw(name, value) }
  line.finish()
}

pub fn post_tender(by: TestClient, draft: Draft = Draft {}) -> Reply {
  by.post("/tenders", draft.body())
}

pub fn bid_body(price: Str, pack_size: Int = 1, minimum: Int = 0, capacity: Int = 1000) -> Text {
  """
    \{"pack_size": {pack_size}, "pack_price": {price}, "minimum": {minimum}, "capacity": {capacity}}
    """
}

pub fn extension(to: Str) -> Text { json.object().text("deadline", to).finish() }
