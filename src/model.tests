// A slow, plain account of one line, written from SPEC.md and NOTES.md. It calls none of the
// program's code, so that main.tests can compare the two.

pub data Offer { name: Text, pack_size: Int, cents_per_pack: Int, minimum: Int, capacity: Int }

pub data Award { offer: Offer, quantity: Int, held: Int, status: Text, passed_over: List<Text> }

// The offers are in the order that they were placed.
pub data Line {
  quantity: Int,
  max_share_percent: Int,
  offers: List<Offer>,
  awards: List<Award> = [],
}

pub fn Line.uncovered(self) -> Int { @quantity - @awards.sum(award => award.held) }

fn Line.ranked(self) -> List<Offer> {
  @offers.sorted_by(offer => F64(offer.cents_per_pack) / F64(offer.pack_size))
}

// Returns what's in the way of awarding the supplier this many more units, if anything is.
fn Line.obstacle(self, offer: Offer, units: Int) -> Text? {
  own = @awards.filter(award => award.offer == offer)
  holds = own.sum(award => award.held) + units
  if own.any(award => award.status != "lapsed" and award.held < award.quantity) {
    return "declined"
  }

  if own.any(award => award.status == "lapsed") { return "lapsed" }
  if holds > offer.capacity { return "capacity" }
  if holds * 100 > @quantity * @max_share_percent { return "share_limit" }
  if units > @uncovered() { return "need" }
  none
}

// Adds a unit at a time, until something is in the way.
pub fn Line.propose(edit self) {
  var passed_over = List<Text>()
  for offer in @ranked() {
    var units = 0, quantity = 0
    while @obstacle(offer, units + 1) is none {
      units += 1
      if units % offer.pack_size == 0 and units >= offer.minimum { quantity = units }
    }

    var reason = @obstacle(offer, units + 1) else panic("the loop ended at an obstacle")
    if quantity > 0 {
      @awards.push(Award { offer, quantity, held: quantity, status: "proposed", passed_over })
    }

    if reason == "need" {
      reason = if @uncovered() < offer.pack_size { "whole_packs" } else { "minimum" }
    }

    passed_over.push("{offer.name} {reason}")
  }
}

// Returns the HTTP status that the answer should get.
pub fn Line.answer(edit self, at: Int, confirmed: Int) -> Int {
  edit award = @awards[at]
  if award.status != "proposed" { return 409 }
  if confirmed > award.quantity or confirmed % award.offer.pack_size != 0 { return 400 }
  if 0 < confirmed < award.offer.minimum { return 400 }

  award.held = confirmed
  award.status = "partly_confirmed"
  if confirmed == 0 { award.status = "declined" }
  if confirmed == award.quantity { award.status = "confirmed" }
  @propose()
  200
}

pub fn Line.lapse(edit self) {
  for edit award in @awards {
    if award.status == "proposed" {
      award.status = "lapsed"
      award.held = 0
    }
  }

  @propose()
}
