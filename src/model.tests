// A slow, plain account of a line, written from SPEC.md and NOTES.md. It calls none of the
// program's code, so that main.tests can compare the two. Time is counted in whole hours.

pub data Offer {
  name: Text,
  pack_size: Int,
  price: Int,
  delivery: Int,
  minimum: Int,
  capacity: Int,
}

// Whether a pack costs more than its units would at this many millionths each.
fn Offer.is_above(self, ceiling: Int) -> Bool {
  (@price + @delivery) * 1_000_000 > ceiling * @pack_size
}

// The lowest ceiling that admits the offer.
pub fn Offer.shown_cost(self) -> Int {
  var ceiling = (@price + @delivery) * 1_000_000 / @pack_size
  while @is_above(ceiling) { ceiling += 1 }
  ceiling
}

pub data Award {
  offer: Offer,
  quantity: Int,
  held: Int,
  status: Text,
  lapses_at: Int,
  passed_over: List<Text>,
}

pub data Line {
  quantity: Int,
  max_share_percent: Int,
  closes_at: Int,
  answer_hours: Int,
  ceiling: Int?,  // in millionths
  max_surplus: Int,
  hour: Int = 0,
  offers: List<Offer> = [],  // in the order that they were placed
  awards: List<Award> = [],
}

pub fn Line.is_sealed(self) -> Bool { @hour < @closes_at }

// Each of a supplier's actions returns the HTTP status that it should get.
pub fn Line.place(edit self, offer: Offer) -> Int {
  if not @is_sealed() { return 409 }
  if @offers.has(offer) { return 200 }
  @offers.retain(other => other.name != offer.name)
  @offers.push(offer)
  200
}

pub fn Line.withdraw(edit self, name: Str) -> Int {
  if not @is_sealed() { return 409 }
  at = @offers.find_where(offer => offer.name == name) else return 404
  @offers.remove(at)
  204
}

fn Line.awaiting(self) -> Int {
  @awards.filter(award => award.status == "proposed").sum(award => award.quantity)
}

// What the packs cost that await an answer, or else those that are confirmed.
pub fn Line.cost(self, is_awaiting: Bool) -> Int {
  @awards
    .filter(award => (award.status == "proposed") == is_awaiting)
    .sum(award => award.held * (award.offer.price + award.offer.delivery) / award.offer.pack_size)
}

pub fn Line.is_final(self) -> Bool { not @is_sealed() and @awaiting() == 0 }

// The line's state in the report, and what's confirmed, awaiting, uncovered and surplus.
pub fn Line.coverage(self) -> Text {
  var state = if @uncovered() == 0 { "covered" } else { "short" }
  if @awaiting() > 0 { state = "awaiting_answers" }
  if @is_sealed() { state = "sealed" }
  "{state} {@held() - @awaiting()} {@awaiting()} {@uncovered()} {max(0, @held() - @quantity)}"
}

fn Line.held(self) -> Int { @awards.sum(award => award.held) }

fn Line.uncovered(self) -> Int { max(0, @quantity - @held()) }

fn Line.left(self) -> Int { @quantity + @max_surplus - @held() }

pub fn Line.ranked(self) -> List<Offer> {
  @offers.sorted_by(offer => F64(offer.price + offer.delivery) / F64(offer.pack_size))
}

// Returns what's in the way of awarding the supplier this many more units, if anything is.
fn Line.obstacle(self, offer: Offer, units: Int) -> Text? {
  own = @awards.filter(award => award.offer == offer)
  holds = own.sum(award => award.held) + units
  if own.any(award => award.status != "lapsed" and award.held < award.quantity) {
    return "declined"
  }

  if own.any(award => award.status == "lapsed") { return "lapsed" }
  if @ceiling is some(most) and offer.is_above(most) { return "price_ceiling" }
  if holds > offer.capacity { return "capacity" }
  if @max_share_percent < 100 and holds * 100 > @quantity * @max_share_percent {
    return "share_limit"
  }

  if units > @left() { return "need" }
  none
}

// What the ranking shows as keeping the offer from what's uncovered.
pub fn Line.constraint(self, offer: Offer) -> Text {
  if @uncovered() == 0 { return "null" }
  var units = 1
  while @obstacle(offer, units) is none { units += 1 }
  @reason(@obstacle(offer, units), offer)
}

fn Line.reason(self, obstacle: Text?, offer: Offer) -> Text {
  name = obstacle else panic("something stopped the offer")
  if name != "need" { name } else if @left() < offer.pack_size { "whole_packs" } else { "minimum" }
}

// Adds a unit at a time, until the line is covered or something is in the way.
fn Line.propose(edit self) {
  var passed_over = List<Text>()
  for offer in @ranked() {
    var units = 0, quantity = 0
    while quantity < @uncovered() and @obstacle(offer, units + 1) is none {
      units += 1
      if units % offer.pack_size == 0 and units >= offer.minimum { quantity = units }
    }

    obstacle = @obstacle(offer, units + 1)
    if quantity > 0 {
      lapses_at = @hour + @answer_hours
      @awards.push(Award {
        offer,
        quantity,
        held: quantity,
        status: "proposed",
        lapses_at,
        passed_over,
      })
    }

    if @uncovered() == 0 { return }
    passed_over.push("{offer.name} {@reason(obstacle, offer)}")
  }
}

pub fn Line.answer(edit self, at: Int, confirmed: Int) -> Int {
  edit award = @awards[at]
  if award.status != "proposed" { return 409 }
  if confirmed > award.quantity or confirmed % award.offer.pack_size != 0 { return 400 }
  if 0 < confirmed < award.offer.minimum { return 400 }

  award.held = confirmed
  award.status = "partly_confirmed"
  if confirmed == 0 { award.status = "declined" }
  if confirmed == award.quantity { award.status = "confirmed" }
  @propose()
  200
}

pub fn Line.change_limits(edit self, ceiling: Int?, max_surplus: Int) -> Int {
  adds_ceiling = @ceiling is none and ceiling is not none
  lowers_ceiling = @ceiling is some(was) and ceiling is some(now) and now < was
  if not @is_sealed() and (adds_ceiling or lowers_ceiling or max_surplus < @max_surplus) {
    return 409
  }

  @ceiling = ceiling
  @max_surplus = max_surplus
  if not @is_sealed() { @propose() }
  200
}

// The status of an extension of the tender that has these lines. A bid that its buyer could read
// before the new deadline would break rule 1.
pub fn extension_status(lines: [Line], closes_at: Int) -> Int {
  if lines.any(line => closes_at <= line.hour or closes_at < line.closes_at) { return 400 }
  if lines.any(line => not line.awards.is_empty()) { return 409 }
  if lines.any(line => not line.is_sealed() and not line.offers.is_empty()) { return 409 }
  200
}

pub fn Line.pass_an_hour(edit self) {
  @hour += 1
  for edit award in @awards {
    if award.status == "proposed" and award.lapses_at <= @hour {
      award.status = "lapsed"
      award.held = 0
    }
  }

  if not @is_sealed() { @propose() }
}
