// Works out a round from what's stored about a line, and returns the rows that record it. A round
// is one walk down the line's ranking. allocation.stet says what `uncovered` and `left` mean.
import sql { Row }
import ./allocation { Bounds, Constraint, Turn, is_fair, total }
import ./amounts { Hours, Percent, Quantity, millionths_per_cent }
import ./limits { Limits, cost_is_within_ceiling, is_too_dear }
import ./ranking { Bid, ranks_above }
import ./standing { Holding, has_declined, has_lapsed, held_by }
import ./terms { is_order }

pub data Line {
  id: Int,
  quantity: Quantity,
  max_share_percent: Percent,
  limits: Limits,
  rounds: Int,
  answer_hours: Hours,
}

pub Line is Row

fn Line.bounds(self) -> Bounds {
  claim result.limits == @limits
  claim result.share_limit
    == if @max_share_percent == 100 { none } else { some(@quantity * @max_share_percent / 100) }

  Bounds { share_limit: amounts.share_limit(@quantity, @max_share_percent), limits: @limits }
}

// This is negative if the line has a surplus.
fn Line.uncovered_after(self, awards: [Holding]) -> Int {
  @quantity - awards.sum(award => Int(award.held))
}

pub data Place is Row { line_id: Int, round: Int, rank: Int, supplier_id: Int }
pub data NewAward is Row { place: Place, quantity: Int, held: Int, answer_by: Moment }
pub data StoppedBid is Row { place: Place, stopped_by: Constraint }
pub data Round { awards: List<NewAward>, stopped: List<StoppedBid> }

// Whether the bid's supplier may be awarded this quantity, on top of its earlier awards.
spec fn may_win(bid: Bid, quantity: Int, line: Line, earlier: [Holding]) -> Bool {
  holds = held_by(bid.supplier_id, earlier) + quantity
  is_order(bid.terms, quantity)
    and not is_too_dear(bid.terms, line.limits)
    and holds <= bid.terms.capacity
    and (line.max_share_percent == 100 or holds * 100 <= line.quantity * line.max_share_percent)
    and not has_declined(bid.supplier_id, earlier)
    and not has_lapsed(bid.supplier_id, earlier)
}

spec fn awarded(awards: [NewAward]) -> Int { awards.sum(award => award.quantity) }

// The bids may be in any order.
pub fn next_round(line: Line, bids: [Bid], earlier: [Holding], now: Moment) -> Round {
  spec uncovered = line.quantity - earlier.sum(award => award.held)
  spec left = uncovered + line.limits.max_surplus
  spec in_order = ranking.ranked(bids)

  // Each bid in the ranking has a fair turn, given its supplier's own earlier awards.
  claim any turns: List<Turn> {
    is_record_of(result, line, in_order, turns)
      and turns.size == bids.size
      and every at in 0..bids.size {
        is_fair(
          turns[at],
          standing.bidders(in_order, earlier)[at],
          line.bounds(),
          uncovered - total(turns[..at]),
        )
      }
  }

  // Nobody is awarded what it didn't bid for, has turned down or mustn't have.
  claim every award in result.awards {
    any bid in bids {
      bid.supplier_id == award.place.supplier_id and may_win(bid, award.quantity, line, earlier)
    }
  }

  // No award costs more than its quantity times the ceiling.
  claim every award in result.awards {
    cost = in_order[award.place.rank - 1].terms.cost_of(award.quantity)
    if line.limits.max_unit_cost is some(ceiling) {
      cost.units * millionths_per_cent <= award.quantity * ceiling.units
    }
  } by {
    cost_is_within_ceiling(in_order[award.place.rank - 1].terms, award.quantity, line.limits)
  }

  // The buyer isn't sold more than it accepts, or anything once it has enough.
  claim awarded(result.awards) <= if uncovered > 0 { left } else { 0 }

  // No cheaper bid is passed over in silence.
  claim every award in result.awards {
    winner = in_order[award.place.rank - 1]
    winner.supplier_id == award.place.supplier_id and every rival in bids {
      if ranks_above(rival, winner) {
        any stop in result.stopped {
          stop.place.supplier_id == rival.supplier_id and stop.place.rank < award.place.rank
        }
      }
    }
  }

  // Nothing stays uncovered that a bidder who won nothing here could have delivered.
  claim every bid in bids {
    every quantity: Int {
      if awarded(result.awards) < uncovered
          and may_win(bid, quantity, line, earlier)
          and quantity <= left - awarded(result.awards) {
        any award in result.awards { award.place.supplier_id == bid.supplier_id }
      }
    }
  }

  claim every award in result.awards { award.answer_by == now + 1h * line.answer_hours }

  ranked = ranking.ranked(bids)
  turns = allocation.allocate(
    standing.bidders(ranked, earlier),
    line.bounds(),
    line.uncovered_after(earlier),
  )
  record(line, ranked, turns, now + 1h * line.answer_hours)
}

// Returns what keeps each of the bids from what's uncovered now, in the same order.
pub fn constraints(line: Line, bids: [Bid], awards: [Holding]) -> List<Constraint?> {
  spec uncovered = line.quantity - awards.sum(award => award.held)
  claim result.size == bids.size

  // It's what would stop the bid if it had the next turn.
  claim every at in 0..bids.size {
    any turn: Turn {
      result[at] == turn.stopped_by
        and is_fair(turn, standing.bidders(bids, awards)[at], line.bounds(), uncovered)
    }
  }

  (bounds, uncovered_now) = (line.bounds(), line.uncovered_after(awards))
  standing.bidders(bids, awards)
    .map(bidder => allocation.take_turn(bidder, bounds, uncovered_now).stopped_by)
}

spec fn is_place_of(place: Place, line: Line, ranked: [Bid], at: Int) -> Bool {
  0 <= at < ranked.size
    and place.line_id == line.id
    and place.round == line.rounds + 1
    and place.rank == at + 1
    and place.supplier_id == ranked[at].supplier_id
}

// Each turn goes to the supplier whose turn it was. One that won something has an award, and every
// turn above the last of those has its constraint.
spec fn is_record_of(round: Round, line: Line, ranked: [Bid], turns: [Turn]) -> Bool {
  round.stopped.size <= turns.size
    and awarded(round.awards) == total(turns)
    and (every at in 0..round.stopped.size {
      is_place_of(round.stopped[at].place, line, ranked, at)
        and turns[at].stopped_by == round.stopped[at].stopped_by
    })
    and (every award in round.awards {
      at = award.place.rank - 1
      is_place_of(award.place, line, ranked, at)
        and at <= round.stopped.size
        and at < turns.size
        and award.quantity > 0
        and award.quantity == turns[at].awarded
        and award.held == award.quantity
    })
    and (every at in 0..turns.size {
      if turns[at].awarded > 0 {
        any award in round.awards { award.place.rank == at + 1 }
      }
    })
}

fn record(line: Line, ranked: [Bid], turns: [Turn], answer_by: Moment) -> Round {
  require turns.size == ranked.size
  proved require every later in 0..turns.size {
    every at in 0..later {
      if turns[at].stopped_by is none { turns[later].awarded == 0 }
    }
  }

  claim is_record_of(result, line, ranked, turns)
  claim every award in result.awards { award.answer_by == answer_by }

  var awards = List<NewAward>(), stopped = List<StoppedBid>(), passed_over = 0
  for at, turn in turns {
    invariant stopped.size == at and 0 <= passed_over <= at
    invariant is_record_of(Round { awards, stopped }, line, ranked, turns[..at])
    invariant every award in awards {
      award.answer_by == answer_by and award.place.rank <= passed_over + 1
    }

    place = Place {
      line_id: line.id,
      round: line.rounds + 1,
      rank: at + 1,
      supplier_id: ranked[at].supplier_id,
    }

    if turn.awarded > 0 {
      awards.push(NewAward { place, quantity: turn.awarded, held: turn.awarded, answer_by })
      passed_over = at
    }

    stopped_by = turn.stopped_by else break  // The line is covered.
    stopped.push(StoppedBid { place, stopped_by })
  }

  // No award passed over the last winner, or anyone below it.
  stopped.truncate(passed_over)
  Round { awards, stopped }
}
