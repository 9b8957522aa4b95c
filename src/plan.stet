// Works out a round from what's stored about a line, and returns the rows that record it. A round
// is one walk down the line's ranking.
import sql { Row }
import ./allocation { Constraint, Turn, is_fair, total }
import ./amounts { Hours, Percent, Quantity }
import ./ranking { Bid, ranks_above }
import ./standing { Holding, has_declined, has_lapsed, held_by }
import ./terms { is_order }

pub data Line {
  id: Int,
  quantity: Quantity,
  max_share_percent: Percent,
  rounds: Int,
  answer_hours: Hours,
}

pub Line is Row

pub data Place is Row { line_id: Int, round: Int, rank: Int, supplier_id: Int }
pub data NewAward is Row { place: Place, quantity: Int, held: Int, answer_by: Moment }
pub data StoppedBid is Row { place: Place, stopped_by: Constraint }
pub data Round { awards: List<NewAward>, stopped: List<StoppedBid> }

// Whether the bid's supplier may be awarded this quantity, on top of its earlier awards.
spec fn may_win(bid: Bid, quantity: Int, line: Line, earlier: [Holding]) -> Bool {
  holds = held_by(bid.supplier_id, earlier) + quantity
  is_order(bid.terms, quantity)
    and holds <= bid.terms.capacity
    and holds * 100 <= line.quantity * line.max_share_percent
    and not has_declined(bid.supplier_id, earlier)
    and not has_lapsed(bid.supplier_id, earlier)
}

spec fn awarded(awards: [NewAward]) -> Int { awards.sum(award => award.quantity) }

// The bids may be in any order.
pub fn next_round(line: Line, bids: [Bid], earlier: [Holding], now: Moment) -> Round {
  spec open = line.quantity - earlier.sum(award => award.held)
  spec in_order = ranking.ranked(bids)

  // Each bid in the ranking has a fair turn, given its supplier's own earlier awards.
  claim any turns: List<Turn> {
    is_record_of(result, line, in_order, turns)
      and turns.size == bids.size
      and every at in 0..bids.size {
        is_fair(
          turns[at],
          standing.bidders(in_order, earlier)[at],
          line.quantity * line.max_share_percent / 100,
          open - total(turns[..at]),
        )
      }
  }

  // Nobody is awarded what it didn't bid for, has turned down or mustn't have.
  claim every award in result.awards {
    any bid in bids {
      bid.supplier_id == award.place.supplier_id and may_win(bid, award.quantity, line, earlier)
    }
  }

  // The buyer isn't sold more than is needed.
  claim awarded(result.awards) <= open

  // No cheaper bid is passed over in silence.
  claim every award in result.awards {
    winner = in_order[award.place.rank - 1]
    winner.supplier_id == award.place.supplier_id and every rival in bids {
      if ranks_above(rival, winner) {
        any stop in result.stopped {
          stop.place.supplier_id == rival.supplier_id and stop.place.rank < award.place.rank
        }
      }
    }
  }

  // Nothing is left uncovered that a bidder who won nothing here could have delivered.
  claim every bid in bids {
    every quantity: Int {
      if may_win(bid, quantity, line, earlier) and quantity <= open - awarded(result.awards) {
        any award in result.awards { award.place.supplier_id == bid.supplier_id }
      }
    }
  }

  claim every award in result.awards { award.answer_by == now + 1h * line.answer_hours }

  ranked = ranking.ranked(bids)
  turns = allocation.allocate(
    standing.bidders(ranked, earlier),
    amounts.share_limit(line.quantity, line.max_share_percent),
    line.quantity - earlier.sum(award => Int(award.held)),
  )
  record(line, ranked, turns, now + 1h * line.answer_hours)
}

spec fn is_place_of(place: Place, line: Line, ranked: [Bid], at: Int) -> Bool {
  0 <= at < ranked.size
    and place.line_id == line.id
    and place.round == line.rounds + 1
    and place.rank == at + 1
    and place.supplier_id == ranked[at].supplier_id
}

// Each turn goes to the supplier whose turn it was. One that won something has an award, and every
// turn down to the last of those has its constraint.
spec fn is_record_of(round: Round, line: Line, ranked: [Bid], turns: [Turn]) -> Bool {
  round.stopped.size <= turns.size
    and awarded(round.awards) == total(turns)
    and (every at in 0..round.stopped.size {
      is_place_of(round.stopped[at].place, line, ranked, at)
        and round.stopped[at].stopped_by == turns[at].stopped_by
    })
    and (every award in round.awards {
      at = award.place.rank - 1
      is_place_of(award.place, line, ranked, at)
        and at < round.stopped.size
        and award.quantity > 0
        and award.quantity == turns[at].awarded
        and award.held == award.quantity
    })
    and (every at in 0..turns.size {
      if turns[at].awarded > 0 {
        any award in round.awards { award.place.rank == at + 1 }
      }
    })
}

fn record(line: Line, ranked: [Bid], turns: [Turn], answer_by: Moment) -> Round {
  require turns.size == ranked.size
  claim is_record_of(result, line, ranked, turns)
  claim every award in result.awards { award.answer_by == answer_by }

  var awards = List<NewAward>(), stopped = List<StoppedBid>(), last_winning_rank = 0
  for at, turn in turns {
    invariant stopped.size == at and 0 <= last_winning_rank <= at
    invariant is_record_of(Round { awards, stopped }, line, ranked, turns[..at])
    invariant every award in awards {
      award.answer_by == answer_by and award.place.rank <= last_winning_rank
    }

    place = Place {
      line_id: line.id,
      round: line.rounds + 1,
      rank: at + 1,
      supplier_id: ranked[at].supplier_id,
    }

    stopped.push(StoppedBid { place, stopped_by: turn.stopped_by })
    if turn.awarded > 0 {
      awards.push(NewAward { place, quantity: turn.awarded, held: turn.awarded, answer_by })
      last_winning_rank = place.rank
    }
  }

  // No award passed over anyone below the last winner.
  stopped.truncate(last_winning_rank)
  Round { awards, stopped }
}
