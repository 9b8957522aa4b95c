// None of these rules is in force. They're kept because the migrations in database.stet add each
// and later drop it, and a step that has run can't be changed. Today's are in database_rules.stet.
import server/db_rules

// Replaced by line_opens_after_deadline and line_with_bids_stays_opened, since it didn't let an
// extension seal a line again.
pub const line_opens_once_after_deadline = db_rules.on_update(
  "line_opens_once_after_deadline",
  "line",
  """
    new.opened_at is not distinct from old.opened_at
    or (old.opened_at is null
      and new.opened_at >= (select deadline from tender where tender.id = new.tender_id))
    """,
)

// Replaced by awards_fit_need_and_surplus, since it allowed no surplus.
pub const awards_fit_need = db_rules.always(
  "awards_fit_need",
  "line",
  """
    quantity >= (select coalesce(sum(held), 0) from award where award.line_id = line.id)
    """,
)

// Replaced by awards_fit_share_if_limited, since it took 100 percent for a limit.
pub const awards_fit_share_limit = db_rules.always(
  "awards_fit_share_limit",
  "line",
  """
    not exists (
      select 1 from award where award.line_id = line.id
      group by supplier_id having sum(held) * 100 > line.quantity * line.max_share_percent)
    """,
)

// Replaced by round_follows_ranking_and_need, since it didn't allow for a surplus.
pub const round_follows_ranking = db_rules.on_insert(
  "round_follows_ranking",
  "award",
  """
    not exists (
      select 1 from (
        select offer.rank, offer.capacity, own.winning_rank,
          coalesce(own.holds, 0) as holds, coalesce(own.turned_down, 0) as turned_down,
          max(own.winning_rank) over () as last_winning_rank,
          case when own.won > 0 then offer.pack_size else offer.smallest_order end as more,
          sum(own.holds) over () - sum(coalesce(own.won, 0)) over (order by offer.rank desc)
            + coalesce(own.won, 0) as taken
        from (
          select supplier_id, pack_size, capacity,
            pack_size * greatest(1, (minimum + pack_size - 1) / pack_size) as smallest_order,
            row_number() over (
              order by div((pack_price + delivery_per_pack) * 1e20, pack_size), placed_at,
                supplier_id) as rank
          from bid where bid.line_id = new.line_id) offer
        full join (
          select supplier_id, sum(held) as holds, sum(quantity - held) as turned_down,
            sum(case when round = new.round then quantity end) as won,
            max(case when round = new.round then rank end) as winning_rank
          from award where award.line_id = new.line_id group by supplier_id) own
          on own.supplier_id = offer.supplier_id) turn
      join line on line.id = new.line_id
      where turn.winning_rank <> turn.rank
        or (turn.rank < turn.last_winning_rank
          and turn.turned_down = 0
          and turn.taken + turn.more <= line.quantity
          and turn.holds + turn.more <= turn.capacity
          and (turn.holds + turn.more) * 100 <= line.quantity * line.max_share_percent))
    """,
)

// Replaced by what_is_uncovered_is_offered, below, since it didn't allow for a line's limits.
pub const what_is_open_is_offered = db_rules.always(
  "what_is_open_is_offered",
  "line",
  """
    opened_at is null or not exists (
      select 1 from (
        select offer.capacity, offer.smallest_order, own.turned_down,
          coalesce(own.holds, 0) as holds, coalesce(sum(own.holds) over (), 0) as taken
        from (
          select supplier_id, capacity,
            pack_size * greatest(1, (minimum + pack_size - 1) / pack_size) as smallest_order
          from bid where bid.line_id = line.id) offer
        full join (
          select supplier_id, sum(held) as holds, sum(award.quantity - held) as turned_down
          from award where award.line_id = line.id group by supplier_id) own
          on own.supplier_id = offer.supplier_id) bidder
      where coalesce(bidder.turned_down, 0) = 0
        and bidder.taken + bidder.smallest_order <= line.quantity
        and bidder.holds + bidder.smallest_order <= bidder.capacity
        and (bidder.holds + bidder.smallest_order) * 100 <= line.quantity * line.max_share_percent)
    """,
)

// Replaced by shortfall_is_offered, since it compared the ceiling with a rounded cost.
pub const what_is_uncovered_is_offered = db_rules.always(
  "what_is_uncovered_is_offered",
  "line",
  """
    opened_at is null or not exists (
      select 1 from (
        select offer.capacity, offer.smallest_order, own.turned_down,
          coalesce(own.holds, 0) as holds, coalesce(sum(own.holds) over (), 0) as taken
        from (
          select supplier_id, capacity,
            pack_size * greatest(1, (minimum + pack_size - 1) / pack_size) as smallest_order
          from bid where bid.line_id = line.id and (line.max_unit_cost is null
            or (pack_price + delivery_per_pack) * 2e6 + mod(line.max_unit_cost * 1e6, 2)
              <= (line.max_unit_cost * 2e6 + 1) * pack_size)) offer
        full join (
          select supplier_id, sum(held) as holds, sum(award.quantity - held) as turned_down
          from award where award.line_id = line.id group by supplier_id) own
          on own.supplier_id = offer.supplier_id) bidder
      where coalesce(bidder.turned_down, 0) = 0
        and bidder.taken < line.quantity
        and bidder.taken + bidder.smallest_order <= line.quantity + line.max_surplus
        and bidder.holds + bidder.smallest_order <= bidder.capacity
        and (line.max_share_percent = 100
          or (bidder.holds + bidder.smallest_order) * 100 <= line.quantity * line.max_share_percent))
    """,
)

// Replaced by award_is_within_exact_ceiling, since it compared the ceiling with a rounded cost.
pub const award_is_within_ceiling = db_rules.on_insert(
  "award_is_within_ceiling",
  "award",
  """
    not exists (
      select 1 from bid join line on line.id = new.line_id
      where bid.line_id = new.line_id and bid.supplier_id = new.supplier_id
        and (bid.pack_price + bid.delivery_per_pack) * 2e6 + mod(line.max_unit_cost * 1e6, 2)
          > (line.max_unit_cost * 2e6 + 1) * bid.pack_size)
    """,
)
