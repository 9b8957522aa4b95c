// The rules that the database keeps today, whichever route or job writes to it. It checks them at
// each commit, beside the constraints of the tables in database.stet. They repeat what the code
// works out, on purpose, so that one slip can't change both.
//
// Each is a step of the migrations, so it can't be edited. To change one, add another under a new
// name, drop the old one in the next step, and move that to dropped_rules.stet.
import server/db_rules

// ## Opening a line

pub const line_starts_sealed =
  db_rules.on_insert("line_starts_sealed", "line", "new.opened_at is null")

// A line is opened only once its deadline has passed, and sealed again only if its tender has been
// extended.
pub const line_opens_after_deadline = db_rules.on_update(
  "line_opens_after_deadline",
  "line",
  """
    new.opened_at is not distinct from old.opened_at
    or exists (
      select 1 from tender
      where tender.id = new.tender_id
        and ((old.opened_at is null and new.opened_at >= deadline)
          or (new.opened_at is null and deadline > original_deadline)))
    """,
)

// A bid that the buyer could read isn't sealed again. If this were part of the rule above, all bids
// on all lines would have to take turns.
pub const line_with_bids_stays_opened = db_rules.on_update(
  "line_with_bids_stays_opened",
  "line",
  """
    old.opened_at is null or new.opened_at is not null
    or not exists (select 1 from bid where bid.line_id = new.id)
    """,
)

// ## Bids

// These three freeze an opened line's bids, even if one copy of the server has a slow clock.
pub const no_bid_added_once_opened = db_rules.on_insert(
  "no_bid_added_once_opened",
  "bid",
  "exists (select 1 from line where line.id = new.line_id and opened_at is null)",
  message: "the deadline has passed",
)

pub const no_bid_changed_once_opened = db_rules.on_update(
  "no_bid_changed_once_opened",
  "bid",
  "exists (select 1 from line where line.id = old.line_id and opened_at is null)",
  message: "the deadline has passed",
)

pub const no_bid_withdrawn_once_opened = db_rules.on_delete(
  "no_bid_withdrawn_once_opened",
  "bid",
  "exists (select 1 from line where line.id = old.line_id and opened_at is null)",
  message: "the deadline has passed",
)

// no_bid_changed_once_opened only looks at the line that a bid was on, so this keeps one from being
// moved onto an opened line.
pub const bid_keeps_its_line_and_author = db_rules.on_update(
  "bid_keeps_its_line_and_author",
  "bid",
  "(new.line_id, new.supplier_id) = (old.line_id, old.supplier_id)",
)

// ## What may be awarded

// A sealed line gets no award.
pub const award_follows_opening = db_rules.on_insert(
  "award_follows_opening",
  "award",
  "exists (select 1 from line where line.id = new.line_id and opened_at is not null)",
)

// An award is whole packs and at least its bid's minimum. So is what its winner keeps, if anything.
pub const award_is_an_order = db_rules.always(
  "award_is_an_order",
  "award",
  """
    exists (
      select 1 from bid
      where bid.line_id = award.line_id and bid.supplier_id = award.supplier_id
        and award.quantity % pack_size = 0 and award.quantity >= minimum
        and award.held % pack_size = 0 and (award.held = 0 or award.held >= minimum))
    """,
)

// A supplier holds no more of a line than its bid's capacity.
pub const awards_fit_capacity = db_rules.always(
  "awards_fit_capacity",
  "bid",
  """
    capacity >= (
      select coalesce(sum(held), 0) from award
      where award.line_id = bid.line_id and award.supplier_id = bid.supplier_id)
    """,
)

// A line holds no more than its quantity and the surplus that its buyer allows.
pub const awards_fit_need_and_surplus = db_rules.always(
  "awards_fit_need_and_surplus",
  "line",
  """
    quantity + max_surplus
    >= (select coalesce(sum(held), 0) from award where award.line_id = line.id)
    """,
)

// A supplier holds no more than the share limit. 100 percent is no limit, even with a surplus.
pub const awards_fit_share_if_limited = db_rules.always(
  "awards_fit_share_if_limited",
  "line",
  """
    max_share_percent = 100 or not exists (
      select 1 from award where award.line_id = line.id
      group by supplier_id having sum(held) * 100 > line.quantity * line.max_share_percent)
    """,
)

// A winner's exact delivered unit cost isn't above the ceiling. This is only about new awards, so
// that those which were made under a rounded ceiling can still be answered.
pub const award_is_within_exact_ceiling = db_rules.on_insert(
  "award_is_within_exact_ceiling",
  "award",
  """
    not exists (
      select 1 from bid join line on line.id = new.line_id
      where bid.line_id = new.line_id and bid.supplier_id = new.supplier_id
        and bid.pack_price + bid.delivery_per_pack > line.max_unit_cost * bid.pack_size)
    """,
)

// An opened line's limits never tighten, so an award stays within those that it was made under.
pub const opened_line_only_loosens = db_rules.on_update(
  "opened_line_only_loosens",
  "line",
  """
    old.opened_at is null
    or (new.max_surplus >= old.max_surplus
      and (new.max_unit_cost is null or new.max_unit_cost >= old.max_unit_cost))
    """,
)

// ## Rounds

// A round goes down the ranking, and awards no more than is needed. The `where` looks for each way
// to break that, in this order:
// - A winner doesn't have its true rank.
// - A winner's turn began with nothing uncovered.
// - A smaller order would have covered what was uncovered.
// - A bid above a winner could have taken more.
// `more` is the least that could have been added to what a bid won, and `taken` is how much of the
// line was held after its turn.
//
// Every mention of a table in a rule adds work for each row that's written to it. So this one
// leaves the recorded reasons to the proof in plan.stet. It has a full join because that's never
// planned as a nested loop, however stale the statistics are.
pub const round_follows_ranking_and_need = db_rules.on_insert(
  "round_follows_ranking_and_need",
  "award",
  """
    not exists (
      select 1 from (
        select offer.rank, offer.pack_size, offer.smallest_order, offer.capacity,
          own.won, own.winning_rank,
          coalesce(own.holds, 0) as holds, coalesce(own.turned_down, 0) as turned_down,
          max(own.winning_rank) over () as last_winning_rank,
          case when own.won > 0 then offer.pack_size else offer.smallest_order end as more,
          sum(own.holds) over () - sum(coalesce(own.won, 0)) over (order by offer.rank desc)
            + coalesce(own.won, 0) as taken
        from (
          select supplier_id, pack_size, capacity,
            pack_size * greatest(1, (minimum + pack_size - 1) / pack_size) as smallest_order,
            row_number() over (
              order by div((pack_price + delivery_per_pack) * 1e20, pack_size), placed_at,
                supplier_id) as rank
          from bid where bid.line_id = new.line_id) offer
        full join (
          select supplier_id, sum(held) as holds, sum(quantity - held) as turned_down,
            sum(case when round = new.round then quantity end) as won,
            max(case when round = new.round then rank end) as winning_rank
          from award where award.line_id = new.line_id group by supplier_id) own
          on own.supplier_id = offer.supplier_id) turn
      join line on line.id = new.line_id
      where turn.winning_rank <> turn.rank
        or turn.taken - turn.won >= line.quantity
        or (turn.won > turn.smallest_order and turn.taken - turn.pack_size >= line.quantity)
        or (turn.rank < turn.last_winning_rank
          and turn.turned_down = 0
          and turn.taken + turn.more <= line.quantity + line.max_surplus
          and turn.holds + turn.more <= turn.capacity
          and (line.max_share_percent = 100
            or (turn.holds + turn.more) * 100 <= line.quantity * line.max_share_percent)))
    """,
)

// An opened line has nothing uncovered that a bidder could take within its limits, unless that
// bidder has turned down an award on it. So a line can't be opened, an award turned down or a limit
// loosened without the round that has to follow.
pub const shortfall_is_offered = db_rules.always(
  "shortfall_is_offered",
  "line",
  """
    opened_at is null or not exists (
      select 1 from (
        select offer.capacity, offer.smallest_order, own.turned_down,
          coalesce(own.holds, 0) as holds, coalesce(sum(own.holds) over (), 0) as taken
        from (
          select supplier_id, capacity,
            pack_size * greatest(1, (minimum + pack_size - 1) / pack_size) as smallest_order
          from bid where bid.line_id = line.id and (line.max_unit_cost is null
            or pack_price + delivery_per_pack <= line.max_unit_cost * pack_size)) offer
        full join (
          select supplier_id, sum(held) as holds, sum(award.quantity - held) as turned_down
          from award where award.line_id = line.id group by supplier_id) own
          on own.supplier_id = offer.supplier_id) bidder
      where coalesce(bidder.turned_down, 0) = 0
        and bidder.taken < line.quantity
        and bidder.taken + bidder.smallest_order <= line.quantity + line.max_surplus
        and bidder.holds + bidder.smallest_order <= bidder.capacity
        and (line.max_share_percent = 100
          or (bidder.holds + bidder.smallest_order) * 100 <= line.quantity * line.max_share_percent))
    """,
)

// ## Keeping the record

// Only an award's status, and how much of it is held, ever change.
pub const award_changes_only_by_answer = db_rules.on_update(
  "award_changes_only_by_answer",
  "award",
  """
    (new.line_id, new.supplier_id, new.round, new.rank, new.quantity, new.answer_by)
    = (old.line_id, old.supplier_id, old.round, old.rank, old.quantity, old.answer_by)
    """,
)

// An award that has been answered, or has lapsed, never changes again.
pub const answer_is_final =
  db_rules.on_update("answer_is_final", "award", "old.status = 'proposed'")

pub const award_is_kept = db_rules.on_delete("award_is_kept", "award", "false")

// The constraint that stopped a bid in a round is never changed or deleted.
pub const reason_is_final = db_rules.on_update("reason_is_final", "stopped_bid", "false")

pub const reason_is_kept = db_rules.on_delete("reason_is_kept", "stopped_bid", "false")

// ## Extending a deadline

pub const deadline_never_moves_earlier =
  db_rules.on_update("deadline_never_moves_earlier", "tender", "new.deadline >= old.deadline")

// A tender always shows the deadline that it was published with.
pub const original_deadline_is_kept = db_rules.on_update(
  "original_deadline_is_kept",
  "tender",
  """
    coalesce(new.original_deadline, new.deadline) = coalesce(old.original_deadline, old.deadline)
    """,
)

// This keeps any line from being opened, or awarded, before the deadline as it now stands.
pub const extension_leaves_lines_sealed = db_rules.on_update(
  "extension_leaves_lines_sealed",
  "tender",
  """
    new.deadline = old.deadline
    or not exists (select 1 from line where line.tender_id = new.id and opened_at is not null)
    """,
)

// Once a new invitation has let the admin read one of a tender's bids, it's never extended.
pub const exposed_bid_ends_extensions = db_rules.on_update(
  "exposed_bid_ends_extensions",
  "tender",
  "not old.has_exposed_bid or (new.has_exposed_bid and new.deadline = old.deadline)",
)
