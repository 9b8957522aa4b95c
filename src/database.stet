// The tables, and the rules that the database keeps whichever route or job writes to them.
import server/db
import server/db_rules
import server/idempotency_sql
import server/jobs_sql

pub type Migrations {}

// At startup the server runs any of these that it hasn't run before. To change a table, add a step
// at the end, and never edit one that has run.
pub Migrations is db.Schema {
  steps = [
    db.app_id("954074a3a8c6dc2f"),
    idempotency_sql.create_table,
    db.step(
      "create_account",
      """
        create table account (
          id bigserial primary key,
          name text not null,
          role text not null check (role in ('buyer', 'supplier')),
          token_hash bytea not null unique)
        """,
    ),
    db.step(
      "add_invitations",
      "alter table account add column is_invited boolean not null default true",
    ),
    db.step(
      "create_tender",
      """
        create table tender (
          id bigserial primary key,
          buyer_id bigint not null references account,
          title text not null,
          currency text not null,
          deadline timestamptz not null);
        create index tender_by_buyer on tender (buyer_id, id);
        create table line (
          id bigserial primary key,
          tender_id bigint not null references tender,
          item text not null,
          unit text not null,
          quantity bigint not null check (quantity > 0),
          max_share_percent bigint not null check (max_share_percent between 1 and 100));
        create index line_by_tender on line (tender_id, id)
        """,
    ),
    // A bid has no serial number, since the gaps would tell a supplier about other bids.
    db.step(
      "create_bid",
      """
        create table bid (
          line_id bigint not null references line,
          supplier_id bigint not null references account,
          pack_size bigint not null check (pack_size > 0),
          pack_price numeric(10, 2) not null check (pack_price >= 0),
          delivery_per_pack numeric(10, 2) not null check (delivery_per_pack >= 0),
          minimum bigint not null check (minimum >= 0),
          capacity bigint not null check (capacity >= minimum),
          placed_at timestamptz not null,
          primary key (line_id, supplier_id));
        create index bid_by_supplier on bid (supplier_id, line_id)
        """,
    ),
    jobs_sql.create_calls_table,

    // `due_at` is when the service next has work to do on the line.
    db.step(
      "add_opening",
      """
        alter table line add column opened_at timestamptz, add column due_at timestamptz;
        create index line_by_due_time on line (due_at, id) where due_at is not null
        """,
    ),
    db_rules.on_update(
      "line_opens_once_after_deadline",
      "line",
      """
        new.opened_at is not distinct from old.opened_at
        or (old.opened_at is null
          and new.opened_at >= (select deadline from tender where tender.id = new.tender_id))
        """,
    ),

    // These hold even if one copy of the server has a slow clock.
    db_rules.on_insert(
      "no_bid_added_once_opened",
      "bid",
      "exists (select 1 from line where line.id = new.line_id and opened_at is null)",
      message: "the deadline has passed",
    ),
    db_rules.on_update(
      "no_bid_changed_once_opened",
      "bid",
      "exists (select 1 from line where line.id = old.line_id and opened_at is null)",
      message: "the deadline has passed",
    ),
    db_rules.on_delete(
      "no_bid_withdrawn_once_opened",
      "bid",
      "exists (select 1 from line where line.id = old.line_id and opened_at is null)",
      message: "the deadline has passed",
    ),
    // A round is one walk down a line's ranking. An award passed over the bids that were stopped in
    // its round at a better rank, so each of those is stored once and not for every award.
    // `held` is how much of an award its supplier hasn't turned down.
    db.step(
      "create_award",
      """
        alter table line add column rounds bigint not null default 0;
        create table award (
          id bigserial primary key,
          line_id bigint not null,
          supplier_id bigint not null,
          round bigint not null,
          rank bigint not null,
          quantity bigint not null check (quantity > 0),
          held bigint not null check (held between 0 and quantity),
          unique (line_id, supplier_id, round),
          foreign key (line_id, supplier_id) references bid);
        create index award_by_supplier on award (supplier_id, id);
        create table stopped_bid (
          line_id bigint not null,
          round bigint not null,
          rank bigint not null,
          supplier_id bigint not null,
          stopped_by text not null,
          primary key (line_id, round, rank),
          foreign key (line_id, supplier_id) references bid);
        create index stopped_bid_by_bid on stopped_bid (line_id, supplier_id)
        """,
    ),
    db_rules.always(
      "award_is_an_order",
      "award",
      """
        exists (
          select 1 from bid
          where bid.line_id = award.line_id and bid.supplier_id = award.supplier_id
            and award.quantity % pack_size = 0 and award.quantity >= minimum
            and award.held % pack_size = 0 and (award.held = 0 or award.held >= minimum))
        """,
    ),
    db_rules.always(
      "awards_fit_capacity",
      "bid",
      """
        capacity >= (
          select coalesce(sum(held), 0) from award
          where award.line_id = bid.line_id and award.supplier_id = bid.supplier_id)
        """,
    ),
    db_rules.always(
      "awards_fit_need",
      "line",
      """
        quantity >= (select coalesce(sum(held), 0) from award where award.line_id = line.id)
        """,
    ),
    db_rules.always(
      "awards_fit_share_limit",
      "line",
      """
        not exists (
          select 1 from award where award.line_id = line.id
          group by supplier_id having sum(held) * 100 > line.quantity * line.max_share_percent)
        """,
    ),
    db.step(
      "add_answers",
      """
        alter table award
          add column status text not null default 'proposed',
          add constraint status_fits_held check (
            (status in ('proposed', 'confirmed') and held = quantity)
            or (status = 'partly_confirmed' and held > 0 and held < quantity)
            or (status in ('declined', 'lapsed') and held = 0))
        """,
    ),
    db_rules.on_update("answer_is_final", "award", "old.status = 'proposed'"),
    db_rules.on_delete("award_is_kept", "award", "false"),
    db.step(
      "add_lapses",
      """
        alter table tender add column answer_hours bigint not null check (answer_hours > 0);
        alter table award add column answer_by timestamptz not null
        """,
    ),
    db.step(
      "add_token_versions",
      "alter table account add column token_version bigint not null default 1",
    ),
    db_rules.on_insert("line_starts_sealed", "line", "new.opened_at is null"),
    db_rules.on_insert(
      "award_follows_opening",
      "award",
      "exists (select 1 from line where line.id = new.line_id and opened_at is not null)",
    ),

    // Each winner has its true rank, and no bid above a winner could have taken more. `more` is the
    // least that could have been added to what a bid won, and `taken` is how much of the line was
    // held after its turn.
    //
    // Every mention of a table in a rule adds work for each row that's written to it. So this one
    // leaves the recorded reasons to the proof in plan.stet. It has a full join because that's
    // never planned as a nested loop, however stale the statistics are.
    db_rules.on_insert(
      "round_follows_ranking",
      "award",
      """
        not exists (
          select 1 from (
            select offer.rank, offer.capacity, own.winning_rank,
              coalesce(own.holds, 0) as holds, coalesce(own.turned_down, 0) as turned_down,
              max(own.winning_rank) over () as last_winning_rank,
              case when own.won > 0 then offer.pack_size else offer.smallest_order end as more,
              sum(own.holds) over () - sum(coalesce(own.won, 0)) over (order by offer.rank desc)
                + coalesce(own.won, 0) as taken
            from (
              select supplier_id, pack_size, capacity,
                pack_size * greatest(1, (minimum + pack_size - 1) / pack_size) as smallest_order,
                row_number() over (
                  order by div((pack_price + delivery_per_pack) * 1e20, pack_size), placed_at,
                    supplier_id) as rank
              from bid where bid.line_id = new.line_id) offer
            full join (
              select supplier_id, sum(held) as holds, sum(quantity - held) as turned_down,
                sum(case when round = new.round then quantity end) as won,
                max(case when round = new.round then rank end) as winning_rank
              from award where award.line_id = new.line_id group by supplier_id) own
              on own.supplier_id = offer.supplier_id) turn
          join line on line.id = new.line_id
          where turn.winning_rank <> turn.rank
            or (turn.rank < turn.last_winning_rank
              and turn.turned_down = 0
              and turn.taken + turn.more <= line.quantity
              and turn.holds + turn.more <= turn.capacity
              and (turn.holds + turn.more) * 100 <= line.quantity * line.max_share_percent))
        """,
    ),
    db_rules.on_update("reason_is_final", "stopped_bid", "false"),
    db_rules.on_delete("reason_is_kept", "stopped_bid", "false"),
    db_rules.on_update(
      "award_changes_only_by_answer",
      "award",
      """
        (new.line_id, new.supplier_id, new.round, new.rank, new.quantity, new.answer_by)
        = (old.line_id, old.supplier_id, old.round, old.rank, old.quantity, old.answer_by)
        """,
    ),

    // So a line can't be opened, or an award turned down, without the round that has to follow.
    db_rules.always(
      "what_is_open_is_offered",
      "line",
      """
        opened_at is null or not exists (
          select 1 from (
            select offer.capacity, offer.smallest_order, own.turned_down,
              coalesce(own.holds, 0) as holds, coalesce(sum(own.holds) over (), 0) as taken
            from (
              select supplier_id, capacity,
                pack_size * greatest(1, (minimum + pack_size - 1) / pack_size) as smallest_order
              from bid where bid.line_id = line.id) offer
            full join (
              select supplier_id, sum(held) as holds, sum(award.quantity - held) as turned_down
              from award where award.line_id = line.id group by supplier_id) own
              on own.supplier_id = offer.supplier_id) bidder
          where coalesce(bidder.turned_down, 0) = 0
            and bidder.taken + bidder.smallest_order <= line.quantity
            and bidder.holds + bidder.smallest_order <= bidder.capacity
            and (bidder.holds + bidder.smallest_order) * 100 <= line.quantity * line.max_share_percent)
        """,
    ),

    // no_bid_changed_once_opened only looks at the line that a bid was on.
    db_rules.on_update(
      "bid_keeps_its_line_and_author",
      "bid",
      "(new.line_id, new.supplier_id) = (old.line_id, old.supplier_id)",
    ),
    db.step(
      "add_surplus",
      """
        alter table line
          add column max_surplus bigint not null default 0,
          add constraint surplus_fits check (max_surplus between 0 and 1000000000 - quantity)
        """,
    ),
    db.step(
      "add_ceiling",
      """
        alter table line
          add column max_unit_cost numeric(14, 6) check (max_unit_cost between 0 and 20000000)
        """,
    ),

    // A unit cost counts as it's shown, and Postgres can't round a half to the even digit. So this
    // compares it with the ceiling plus half a millionth, which it may equal if the ceiling is
    // even.
    db_rules.on_insert(
      "award_is_within_ceiling",
      "award",
      """
        not exists (
          select 1 from bid join line on line.id = new.line_id
          where bid.line_id = new.line_id and bid.supplier_id = new.supplier_id
            and (bid.pack_price + bid.delivery_per_pack) * 2e6 + mod(line.max_unit_cost * 1e6, 2)
              > (line.max_unit_cost * 2e6 + 1) * bid.pack_size)
        """,
    ),

    // The next four rules allow for a line's limits. Each is added before the one that it replaces
    // is dropped.
    db_rules.always(
      "awards_fit_need_and_surplus",
      "line",
      """
        quantity + max_surplus
        >= (select coalesce(sum(held), 0) from award where award.line_id = line.id)
        """,
    ),
    db_rules.drop("awards_fit_need"),
    db_rules.always(
      "awards_fit_share_if_limited",
      "line",
      """
        max_share_percent = 100 or not exists (
          select 1 from award where award.line_id = line.id
          group by supplier_id having sum(held) * 100 > line.quantity * line.max_share_percent)
        """,
    ),
    db_rules.drop("awards_fit_share_limit"),

    // As round_follows_ranking, and also: each winner's turn began with something uncovered, and no
    // smaller order would have covered that.
    db_rules.on_insert(
      "round_follows_ranking_and_need",
      "award",
      """
        not exists (
          select 1 from (
            select offer.rank, offer.pack_size, offer.smallest_order, offer.capacity,
              own.won, own.winning_rank,
              coalesce(own.holds, 0) as holds, coalesce(own.turned_down, 0) as turned_down,
              max(own.winning_rank) over () as last_winning_rank,
              case when own.won > 0 then offer.pack_size else offer.smallest_order end as more,
              sum(own.holds) over () - sum(coalesce(own.won, 0)) over (order by offer.rank desc)
                + coalesce(own.won, 0) as taken
            from (
              select supplier_id, pack_size, capacity,
                pack_size * greatest(1, (minimum + pack_size - 1) / pack_size) as smallest_order,
                row_number() over (
                  order by div((pack_price + delivery_per_pack) * 1e20, pack_size), placed_at,
                    supplier_id) as rank
              from bid where bid.line_id = new.line_id) offer
            full join (
              select supplier_id, sum(held) as holds, sum(quantity - held) as turned_down,
                sum(case when round = new.round then quantity end) as won,
                max(case when round = new.round then rank end) as winning_rank
              from award where award.line_id = new.line_id group by supplier_id) own
              on own.supplier_id = offer.supplier_id) turn
          join line on line.id = new.line_id
          where turn.winning_rank <> turn.rank
            or turn.taken - turn.won >= line.quantity
            or (turn.won > turn.smallest_order and turn.taken - turn.pack_size >= line.quantity)
            or (turn.rank < turn.last_winning_rank
              and turn.turned_down = 0
              and turn.taken + turn.more <= line.quantity + line.max_surplus
              and turn.holds + turn.more <= turn.capacity
              and (line.max_share_percent = 100
                or (turn.holds + turn.more) * 100 <= line.quantity * line.max_share_percent)))
        """,
    ),
    db_rules.drop("round_follows_ranking"),
    db_rules.always(
      "what_is_uncovered_is_offered",
      "line",
      """
        opened_at is null or not exists (
          select 1 from (
            select offer.capacity, offer.smallest_order, own.turned_down,
              coalesce(own.holds, 0) as holds, coalesce(sum(own.holds) over (), 0) as taken
            from (
              select supplier_id, capacity,
                pack_size * greatest(1, (minimum + pack_size - 1) / pack_size) as smallest_order
              from bid where bid.line_id = line.id and (line.max_unit_cost is null
                or (pack_price + delivery_per_pack) * 2e6 + mod(line.max_unit_cost * 1e6, 2)
                  <= (line.max_unit_cost * 2e6 + 1) * pack_size)) offer
            full join (
              select supplier_id, sum(held) as holds, sum(award.quantity - held) as turned_down
              from award where award.line_id = line.id group by supplier_id) own
              on own.supplier_id = offer.supplier_id) bidder
          where coalesce(bidder.turned_down, 0) = 0
            and bidder.taken < line.quantity
            and bidder.taken + bidder.smallest_order <= line.quantity + line.max_surplus
            and bidder.holds + bidder.smallest_order <= bidder.capacity
            and (line.max_share_percent = 100
              or (bidder.holds + bidder.smallest_order) * 100 <= line.quantity * line.max_share_percent))
        """,
    ),
    db_rules.drop("what_is_open_is_offered"),

    // So an award stays within the ceiling that it was made under.
    db_rules.on_update(
      "opened_line_only_loosens",
      "line",
      """
        old.opened_at is null
        or (new.max_surplus >= old.max_surplus
          and (new.max_unit_cost is null or new.max_unit_cost >= old.max_unit_cost))
        """,
    ),

    // It's null until the tender is first extended.
    db.step("add_original_deadline", "alter table tender add column original_deadline timestamptz"),
    db_rules.on_update("deadline_never_moves_earlier", "tender", "new.deadline >= old.deadline"),
    db_rules.on_update(
      "original_deadline_is_kept",
      "tender",
      """
        coalesce(new.original_deadline, new.deadline) = coalesce(old.original_deadline, old.deadline)
        """,
    ),

    // So no line is open, and nothing is awarded, before the deadline as it now stands.
    db_rules.on_update(
      "extension_leaves_lines_sealed",
      "tender",
      """
        new.deadline = old.deadline
        or not exists (select 1 from line where line.tender_id = new.id and opened_at is not null)
        """,
    ),

    // Whether a new invitation has let the admin read a bid, between the deadline and the opening.
    db.step(
      "add_exposure",
      "alter table tender add column has_exposed_bid boolean not null default false",
    ),
    db_rules.on_update(
      "exposed_bid_ends_extensions",
      "tender",
      "not old.has_exposed_bid or (new.has_exposed_bid and new.deadline = old.deadline)",
    ),

    // These two replace line_opens_once_after_deadline, and let an extended tender's line be sealed
    // again if it has no bids. As one rule, they'd make all bids on all lines take turns.
    db_rules.on_update(
      "line_opens_after_deadline",
      "line",
      """
        new.opened_at is not distinct from old.opened_at
        or exists (
          select 1 from tender
          where tender.id = new.tender_id
            and ((old.opened_at is null and new.opened_at >= deadline)
              or (new.opened_at is null and deadline > original_deadline)))
        """,
    ),
    db_rules.on_update(
      "line_with_bids_stays_opened",
      "line",
      """
        old.opened_at is null or new.opened_at is not null
        or not exists (select 1 from bid where bid.line_id = new.id)
        """,
    ),
    db_rules.drop("line_opens_once_after_deadline"),

    // These replace the two rules that compared the ceiling with a rounded cost. The first is only
    // about new awards, so those that were made under a rounded ceiling can still be answered.
    db_rules.on_insert(
      "award_is_within_exact_ceiling",
      "award",
      """
        not exists (
          select 1 from bid join line on line.id = new.line_id
          where bid.line_id = new.line_id and bid.supplier_id = new.supplier_id
            and bid.pack_price + bid.delivery_per_pack > line.max_unit_cost * bid.pack_size)
        """,
    ),
    db_rules.drop("award_is_within_ceiling"),
    db_rules.always(
      "shortfall_is_offered",
      "line",
      """
        opened_at is null or not exists (
          select 1 from (
            select offer.capacity, offer.smallest_order, own.turned_down,
              coalesce(own.holds, 0) as holds, coalesce(sum(own.holds) over (), 0) as taken
            from (
              select supplier_id, capacity,
                pack_size * greatest(1, (minimum + pack_size - 1) / pack_size) as smallest_order
              from bid where bid.line_id = line.id and (line.max_unit_cost is null
                or pack_price + delivery_per_pack <= line.max_unit_cost * pack_size)) offer
            full join (
              select supplier_id, sum(held) as holds, sum(award.quantity - held) as turned_down
              from award where award.line_id = line.id group by supplier_id) own
              on own.supplier_id = offer.supplier_id) bidder
          where coalesce(bidder.turned_down, 0) = 0
            and bidder.taken < line.quantity
            and bidder.taken + bidder.smallest_order <= line.quantity + line.max_surplus
            and bidder.holds + bidder.smallest_order <= bidder.capacity
            and (line.max_share_percent = 100
              or (bidder.holds + bidder.smallest_order) * 100 <= line.quantity * line.max_share_percent))
        """,
    ),
    db_rules.drop("what_is_uncovered_is_offered"),
    db.step(
      "add_withdrawal_notice",
      "alter table account add column sealed_bids_withdrawn_at timestamptz",
    ),

    // A buyer's idempotency keys are filed under this, which never changes. Earlier ones were filed
    // under their token's version, so starting from that keeps those of the current token.
    db.step(
      "add_key_series",
      """
        alter table account add column key_series bigint not null default 1;
        update account set key_series = token_version
        """,
    ),
  ]
}
