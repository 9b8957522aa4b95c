// The migrations, which create the tables and add the database's rules. database_rules.stet has the
// rules that are in force, and says what each is for. Those from dropped_rules.stet are history,
// since a later step drops each of them.
import server/db
import server/db_rules
import server/idempotency_sql
import server/jobs_sql
import ./database_rules
import ./dropped_rules

// The steps are in the order that they run. The tests of upgrades start from these earlier schemas.
pub const steps_before_limits: List<db.Step> = [
  db.app_id("954074a3a8c6dc2f"),
  idempotency_sql.create_table,
  db.step(
    "create_account",
    """
      create table account (
        id bigserial primary key,
        name text not null,
        role text not null check (role in ('buyer', 'supplier')),
        token_hash bytea not null unique)
      """,
  ),
  db.step(
    "add_invitations",
    "alter table account add column is_invited boolean not null default true",
  ),
  db.step(
    "create_tender",
    """
      create table tender (
        id bigserial primary key,
        buyer_id bigint not null references account,
        title text not null,
        currency text not null,
        deadline timestamptz not null);
      create index tender_by_buyer on tender (buyer_id, id);
      create table line (
        id bigserial primary key,
        tender_id bigint not null references tender,
        item text not null,
        unit text not null,
        quantity bigint not null check (quantity > 0),
        max_share_percent bigint not null check (max_share_percent between 1 and 100));
      create index line_by_tender on line (tender_id, id)
      """,
  ),
  // A bid has no serial number, since the gaps would tell a supplier about other bids.
  db.step(
    "create_bid",
    """
      create table bid (
        line_id bigint not null references line,
        supplier_id bigint not null references account,
        pack_size bigint not null check (pack_size > 0),
        pack_price numeric(10, 2) not null check (pack_price >= 0),
        delivery_per_pack numeric(10, 2) not null check (delivery_per_pack >= 0),
        minimum bigint not null check (minimum >= 0),
        capacity bigint not null check (capacity >= minimum),
        placed_at timestamptz not null,
        primary key (line_id, supplier_id));
      create index bid_by_supplier on bid (supplier_id, line_id)
      """,
  ),
  jobs_sql.create_calls_table,

  // `due_at` is when the service next has work to do on the line.
  db.step(
    "add_opening",
    """
      alter table line add column opened_at timestamptz, add column due_at timestamptz;
      create index line_by_due_time on line (due_at, id) where due_at is not null
      """,
  ),
  dropped_rules.line_opens_once_after_deadline,
  database_rules.no_bid_added_once_opened,
  database_rules.no_bid_changed_once_opened,
  database_rules.no_bid_withdrawn_once_opened,

  // A round is one walk down a line's ranking. An award passed over the bids that were stopped in
  // its round at a better rank, so each of those is stored once and not for every award.
  // `held` is how much of an award its supplier hasn't turned down.
  db.step(
    "create_award",
    """
      alter table line add column rounds bigint not null default 0;
      create table award (
        id bigserial primary key,
        line_id bigint not null,
        supplier_id bigint not null,
        round bigint not null,
        rank bigint not null,
        quantity bigint not null check (quantity > 0),
        held bigint not null check (held between 0 and quantity),
        unique (line_id, supplier_id, round),
        foreign key (line_id, supplier_id) references bid);
      create index award_by_supplier on award (supplier_id, id);
      create table stopped_bid (
        line_id bigint not null,
        round bigint not null,
        rank bigint not null,
        supplier_id bigint not null,
        stopped_by text not null,
        primary key (line_id, round, rank),
        foreign key (line_id, supplier_id) references bid);
      create index stopped_bid_by_bid on stopped_bid (line_id, supplier_id)
      """,
  ),
  database_rules.award_is_an_order,
  database_rules.awards_fit_capacity,
  dropped_rules.awards_fit_need,
  dropped_rules.awards_fit_share_limit,
  db.step(
    "add_answers",
    """
      alter table award
        add column status text not null default 'proposed',
        add constraint status_fits_held check (
          (status in ('proposed', 'confirmed') and held = quantity)
          or (status = 'partly_confirmed' and held > 0 and held < quantity)
          or (status in ('declined', 'lapsed') and held = 0))
      """,
  ),
  database_rules.answer_is_final,
  database_rules.award_is_kept,
  db.step(
    "add_lapses",
    """
      alter table tender add column answer_hours bigint not null check (answer_hours > 0);
      alter table award add column answer_by timestamptz not null
      """,
  ),
  db.step(
    "add_token_versions",
    "alter table account add column token_version bigint not null default 1",
  ),
  database_rules.line_starts_sealed,
  database_rules.award_follows_opening,
  dropped_rules.round_follows_ranking,
  database_rules.reason_is_final,
  database_rules.reason_is_kept,
  database_rules.award_changes_only_by_answer,
  dropped_rules.what_is_open_is_offered,
  database_rules.bid_keeps_its_line_and_author,
]

pub const steps_before_extensions: List<db.Step> = steps_before_limits + [
  db.step(
    "add_surplus",
    """
      alter table line
        add column max_surplus bigint not null default 0,
        add constraint surplus_fits check (max_surplus between 0 and 1000000000 - quantity)
      """,
  ),
  db.step(
    "add_ceiling",
    """
      alter table line
        add column max_unit_cost numeric(14, 6) check (max_unit_cost between 0 and 20000000)
      """,
  ),
  dropped_rules.award_is_within_ceiling,
  database_rules.awards_fit_need_and_surplus,
  db_rules.drop("awards_fit_need"),
  database_rules.awards_fit_share_if_limited,
  db_rules.drop("awards_fit_share_limit"),
  database_rules.round_follows_ranking_and_need,
  db_rules.drop("round_follows_ranking"),
  dropped_rules.what_is_uncovered_is_offered,
  db_rules.drop("what_is_open_is_offered"),
  database_rules.opened_line_only_loosens,
]

pub const steps_before_exact_ceilings: List<db.Step> = steps_before_extensions + [
  // It's null until the tender is first extended.
  db.step("add_original_deadline", "alter table tender add column original_deadline timestamptz"),
  database_rules.deadline_never_moves_earlier,
  database_rules.original_deadline_is_kept,
  database_rules.extension_leaves_lines_sealed,

  // Whether a new invitation has let the admin read a bid, between the deadline and the opening.
  db.step(
    "add_exposure",
    "alter table tender add column has_exposed_bid boolean not null default false",
  ),
  database_rules.exposed_bid_ends_extensions,
  database_rules.line_opens_after_deadline,
  database_rules.line_with_bids_stays_opened,
  db_rules.drop("line_opens_once_after_deadline"),
]

const all_steps: List<db.Step> = steps_before_exact_ceilings + [
  database_rules.award_is_within_exact_ceiling,
  db_rules.drop("award_is_within_ceiling"),
  database_rules.shortfall_is_offered,
  db_rules.drop("what_is_uncovered_is_offered"),
  db.step(
    "add_withdrawal_notice",
    "alter table account add column sealed_bids_withdrawn_at timestamptz",
  ),

  // A buyer's idempotency keys are filed under this, which never changes. Earlier ones were filed
  // under their token's version, so starting from that keeps those of the current token.
  db.step(
    "add_key_series",
    """
      alter table account add column key_series bigint not null default 1;
      update account set key_series = token_version
      """,
  ),
]

pub type Migrations {}

// At startup the server runs any of these that it hasn't run before. To change a table, add a step
// at the end of all_steps, and never edit one that has run.
pub Migrations is db.Schema { steps = all_steps }
