// The tables, and the rules that the database keeps whichever route or job writes to them.
import server/db
import server/idempotency_sql

pub type Migrations {}

// At startup the server runs any of these that it hasn't run before. To change a table, add a step
// at the end, and never edit one that has run.
pub Migrations is db.Schema {
  steps = [
    db.app_id("954074a3a8c6dc2f"),
    idempotency_sql.create_table,
    db.step(
      "create_account",
      """
        create table account (
          id bigserial primary key,
          name text not null,
          role text not null check (role in ('buyer', 'supplier')),
          token_hash bytea not null unique)
        """,
    ),
    db.step(
      "add_invitations",
      "alter table account add column is_invited boolean not null default true",
    ),
    db.step(
      "create_tender",
      """
        create table tender (
          id bigserial primary key,
          buyer_id bigint not null references account,
          title text not null,
          currency text not null,
          deadline timestamptz not null);
        create index tender_by_buyer on tender (buyer_id, id);
        create table line (
          id bigserial primary key,
          tender_id bigint not null references tender,
          item text not null,
          unit text not null,
          quantity bigint not null check (quantity > 0),
          max_share_percent bigint not null check (max_share_percent between 1 and 100));
        create index line_by_tender on line (tender_id, id)
        """,
    ),
    // A bid has no serial number, since the gaps would tell a supplier about other bids.
    db.step(
      "create_bid",
      """
        create table bid (
          line_id bigint not null references line,
          supplier_id bigint not null references account,
          pack_size bigint not null check (pack_size > 0),
          pack_price numeric(10, 2) not null check (pack_price >= 0),
          delivery_per_pack numeric(10, 2) not null check (delivery_per_pack >= 0),
          minimum bigint not null check (minimum >= 0),
          capacity bigint not null check (capacity >= minimum),
          placed_at timestamptz not null,
          primary key (line_id, supplier_id));
        create index bid_by_supplier on bid (supplier_id, line_id)
        """,
    ),
  ]
}
