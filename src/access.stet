// Who is calling, and which rows they may reach. A statement takes each table from one of these
// functions, so a handler can't forget the rule.

import error
import json { Json }
import keys
import sql { Row }
import server/auth
import server/db { Tx }
import server/http { SignedIn, Staff }
import server/jobs_sql
import server/row_ids
import server/tables
import server/verbs

// ## Signing in

// What an account does in a tender. The admin has no account, and takes no part.
pub type Role = supplier | buyer
pub Role is Json
pub Role is Row

// The library tells the admin from the holder of an account by these numbers.
const account_rank = 0
pub const admin_rank = 1

data TokenOwner is Row { id: Int, role: Role, key_series: Int, token_version: Int }

// Whose idempotency keys a request's key is among, as in "7.2". A buyer's outlast its tokens. A
// supplier's don't, or the admin could take its account over and replay the withdrawal of a bid.
fn TokenOwner.key_owner(self) -> Text {
  "{@id}.{if @role == :buyer { @key_series } else { @token_version }}"
}

// The admin's token is a setting. Every other is stored, as its hash. A caller's id is its key
// owner and which of the account's tokens was used, as in "7.2/5". The library goes by the first
// part.
pub fn sign_in(request: http.SignInRequest, admin_token: keys.Key) -> auth.SignIn<Text> {
  proof = auth.verify_key("ADMIN_TOKEN", request.bearer(), admin_token) catch e {
    return auth.key_unavailable(e)
  }

  if proof is not none {
    return auth.by_proof_lookup(proof, _ => :found("admin", admin_rank))
  }

  auth.by_hash_with_id(
    request.bearer(),
    hash => {
      owner = Accounts.whole().find_by_token<TokenOwner>("token_hash", hash) else return :unknown
      :found("{owner.key_owner()}/{owner.token_version}", account_rank)
    },
    id => id.cut('/').0,
  )
}

// ## Callers

data Standing is Row { id: Int, role: Role, is_invited: Bool, token_version: Int }

// This is read in the request's own transaction, so a new invitation shuts out a write that's
// already under way.
fn standing_of(caller: SignedIn<Text>, edit tx: Tx) -> Standing {
  (key_owner, token_version) = caller.id.cut('/')
  id = key_owner.cut('.').0.to_int() else fail error.forbidden("the admin takes no part in tenders")
  standing = error.found(tx.find<Standing>(Accounts.rows(), id))
  if token_version?.to_int() != standing.token_version {
    fail error.new(401, "the token has been replaced")
  }

  standing
}

// Whoever holds an account's token, or its invitation.
pub check Holder { pub readonly id: Int }

pub Holder is verbs.Caller<Text> {
  checks = ["account"]

  fn admit(take by: SignedIn<Text>, _given: (), edit tx: Tx) -> Holder {
    Holder { id: standing_of(by, edit tx).id }
  }
}

// A buyer or a supplier. The admin has seen their invitation, so that isn't enough.
pub check Party { pub readonly id: Int, pub readonly role: Role }

pub Party is verbs.Caller<Text> {
  checks = ["account", "own token"]

  fn admit(take by: SignedIn<Text>, _given: (), edit tx: Tx) -> Party { party_of(by, edit tx) }
}

pub check Buyer { pub readonly party: Party }

pub Buyer is verbs.Caller<Text> {
  checks = ["account", "own token", "buyer"]

  fn admit(take by: SignedIn<Text>, _given: (), edit tx: Tx) -> Buyer {
    party_of(by, edit tx).as_buyer() else fail error.forbidden("only a buyer may do that")
  }
}

pub fn Party.as_buyer(self) -> Buyer? {
  if @role == :buyer { Buyer { party: Party { id: @id, role: @role } } } else { none }
}

pub check Supplier { pub readonly party: Party }

pub Supplier is verbs.Caller<Text> {
  checks = ["account", "own token", "supplier"]

  fn admit(take by: SignedIn<Text>, _given: (), edit tx: Tx) -> Supplier {
    party = party_of(by, edit tx)
    if party.role != :supplier { fail error.forbidden("only a supplier may do that") }
    Supplier { party }
  }
}

fn party_of(caller: SignedIn<Text>, edit tx: Tx) -> Party {
  standing = standing_of(caller, edit tx)
  if standing.is_invited {
    fail error.forbidden("exchange the invitation at POST /token first", code: "invitation_only")
  }

  Party { id: standing.id, role: standing.role }
}

// ## Accounts

pub type Accounts {}

Accounts is tables.Shared {
  name = "account"
  fixed = ["role", "key_series"]
}

pub fn all_accounts(_: Staff<Text>) -> sql.Writable<Accounts, sql.Everyone> { Accounts.rows() }

pub fn held_account(holder: Holder) -> sql.Writable<Accounts, sql.Everyone> {
  Accounts.rows().where("id = {holder.id}")
}

pub fn own_account(party: Party) -> sql.Rows<Accounts> {
  Accounts.rows().where("id = {party.id}").read_only()
}

// ## Tenders and their lines

pub type Tenders {}

Tenders is tables.Shared {
  name = "tender"
  fixed = ["buyer_id"]
}

pub Tenders is row_ids.Table {
  Key = Int
  fn column() -> row_ids.Column { Tenders.whole().ids_in("id") }
}

pub type Lines {}

Lines is tables.Shared {
  name = "line"
  fixed = ["tender_id", "quantity", "max_share_percent"]
}

pub Lines is row_ids.Table {
  Key = Int
  fn column() -> row_ids.Column { Lines.whole().ids_in("id") }
}

pub fn own_tenders(buyer: Buyer) -> sql.Writable<Tenders, sql.Everyone> {
  Tenders.rows().restrict_to("buyer_id = {buyer.party.id}")
}

pub fn all_tenders(_: Staff<Text>) -> sql.Writable<Tenders, sql.Everyone> { Tenders.rows() }

pub fn own_lines(buyer: Buyer) -> sql.Writable<Lines, sql.Everyone> {
  Lines.rows().restrict_to("tender_id in (select id from {own_tenders(buyer)})")
}

// Every supplier sees every tender, and a buyer only their own.
pub fn visible_tenders(party: Party) -> sql.Rows<Tenders> {
  match party.role {
    :supplier => Tenders.rows().read_only()
    :buyer => Tenders.rows().where("buyer_id = {party.id}").read_only()
  }
}

pub fn visible_lines(party: Party) -> sql.Rows<Lines> {
  Lines.rows().where("tender_id in (select id from {visible_tenders(party)})").read_only()
}

pub data Named is Row { id: Int, name: Text }

// Any party may learn the name of an account that a tender, a bid or an award shows them.
pub fn account_names() -> sql.Rows<Named> { "select id, name from {Accounts.rows()}" }

// ## Bids
// tender_box.stet keeps their table.

pub data LineFacts is Row {
  id: Int,
  tender_id: Int,
  buyer_id: Int,
  deadline: Moment,
  is_opened: Bool,
}

// What decides who may read and write each line's bids. package.stet lets no other module use it.
pub fn lines_for_tender_box() -> sql.Rows<LineFacts> {
  """
    select line.id, tender_id, buyer_id, deadline, opened_at is not null as is_opened
    from {Lines.rows()} join {Tenders.rows()} on tender.id = line.tender_id
    """
}

// ## Awards

pub type Awards {}

Awards is tables.Shared {
  name = "award"
  fixed = ["line_id", "supplier_id", "quantity"]
}

pub Awards is row_ids.Table {
  Key = Int
  fn column() -> row_ids.Column { Awards.whole().ids_in("id") }
}

pub type StoppedBids {}
StoppedBids is tables.Shared { name = "stopped_bid" }

// The awards that a supplier won, or that were made on a buyer's lines.
pub fn visible_awards(party: Party) -> sql.Rows<Awards> {
  match party.role {
    :supplier => Awards.rows().where("supplier_id = {party.id}").read_only()
    :buyer => Awards.rows().where("line_id in (select id from {visible_lines(party)})").read_only()
  }
}

pub fn won_awards(supplier: Supplier) -> sql.Writable<Awards, sql.Everyone> {
  Awards.rows().where("supplier_id = {supplier.party.id}")
}

pub fn stopped_bids(buyer: Buyer) -> sql.Rows<StoppedBids> {
  StoppedBids.rows().where("line_id in (select id from {own_lines(buyer)})").read_only()
}

// ## The service's own work
// These have no caller, so package.stet lets only rounds.stet use them.

pub fn due_lines() -> jobs_sql.Times<Lines, tables.Nobody> {
  jobs_sql.times(Lines.whole(), "due_at", key: "id")
}

pub fn tenders_for_rounds() -> sql.Rows<Tenders> { Tenders.rows().read_only() }

pub fn lines_for_rounds() -> sql.Writable<Lines, sql.Everyone> { Lines.rows() }

pub fn awards_for_rounds() -> sql.Writable<Awards, sql.Everyone> { Awards.rows() }

pub fn stopped_bids_for_rounds() -> sql.Writable<StoppedBids, sql.Everyone> { StoppedBids.rows() }
