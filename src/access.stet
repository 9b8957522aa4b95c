// Who is calling, and which rows they may reach. A statement takes each table from one of these
// functions, so a handler can't forget the rule.

import error
import json { Json }
import keys
import sql { Row }
import server/auth
import server/db { Tx }
import server/http { SignedIn, Staff }
import server/jobs_sql
import server/row_ids
import server/tables
import server/verbs

// ## Signing in

// What an account does in a tender. The admin has no account, and takes no part.
pub type Role = supplier | buyer
pub Role is Json
pub Role is Row

// The library tells the admin from the holder of an account by these numbers.
const account_rank = 0
pub const admin_rank = 1

// What decides an account's access.
pub type Credentials {
  id: Int,
  role: Role,
  is_invited: Bool,    // whether its token is an invitation, which has yet to be exchanged
  token_version: Int,  // This goes up with each new token or invitation.
  key_series: Int,     // This never changes.
}

Credentials is Row

// Who sent a request. An account's credentials are as they were when its token was looked up.
pub type Identity = admin | account(Credentials)

// The library files idempotency keys under this text, so a change to it would lose the stored ones.
// An account's is its id and then the series of its keys, as in "7.2". A buyer has one series for
// good. A supplier has one for each token, or the admin could take its account over and replay the
// withdrawal of a bid.
fn Identity.key_owner(self) -> Text {
  :account(account) = self else return "admin"
  series = match account.role {
    :buyer => account.key_series
    :supplier => account.token_version
  }

  "{account.id}.{series}"
}

// The admin's token is a setting. Every other is stored, as its hash.
pub fn sign_in(request: http.SignInRequest, admin_token: keys.Key) -> auth.SignIn<Identity> {
  proof = auth.verify_key("ADMIN_TOKEN", request.bearer(), admin_token) catch e {
    return auth.key_unavailable(e)
  }

  if proof is not none {
    return auth.by_proof_lookup_with_id(
      proof,
      _ => :found(Identity.admin, admin_rank),
      identity => identity.key_owner(),
    )
  }

  auth.by_hash_with_id(
    request.bearer(),
    hash => {
      found = Accounts.whole().find_by_token<Credentials>("token_hash", hash) else return :unknown
      :found(Identity.account(found), account_rank)
    },
    identity => identity.key_owner(),
  )
}

// ## Callers

// They're read again in the request's own transaction, so a new invitation shuts out a write that's
// already under way.
fn current_credentials(caller: SignedIn<Identity>, edit tx: Tx) -> Credentials {
  :account(at_sign_in) = caller.id else fail error.forbidden("the admin takes no part in tenders")
  current = error.found(tx.find<Credentials>(Accounts.rows(), at_sign_in.id))
  if current.token_version != at_sign_in.token_version {
    fail error.new(401, "the token has been replaced")
  }

  current
}

// Whoever holds an account's token, or its invitation.
pub check Holder { pub readonly id: Int }

pub Holder is verbs.Caller<Identity> {
  checks = ["account"]

  fn admit(take by: SignedIn<Identity>, _given: (), edit tx: Tx) -> Holder {
    Holder { id: current_credentials(by, edit tx).id }
  }
}

// A buyer or a supplier. The admin has seen their invitation, so that isn't enough.
pub check Party { pub readonly id: Int, pub readonly role: Role }

pub Party is verbs.Caller<Identity> {
  checks = ["account", "own token"]

  fn admit(take by: SignedIn<Identity>, _given: (), edit tx: Tx) -> Party { party_of(by, edit tx) }
}

pub check Buyer { pub readonly party: Party }

pub Buyer is verbs.Caller<Identity> {
  checks = ["account", "own token", "buyer"]

  fn admit(take by: SignedIn<Identity>, _given: (), edit tx: Tx) -> Buyer {
    party_of(by, edit tx).as_buyer() else fail error.forbidden("only a buyer may do that")
  }
}

pub fn Party.as_buyer(self) -> Buyer? {
  if @role == :buyer { Buyer { party: Party { id: @id, role: @role } } } else { none }
}

pub check Supplier { pub readonly party: Party }

pub Supplier is verbs.Caller<Identity> {
  checks = ["account", "own token", "supplier"]

  fn admit(take by: SignedIn<Identity>, _given: (), edit tx: Tx) -> Supplier {
    party = party_of(by, edit tx)
    if party.role != :supplier { fail error.forbidden("only a supplier may do that") }
    Supplier { party }
  }
}

fn party_of(caller: SignedIn<Identity>, edit tx: Tx) -> Party {
  account = current_credentials(caller, edit tx)
  if account.is_invited {
    fail error.forbidden("exchange the invitation at POST /token first", code: "invitation_only")
  }

  Party { id: account.id, role: account.role }
}

// ## Accounts

pub type Accounts {}

Accounts is tables.Shared {
  name = "account"
  fixed = ["role", "key_series"]
}

pub fn all_accounts(_: Staff<Identity>) -> sql.Writable<Accounts, sql.Everyone> { Accounts.rows() }

pub fn held_account(holder: Holder) -> sql.Writable<Accounts, sql.Everyone> {
  Accounts.rows().where("id = {holder.id}")
}

pub fn own_account(party: Party) -> sql.Rows<Accounts> {
  Accounts.rows().where("id = {party.id}").read_only()
}

// ## Tenders and their lines

pub type Tenders {}

Tenders is tables.Shared {
  name = "tender"
  fixed = ["buyer_id"]
}

pub Tenders is row_ids.Table {
  Key = Int
  fn column() -> row_ids.Column { Tenders.whole().ids_in("id") }
}

pub type Lines {}

Lines is tables.Shared {
  name = "line"
  fixed = ["tender_id", "quantity", "max_share_percent"]
}

pub Lines is row_ids.Table {
  Key = Int
  fn column() -> row_ids.Column { Lines.whole().ids_in("id") }
}

pub fn own_tenders(buyer: Buyer) -> sql.Writable<Tenders, sql.Everyone> {
  Tenders.rows().restrict_to("buyer_id = {buyer.party.id}")
}

pub fn all_tenders(_: Staff<Identity>) -> sql.Writable<Tenders, sql.Everyone> { Tenders.rows() }

pub fn own_lines(buyer: Buyer) -> sql.Writable<Lines, sql.Everyone> {
  Lines.rows().restrict_to("tender_id in (select id from {own_tenders(buyer)})")
}

// Every supplier sees every tender, and a buyer only their own.
pub fn visible_tenders(party: Party) -> sql.Rows<Tenders> {
  match party.role {
    :supplier => Tenders.rows().read_only()
    :buyer => Tenders.rows().where("buyer_id = {party.id}").read_only()
  }
}

pub fn visible_lines(party: Party) -> sql.Rows<Lines> {
  Lines.rows().where("tender_id in (select id from {visible_tenders(party)})").read_only()
}

pub data Named is Row { id: Int, name: Text }

// Any party may learn the name of an account that a tender, a bid or an award shows them.
pub fn account_names() -> sql.Rows<Named> { "select id, name from {Accounts.rows()}" }

// ## Bids
// tender_box.stet keeps their table.

pub data LineFacts is Row {
  id: Int,
  tender_id: Int,
  buyer_id: Int,
  deadline: Moment,
  is_opened: Bool,
}

// What decides who may read and write each line's bids. package.stet lets no other module use it.
pub fn lines_for_tender_box() -> sql.Rows<LineFacts> {
  """
    select line.id, tender_id, buyer_id, deadline, opened_at is not null as is_opened
    from {Lines.rows()} join {Tenders.rows()} on tender.id = line.tender_id
    """
}

// ## Awards

pub type Awards {}

Awards is tables.Shared {
  name = "award"
  fixed = ["line_id", "supplier_id", "quantity"]
}

pub Awards is row_ids.Table {
  Key = Int
  fn column() -> row_ids.Column { Awards.whole().ids_in("id") }
}

pub type StoppedBids {}
StoppedBids is tables.Shared { name = "stopped_bid" }

// The awards that a supplier won, or that were made on a buyer's lines.
pub fn visible_awards(party: Party) -> sql.Rows<Awards> {
  match party.role {
    :supplier => Awards.rows().where("supplier_id = {party.id}").read_only()
    :buyer => Awards.rows().where("line_id in (select id from {visible_lines(party)})").read_only()
  }
}

pub fn won_awards(supplier: Supplier) -> sql.Writable<Awards, sql.Everyone> {
  Awards.rows().where("supplier_id = {supplier.party.id}")
}

pub fn stopped_bids(buyer: Buyer) -> sql.Rows<StoppedBids> {
  StoppedBids.rows().where("line_id in (select id from {own_lines(buyer)})").read_only()
}

// ## The service's own work
// These have no caller, so package.stet lets only rounds.stet use them.

pub fn due_lines() -> jobs_sql.Times<Lines, tables.Nobody> {
  jobs_sql.times(Lines.whole(), "due_at", key: "id")
}

pub fn tenders_for_rounds() -> sql.Rows<Tenders> { Tenders.rows().read_only() }

pub fn lines_for_rounds() -> sql.Writable<Lines, sql.Everyone> { Lines.rows() }

pub fn awards_for_rounds() -> sql.Writable<Awards, sql.Everyone> { Awards.rows() }

pub fn stopped_bids_for_rounds() -> sql.Writable<StoppedBids, sql.Everyone> { StoppedBids.rows() }
