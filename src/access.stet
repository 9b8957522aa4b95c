// Who is calling, and which rows they may reach. A statement takes each table from one of these
// functions, so a handler can't forget the rule.

import error
import json { Json }
import keys
import sql { Row }
import server/auth
import server/db { Tx }
import server/http { SignedIn, Staff }
import server/tables
import server/verbs

// ## Signing in

// What an account does in a tender. The admin has no account, and takes no part.
pub type Role = supplier | buyer
pub Role is Json
pub Role is Row

// The library tells the admin from the holder of an account by these numbers.
const account_rank = 0
pub const admin_rank = 1

data TokenOwner is Row { id: Int }

// The admin's token is a setting. Every other is stored, as its hash.
pub fn sign_in(request: http.SignInRequest, admin_token: keys.Key) -> auth.SignIn<Text> {
  proof = auth.verify_key("ADMIN_TOKEN", request.bearer(), admin_token) catch e {
    return auth.key_unavailable(e)
  }

  if proof is not none {
    return auth.by_proof_lookup(proof, _ => :found("admin", admin_rank))
  }

  auth.by_hash(request.bearer(), hash => {
    owner = Accounts.whole().find_by_token<TokenOwner>("token_hash", hash) else return :unknown
    :found("{owner.id}", account_rank)
  })
}

// ## Callers

data Standing is Row { id: Int, role: Role, is_invited: Bool }

// This is read in the request's own transaction, so a new invitation shuts out a write that's
// already under way.
fn standing_of(caller: SignedIn<Text>, edit tx: Tx) -> Standing {
  id = caller.id.to_int() else fail error.forbidden("the admin takes no part in tenders")
  error.found(tx.find<Standing>(Accounts.rows(), id))
}

// Whoever holds an account's token, or its invitation.
pub check Holder { pub readonly id: Int }

pub Holder is verbs.Caller<Text> {
  checks = ["account"]

  fn admit(take by: SignedIn<Text>, _given: (), edit tx: Tx) -> Holder {
    Holder { id: standing_of(by, edit tx).id }
  }
}

// A buyer or a supplier. The admin has seen their invitation, so that isn't enough.
pub check Party { pub readonly id: Int, pub readonly role: Role }

pub Party is verbs.Caller<Text> {
  checks = ["account", "own token"]

  fn admit(take by: SignedIn<Text>, _given: (), edit tx: Tx) -> Party { party_of(by, edit tx) }
}

fn party_of(caller: SignedIn<Text>, edit tx: Tx) -> Party {
  standing = standing_of(caller, edit tx)
  if standing.is_invited {
    fail error.forbidden("exchange the invitation at POST /token first", code: "invitation_only")
  }

  Party { id: standing.id, role: standing.role }
}

// ## Accounts

pub type Accounts {}

Accounts is tables.Shared {
  name = "account"
  fixed = ["role"]
}

pub fn all_accounts(_: Staff<Text>) -> sql.Writable<Accounts, sql.Everyone> { Accounts.rows() }

pub fn held_account(holder: Holder) -> sql.Writable<Accounts, sql.Everyone> {
  Accounts.rows().where("id = {holder.id}")
}

pub fn own_account(party: Party) -> sql.Rows<Accounts> {
  Accounts.rows().where("id = {party.id}").read_only()
}
