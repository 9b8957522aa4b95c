// The admin adds the accounts of buyers and suppliers, but never learns their tokens, which would
// open their sealed bids. It only hands out an invitation, which its holder exchanges for a token.
import error
import json { Json }
import sql { Row }
import server/auth
import server/db { Tx }
import server/http { Staff }
import server/row
import server/verbs { Verbs }
import ./access { Holder, Identity, Party, Role }
import ./tender_box

pub fn add_routes(edit router: http.Router<Identity>) {
  // A token is never stored, so a retry can't be sent the same one.
  router.change("POST /accounts", add_account, key: :ignored)
  router.change("POST /accounts/:id/invitation", invite_again, key: :ignored)
  router.change("POST /token", replace_token, key: :ignored)
  router.query("GET /me", show_own_account)
}

type Name = Text where 1 <= it.char_count() <= 100

data NewAccount is Json { name: Name, role: Role }
data Account is Json, Row { id: Int, name: Text, role: Role }

fn add_account(admin: Staff<Identity>, edit tx: Tx, new: NewAccount) -> http.Response {
  invitation = auth.new_token()
  account = row.required(tx.execute_one<Account>("""
    insert into {access.all_accounts(admin)} (name, role, token_hash)
    values ({new.name}, {new.role}, {invitation.hash}) returning *
    """))
  http.json(201, json.encode(account)).with_token("invitation", invitation)
}

// For a token that was lost or stolen, which stops working. The admin could use the new invitation
// itself, so the account's sealed bids are withdrawn first. For the same reason, a supplier is told
// when that was whether or not it had any.
fn invite_again(admin: Staff<Identity>, edit tx: Tx, id: Int) -> http.Response {
  tender_box.prepare_for_takeover(admin, edit tx, id)
  invitation = auth.new_token()
  tx.must_change("""
    update {access.all_accounts(admin)}
    set token_hash = {invitation.hash}, token_version = token_version + 1, is_invited = true,
      sealed_bids_withdrawn_at = case when role = 'supplier' then {Clock.now()}::timestamptz end
    where id = {id}
    """)
  http.json_with_token(201, "invitation", invitation)
}

data Notice is Row { sealed_bids_withdrawn_at: Moment? }
Notice is Json { writes_null = true }

// The invitation or the token that the request came with stops working.
fn replace_token(holder: Holder, edit tx: Tx) -> http.Response {
  token = auth.new_token()
  notice = row.required(tx.execute_one<Notice>("""
    update {access.held_account(holder)}
    set token_hash = {token.hash}, token_version = token_version + 1, is_invited = false
    where id = {holder.id} returning sealed_bids_withdrawn_at
    """))
  http.json(201, json.encode(notice)).with_token("token", token)
}

data OwnAccount is Row { id: Int, name: Text, role: Role, sealed_bids_withdrawn_at: Moment? }
OwnAccount is Json { writes_null = true }

fn show_own_account(party: Party, edit tx: Tx) -> OwnAccount {
  error.found(tx.find<OwnAccount>(access.own_account(party), party.id))
}
