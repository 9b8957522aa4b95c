// Accounts, their invitations and their tokens.
import tasks
import server/scenarios { TestClient, anonymous, wait }
import ../main { with_server }
import ./helpers/clients {
  add_account, admin, buyer, exchange, holder_of, id_of, invite_again, post_invitation, supplier,
}
import ./helpers/clock { noon, skip_to }
import ./helpers/drafts { Draft, bid_body, post_tender }
import ./helpers/sales { bid_on_sale, publish }

with main

test "only the admin adds accounts" {
  with_server(() => {
    added = add_account(admin(), "ann", "buyer")
    expect added.status() == 201 and added.text_at("role") == "buyer"
    expect add_account(exchange(holder_of(added, "invitation")), "bo", "buyer").status() == 403
    expect add_account(anonymous(), "bo", "buyer").status() == 401
    expect add_account(admin(), "bo", "admin").status() == 400
  })
}

test "an invitation is only good for one token" {
  with_server(() => {
    invited = holder_of(add_account(admin(), "sam", "supplier"), "invitation")
    expect invited.get("/me").status() == 403
    expect exchange(invited).get("/me").text_at("name") == "sam"
    expect invited.post("/token", "").status() == 401
    expect admin().post("/token", "").status() == 403
  })
}

test "an invitation isn't enough to publish with" {
  with_server(() => {
    refused = post_tender(holder_of(add_account(admin(), "ann", "buyer"), "invitation"))
    expect refused.status() == 403 and refused.text_at("code") == "invitation_only"
  })
}

test "a new invitation ends the account's token" {
  with_server(() => {
    sam = supplier("sam")
    id = id_of(sam)
    expect post_invitation(id, by: sam).status() == 403
    invited = invite_again(id)
    expect sam.get("/me").status() == 401
    expect exchange(invited).get("/me").text_at("name") == "sam"
    expect post_invitation(99).status() == 404
  })
}

// The request is quick enough that the library doesn't time it out.
test "a slow request can't carry an old token past a new invitation" {
  with_server(() => {
    sam = supplier("sam")
    statuses = tasks.map_index(2, index => {
      if index == 0 {
        return sam.with_slow_body(600ms).post("/token", "        ").status()
      }

      wait(200ms)
      post_invitation(1).status()
    })

    expect statuses == [401, 201]
  })
}

// ## Telling a supplier that its bids are gone

// Replaces the client's token. Returns the time of day of its `sealed_bids_withdrawn_at`, or
// "null", which has to be the same in that reply and in GET /me.
fn notice_on_exchange(edit client: TestClient) -> Text {
  reply = client.post("/token", "")
  client = holder_of(reply, "token", client.name)
  told = reply.json_at("sealed_bids_withdrawn_at")
  expect client.get("/me").json_at("sealed_bids_withdrawn_at") == told
  told.trim_prefix(`"2027-03-01T`).first_bytes(5)
}

test "a supplier is told when a new invitation last withdrew its sealed bids" {
  with_server(() => {
    sale = bid_on_sale(Draft { deadline: noon }, [("a", bid_body("1.00"))])
    var clients = [sale.bidders["a"], supplier("e"), sale.buyer]
    ids = clients.map(client => id_of(client))
    for edit client in clients { expect notice_on_exchange(edit client) == "null" }

    skip_to("10:00")
    var d = invite_again(ids[0]), e = invite_again(ids[1]), ann = invite_again(ids[2])
    skip_to("10:15")
    expect notice_on_exchange(edit d) == "10:00" and notice_on_exchange(edit e) == "10:00"
    expect notice_on_exchange(edit ann) == "null"

    placed = sale.bid(d, bid_body("1.00"))
    skip_to("10:30")
    expect notice_on_exchange(edit d) == "10:00"
      and sale.own_bids(d).json_at("items.0") == placed.body

    skip_to("11:00")
    d = invite_again(ids[0])
    expect notice_on_exchange(edit d) == "11:00" and notice_on_exchange(edit e) == "10:00"
  })
}

// The admin may be the one that exchanges the invitation, so the reply mustn't depend on any bid.
test "every new invitation is told of, whatever became of the supplier's bids" {
  (has_bid, has_withdrawn) = each((false, false), (true, false), (true, true))
  (invited_at, was_invited_before) = (each("11:00", "13:00"), each(false, true))
  with_server(() => {
    (sale, d) = (publish(buyer("ann"), Draft { deadline: noon }), supplier("d"))
    id = id_of(d)
    if has_bid { expect sale.bid(d, bid_body("1.00")).status() == 200 }
    if has_withdrawn { expect sale.withdraw(d).status() == 204 }
    if was_invited_before { _ = invite_again(id) }

    skip_to(invited_at)
    var holder = invite_again(id)
    expect notice_on_exchange(edit holder) == invited_at
  })
}
