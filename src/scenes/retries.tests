// Retrying a request under its idempotency key (rule 14). A repeated bid is in bids.tests.
import random
import sql
import tasks
import server/test_db
import ../database
import ../main { with_server, with_upgrade }
import ./helpers/clients { buyer, exchange, id_of, invite_again, supplier, with_key, with_token }
import ./helpers/clock { skip }
import ./helpers/drafts { Draft, bid_body, post_tender }
import ./helpers/replies { is_conflict }
import ./helpers/sales { Sale, publish, two_bid_sale }
import ./helpers/winners { answer, award_of, awards_seen_by }

with main

// ## A buyer's keys

test "a retry doesn't publish twice, even if a reply is lost" {
  with_server(() => {
    ann = with_key(buyer("ann"))
    _ = simulate(only: [:lost_reply], () => post_tender(ann))
    expect post_tender(ann).status() == 201
    expect ann.get("/tenders").int_at("items.size") == 1
  })
}

test "a tender's key outlasts its buyer's token" {
  with_server(() => {
    var ann = buyer("ann")
    (first, old_token) = (post_tender(with_key(ann)), copy ann)
    ann = exchange(ann)
    retried = post_tender(with_key(ann))
    expect retried.status() == 201 and retried.body == first.body
    expect post_tender(with_key(old_token)).status() == 401

    ann = invite_again(id_of(ann))
    expect post_tender(with_key(ann)).status() == 403
    ann = exchange(ann)
    retried_again = post_tender(with_key(ann))
    expect retried_again.status() == 201 and retried_again.body == first.body

    other = post_tender(with_key(ann), Draft { title: "Nails" })
    expect is_conflict(other, "key_reused")
    expect ann.get("/tenders").int_at("items.size") == 1

    bo = buyer("bo")
    expect post_tender(with_key(bo)).int_at("id") != first.int_at("id")
    expect bo.get("/tenders").int_at("items.size") == 1
  })
}

test "a change of limits that's retried after a new token gets its first reply, and undoes nothing" {
  with_server(() => {
    sale = publish(buyer("ann"))
    first = with_key(sale.buyer).patch(sale.line, `{"max_surplus": 5}`)
    later = Sale { ..sale, buyer: exchange(sale.buyer) }
    expect later.change_limits(`{"max_surplus": 9}`).status() == 200

    retried = with_key(later.buyer).patch(sale.line, `{"max_surplus": 5}`)
    expect retried.status() == 200
      and retried.int_at("max_surplus") == 5
      and retried.body == first.body
    expect is_conflict(with_key(later.buyer).patch(sale.line, `{"max_surplus": 6}`), "key_reused")
    expect later.limits() == "null 9"
  })
}

data FirstTry { draft: Draft, reply: Text }

test "whatever happens to an account for a day, each of its keys publishes one tender" {
  set_time_limit(5m)
  seed = each(0..5)
  with_server(() => {
    (began, closes) = (Clock.now(), "2027-03-02T08:00:00Z")
    drafts = ["Bolts", "Nails"].map(title => Draft { title, deadline: closes })
    var rng = random.new(seed), buyers = [buyer("ann"), buyer("bo")]
    var first_tries = Map<(Int, Text), FirstTry>()
    for _ in 0..30 {
      (at, key, draft) = (rng.below(2), "k{rng.below(2)}", drafts[rng.below(2)])
      match rng.below(5) {
        0 => buyers[at] = exchange(buyers[at])
        1 => buyers[at] = exchange(invite_again(id_of(buyers[at])))
        2 => skip(30m)
        3 => _ = buyers[at].patch("/lines/{1 + rng.below(4)}", `{"max_surplus": 5}`)
        else => {}
      }

      reply = post_tender(with_key(buyers[at], key), draft)
      first = first_tries.get_or_insert((at, key), FirstTry { draft, reply: reply.body })
      if draft == first.draft {
        expect reply.status() == 201 and reply.body == first.reply
      } else {
        expect is_conflict(reply, "key_reused")
      }
    }

    // The deadline has passed by then, so the same tender couldn't be published anew.
    skip(began + 24h - 10s - Clock.now())
    for (at, key), first in first_tries {
      expect post_tender(with_key(buyers[at], key), first.draft).body == first.reply
    }

    for at, client in buyers {
      expect client.get("/tenders").int_at("items.size")
        == first_tries.keys().count(used => used.0 == at)
    }
  })
}

// A retry that follows the exchange at once can overtake the first try. That one is then run again,
// and the library refuses its old token with 409 and not 401, since its key has been used.
test "a tender that races a new token is published once" {
  is_retried_at_once = each(false, true)
  with_server(() => {
    ann = buyer("ann")
    retries = simulate(only: [], () => tasks.map_index(2, index => {
      if index == 0 { return (post_tender(with_key(ann)), copy ann) }
      client = exchange(ann)
      if not is_retried_at_once { expect client.get("/me").status() == 200 }
      (post_tender(with_key(client)), client)
    }))

    (first, (second, ann_again)) = (retries[0].0, retries[1])
    expect second.status() == 201
    expect first.status() == 401
      or first.body == second.body
      or (is_retried_at_once and is_conflict(first, "already_done"))
    expect ann_again.get("/tenders").int_at("items.size") == 1
  })
}

// An earlier build filed a key under the account's id and the version of the token that sent it.
test "after an upgrade, a buyer's keys are filed where its token's earlier ones are" {
  inserts: List<Sql> = [
    """
      insert into account (name, role, token_hash, is_invited, token_version)
      values ('ann', 'buyer', sha256('third token'), false, 3)
      """,
  ]
  with_upgrade(database.steps_before_exact_ceilings, inserts, () => {
    expect post_tender(with_key(with_token("ann", "third token"))).status() == 201
    expect test_db.rows("select who from acted_once") == [[some("1.3")]]
  })
}

// ## A supplier's keys

test "an answer's key lasts only as long as its token, and the answer is still taken once" {
  with_server(() => {
    sale = two_bid_sale()
    (a, path) = (sale.bidders["a"], award_of(sale.bidders["a"]))
    expect awards_seen_by(a) == ["a 100 1"]
    (first, again) = (answer(with_key(a), path, 30), answer(with_key(a), path, 30))
    expect first.status() == 200 and again.status() == 200 and again.body == first.body

    expect is_conflict(answer(with_key(exchange(a)), path, 30), "already_answered")
    expect awards_seen_by(sale.bidders["b"], ["quantity", "cost"]) == ["70 140.00"]
  })
}

test "the admin can't learn of a withdrawn bid by repeating its supplier's key" {
  has_bid = each(false, true)
  with_server(() => {
    (tender, sam) = (publish(buyer("ann")), supplier("sam"))
    if has_bid { _ = tender.bid(sam, bid_body("1.00")) }
    expect tender.withdraw(with_key(sam)).status() == if has_bid { 204 } else { 404 }

    impostor = exchange(invite_again(id_of(sam)))
    expect tender.withdraw(with_key(impostor)).status() == 404
  })
}
