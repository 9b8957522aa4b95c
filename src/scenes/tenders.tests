// Publishing and reading tenders.
import json
import time
import server/scenarios { wait }
import ../main { with_server }
import ./helpers/clients { admin, buyer, supplier }
import ./helpers/clock { today_at }
import ./helpers/drafts { Draft, DraftLine, post_tender }
import ./helpers/replies { described }
import ./helpers/sales { publish }

with main

test "a tender is seen by its buyer and every supplier" {
  with_server(() => {
    (ann, bo, sam) = (buyer("ann"), buyer("bo"), supplier("sam"))
    tender = publish(ann)
    shown = sam.get(tender.path)
    expect shown.text_at("buyer") == "ann" and shown.text_at("lines.0.item") == "M8 bolt"
    expect ann.get(tender.path).body.replace(`,"max_unit_cost":null,"max_surplus":0`, "")
      == shown.body
    expect bo.get(tender.path).status() == 404 and bo.get("/tenders").int_at("items.size") == 0
    expect admin().get(tender.path).status() == 403
    expect post_tender(sam).status() == 403

    expect sam.get("/tenders?open=true").int_at("items.size") == 1
    wait(1h)
    expect sam.get("/tenders?open=true").int_at("items.size") == 0
    expect sam.get("/tenders?open=false").int_at("items.size") == 1
  })
}

test "tenders are listed a hundred at a time, oldest first" {
  with_server(() => {
    ann = buyer("ann")
    ids = List.filled_by(101, _ => post_tender(ann).text_at("id"))
    first = ann.get("/tenders")
    expect described(first, "items", ["id"]) == ids[..100]
    rest = ann.get("/tenders?after={first.text_at("next")}")
    expect described(rest, "items", ["id"]) == ids[100..] and not rest.contains(`"next"`)
  })
}

test "a line may have its own share limit" {
  with_server(() => {
    press = DraftLine { item: "Press", quantity: 1, max_share_percent: 100 }
    reply = post_tender(buyer("ann"), Draft { max_share_percent: 60, lines: [press, DraftLine {}] })
    expect reply.int_at("lines.0.max_share_percent") == 100
    expect reply.int_at("lines.1.max_share_percent") == 60
  })
}

test "a tender that could never be awarded is refused" {
  with_server(() => {
    ann = buyer("ann")
    for bad in [
      Draft { deadline: today_at("08:00") },
      Draft { currency: "euro" },
      Draft { max_share_percent: 0 },
      Draft { max_share_percent: 101 },
      Draft { lines: [DraftLine { quantity: 0 }] },
      // That's under one unit.
      Draft { max_share_percent: 60, lines: [DraftLine { quantity: 1 }] },
      Draft { lines: [DraftLine { quantity: 1_000_000_001 }] },
      Draft { lines: [] },
    ] {
      expect post_tender(ann, bad).status() == 400
    }

    expect ann.get("/tenders").int_at("items.size") == 0
  })
}

test "a title, the time to answer and the number of lines are refused just past their bounds" {
  with_server(() => {
    ann = buyer("ann")
    longest = Draft { title: "é".repeat(200), answer_hours: 8760 }
    published = post_tender(ann, longest)
    expect published.status() == 201 and published.text_at("title") == longest.title
    expect published.int_at("answer_hours") == 8760

    for bad in [
      Draft { title: "é".repeat(201) },
      Draft { title: "" },
      Draft { answer_hours: 0 },
      Draft { answer_hours: 8761 },
      Draft { lines: List.filled(1001, DraftLine {}) },
    ] {
      expect post_tender(ann, bad).status() == 400
    }
  })
}

test "a deadline after the year 9999 is refused" {
  with_server(() => {
    ann = buyer("ann")
    for far in ["9999-12-31T23:00:00-05:00", "9999-12-31T23:59:60Z", "+012000-01-01T00:00:00Z"] {
      expect post_tender(ann, Draft { deadline: far }).status() == 400
    }

    last_moment = "9999-12-31T23:59:59.999999Z"
    published = post_tender(ann, Draft { deadline: last_moment })
    expect published.text_at("deadline") == last_moment
  })
}

test "suppliers can read back every deadline that's accepted" (times: [Moment; 8]) {
  with_server(() => {
    (ann, sam) = (buyer("ann"), supplier("sam"))
    for closes in times {
      // time.format clamps a time that RFC 3339 can't write.
      is_writable = time.parse(time.format(closes)) == closes
      reply = post_tender(ann, Draft { deadline: json.decode<Text>(json.encode(closes)) })
      expect reply.status() == if is_writable and closes > Clock.now() { 201 } else { 400 }
      if reply.status() == 201 {
        expect time.parse(sam.get("/tenders/{reply.int_at("id")}").text_at("deadline")) == closes
      }
    }
  })
}
