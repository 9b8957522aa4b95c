// A buyer publishes a tender, with all of its lines.
import error
import format
import json { Json }
import sql { Row }
import server/db { Tx }
import server/http { Created }
import server/row
import server/row_ids { Id }
import server/verbs { Verbs }
import ./access { Buyer, Identity, Tenders }
import ./amounts { Hours, Percent, PositiveQuantity }
import ./limits { Limits }
import ./tenders { Deadline, Tender, check_is_future }

pub fn add_routes(edit router: http.Router<Identity>) {
  // This fits the most lines, each with the longest texts.
  router.with(http.Options { max_body: 4_000_000 }, large => large.change("POST /tenders", publish))
}

type Words = Text where 1 <= it.char_count() <= 200
type Unit = Text where 1 <= it.char_count() <= 20

type Currency = Text
  where it.size == 3 and it.bytes.all(letter => letter is 'A'..='Z'),
    "must be three capital letters"

data NewLine is Json {
  item: Words,
  unit: Unit,
  quantity: PositiveQuantity,
  max_share_percent: Percent? = none,  // in place of the tender's
  limits: format.Flat<Limits>,
}

type NewLines = List<NewLine> where 1 <= it.size <= 1000

data NewTender is Json {
  title: Words,
  currency: Currency,
  deadline: Deadline,
  max_share_percent: Percent,
  answer_hours: Hours = 72,
  lines: NewLines,
}

data AddedLine is Row {
  tender_id: Id<Tenders>,
  item: Text,
  unit: Text,
  quantity: Int,
  max_share_percent: Int,
  limits: Limits,
  due_at: Moment,
}

fn publish(buyer: Buyer, edit tx: Tx, new: NewTender) -> Created<Tender> {
  check_is_future(new.deadline)
  id = row.required(tx.execute_one<Id<Tenders>>("""
    insert into {access.own_tenders(buyer)} (buyer_id, title, currency, deadline, answer_hours)
    values ({buyer.party.id}, {new.title}, {new.currency}, {new.deadline}, {new.answer_hours})
    returning id
    """))

  var lines = List<AddedLine>()
  for index, line in new.lines {
    max_share_percent = line.max_share_percent else new.max_share_percent
    if amounts.share_limit(line.quantity, max_share_percent) == 0 {
      fail error.bad_request("the share limit of lines[{index}] is less than one unit")
    }

    if not line.limits.value.surplus_is_in_range(line.quantity) {
      fail error.bad_request("the quantity and max_surplus of lines[{index}] are over 1000000000")
    }

    lines.push(AddedLine {
      tender_id: id,
      item: line.item,
      unit: line.unit,
      quantity: line.quantity,
      max_share_percent,
      limits: line.limits.value,
      due_at: new.deadline,
    })
  }

  _ = tx.insert_all(access.own_lines(buyer), lines)
  Created(tenders.show_tender(buyer.party, edit tx, id))
}
