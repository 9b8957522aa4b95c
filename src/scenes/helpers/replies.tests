// Reading replies, in a form that a test can compare at a glance.
import server/scenarios { Reply }

// Describes each item of a list in a reply by some of its fields, as in "sam 60".
pub fn described(reply: Reply, list: Str, fields: [Str]) -> List<Text> {
  List.filled_by(reply.int_at("{list}.size"), index => {
    fields.map(field => reply.text_at("{list}.{index}.{field}")).join(" ")
  })
}

pub fn is_conflict(reply: Reply, code: Str) -> Bool {
  reply.status() == 409 and reply.text_at("code") == code
}

// The times of day of a tender's deadline and of its original one.
pub fn deadlines_in(reply: Reply, prefix: Str = "") -> Text {
  ["deadline", "original_deadline"]
    .map(
      field => reply.text_at("{prefix}{field}").replace("2027-03-01T", "").replace(":00.000Z", "")
    )
    .join(" ")
}
