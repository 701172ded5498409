// Turns an export's rows into distinct messages.
import ./export { Content, Invalid, Row }

// `copies` has the message's rows, in the export's order.
pub data Message { content: Content, copies: List<Row> }

pub fn Message.tickets(self) -> Set<Text> { given(@copies.map(row => row.ticket)) }
pub fn Message.channels(self) -> Set<Text> { given(@copies.map(row => row.channel)) }

fn given(cells: [Text]) -> Set<Text> { Set.of(cells.filter(cell => not cell.is_empty())) }

// A merged ticket may give its copies new ids, so the words decide. A row with no text could be any
// attachment, so there only the id can tell.
pub spec fn is_copy(a: Row, b: Row) -> Bool {
  a.content == b.content and (a.id == b.id or not a.content.text.is_empty())
}

// Says that each row is in one message, with all of its copies and nothing else.
pub spec fn counts_each_once(messages: [Message], rows: [Row]) -> Bool {
  (every row in rows {
    any message in messages { message.copies.has(row) }
  })
    and (every message in messages { is_made_from(message, rows) })
    and (every i, a in messages {
      every j, b in messages {
        every x in a.copies {
          every y in b.copies { is_copy(x, y) == (i == j) }
        }
      }
    })
}

spec fn is_made_from(message: Message, rows: [Row]) -> Bool {
  message.copies.size > 0
    and every row in message.copies { rows.has(row) and row.content == message.content }
}

// Returns the messages in the order of their first rows.
pub fn merge_copies(rows: [Row]) -> List<Message> {
  claim counts_each_once(result, rows)

  rows
    .group_by(row => fingerprint(row))
    .values()
    .map(copies => Message { content: copies[0].content, copies })
}

data Fingerprint { content: Content, id: Text? }

fn fingerprint(row: Row) -> Fingerprint {
  Fingerprint { content: row.content, id: if row.content.text.is_empty() { row.id } else { none } }
}

// If one id named two messages, a reply to it might answer the wrong question.
pub fn check_ids(rows: [Row]) {
  claim succeeds == every a in rows {
    every b in rows {
      if a.id == b.id { is_copy(a, b) }
    }
  }

  var first_rows = Map<Text, Row>()
  for at, row in rows {
    invariant every done in rows[..at] {
      first_rows.get(done.id) is some(seen) and seen.content == done.content
    }

    invariant every id, seen in first_rows { seen.id == id and rows.has(seen) }

    first = first_rows.get_or_insert(row.id, row)
    if first.content != row.content {
      fail Invalid {
        line: row.line,
        problem: "line {first.line} has the same id, but another time, sender, role or text",
      }
    }
  }
}
