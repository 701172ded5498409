// Turns an export's rows into distinct messages.
import ./export { Content, Invalid, Row }
import ./repeats { has_clear_ids, number_repeats, were_sent_separately }

// `copies` has the message's rows, in the export's order.
pub data Message { content: Content, copies: List<Row> }

pub fn Message.tickets(self) -> Set<Text> { given(@copies.map(row => row.ticket)) }
pub fn Message.channels(self) -> Set<Text> { given(@copies.map(row => row.channel)) }

// These name each ticket or channel of any of the messages, in the order first seen.
pub fn tickets_of(messages: [Message]) -> Set<Text> {
  given(messages.flat_map(message => message.copies.map(row => row.ticket)))
}

pub fn channels_of(messages: [Message]) -> Set<Text> {
  given(messages.flat_map(message => message.copies.map(row => row.channel)))
}

fn given(cells: [Text]) -> Set<Text> { Set.of(cells.filter(cell => not cell.is_empty())) }

// A merged ticket may give its copies new ids, so the words decide, unless they were said twice. A
// row with no text could be any attachment, so there only the id can tell.
pub spec fn is_copy(a: Row, b: Row, rows: [Row]) -> Bool {
  a.content == b.content
    and (a.id == b.id or not (a.content.text.is_empty() or were_sent_separately(a, b, rows)))
}

// Says that each row is in one message, with all of its copies and nothing else.
pub spec fn counts_each_once(messages: [Message], rows: [Row]) -> Bool {
  (every row in rows {
    any message in messages { message.copies.has(row) }
  })
    and (every message in messages { is_made_from(message, rows) })
    and (every i, a in messages {
      every j, b in messages {
        every x in a.copies {
          every y in b.copies { is_copy(x, y, rows) == (i == j) }
        }
      }
    })
}

spec fn is_made_from(message: Message, rows: [Row]) -> Bool {
  message.copies.size > 0
    and every row in message.copies { rows.has(row) and row.content == message.content }
}

// Returns the messages in the order of their first rows.
pub fn merge_copies(rows: [Row]) -> List<Message> {
  proved require has_clear_ids(rows)
  claim counts_each_once(result, rows)

  repeats = number_repeats(rows)
  prove every a in rows {
    every b in rows {
      (fingerprint(a, repeats) == fingerprint(b, repeats)) == is_copy(a, b, rows)
    }
  }

  groups = rows.group_by(row => fingerprint(row, repeats)).values()
  prove every group in groups {
    group.size > 0 and every row in group { rows.has(row) }
  }

  prove every i, a in groups {
    every j, b in groups {
      every x in a {
        every y in b {
          (fingerprint(x, repeats) == fingerprint(y, repeats)) == (i == j)
        }
      }
    }
  }

  groups.map(copies => Message { content: copies[0].content, copies })
}

data Fingerprint { content: Content, id: Text?, repeat: Int? }

fn fingerprint(row: Row, repeats: Map<Text, Int>) -> Fingerprint {
  Fingerprint {
    content: row.content,
    id: if row.content.text.is_empty() { row.id } else { none },
    repeat: repeats.get(row.id),
  }
}

// If one id named two messages, a reply to it might answer the wrong question.
pub fn check_ids(rows: [Row]) {
  claim succeeds == has_clear_ids(rows)

  var first_rows = Map<Text, Row>()
  for at, row in rows {
    invariant every done in rows[..at] {
      first_rows.get(done.id) is some(seen) and seen.content == done.content
    }

    invariant every id, seen in first_rows { seen.id == id and rows.has(seen) }

    first = first_rows.get_or_insert(row.id, row)
    if first.content != row.content {
      fail Invalid {
        line: row.line,
        problem: "line {first.line} has the same id, but another time, sender, role or text",
      }
    }
  }
}
