// Reads a help desk's export: a CSV file with a row for each copy of a message.
import csv
import time
import unicode

// A `note` is internal, so the customer never sees it. An `auto` message is sent by a machine, as
// "We got your request" is.
pub type Role = customer | agent | note | auto

// What all the copies of a message have in common.
pub data Content { time: Moment, sender: Text, role: Role, text: Text }

// A ticket, a channel or a text that the export doesn't give is empty.
pub data Row {
  line: Int,
  id: Text,
  content: Content,
  replies_to: List<Text>,
  ticket: Text,
  channel: Text,
}

pub data Invalid { line: Int, problem: Text }

const required_columns: [Str; 5] = ["id", "time", "sender", "role", "reply_to"]

pub fn parse(text: Str) -> List<Row> {
  read_rows(text) catch csv.ParseError(e) {
    fail Invalid { line: e.line, problem: "{e.kind.message()}" }
  }
}

fn read_rows(text: Str) -> List<Row> {
  var reader = csv.named_reader(text, ',')
  reader.rename_columns(name => name.trim().lower_ascii())
  for column in required_columns {
    if not reader.names.any(name => name == column) {
      fail Invalid { line: reader.line, problem: "the header has no {column} column" }
    }
  }

  var rows = List<Row>()
  while reader.next() { rows.push(read_row(reader)) }
  rows
}

fn read_row(reader: csv.Reader) -> Row {
  line = reader.line
  id = required_cell(reader, "id")

  // A reply to "a;b" would be taken as the answer to a.
  if id.has(';') {
    fail Invalid { line, problem: "the id has a ; in it, so no reply could name it" }
  }

  sent = time.parse(required_cell(reader, "time")) else fail Invalid {
    line,
    problem: "the time isn't like 2027-01-04T09:30:00Z or 2027-01-04T10:30:00+01:00",
  }

  sender = required_cell(reader, "sender")
  role = Role.from_name(required_cell(reader, "role").lower_ascii())
    else fail Invalid { line, problem: "the role isn't customer, agent, note or auto" }

  Row {
    line,
    id,
    content: Content { time: sent, sender, role, text: cell(reader, "text") },
    replies_to: split_ids(cell(reader, "reply_to")),
    ticket: cell(reader, "ticket"),
    channel: cell(reader, "channel"),
  }
}

// Each run of whitespace becomes one space, since copies of a message are often wrapped
// differently.
fn cell(reader: csv.Reader, column: Str) -> Text {
  unicode.words(reader.get(column) else "").join(" ")
}

fn required_cell(reader: csv.Reader, column: Str) -> Text {
  value = cell(reader, column)
  if value.is_empty() {
    fail Invalid { line: reader.line, problem: "the {column} is blank" }
  }

  value
}

fn split_ids(ids: Str) -> List<Text> {
  var found = List<Text>()
  for id in ids.split(';') {
    if not id.is_blank() { found.push(id.trim()) }
  }

  found
}
