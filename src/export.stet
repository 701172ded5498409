// Reads a help desk's export: a CSV file with a row for each copy of a message.
import csv
import unicode
import ./instant { Instant }

// A `note` is internal, so the customer never sees it. An `auto` message is sent by a machine, as
// "We got your request" is.
pub type Role = customer | agent | note | auto

// What all the copies of a message have in common.
pub data Content { time: Instant, sender: Text, role: Role, text: Text }

// A ticket, a channel or a text that the export doesn't give is empty.
pub data Row {
  line: Int,
  id: Text,
  content: Content,
  replies_to: List<Text>,
  ticket: Text,
  channel: Text,
}

// `columns` names those that were read, which tells a missing column from a blank one.
pub data Export { columns: List<Text>, rows: List<Row> }

pub data Invalid { line: Int, problem: Text }

const required_columns: [Str; 5] = ["id", "time", "sender", "role", "reply_to"]
const optional_columns: [Str; 3] = ["ticket", "channel", "text"]

pub fn parse(text: Str) -> Export {
  read_csv(text) catch csv.ParseError(e) {
    fail Invalid { line: e.line, problem: "{e.kind.message()}" }
  }
}

fn read_csv(text: Str) -> Export {
  var reader = csv.reader(text, ',')
  _ = reader.next()
  columns = find_columns(reader.row, reader.line)
  width = reader.row.size

  var rows = List<Row>()
  while reader.next() {
    if reader.row.size != width {
      fail csv.ParseError { line: reader.line, kind: :wrong_cell_count }
    }

    rows.push(read_row(Record { line: reader.line, cells: reader.row, columns }))
  }

  Export { columns: columns.keys(), rows }
}

// csv.named_reader would refuse any repeated name, even of a column that's ignored.
fn find_columns(header: [Text], line: Int) -> Map<Text, Size> {
  var columns = Map<Text, Size>()
  for at, heading in header {
    name = unicode.trim(heading).lower_ascii()
    if not (required_columns.has(name) or optional_columns.has(name)) { continue }
    if columns.has(name) {
      fail Invalid { line, problem: "the header has two {name} columns" }
    }

    columns[name] = at
  }

  for name in required_columns {
    if not columns.has(name) {
      fail Invalid { line, problem: "the header has no {name} column" }
    }
  }

  columns
}

// A row as it's written. `columns` has the position of each column's cell.
data Record { line: Int, cells: [Text], columns: read Map<Text, Size> }

fn read_row(record: Record) -> Row {
  line = record.line
  id = required_cell(record, "id")

  // A reply to "a;b" would be taken as the answer to a.
  if id.has(';') {
    fail Invalid { line, problem: "the id has a ; in it, so no reply could name it" }
  }

  sent = Instant.parse(required_cell(record, "time"))
    else fail Invalid { line, problem: "the time isn't like {instant.examples}" }

  sender = required_cell(record, "sender")
  role = Role.from_name(required_cell(record, "role").lower_ascii())
    else fail Invalid { line, problem: "the role isn't customer, agent, note or auto" }

  Row {
    line,
    id,
    content: Content { time: sent, sender, role, text: cell(record, "text") },
    replies_to: split_ids(cell(record, "reply_to")),
    ticket: cell(record, "ticket"),
    channel: cell(record, "channel"),
  }
}

// Each run of whitespace becomes one space, since copies of a message are often wrapped
// differently.
pub fn tidy_spaces(written: Str) -> Text { unicode.words(written).join(" ") }

fn cell(record: Record, column: Str) -> Text {
  at = record.columns.get(column) else return ""
  tidy_spaces(record.cells[at])
}

fn required_cell(record: Record, column: Str) -> Text {
  value = cell(record, column)
  if value.is_empty() {
    fail Invalid { line: record.line, problem: "the {column} is blank" }
  }

  value
}

fn split_ids(ids: Str) -> List<Text> {
  var found = List<Text>()
  for id in ids.split(';') {
    if not id.is_blank() { found.push(id.trim()) }
  }

  found
}
