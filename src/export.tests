import random
import tasks

const header = "id,time,sender,role,reply_to\n"

test "reads every column, in any order and case, and skips unknown ones" {
  rows = parse("""
    Ticket, ID ,time,sender,role,priority,channel,reply_to,text
    T1,m3,1970-01-01T01:00:05+01:00, Ann ,Customer,high,email,m1; m2;,"Where is
      my order, please?"
    """).rows
  content = Content {
    time: Instant { second: Moment.from_seconds(5) },
    sender: "Ann",
    role: :customer,
    text: "Where is my order, please?",
  }

  expect rows.size == 1
  expect rows[0]
    == Row { line: 2, id: "m3", content, replies_to: ["m1", "m2"], ticket: "T1", channel: "email" }
}

test "the ticket, the channel and the text may be left out" {
  row = parse("\u{feff}{header}m1,2027-01-04T09:30:00Z,Bo,note,\r\n").rows[0]
  expect row.ticket == "" and row.channel == "" and row.content.text == ""
  expect row.replies_to.is_empty()
}

test "a column that's ignored may have another's name" {
  expect parse("Tag,Tag,{header}a,b,m1,2027-01-04T09:30:00Z,Bo,note,").rows[0].id == "m1"
}

test "a no-break space beside a column's name doesn't hide the column" {
  expect parse("text\u{a0},{header}Hi,m1,2027-01-04T09:30:00Z,Bo,note,").rows[0].content.text
    == "Hi"
}

const full_row: List<(Text, Text)> = [
  ("id", "m1"),
  ("time", "2027-01-04T09:30:00Z"),
  ("sender", "Ann"),
  ("role", "customer"),
  ("reply_to", "m0"),
  ("ticket", "T1"),
  ("channel", "chat"),
  ("text", "Hi"),
]

// Takes each column's name and its cell in the only row.
fn export_of(columns: [(Text, Text)]) -> Text {
  var out = csv.Writer.for_programs(',')
  out.write_row(columns.map(column => column.0))
  out.write_row(columns.map(column => column.1))
  out.take_text()
}

type ExtraColumn = tag | status | texts

test "a row is the same however its header is written" (extras: List<ExtraColumn?>, seed: u64) {
  var rng = random.new(seed), columns = copy full_row
  for extra in extras { columns.push((extra?.name else "", "ignored")) }
  rng.shuffle(edit columns)
  spaces = ["", " ", "\t", "\u{a0}", "\u{3000}"]
  for edit column in columns {
    space = spaces[rng.below(spaces.size)]
    if rng.below(2) == 0 { column.0 = column.0.upper_ascii() }
    column.0 = "{space}{column.0}{space}"
  }

  expect parse(export_of(columns)).rows == parse(export_of(full_row)).rows
}

test "a column that's read can't be named twice" {
  (name, value) = each(full_row)
  expect parse(export_of(full_row + [(name.upper_ascii(), value)])) fails Invalid { line: 1, .. }
}

fn time_in(cell: Str) -> Instant {
  parse("{header}m1,{cell},Ann,customer,").rows[0].content.time
}

test "a time is read to the nanosecond, and a leap second stays in its own day" {
  expect time_in("1970-01-01T00:00:00.0000000019Z") == Instant { second: Moment.epoch(), nanos: 1 }
  expect time_in("2016-12-31T23:59:60Z").second == time_in("2016-12-31T23:59:59Z").second
}

test "a header alone is an empty export" { expect parse(header).rows.is_empty() }

table Mistake | row: Str                                | problem: Str {
  no_id       | ",2027-01-04T09:30:00Z,Ann,customer,"   | "the id is blank"
  split_id    | "m0;1,2027-01-04T09:30:00Z,Ann,auto,"   | "the id has a ;"
  no_sender   | "m1,2027-01-04T09:30:00Z, ,customer,"   | "the sender is blank"
  no_role     | "m1,2027-01-04T09:30:00Z,Ann,,"         | "the role is blank"
  odd_role    | "m1,2027-01-04T09:30:00Z,Ann,private,"  | "the role isn't"
  no_zone     | "m1,2027-01-04T09:30:00,Ann,customer,"  | "the time isn't"
  no_day      | "m1,2027-02-30T09:30:00Z,Ann,customer," | "the time isn't"
  short       | "m1,2027-01-04T09:30:00Z,Ann,agent"     | "a row has a different number of cells"
  long        | "m1,2027-01-04T09:30:00Z,Bo,agent,a,b"  | "a row has a different number of cells"
  quote       | "m1,\"2027"                             | "a quote isn't closed"
}

test "a bad row is refused with its line" {
  mistake = each(Mistake.all)
  _ = parse("{header}m0,2027-01-04T09:00:00Z,Ann,customer,\n{mistake.row}\n") catch e {
    expect e.line == 3 and e.problem.starts_with(mistake.problem)
    return
  }

  expect false
}

test "a missing column is named" {
  expect parse("id,time,sender,role\n") fails Invalid {
    line: 1,
    problem: "the header has no reply_to column",
  }

  expect parse("") fails Invalid { line: 1, problem: "the header has no id column" }
}

test "damaged input doesn't hang or panic" (position: u16, new_byte: u8?) {
  var input = copy "{header}m1,2027-01-04T09:30:00Z,\"A, é\",agent,m0;m2\n".bytes
  index = Int(position) % input.size
  if new_byte is some(byte) { input[index] = byte } else { input.truncate(index) }
  _ = tasks.isolated(
    limits: tasks.Limits { cpu: :total(1s), memory: 1 << 28 },
    () => parse(input.utf8_lossy()).rows.size catch _ { 0 },
  )
}
