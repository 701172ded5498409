import time
import ./export { Row }
import ./reading { Reading, Sample }
import ./samples { rally, row }
import ./stories { number_of }

fn list_of(rows: [Row]) -> Text { list_open(Conversation.of(rows)) }

test "with nothing open, the list is empty" { expect list_of(rally(each(0, 6))) == "" }

test "a folded message has a number too" {
  expect list_of(rally(9)) == "9\tm8\t1970-01-01 00:08\t\tm8\n"
}

test "each ticket is named once, in the export's order, and a blank one isn't" {
  rows = ["T2", "", "T1", "T2"].map(ticket => row("q", 1, :customer, ticket: ticket))
  expect list_of(rows) == "1\tq\t1970-01-01 00:01\tT2;T1\tq\n"
}

test "no control character gets into a field" {
  hostile = "a{each("\t", "\n", "\u{1b}", "\u{9b}", "\u{202e}")}b"
  expect list_of([row(hostile, 1, :customer, ticket: hostile)])
    == "1\ta\u{fffd}b\t1970-01-01 00:01\ta\u{fffd}b\ta\u{fffd}b\n"
}

test "the list has a line for each red mark in the picture, and no other" (sample: Sample) {
  Reading { story, stops, .. } = sample.read()
  var expected = ""
  for stop in stops.filter(stop => stop.label == "Never answered") {
    rows = story.rows.filter(each_row => number_of(each_row.id) == stop.numbers[0])
    content = story.sent[stop.numbers[0]].content
    sent = time.format(content.time.second)[..16].replace("T", " ")
    tickets = Set.of(rows.map(each_row => each_row.ticket)).keys().join(";")
    expected.add("{stop.caption}\t{rows[0].id}\t{sent}\t{tickets}\t{content.text}\n")
  }

  expect list_open(Conversation.of(story.rows, sample.live.channels())) == expected
}
