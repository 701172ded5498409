import ./export { Role, Row }
import ./instant { Instant }
import ./reading { Live, Reading, Sample }
import ./samples { at_minute, chat_row, rally, row }
import ./stories { Scene, Story }

fn sizes(rows: [Row], should_fold_newer: Bool = true) -> List<Int> {
  find_stops(Conversation.of(rows), should_fold_newer).map(stop => stop.size())
}

test "back-and-forth is folded between its first and last messages" {
  expect sizes(rally(8)) == [1, 6, 1]
  expect sizes(rally(4)) == [1, 1, 1, 1]
  expect sizes(rally(6), should_fold_newer: false) == [1, 1, 1, 1, 1, 1]
  expect sizes([]).is_empty()
}

test "a chat is folded even if only the agent's messages have links" {
  var rows = rally(8)
  for at in 0..8 by 2 { rows[at].replies_to.clear() }
  expect sizes(rows) == [1, 6, 1]
}

test "an unanswered message stays in sight, with what it replies to" {
  expect sizes(rally(7)) == [1, 4, 1, 1]
}

test "a note, or a message that was skipped, splits a fold" {
  var rows = rally(12)
  for edit later in rows[6..] { later.content.time.second += 1m }
  rows.push(row("x", 6, each(:note, :customer)))
  expect sizes(rows) == [1, 4, 1, 1, 1, 4, 1]
}

test "a late reply stays in sight, and so does what it replies to" {
  expect sizes(rally(10) + [row("late", 20, :agent, "m4")]) == [1, 3, 1, 5, 1]
}

test "a reply is prompt from three places away, but not from four" {
  var rows = rally(10)
  rows[5].replies_to.push("m2")
  expect sizes(rows) == [1, 8, 1]
  rows[5].replies_to.push("m1")
  expect sizes(rows) == [1, 1, 3, 1, 3, 1]
}

test "a message with no links stays in sight" {
  expect sizes(rally(10) + [row("survey", 4, :auto)]) == [1, 4, 1, 4, 1]
}

test "a message with a copy in another channel stays in sight" {
  rows = rally(10)
  expect sizes(rows + [Row { ..rows[4], channel: "chat" }]) == [1, 3, 1, 1, 3, 1]
}

test "a move to another ticket or channel stays in sight" {
  var rows = rally(10)
  is_ticket = each(true, false)
  for edit later in rows[4..] {
    if is_ticket { later.ticket = "T2" } else { later.channel = "chat" }
  }

  expect sizes(rows) == [1, 3, 1, 4, 1]
}

// Returns a rally in which the message at `late` comes `wait` after the one before it.
fn delayed_rally(count: Size, late: Size, wait: Duration) -> List<Row> {
  var rows = rally(count)
  for edit later in rows[late..] { later.content.time.second += wait - 1m }
  rows
}

test "an answer is slow after more than 24 hours, and stays in sight with its question" {
  rows = delayed_rally(6, 3, each(24h + 1s, 24h * 181))
  expect sizes(rows) == [1, 1, 1, 1, 1, 1]
  expect not Conversation.of(rows).is_unanswered.has(true)
  expect sizes(delayed_rally(6, 3, 24h)) == [1, 4, 1]
}

// Says whether anything is folded in a rally whose middle question and answer have these times.
fn is_folded(asked: Str, replied: Str) -> Bool {
  var rows = rally(6)
  for at in 0..6 {
    rows[at].content.time =
      Instant.parse(if at < 3 { asked } else { replied }) else panic("it's a time")
  }

  sizes(rows).size < 6
}

test is_folded {
  "2027-01-04T09:20:00Z", "2027-01-05T10:20:00+01:00"      => true
  "2027-01-04T09:20:00Z", "2027-01-05T04:20:01-05:00"      => false
  "2027-01-04T09:20:00Z", "2027-01-05T09:20:00.000000001Z" => false
  "2027-01-04T09:20:00.5Z", "2027-01-05T09:20:00.5Z"       => true
  "2027-01-04T09:20:00.9Z", "2027-01-05T09:20:01.1Z"       => false
  "2027-01-04T09:20:00.1Z", "2027-01-05T09:19:59.9Z"       => true
  "2016-12-31T12:00:00Z", "2017-01-01T12:00:00Z"           => true
  "2016-12-30T23:59:59.9Z", "2016-12-31T23:59:60Z"         => false
  "2016-12-31T23:59:60.5Z", "2017-01-02T00:00:00Z"         => false
  "0001-01-01T00:00:00Z", "9999-12-31T00:00:00Z"           => false
}

test "the messages around a slow answer are still folded" {
  expect sizes(delayed_rally(12, 5, 72h)) == [1, 3, 1, 1, 5, 1]
}

test "an answer is slow even if another came sooner" {
  var rows = delayed_rally(8, 3, 72h)
  rows.push(row("looking", 3, :agent, "m2"))
  expect sizes(rows) == [1, 1, 1, 1, 1, 3, 1]
}

test "an answer to a copy of the question can be slow" {
  var rows = delayed_rally(6, 3, 72h)
  rows[3].replies_to = ["x"]
  for id in ["x", "y"] { rows.push(Row { ..rows[2], id, replies_to: [] }) }
  expect sizes(rows) == [1, 1, 1, 1, 1, 1]
}

test "a customer may take days to write back" {
  expect sizes(delayed_rally(6, 2, 24h * 7)) == [1, 4, 1]
}

test "a late follow-up or automatic reply isn't a slow answer" {
  (role, parent) = each((Role.auto, "m2"), (Role.agent, "m3"))
  expect sizes(delayed_rally(6, 4, 72h) + [row("late", 48 * 60, role, parent)]) == [1, 5, 1]
}

test "a sign-off stays in sight, but not what it replies to, or a reply that skips it" {
  rows = (rally(10) + [row("thanks", 4, :customer, "m3")]).map(linked => Row {
    ..linked,
    channel: "chat",
  })

  expect find_stops(Conversation.of(rows, ["chat"]), true).map(stop => stop.size())
    == [1, 4, 1, 4, 1]
}

fn sizes_before(minute: Int, rows: [Row], should_fold_newer: Bool = true) -> List<Int> {
  find_stops(Conversation.of(rows, ["chat"]), should_fold_newer, at_minute(minute))
    .map(stop => stop.size())
}

test "old messages fold, whatever their roles, places and links, even the first and the last" {
  rows = [
    row("q", 0, :customer, ticket: "T1"),
    row("ack", 1, :auto),
    row("n", 2, :note, "q", ticket: "T2"),
    chat_row("early", 3, :agent, "a"),
    row("a", 4, :agent, "q n gone"),
  ]
  expect sizes_before(5, rows, each(true, false)) == [5]
  expect sizes_before(5, []).is_empty()
}

fn sizes_of_ten_before(minute: Int, should_fold_newer: Bool) -> List<Int> {
  sizes_before(minute, rally(10), should_fold_newer)
}

// A message at the very time is newer, and each side of it needs three of its own to fold.
test sizes_of_ten_before {
  0, true  => [1, 8, 1]
  2, true  => [1, 1, 7, 1]
  3, true  => [3, 6, 1]
  6, true  => [6, 3, 1]
  7, true  => [7, 1, 1, 1]
  9, true  => [9, 1]
  10, true => [10]
  6, false => [6, 1, 1, 1, 1]
}

test "an old unanswered message or sign-off stays in sight, but its neighbors don't" {
  rows = rally(10) + [chat_row(each("why?", "thanks"), 4, :customer, "m3")]
  expect sizes_before(99, rows) == [5, 1, 5]
}

test "an old slow answer stays in sight, and so does its question, even if the answer is newer" {
  expect sizes_before(9999, delayed_rally(12, 5, 24h + 1s)) == [4, 1, 1, 6]
  expect sizes_before(5, delayed_rally(12, 5, 24h + 1s)) == [4, 1, 1, 5, 1]
  expect sizes_before(9999, delayed_rally(12, 5, 24h)) == [12]
}

test "a newer reply to a folded note stays in sight" {
  var rows = rally(10) + [row("n", 2, :note)]
  rows[4].replies_to.push("n")
  expect sizes_before(4, rows) == [5, 1, 4, 1]
}

test "a fold holds no note and nothing unanswered" (scenes: List<Scene>) {
  story = Story.of(scenes)
  conversation = Conversation.of(story.rows)
  stops = find_stops(conversation, true)
  expect stops.sum(stop => stop.size()) == story.sent.size
  for stop in stops.filter(stop => stop.is_fold()) {
    expect not conversation.is_unanswered[stop.start..stop.end].has(true)
    expect conversation.messages[stop.start..stop.end].all(message => message.content.role != :note)
  }
}

// This follows NOTES.md. `order` has the story's numbers, as they stand on the line.
fn may_be_folded(story: Story, order: [Int], at: Int) -> Bool {
  message = story.sent[order[at]]
  var replies = List<(Int, Int)>()
  for other, number in order {
    if message.parents.has(number) { replies.push((other, at)) }
    if story.sent[number].parents.has(order[at]) { replies.push((at, other)) }
  }

  if story.is_old(order[at]) {
    return not story.is_unanswered(order[at])
      and not message.is_sign_off
      and not replies.any(((parent, reply)) => story.is_slow(order[reply], order[parent]))
  }

  if at == 0 or at == order.size - 1 { return false }
  before = story.sent[order[at - 1]]
  before.tickets == message.tickets
    and before.channel == message.channel
    and not message.is_sign_off
    and not replies.is_empty()
    and replies.all(((parent, reply)) => {
      parent < reply <= parent + 3
        and not story.is_slow(order[reply], order[parent])
        and order[parent..reply + 1].all(number => is_ordinary(story, number))
    })
}

fn is_ordinary(story: Story, number: Int) -> Bool {
  story.sent[number].content.role != :note and not story.is_unanswered(number)
}

test "the folds are the runs of three or more routine messages" (
  scenes: List<Scene>,
  seed: u64,
  live: Live,
) {
  expect_routine_runs(Sample { scenes, seed, should_fold_newer: true, live })
}

test "with --fold-before, old and newer messages make separate runs" (sample: Sample, cut: u8) {
  expect_routine_runs(Sample { ..sample, cut })
}

fn expect_routine_runs(sample: Sample) {
  Reading { story, stops, .. } = sample.read()
  order = stops.flat_map(stop => stop.numbers)
  verdicts = List.filled_by(order.size, at => {
    is_old = story.is_old(order[at])
    ((is_old or sample.should_fold_newer) and may_be_folded(story, order, at), is_old)
  })

  var expected = List<Int>()
  for run in verdicts.chunks_by(verdict => verdict) {
    if run[0].0 and run.size >= 3 { expected.push(run.size) } else { expected.grow_by(run.size, 1) }
  }

  expect stops.map(stop => Int(stop.numbers.size)) == expected
}

test "--fold-before hides no newer message that was in sight, and renumbers none" (
  sample: Sample,
  cut: u8,
) {
  plain = Sample { ..sample, cut: none }.read().stops
  Reading { story, stops, .. } = Sample { ..sample, cut }.read()
  expect stops.flat_map(stop => stop.numbers) == plain.flat_map(stop => stop.numbers)
  for seen in plain.filter(stop => stop.numbers.size == 1 and not story.is_old(stop.numbers[0])) {
    expect stops.any(stop => stop.numbers == seen.numbers and stop.caption == seen.caption)
  }
}
