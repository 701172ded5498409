import ./export { Row }
import ./samples { rally, row }
import ./stories { Scene, Story }

fn sizes(rows: [Row], should_fold: Bool = true) -> List<Int> {
  find_stops(Conversation.of(rows), should_fold).map(stop => stop.size())
}

test "back-and-forth is folded between its first and last messages" {
  expect sizes(rally(8)) == [1, 6, 1]
  expect sizes(rally(4)) == [1, 1, 1, 1]
  expect sizes(rally(6), should_fold: false) == [1, 1, 1, 1, 1, 1]
  expect sizes([]).is_empty()
}

test "a chat is folded even if only the agent's messages have links" {
  var rows = rally(8)
  for at in 0..8 by 2 { rows[at].replies_to.clear() }
  expect sizes(rows) == [1, 6, 1]
}

test "an unanswered message stays in sight, with what it replies to" {
  expect sizes(rally(7)) == [1, 4, 1, 1]
}

test "a note, or a message that was skipped, splits a fold" {
  var rows = rally(12)
  for edit later in rows[6..] { later.content.time += 1m }
  rows.push(row("x", 6, each(:note, :customer)))
  expect sizes(rows) == [1, 4, 1, 1, 1, 4, 1]
}

test "a late reply stays in sight, and so does what it replies to" {
  expect sizes(rally(10) + [row("late", 20, :agent, "m4")]) == [1, 3, 1, 5, 1]
}

test "a move to another ticket or channel stays in sight" {
  var rows = rally(10)
  is_ticket = each(true, false)
  for edit later in rows[4..] {
    if is_ticket { later.ticket = "T2" } else { later.channel = "chat" }
  }

  expect sizes(rows) == [1, 3, 1, 4, 1]
}

test "a fold holds no note and nothing unanswered" (scenes: List<Scene>) {
  story = Story.of(scenes)
  conversation = Conversation.of(story.rows)
  stops = find_stops(conversation, true)
  expect stops.sum(stop => stop.size()) == story.sent.size
  for stop in stops.filter(stop => stop.is_fold()) {
    expect not conversation.is_unanswered[stop.start..stop.end].has(true)
    expect conversation.messages[stop.start..stop.end].all(message => message.content.role != :note)
  }
}
