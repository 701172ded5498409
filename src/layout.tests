import ./export { Role, Row }
import ./samples { chat_row, rally, row, unlinked_rally }
import ./stories { Scene, Story }

fn arcs_of(rows: [Row]) -> List<Text> {
  layout = Layout.of(Conversation.of(rows), true)
  List.filled_by(
    layout.spans.size,
    at => "{layout.spans[at].left}-{layout.spans[at].right} {layout.sides[at].name} {layout.levels[at]}",
  )
}

test "an exchange is a wave, and a fold keeps the arcs that leave it" {
  expect arcs_of(rally(3)) == ["0-1 above 1", "1-2 below 1"]
  expect arcs_of(rally(9)) == ["0-1 above 1", "1-2 above 1", "2-3 below 1"]
}

test "two interleaved answers go on opposite sides" {
  rows = [
    row("a", 1, :customer),
    row("b", 2, :customer),
    row("c", 3, :agent, "a"),
    row("d", 4, :agent, "b"),
  ]
  expect arcs_of(rows) == ["0-2 above 1", "1-3 below 1"]
}

test "an arc that stands for an answer and an automatic reply is the answer's" {
  rows = rally(6) + [row("ack", 0, :auto, "m0")]
  layout = Layout.of(Conversation.of(rows), true)
  expect layout.stops.size == 3 and layout.links[0] == Link { parent: 0, reply: 2 }
}

test "a shared arc is a guess unless an agent's stated reply shares it" {
  role = each(Role.agent, Role.auto)

  // An agent names only the second line of a burst, so the first line's answer is a guess.
  var rows = unlinked_rally(8)
  rows[1].content.role = :customer
  rows[2] = chat_row("m2", 2, :agent, "m1")
  rows[3] = chat_row("m3", 3, role, "m0")
  layout = Layout.of(Conversation.of(rows, ["chat"]), true)
  expect layout.stops.map(stop => stop.size()) == [1, 6, 1]
  expect layout.links[0].is_guess == (role != :agent)
}

test "replies that form a loop share an arc" {
  expect arcs_of([row("a", 1, :agent, "b"), row("b", 2, :agent, "a")]) == ["0-1 above 1"]
}

test "the arcs are the replies that don't lie within one fold" (
  scenes: List<Scene>,
  should_fold_newer: Bool,
) {
  conversation = Conversation.of(Story.of(scenes).rows)
  layout = Layout.of(conversation, should_fold_newer)
  var expected = Set<Span>()
  for link in conversation.links {
    from = layout.stops.count(stop => stop.end <= link.parent)
    to = layout.stops.count(stop => stop.end <= link.reply)
    if from != to {
      expected.add(Span { left: min(from, to), right: max(from, to) })
    }
  }

  expect Set.of(layout.spans) == expected and layout.spans.size == expected.size
}
