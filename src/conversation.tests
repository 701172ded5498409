import ./samples { row }

fn order_of(rows: [Row]) -> Text {
  Conversation.of(rows).messages.map(message => message.copies[0].id).join(" ")
}

test "messages are in time order, whatever the export's order or their links" {
  expect order_of([row("c", 9, :agent), row("a", -5, :agent, "b"), row("b", 2, :customer)])
    == "a b c"
  expect order_of([]) == ""
}

test "at one instant, a reply follows its parent, and others keep the export's order" {
  expect order_of([row("c", 1, :customer, "b"), row("b", 1, :agent, "a"), row("a", 1, :customer)])
    == "a b c"
  expect order_of([row("y", 1, :customer), row("x", 1, :customer)]) == "y x"
}

test "replies that form a loop lose no message" {
  expect order_of([row("a", 1, :customer, "b"), row("b", 1, :agent, "a")]) == "b a"
}
