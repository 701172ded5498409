import ./samples { row }

test "a merged message has a dot in each of its tickets, and each day is named once" {
  conversation = Conversation.of([
    row("a", 1, :customer, ticket: "T1"),
    row("b", 2, :agent, "a", ticket: "T2"),
    row("a", 1, :customer, ticket: "T2"),
    row("c", 24 * 60, :customer),
  ])
  layout = Layout.of(conversation, true)
  stops = place_stops(conversation, layout)
  lanes = dots_by_ticket(conversation, stops)
  expect lanes.size == 2 and lanes["T1"] == [stops[0].x] and lanes["T2"] == [stops[0].x, stops[1].x]

  svg = draw(conversation, layout).svg.into_text()
  expect svg.count("class='dot'") == 3
  expect svg.count(">1 Jan<") == 1 and svg.count(">2 Jan<") == 1 and svg.contains(">00:02<")
}
