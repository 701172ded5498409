import ./export { Row }
import ./folds { find_stops }
import ./samples { rally, row }

fn transcript_of(rows: [Row]) -> Text {
  conversation = Conversation.of(rows)
  draw(conversation, find_stops(conversation, true)).svg.into_text()
}

test "an unanswered message says what it got instead" {
  question = row("q", 5, :customer)
  expect transcript_of([question]).contains(">Never answered.<")
  expect transcript_of([
    question,
    row("a", 6, :auto, "q"),
    row("n", 7, :note, "q"),
    row("o", 8, :note, "q"),
  ]).contains(">Never answered. It got only an automatic reply and an internal note.<")
  expect not transcript_of([question, row("n", 6, :note, "q"), row("r", 7, :agent, "q")])
    .contains("Never")
}

test "a long message is cut short unless it's unanswered" {
  var question = row("q", 1, :customer)
  question.content.text = "{"word ".repeat(100)}why?"
  expect transcript_of([question]).contains(" why?</text>")
  expect not transcript_of([question, row("r", 2, :agent, "q")]).contains(" why?</text>")
}

test "a fold names its messages" {
  expect transcript_of(rally(8))
    .contains(">Messages 2 to 7: routine back-and-forth until 1 Jan, 00:06.<")
}
