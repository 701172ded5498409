import random
import ./samples { Step, row, story }

fn order_of(rows: [Row]) -> Text {
  Conversation.of(rows).messages.map(message => message.copies[0].id).join(" ")
}

test "messages are in time order, whatever the export's order or their links" {
  expect order_of([row("c", 9, :agent), row("a", -5, :agent, "b"), row("b", 2, :customer)])
    == "a b c"
  expect order_of([]) == ""
}

test "at one instant, a reply follows its parent, and others keep the export's order" {
  expect order_of([row("c", 1, :customer, "b"), row("b", 1, :agent, "a"), row("a", 1, :customer)])
    == "a b c"
  expect order_of([row("y", 1, :customer), row("x", 1, :customer)]) == "y x"
}

test "replies that form a loop lose no message" {
  expect order_of([row("a", 1, :customer, "b"), row("b", 1, :agent, "a")]) == "b a"
}

fn unanswered_in(rows: [Row]) -> List<Text> {
  conversation = Conversation.of(rows)
  var texts = List<Text>()
  for at, message in conversation.messages {
    if conversation.is_unanswered[at] { texts.push(message.content.text) }
  }

  texts
}

test "only an agent's public reply is an answer" {
  question = row("q", 1, :customer)
  expect unanswered_in([question, row("r", 2, :agent, "q")]).is_empty()
  expect unanswered_in([question, row("r", 2, each(:note, :auto), "q")]) == ["q"]
  expect unanswered_in([question, row("r", 2, :customer, "q")]) == ["q", "r"]
}

test "a reply to something else in the thread isn't an answer" {
  between = row("n", 2, each(:note, :customer), "q")
  expect unanswered_in([row("q", 1, :customer), between, row("r", 3, :agent, "n")]) == ["q"]
}

test "an answer may have the question's own time, but not an earlier one" {
  expect unanswered_in([row("r", 5, :agent, "q"), row("q", 5, :customer)]).is_empty()
  expect unanswered_in([row("r", 4, :agent, "q"), row("q", 5, :customer)]) == ["q"]
}

test "a story comes back from its shuffled rows and copies" (steps: List<Step>, seed: u64) {
  var rows = story(steps), rng = random.new(seed), forgotten = List<Text>()
  rng.shuffle(edit rows)
  for at, step in steps {
    var is_answered = false
    for later in at + 1..steps.size {
      if steps[later].role == :agent and later - steps[later].back == at { is_answered = true }
    }

    if step.role == :customer and not is_answered { forgotten.push("m{at}") }
  }

  conversation = Conversation.of(rows)
  expect conversation.messages.size == steps.size
  expect conversation.messages.map(message => message.content.time).is_sorted()
  expect conversation.links.all(link => link.parent < link.reply)
  expect unanswered_in(rows).sorted() == forgotten.sorted()
}
