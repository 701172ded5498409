import ./conversation { Conversation }
import ./export { Role, Row }
import ./instant { Instant }
import ./samples { chat_row }

// Returns each guess as the agent's first id, ">", and the customer's.
fn guesses_in(rows: [Row], channels: [Text] = ["chat", "sms"]) -> Text {
  conversation = Conversation.of(rows, channels)
  ids = conversation.messages.map(message => message.copies[0].id)
  conversation.links
    .filter(link => link.is_guess)
    .map(link => "{ids[link.reply]}>{ids[link.parent]}")
    .join(" ")
}

test has_question_mark {
  "why?"          => true
  "why？ tell me" => true
  "لماذا؟"        => true
  "why"           => false
  ""              => false
}

test "an unlinked message answers a burst, but of its questions only the last" {
  burst = ["hi", "a?", "b?", "please"].map(id => chat_row(id, 1, :customer))
  expect guesses_in(burst + [chat_row("r", 2, :agent)]) == "r>hi r>b? r>please"
}

test "a question that has its own answer still keeps an earlier one from a guess" {
  expect guesses_in([
    chat_row("a?", 1, :customer),
    chat_row("b?", 2, :customer),
    chat_row("r", 3, :agent),
    chat_row("s", 4, :agent, "b?"),
  ]) == ""
}

test "a question mark in a note, or in another chat, doesn't keep a question from its guess" {
  between = each(chat_row("b?", 2, :note), chat_row("b?", 2, :customer, ticket: "T2"))
  expect guesses_in([chat_row("a?", 1, :customer), between, chat_row("r", 3, :agent)]) == "r>a?"
}

test "a reply to a later line of a burst answers the earlier ones, unless they're questions" {
  burst = ["hi", "a?", "b", "c"].map(id => chat_row(id, 1, :customer))
  reply = chat_row("r", 2, :agent, each("b", "gone b", "b2"))
  expect guesses_in(burst + [Row { ..burst[2], id: "b2", channel: "email" }, reply]) == "r>hi"
}

test "a reply to anything else, in any copy, is no guess, and no later message is tried" {
  reply = chat_row("r", 5, :agent)
  named = each("before", "note", "elsewhere", "after", "r", "gone")
  expect guesses_in([
    chat_row("before", 1, :customer),
    chat_row(each("q", "q?"), 2, :customer),
    chat_row("note", 3, :note),
    chat_row("elsewhere", 4, :customer, ticket: "T2"),
    reply,
    Row { ..reply, channel: "email", replies_to: [named] },
    chat_row("s", 6, :agent),
    chat_row("after", 7, :customer),
  ]) == ""
}

test "only an agent's message is a guess, and only for a customer's" {
  (first, second) = (each(Role.all), each(Role.all))
  expect guesses_in([chat_row("q", 1, first), chat_row("r", 2, second)])
    == if first == :customer and second == :agent { "r>q" } else { "" }
}

test "a chat is one named channel and one ticket, in the same row" {
  (question, reply) = (chat_row("q", 1, :customer), chat_row("r", 2, :agent))
  elsewhere = [Row { ..reply, channel: "sms" }, Row { ..reply, ticket: "T2" }]
  expect guesses_in([question] + elsewhere) == ""
  expect guesses_in([question, Row { ..question, ticket: "T2" }] + elsewhere) == "r>q"
  expect guesses_in([question, reply], [each("Chat", "chat ", "sms")]) == ""
  expect guesses_in([question, reply].map(row => Row { ..row, channel: "" }), [""]) == ""
}

test "a message in two chats is tried only with the first agent of either" {
  question = chat_row("q", 1, :customer)
  rows = [question, Row { ..question, channel: "sms" }, chat_row("s", 3, :agent)]
  expect guesses_in(rows + [Row { ..chat_row("r", 2, :agent), channel: "sms" }]) == "r>q"
  expect guesses_in(rows + [Row { ..chat_row("r", 2, :agent, "gone"), channel: "sms" }]) == ""
}

test "at one instant, the next message is the next on the line" {
  (question, reply) = (chat_row("q", 1, :customer), chat_row("r", 1, :agent))
  expect guesses_in([question, reply]) == "r>q"
  expect guesses_in([reply, question]) == ""
}

fn is_in_time(asked: Str, replied: Str) -> Bool {
  var rows = [chat_row("q", 0, :customer), chat_row("r", 0, :agent)]
  for at, written in [asked, replied] {
    rows[at].content.time = Instant.parse(written) else panic("it's a time")
  }

  guesses_in(rows) == "r>q"
}

test is_in_time {
  "2027-01-04T09:00:00Z", "2027-01-04T10:30:00+01:00"      => true
  "2027-01-04T09:00:00Z", "2027-01-04T09:30:00.000000001Z" => false
  "2027-01-04T09:00:00.5Z", "2027-01-04T09:30:00.5Z"       => true
  "2027-01-04T09:00:00.1Z", "2027-01-04T09:29:59.9Z"       => true
  "2027-01-04T09:00:00.9Z", "2027-01-04T09:30:01.1Z"       => false
  "2027-01-04T09:00:00Z", "2027-01-04T08:59:59Z"           => false
  "2016-12-31T23:45:00Z", "2017-01-01T00:15:00Z"           => true
  "0001-01-01T00:00:00Z", "9999-12-31T00:00:00Z"           => false
}
