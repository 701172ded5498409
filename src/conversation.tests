import random
import ./export { Role }
import ./samples { chat_row, row }
import ./stories { Scene, Story, number_of }

fn order_of(rows: [Row]) -> Text {
  Conversation.of(rows).messages.map(message => message.copies[0].id).join(" ")
}

test "messages are in time order, whatever the export's order or their links" {
  expect order_of([row("c", 9, :agent), row("a", -5, :agent, "b"), row("b", 2, :customer)])
    == "a b c"
  expect order_of([]) == ""
}

test "at one instant, a reply follows its parent, and others keep the export's order" {
  expect order_of([row("c", 1, :customer, "b"), row("b", 1, :agent, "a"), row("a", 1, :customer)])
    == "a b c"
  expect order_of([row("y", 1, :customer), row("x", 1, :customer)]) == "y x"
}

test "a reply to several messages of its instant doesn't reorder them" {
  expect order_of([row("c", 1, :agent, "b a"), row("a", 1, :customer), row("b", 1, :customer)])
    == "a b c"
  expect order_of([
    row("d", 1, :agent, "b c"),
    row("a", 1, :customer),
    row("b", 1, :customer),
    row("c", 1, :customer, "a"),
  ]) == "a b c d"
}

test "replies that form a loop lose no message" {
  expect order_of([row("a", 1, :customer, "b"), row("b", 1, :agent, "a")]) == "b a"
}

fn unanswered_in(rows: [Row], chat_channels: [Text] = []) -> List<Text> {
  conversation = Conversation.of(rows, chat_channels)
  var texts = List<Text>()
  for at, message in conversation.messages {
    if conversation.is_unanswered[at] { texts.push(message.content.text) }
  }

  texts
}

test "only an agent's public reply is an answer" {
  question = row("q", 1, :customer)
  expect unanswered_in([question, row("r", 2, :agent, "q")]).is_empty()
  expect unanswered_in([question, row("r", 2, each(:note, :auto), "q")]) == ["q"]
  expect unanswered_in([question, row("r", 2, :customer, "q")]) == ["q", "r"]
}

test "a reply to something else in the thread isn't an answer" {
  between = row("n", 2, each(:note, :customer), "q")
  expect unanswered_in([row("q", 1, :customer), between, row("r", 3, :agent, "n")]) == ["q"]
}

test "an answer may have the question's own time, but not an earlier one" {
  expect unanswered_in([row("r", 5, :agent, "q"), row("q", 5, :customer)]).is_empty()
  expect unanswered_in([row("r", 4, :agent, "q"), row("q", 5, :customer)]) == ["q"]
}

test "thanks needs no answer if any of its rows is in a chat" {
  (in_chat, elsewhere) = (chat_row("thanks", 1, :customer), row("thanks", 1, :customer))
  expect unanswered_in([elsewhere, in_chat], ["chat"]).is_empty()
  expect unanswered_in([elsewhere], ["chat", ""]) == ["thanks"]
  expect unanswered_in([in_chat]) == ["thanks"]
}

test "thanks is a sign-off only from a customer, and only if it has no answer" {
  (role, named) = (each(Role.agent, Role.note), each("", "thanks"))
  rows = [chat_row("thanks", 1, :customer), chat_row("bye", 2, role, named)]
  expect Conversation.of(rows, ["chat"]).is_sign_off == [role == :note, false]
}

test "a second yes in the same minute, to another question, is another message" {
  first = row("yes", 1, :customer, "order?")
  second = Row { ..first, id: "again", replies_to: ["refund?"] }
  rows = [row("order?", 1, :agent), first, row("refund?", 1, :agent, "yes"), second]
  expect order_of(rows) == "order? yes refund? again"
  expect Conversation.of(rows).is_unanswered == [false, false, false, true]
}

// Reads a question and an agent's reply to it, with their times as an export writes them.
fn exchange_at(asked: Str, replied: Str) -> List<Row> {
  export.parse("""
    id,time,sender,role,reply_to,text
    q,{asked},Ann,customer,,q
    r,{replied},Bo,agent,q,r
    """).rows
}

test "a leap second is before the next second, and 100 ns are enough to come first" {
  (earlier, later) = each(
    ("2016-12-31T23:59:60.8Z", "2017-01-01T00:00:00.2Z"),
    ("2027-01-04T09:00:00.0000001Z", "2027-01-04T09:00:00.0000002Z"),
  )
  expect order_of(exchange_at(earlier, later)) == "q r"
  expect order_of(exchange_at(later, earlier)) == "r q"
}

// Three seconds in a row, in UTC and in India.
table Second  | utc: Str              | local: Str {
  before_leap | "2016-12-31T23:59:59" | "2017-01-01T05:29:59"
  leap        | "2016-12-31T23:59:60" | "2017-01-01T05:29:60"
  after_leap  | "2017-01-01T00:00:00" | "2017-01-01T05:30:00"
}

type Nanos = Int where 0 <= it <= 999_999_999
data Written { second: Second, nanos: Nanos, is_local: Bool }

fn Written.cell(self) -> Text {
  fraction = @nanos.zero_pad(9)
  if @is_local { "{@second.local}.{fraction}+05:30" } else { "{@second.utc}.{fraction}Z" }
}

test "messages are in the order of their times as they're written" (
  asked: Written,
  replied: Written,
) {
  rows = exchange_at(asked.cell(), replied.cell())
  is_early = (Int(replied.second), replied.nanos) < (Int(asked.second), asked.nanos)
  expect order_of(rows) == if is_early { "r q" } else { "q r" }
  expect unanswered_in(rows).has("q") == is_early
}

fn numbers_in(conversation: Conversation) -> List<Int> {
  conversation.messages.map(message => number_of(message.copies[0].id))
}

test "a story comes back from its shuffled rows and copies" (scenes: List<Scene>, seed: u64) {
  story = Story.of(scenes, seed)
  conversation = Conversation.of(story.rows)
  numbers = numbers_in(conversation)
  expect numbers.sorted() == List.filled_by(story.sent.size, number => number)
  expect conversation.messages.map(message => message.content.time).is_sorted()
  for at, number in numbers {
    parents = conversation.links.filter(link => link.reply == at).map(link => numbers[link.parent])
    expect parents.sorted() == story.sent[number].parents.keys().sorted()
    expect conversation.messages[at].content == story.sent[number].content
    expect conversation.is_unanswered[at] == story.is_unanswered(number)
  }
}

test "a reply follows its parent, unless it's dated before it or they form a loop" (
  scenes: List<Scene>,
  seed: u64,
) {
  story = Story.of(scenes, seed)
  conversation = Conversation.of(story.rows)
  numbers = numbers_in(conversation)
  for link in conversation.links {
    (parent, reply) = (numbers[link.parent], numbers[link.reply])
    expect link.parent < link.reply
      or story.sent[reply].content.time < story.sent[parent].content.time
      or story.follows_at_once(parent, reply)
  }
}

test "at one instant, a message is passed over only while it waits for a parent" (
  scenes: List<Scene>,
  seed: u64,
) {
  conversation = Conversation.of(Story.of(scenes, seed).rows.map(each_row => to_the_hour(each_row)))
  for at, message in conversation.messages {
    tied = conversation.links.filter(link => {
      link.reply == at
        and link.parent < at
        and conversation.messages[link.parent].content.time == message.content.time
    })

    ready_at = tied.map(link => link.parent + 1).max() else 0
    for other in conversation.messages[ready_at..at] {
      expect other.content.time < message.content.time
        or other.copies[0].line < message.copies[0].line
    }
  }
}

// Rounds the time down, so that many messages tie.
fn to_the_hour(take exact: Row) -> Row {
  exact.content.time.second = Moment.from_seconds(exact.content.time.second.seconds() / 3600 * 3600)
  exact
}

// A merge may copy a row into its own ticket or another, with its old id or a new one.
data Merge { is_moved: Bool, is_renumbered: Bool }
data Round { is_ask_missing: Bool, is_answered: Bool, merge: Merge? }

// An agent asks something new, and the customer always says the same, at the same instant.
fn Round.rows(self, number: Int) -> List<Row> {
  var rows: List<Row> = [Row { ..row("yes", 1, :customer, "ask{number}"), id: "yes{number}" }]
  if not @is_ask_missing { rows.push(row("ask{number}", 1, :agent)) }
  if @is_answered { rows.push(row("ok{number}", 1, :agent, "yes{number}")) }

  merge = @merge else return rows
  suffix = if merge.is_renumbered { "-copy" } else { "" }
  ids = rows.map(original => original.id)
  rows + rows.map(original => Row {
    ..original,
    id: "{original.id}{suffix}",
    replies_to: original.replies_to.map(id => if ids.has(id) { "{id}{suffix}" } else { "{id}" }),
    ticket: if merge.is_moved { "T2" } else { "" },
  })
}

test "each reply counts once and needs its own answer, whatever its words" (
  rounds: List<Round>,
  seed: u64,
) {
  var rows = List<Row>(), rng = random.new(seed)
  for number, round in rounds { rows.append(round.rows(number)) }
  rng.shuffle(edit rows)
  conversation = Conversation.of(rows)
  expect conversation.messages.size
    == 2 * rounds.size
      + rounds.count(round => round.is_answered)
      - rounds.count(round => round.is_ask_missing)
  for number, round in rounds {
    at = conversation.messages.find_where(
      message => message.copies.any(kept => kept.id == "yes{number}")
    ) else panic("every row is in a message")
    expect conversation.is_unanswered[at] == not round.is_answered
  }
}
