import unicode
import ./bidi { shown, without_marks }
import ./export { Row }
import ./reading { page_of, read_list, read_summary }
import ./samples { at_minute, row }
import ./typeset
import ./viewer { Page }

// `shown` goes from left to right, so it has an Arabic or Hebrew word's last letter first.
fn backward(word: Str) -> Text { word.char_list().reversed().map(c => "{c}").join("") }

const mixed_export = """
  id,time,sender,role,reply_to,ticket,channel,text
  a,2027-01-04T09:01:00Z,Jo,customer,,7,email,طلبت iPhone ووصلني iPad
  b,2027-01-04T09:02:00Z,Jo,customer,,7,email,הזמנתי iPhone וקיבלתי iPad
  c,2027-01-04T09:03:00Z,Jo,customer,,4711-2,دردشة,Refund?
  """

test "an Arabic or Hebrew message with Latin words reads from the right" {
  (at, ordered, received) = each((0, "طلبت", "ووصلني"), (1, "הזמנתי", "וקיבלתי"))
  page = page_of(export.parse(mixed_export).rows)
  expect read_summary(page)
    == "3 messages, 3 unanswered, 0 duplicates removed, 0 folded, 0 crossings"

  listed = read_list(page)[at]
  seen = "iPad {backward(received)} iPhone {backward(ordered)}"
  expect shown(listed.words[0].text) == seen
  expect shown(listed.tooltip).ends_with("): {seen}")
}

type Side = left | right

// Only letters have a side that they start from.
table Word      | written: Str     | start: Side? {
  latin         | "iPad"           | :left
  hebrew        | "\u{5d0}\u{5d1}" | :right
  arabic        | "\u{627}\u{62f}" | :right
  number        | "4711-2"         | none
  arabic_number | "\u{661}\u{662}" | none
  question_mark | "?"              | none
  long_latin    | "one two three four five six seven eight nine ten eleven twelve thirteen!" | :left
  long_number   | "10 11 12 13 14 15 16 17 18 19 20 21 22 23 24 25 26 27 28 29 30 31 32 33 34 35 36 37 38 39" | none
}

fn starts_from_right(words: [Word]) -> Bool {
  words.filter_map(word => word.start).first() == :right
}

test "a message runs as its first letter does, when it's wrapped, cut or pointed at" (
  words: List<Word>,
) {
  var question = row("q", 1, :customer)
  question.content.text = words.map(word => word.written).join(" ")
  from_right = starts_from_right(words)
  for parent in ["", "q"] {
    page = page_of([question, row("r", 2, :agent, parent)])
    listed = read_list(page)[0]
    for line in listed.words {
      expect shown(line.text) == shown(without_marks(line.text), from_right)
    }

    expect shown(listed.tooltip) == "customer (q): {shown(question.content.text, from_right)}"
  }
}

test "only a letter sets a text's direction, in any script" {
  before = each("", "12 (", "\u{661}", "\u{200e}", "\u{200f}", "\u{1f600}", "\u{61f}")
  from_right = each(
    "\u{5d0}",
    "\u{6cc}",
    "\u{710}",
    "\u{780}",
    "\u{7ca}",
    "\u{fb4f}",
    "\u{fefc}",
    "\u{10d00}",
    "\u{1e900}",
  )
  from_left = each("a", "я", "\u{915}", "票")
  expect Direction.of("{before}{from_right}{from_left}") == :right_to_left
  expect Direction.of("{before}{from_left}{from_right}") == :left_to_right
}

test "a ticket's number isn't turned around by an Arabic channel's name" {
  page = page_of(export.parse(mixed_export).rows)
  places = read_list(page)[2].places[0]
  expect shown(places.text) == "{backward("دردشة")} · 4711-2"
}

// A cell has words and direction marks in any order, so its marks needn't be balanced.
type Piece = word(Word) | mark(MarkNumber)
type Pieces = List<Piece> where 1 <= it.size <= 5
type MarkNumber = Int where 0 <= it < 12

const marks =
  "\u{2069}\u{202e}\u{2067}\u{2066}\u{2068}\u{202a}\u{202b}\u{202c}\u{202d}\u{200e}\u{200f}\u{61c}"

data Phrase { written: Text, from_right: Bool = false }

fn Phrase.of(pieces: [Piece]) -> Phrase {
  written: List<Text> = pieces.map(piece => match piece {
    :word(word) => "{word.written}"
    :mark(number) => "{marks.char_list()[number]}"
  })

  words = pieces.filter_map(piece => if piece is :word(word) { word } else { none })
  Phrase { written: written.join(""), from_right: starts_from_right(words) }
}

fn Phrase.alone(self) -> Text { shown(@written, @from_right) }

data Cells { id: Pieces, sender: Pieces, text: Pieces, channel: Pieces, ticket: Pieces }

fn Cells.row(self, number: Int) -> Row {
  var made = row("{Phrase.of(@id).written}{"!".repeat(number)}", number - 9, :customer)
  (made.content.sender, made.content.text) = (Phrase.of(@sender).written, Phrase.of(@text).written)
  (made.channel, made.ticket) = (Phrase.of(@channel).written, Phrase.of(@ticket).written)
  made
}

// Returns a picture with one fold, which holds these questions and an agent's answer to both.
fn folded(questions: [Cells; 2]) -> Page {
  (first, second) = (questions[0].row(0), questions[1].row(1))
  answer = Row { ..row("r", -1, :agent), replies_to: [first.id, second.id] }
  page_of([first, second, answer], fold_before: at_minute(0))
}

fn distinct(first: Pieces, second: Pieces) -> List<Phrase> {
  var phrases: List<Phrase> = [Phrase.of(first)]
  phrases.push_unique(Phrase.of(second))
  phrases
}

// Expects the line to show the label and then the names, each as it looks alone. If the line was
// cut, that's expected of the names before the cut.
fn expect_list(line: Str, label: Str, names: [Phrase]) {
  seen = shown(line)
  for count in 0..=names.size {
    start = "{label}{names[..count].map(name => name.alone()).join(", ")}"
    if start.size < seen.replace("…", "").size { expect seen.starts_with(start) }
    if count == names.size and not seen.contains("…") { expect seen == start }
  }
}

test "no sender or ticket reorders its neighbors in the title, a fold's row or a lane" (
  a: Cells,
  b: Cells,
) {
  page = folded([a, b])
  senders = distinct(a.sender, b.sender)
  expect_list(page.with_class("title")[0].text, "Conversation with ", senders)
  expect_list(read_list(page)[0].senders, "", senders + [Phrase { written: "agent" }])

  lanes = page.with_class("small")[1..]
  for at, ticket in distinct(a.ticket, b.ticket) {
    expect_list(lanes[at].text, "Ticket ", [ticket])
    expect shown(page.inside(lanes[at]).named("title")[0].text) == ticket.alone()
  }
}

test "a sender runs as its first letter does in its own row too" (cells: Cells) {
  var message = cells.row(0)
  message.content.role = each(:customer, :agent)
  page = page_of([message])
  expect_list(read_list(page)[0].senders, "", [Phrase.of(cells.sender)])
}

test "a row's tooltip shows each sender, id and text as it looks alone" (a: Cells, b: Cells) {
  page = folded([a, b])
  lines = read_list(page)[0].tooltip.lines()
  for at, cells in [a, b] {
    id = Phrase { ..Phrase.of(cells.id), written: cells.row(at).id }
    expect shown(lines[at])
      == "{Phrase.of(cells.sender).alone()} ({id.alone()}): {Phrase.of(cells.text).alone()}"
  }
}

test "a row's channels and then its tickets go from left to right, each as it looks alone" (
  a: Cells,
  b: Cells,
) {
  page = folded([a, b])
  var waiting = distinct(a.channel, b.channel) + distinct(a.ticket, b.ticket)
  for line in read_list(page)[0].places {
    rest = waiting.split_off(line.text.count(" · ") + 1)
    names = replace(edit waiting, rest)
    expect shown(line.text) == names.map(name => name.shortened().alone()).join(" · ")
    for tooltip in page.inside(line).named("title") {
      expect shown(tooltip.text) == names.map(name => name.alone()).join(" · ")
    }
  }

  expect waiting.is_empty()
}

fn Phrase.shortened(self) -> Phrase {
  kept = unicode.first_graphemes(@written, 40)
  if kept == @written { self } else { Phrase { ..self, written: "{kept}…" } }
}

test "a picture with nothing that runs from the right has no direction marks" {
  cell = each("Jo", "Zoë (4711-2)", "Жанна", "票", "\u{1f600}").repeat(each(1, 200))
  var question = row(cell, 1, :customer, ticket: cell)
  (question.content.sender, question.content.text, question.channel) = (cell, cell, cell)
  for element in page_of([question]).elements { expect element.text == without_marks(element.text) }
}

test "isolating a text doesn't change where it's cut, and the ellipsis is at its own end" {
  text = "\u{5d0}".repeat(10)
  room = each(30..120)
  expect shown(typeset.fit(isolate(text), room)) == backward(typeset.fit(text, room))
}
