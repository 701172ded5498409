import ./bidi { shown, without_marks }
import ./conversation { Conversation }
import ./export { Row }
import ./layout { Layout }
import ./picture
import ./samples { at_minute, row }
import ./viewer { Page }

// Messages before minute 0 are folded.
fn page_of(rows: [Row]) -> Page {
  conversation = Conversation.of(rows)
  Page.of(picture.draw(conversation, Layout.of(conversation, false, at_minute(0))))
}

// `shown` goes from left to right, so it has an Arabic or Hebrew word's last letter first.
fn backward(word: Str) -> Text { word.char_list().reversed().map(c => "{c}").join("") }

const mixed_export = """
  id,time,sender,role,reply_to,ticket,channel,text
  a,2027-01-04T09:01:00Z,Jo,customer,,7,email,طلبت iPhone ووصلني iPad
  b,2027-01-04T09:02:00Z,Jo,customer,,7,email,הזמנתי iPhone וקיבלתי iPad
  c,2027-01-04T09:03:00Z,Jo,customer,,4711-2,دردشة,Refund?
  """

test "an Arabic or Hebrew message with Latin words reads from the right" {
  (at, ordered, received) = each((0, "طلبت", "ووصلني"), (1, "הזמנתי", "וקיבלתי"))
  page = page_of(export.parse(mixed_export).rows)
  expect page.with_class("quiet")[0].text
    == "3 messages, 3 unanswered, 0 duplicates removed, 0 folded, 0 crossings"

  listed = page.inside(page.with_class("row")[at])
  seen = "iPad {backward(received)} iPhone {backward(ordered)}"
  expect shown(listed.with_class("words")[0].text) == seen
  expect shown(listed.named("title")[0].text).ends_with("): {seen}")
}

type Side = left | right

// Only letters have a side that they start from.
table Word      | written: Str     | start: Side? {
  latin         | "iPad"           | :left
  hebrew        | "\u{5d0}\u{5d1}" | :right
  arabic        | "\u{627}\u{62f}" | :right
  number        | "4711-2"         | none
  arabic_number | "\u{661}\u{662}" | none
  question_mark | "?"              | none
  long_latin    | "one two three four five six seven eight nine ten eleven twelve thirteen!" | :left
  long_number   | "10 11 12 13 14 15 16 17 18 19 20 21 22 23 24 25 26 27 28 29 30 31 32 33 34 35 36 37 38 39" | none
}

fn starts_from_right(words: [Word]) -> Bool {
  words.filter_map(word => word.start).first() == :right
}

test "a message runs as its first letter does, when it's wrapped, cut or pointed at" (
  words: List<Word>,
) {
  var question = row("q", 1, :customer)
  question.content.text = words.map(word => word.written).join(" ")
  from_right = starts_from_right(words)
  for parent in ["", "q"] {
    page = page_of([question, row("r", 2, :agent, parent)])
    listed = page.inside(page.with_class("row")[0])
    for line in listed.with_class("words") {
      expect shown(line.text) == shown(without_marks(line.text), from_right)
    }

    expect shown(listed.named("title")[0].text)
      == "customer (q): {shown(question.content.text, from_right)}"
  }
}

test "only a letter sets a text's direction, in any script" {
  before = each("", "12 (", "\u{661}", "\u{200e}", "\u{200f}", "\u{1f600}", "\u{61f}")
  from_right = each(
    "\u{5d0}",
    "\u{6cc}",
    "\u{710}",
    "\u{780}",
    "\u{7ca}",
    "\u{fb4f}",
    "\u{fefc}",
    "\u{10d00}",
    "\u{1e900}",
  )
  from_left = each("a", "я", "\u{915}", "票")
  expect Direction.of("{before}{from_right}{from_left}") == :right_to_left
  expect Direction.of("{before}{from_left}{from_right}") == :left_to_right
}

test "a ticket's number isn't turned around by an Arabic channel's name" {
  page = page_of(export.parse(mixed_export).rows)
  places = page.inside(page.with_class("row")[2]).with_class("quiet")[1]
  expect shown(places.text) == "{backward("دردشة")} · 4711-2"
}
