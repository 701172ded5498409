import ./export { Row }
import ./reading { Reading, Sample }
import ./samples { row }
import ./stories { Scene, Story }

fn svg_of(rows: [Row]) -> Text {
  conversation = Conversation.of(rows)
  draw(conversation, Layout.of(conversation, true))
}

// Checks what a browser needs to show the file at all: tags that balance, known entities, and no
// character that XML forbids.
fn is_well_formed(svg: Str) -> Bool {
  var open = List<Text>()
  for piece in svg.split('<').list()[1..] {
    (tag, some(text)) = piece.cut('>') else return false
    if tag.count("'") % 2 == 1 or text.contains("]]>") { return false }
    if tag.strip_prefix("/") is some(name) {
      if open.pop() != name { return false }
    } else if not tag.ends_with("/") {
      open.push(tag.cut(' ').0)
    }
  }

  entities = ["&amp;", "&lt;", "&gt;", "&quot;", "&#39;", "&#13;"].sum(entity => svg.count(entity))
  open.is_empty() and entities == svg.count("&") and not svg.char_list().any(c => is_forbidden(c))
}

fn is_forbidden(c: Char) -> Bool {
  (c < ' ' and c is not '\n' | '\t' | '\r') or c is '\u{fffe}' | '\u{ffff}'
}

test "the check refuses broken XML" {
  expect is_well_formed("<a x='1'><b/>&lt;</a>")
  expect not is_well_formed(each("<a><b></a>", "<a>", "<a>&</a>", "<a x='''/>", "<a>\u{1}</a>"))
}

test "an empty export is a picture too" {
  expect is_well_formed(svg_of([]))
  expect svg_of([]).contains("0 messages, 0 unanswered")
}

test "no text from the export becomes markup" (noise: Text) {
  hostile = "<script>]]>&'\"\u{1}\u{ffff}{noise}"
  var question = row("q", 1, :customer, hostile, ticket: hostile)
  (question.content.sender, question.content.text, question.channel) = (hostile, hostile, hostile)
  svg = svg_of([question])
  expect is_well_formed(svg)
  expect not svg.contains("<script")
}

test "each stop and arc is drawn once, and each unanswered message is flagged" (
  scenes: List<Scene>,
) {
  conversation = Conversation.of(Story.of(scenes).rows)
  layout = Layout.of(conversation, true)
  svg = draw(conversation, layout)
  expect is_well_formed(svg)
  expect svg.count("class='stop'") == layout.stops.size
  expect svg.count("class='arc ") == layout.spans.size
  expect svg.count("class='band'")
    == conversation.is_unanswered.count(is_unanswered => is_unanswered)
}

test "the summary counts what happened and what's drawn" (sample: Sample) {
  seen = sample.read()
  Reading { story, page, stops } = seen
  summary = page.elements[page.with_class("title")[0].end].text
  counts = summary.replace(",", "").words().filter_map(word => word.to_int())
  unanswered = stops.flat_map(stop => stop.numbers).count(number => story.is_unanswered(number))
  folded = stops.filter(stop => stop.numbers.size > 1).sum(stop => stop.numbers.size)
  expect counts
    == [story.sent.size, unanswered, story.rows.size - story.sent.size, folded, seen.crossings()]
}
