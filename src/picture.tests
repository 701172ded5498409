import ./export { Row }
import ./samples { row }
import ./stories { Scene, Story }

fn svg_of(rows: [Row]) -> Text {
  conversation = Conversation.of(rows)
  draw(conversation, Layout.of(conversation, true))
}

// Checks what a browser needs to show the file at all: tags that balance, known entities, and no
// character that XML forbids.
fn is_well_formed(svg: Str) -> Bool {
  var open = List<Text>()
  for piece in svg.split('<').list()[1..] {
    (tag, some(text)) = piece.cut('>') else return false
    if tag.count("'") % 2 == 1 or text.contains("]]>") { return false }
    if tag.strip_prefix("/") is some(name) {
      if open.pop() != name { return false }
    } else if not tag.ends_with("/") {
      open.push(tag.cut(' ').0)
    }
  }

  entities = ["&amp;", "&lt;", "&gt;", "&quot;", "&#39;", "&#13;"].sum(entity => svg.count(entity))
  open.is_empty() and entities == svg.count("&") and not svg.char_list().any(c => is_forbidden(c))
}

fn is_forbidden(c: Char) -> Bool {
  (c < ' ' and c is not '\n' | '\t' | '\r') or c is '\u{fffe}' | '\u{ffff}'
}

test "the check refuses broken XML" {
  expect is_well_formed("<a x='1'><b/>&lt;</a>")
  expect not is_well_formed(each("<a><b></a>", "<a>", "<a>&</a>", "<a x='''/>", "<a>\u{1}</a>"))
}

test "an empty export is a picture too" {
  expect is_well_formed(svg_of([]))
  expect svg_of([]).contains("0 messages, 0 unanswered")
}

test "no text from the export becomes markup" (noise: Text) {
  hostile = "<script>]]>&'\"\u{1}\u{ffff}{noise}"
  var question = row("q", 1, :customer, hostile, ticket: hostile)
  (question.content.sender, question.content.text, question.channel) = (hostile, hostile, hostile)
  svg = svg_of([question])
  expect is_well_formed(svg)
  expect not svg.contains("<script")
}

test "each stop and arc is drawn once, and each unanswered message is flagged" (
  scenes: List<Scene>,
) {
  conversation = Conversation.of(Story.of(scenes).rows)
  layout = Layout.of(conversation, true)
  svg = draw(conversation, layout)
  expect is_well_formed(svg)
  expect svg.count("class='stop'") == layout.stops.size
  expect svg.count("class='arc ") == layout.spans.size
  expect svg.count("class='band'")
    == conversation.is_unanswered.count(is_unanswered => is_unanswered)
}

// An arc as it's drawn. `rise` is negative below the line.
data Drawn { left: Int, right: Int, rise: Int }

// Reads a path such as "M28 74A28 38 0 0 1 56 36H56A28 38 0 0 1 84 74".
fn read_arc(line: Str) -> Drawn {
  path = line.split('\'').get(3) else panic("an arc has a path")
  numbers = path
    .replace("M", "")
    .replace("A", " ")
    .replace("H", " ")
    .words()
    .map(word => word.to_int() else panic("it has only numbers"))
  Drawn { left: numbers[0], right: numbers[15], rise: numbers[1] - numbers[8] }
}

test "the drawn arcs nest by height, and cross as often as the summary says" (scenes: List<Scene>) {
  svg = svg_of(Story.of(scenes).rows)
  arcs =
    svg.lines().filter(line => line.starts_with("<path class='arc ")).map(line => read_arc(line))
  var crossings = 0
  for a in arcs {
    for b in arcs.filter(other => other != a and other.rise.sign() == a.rise.sign()) {
      if a.left < b.left < a.right < b.right { crossings += 1 }
      if a.left <= b.left and b.right <= a.right { expect a.rise.abs() > b.rise.abs() }
    }
  }

  expect svg.contains(", {crossings} crossing")
}
