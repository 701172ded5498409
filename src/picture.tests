import xml
import ./export { Row }
import ./samples { Step, row, story }

fn svg_of(rows: [Row]) -> Text {
  conversation = Conversation.of(rows)
  draw(conversation, Layout.of(conversation, true))
}

test "an empty export is a picture too" {
  _ = xml.read_all(svg_of([]), xml.Limits {})
  expect svg_of([]).contains("0 messages, 0 unanswered")
}

test "no text from the export becomes markup" (noise: Text) {
  hostile = "<script>]]>&'\"\u{1}\u{ffff}{noise}"
  var question = row("q", 1, :customer, hostile, ticket: hostile)
  (question.content.sender, question.content.text, question.channel) = (hostile, hostile, hostile)
  svg = svg_of([question])
  _ = xml.read_all(svg, xml.Limits {})
  expect not svg.contains("<script")
}

test "each stop and arc is drawn once, and each unanswered message is flagged" (steps: List<Step>) {
  conversation = Conversation.of(story(steps))
  layout = Layout.of(conversation, true)
  svg = draw(conversation, layout)
  expect svg.count("class='stop'") == layout.stops.size
  expect svg.count("class='arc ") == layout.spans.size
  expect svg.count("class='band'")
    == conversation.is_unanswered.count(is_unanswered => is_unanswered)
}

// An arc as it's drawn. `rise` is negative below the line.
data Drawn { left: Int, right: Int, rise: Int }

// Reads a path such as "M28 74A28 38 0 0 1 56 36H56A28 38 0 0 1 84 74".
fn read_arc(line: Str) -> Drawn {
  path = line.split('\'').get(3) else panic("an arc has a path")
  numbers = path
    .replace("M", "")
    .replace("A", " ")
    .replace("H", " ")
    .words()
    .map(word => word.to_int() else panic("it has only numbers"))
  Drawn { left: numbers[0], right: numbers[15], rise: numbers[1] - numbers[8] }
}

test "the drawn arcs nest by height, and cross as often as the summary says" (steps: List<Step>) {
  svg = svg_of(story(steps))
  arcs =
    svg.lines().filter(line => line.starts_with("<path class='arc ")).map(line => read_arc(line))
  var crossings = 0
  for a in arcs {
    for b in arcs.filter(other => other != a and other.rise.sign() == a.rise.sign()) {
      if a.left < b.left < a.right < b.right { crossings += 1 }
      if a.left <= b.left and b.right <= a.right { expect a.rise.abs() > b.rise.abs() }
    }
  }

  expect svg.contains(", {crossings} crossing")
}
