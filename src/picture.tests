import codec
import ./export { Role, Row }
import ./reading { Reading, Sample, mark_reach, page_of, read_summary, svg_of }
import ./samples { row, unlinked_rally }
import ./stories { Scene, Story }
import ./viewer { Element, Page }

// Checks what a browser needs to show the file at all: tags that balance, known entities, and no
// character that XML forbids.
fn is_well_formed(svg: Str) -> Bool {
  var open = List<Text>()
  for piece in svg.split('<').list()[1..] {
    (tag, some(text)) = piece.cut('>') else return false
    if tag.count("'") % 2 == 1 or text.contains("]]>") { return false }
    if tag.strip_prefix("/") is some(name) {
      if open.pop() != name { return false }
    } else if not tag.ends_with("/") {
      open.push(tag.cut(' ').0)
    }
  }

  entities = ["&amp;", "&lt;", "&gt;", "&quot;", "&#39;", "&#13;"].sum(entity => svg.count(entity))
  open.is_empty() and entities == svg.count("&") and not svg.char_list().any(c => is_forbidden(c))
}

fn is_forbidden(c: Char) -> Bool {
  (c < ' ' and c is not '\n' | '\t' | '\r') or c is '\u{fffe}' | '\u{ffff}'
}

test "the check refuses broken XML" {
  expect is_well_formed("<a x='1'><b/>&lt;</a>")
  expect not is_well_formed(each("<a><b></a>", "<a>", "<a>&</a>", "<a x='''/>", "<a>\u{1}</a>"))
}

test "an empty export is a picture too" {
  expect is_well_formed(svg_of([]))
  expect svg_of([]).contains("0 messages, 0 unanswered")
}

test "the title names each customer once, and nobody else" {
  var rows: List<Row> = [
    row("a", 1, :customer),
    row("b", 2, :agent),
    row("c", 3, :customer),
    row("d", 4, :customer),
  ]
  rows[2].content.sender = "Ann"
  expect page_of(rows).with_class("title")[0].text == "Conversation with customer, Ann"
}

test "no text from the export becomes markup" (noise: Text) {
  hostile = "<script>]]>&'\"\u{1}\u{ffff}{noise}".repeat(each(1, 3))  // A long name has a tooltip.
  var question = row("q", 1, :customer, hostile, ticket: hostile)
  (question.content.sender, question.content.text, question.channel) = (hostile, hostile, hostile)
  svg = svg_of([question])
  expect is_well_formed(svg)
  expect not svg.contains("<script")
}

test "each stop and arc is drawn once, and each unanswered message is flagged" (
  scenes: List<Scene>,
) {
  conversation = Conversation.of(Story.of(scenes).rows)
  layout = Layout.of(conversation, true)
  svg = draw(conversation, layout)
  expect is_well_formed(svg)
  expect svg.count("class='stop'") == layout.stops.size
  expect svg.count("class='arc ") == layout.spans.size
  expect svg.count("class='band'")
    == conversation.is_unanswered.count(is_unanswered => is_unanswered)
}

test "the summary counts what happened and what's drawn" (sample: Sample) {
  seen = sample.read()
  Reading { story, stops, .. } = seen
  counts = read_summary(seen.page).replace(",", "").words().filter_map(word => word.to_int())
  unanswered = stops.flat_map(stop => stop.numbers).count(number => story.is_unanswered(number))
  folded = stops.filter(stop => stop.numbers.size > 1).sum(stop => stop.numbers.size)
  expect counts
    == [story.sent.size, unanswered, story.rows.size - story.sent.size, folded, seen.crossings()]
}

test "all of the picture is on the page" (sample: Sample) {
  page = sample.read().page
  svg = page.elements[0]
  (width, height) = (svg.number("width"), svg.number("height"))
  paper = page.with_class("paper")[0]
  expect svg.attributes["viewBox"] == "0 0 {width} {height}"
  expect paper.covers(0, 0) and paper.covers(width, height)
  expect page.elements[..paper.order].map(element => element.name) == ["svg", "style"]
  for element in page.elements {
    expect 0 <= element.x() <= width - element.number("width")
    expect 0 <= element.y() <= height - element.number("height")
  }
}

test "no words run off the page, or into the next mark of the legend" (sample: Sample) {
  page = sample.read().page
  for line in page.with_class("words") + page.with_class("remark") {
    expect line.x() + typeset.width(line.text) <= page.elements[0].number("width")
  }

  legend = page.with_class("mark")
  for at in 1..Mark.all.size {
    label = page.elements[legend[at - 1].end]
    expect legend[at - 1].x() < label.x() < legend[at].x() - typeset.width(label.text)
  }
}

test "from the top down, no part of the picture runs into the next" (sample: Sample) {
  seen = sample.read()
  page = seen.page
  if seen.stops.is_empty() { return }
  line_y = seen.stops[0].y
  var parts: List<List<Int>> = [
    extent_of(page.with_class("title")),
    extent_of(page.elements.filter(element => element.text.contains(" unanswered, "))),
    extent_of(page.elements.filter(element => element.text == "Never answered")),
    extent_of(page.elements.filter(element => element.text.starts_with("Guessed answer"))),
    extent_of(page.with_class("flag")),
    seen.arcs().map(arc => arc.y - arc.rise) + [line_y - mark_reach, line_y + mark_reach],
    extent_of(page.with_class("date")),
    extent_of(page.with_class("clock")),
    page.with_class("dot").map(dot => dot.y()),
  ]
  for stop in seen.stops {
    stripe = stop.row.stripe
    parts.push([stripe.y()])
    for line in stop.row.words + stop.row.remarks { parts.push(extent_of([line])) }

    parts.push([stripe.y() + stripe.number("height")])
  }

  expect parts.flat_map(ys => ys.sorted()).is_sorted()
}

// Returns the y of the top and of the baseline of each text.
fn extent_of(texts: [Element]) -> List<Int> { texts.flat_map(text => [text.y() - 10, text.y()]) }

test "an arc has the color of its role's mark, and no other role has that color" {
  page = page_of([])
  var colors = Set<Text>()
  for role in Role.all {
    mark = page.rule(".mark.{role.name}")
    color = mark.get("stroke") else mark["fill"]
    expect page.rule(".arc.{role.name}").get("stroke") == color
    colors.add(color)
  }

  expect colors.size == Role.all.size
  expect page.rule(".arc").get("fill") == "none"
}

// Takes a color such as "#d92d20".
fn is_reddish(color: Str) -> Bool {
  some([red, green, blue]) = codec.from_hex(color[1..]) else return false
  Int(red) - max(green, blue) > max(10, (Int(green) - blue).abs())
}

test "an unanswered message is red, and no other mark is" {
  page = page_of([])
  expect is_reddish(page.rule(each(".band", ".flag", ".row.unanswered .stripe"))["fill"])
  for mark in Mark.all {
    expect is_reddish(page.rule(".mark.{mark.name}")["fill"]) == (mark == :unanswered)
  }
}

test "a guessed arc is an agent's, with dashes that no other arc has, and the legend shows them" {
  svg = svg_of(unlinked_rally(2), ["chat"])
  expect is_well_formed(svg)
  page = Page.of(svg)
  [sample, arc] = page.with_class("guess") else { panic("the legend and one arc have that look") }
  expect arc.attributes["class"] == "arc agent guess"
  expect page.elements[sample.end].text.starts_with("Guessed answer")
  look = page.rule(".guess")
  expect look["stroke"] == page.rule(".arc.agent")["stroke"]
  for role in Role.all {
    expect page.rule(".arc.{role.name}").get("stroke-dasharray") != look["stroke-dasharray"]
  }
}

test "a picture with no guessed arc says nothing of that look" {
  expect not svg_of(unlinked_rally(2)).lower_ascii().contains("guess")

  // The only guess is within a fold.
  var rows = unlinked_rally(6)
  (rows[1].replies_to, rows[5].replies_to) = (["m0"], ["m4"])
  expect not svg_of(rows, ["chat"]).lower_ascii().contains("guess")
}
