// Draws pictures for the other tests, and looks at them as an agent would, with only the SVG to go
// by.
import ./conversation { Conversation }
import ./export { Role, Row }
import ./instant { Instant }
import ./layout { Layout }
import ./picture
import ./stories { Scene, Story, number_of }
import ./viewer { Element, Page, read_numbers }

// With no options, this is the picture that the command draws with none.
pub fn svg_of(
  rows: [Row],
  chat_channels: [Text] = [],
  should_fold_newer: Bool = true,
  fold_before: Instant? = none,
) -> Text {
  conversation = Conversation.of(rows, chat_channels)
  picture.draw(conversation, Layout.of(conversation, should_fold_newer, fold_before))
}

pub fn page_of(rows: [Row], fold_before: Instant? = none) -> Page {
  Page.of(svg_of(rows, fold_before: fold_before))
}

// No mark reaches farther from its center.
pub const mark_reach = 21

// `cut` picks the time for --fold-before, if that's given.
pub data Sample {
  scenes: List<Scene>,
  seed: u64,
  should_fold_newer: Bool,
  live: Live = :no_channel,
  cut: u8? = none,
}

// Which of a story's channels --chat names.
pub type Live = no_channel | one_channel | both_channels

pub fn Live.channels(self) -> List<Text> {
  match self {
    :no_channel => []
    :one_channel => ["email"]
    :both_channels => ["email", "chat"]
  }
}

// `stops` go from left to right.
pub data Reading { story: Story, page: Page, stops: List<SeenStop> }

// `label` is what the legend calls its mark. `row` is its row in the list under the diagram, which
// tells the `numbers` that its messages have in the story.
pub data SeenStop { x: Int, y: Int, label: Text, caption: Text, row: SeenRow, numbers: List<Int> }

pub fn Sample.read(self) -> Reading {
  var story = Story.of(@scenes, @seed)
  if @cut is some(pick) { story.fold_before = story.pick_time(pick) }
  page = Page.of(svg_of(story.rows, @live.channels(), @should_fold_newer, story.fold_before))
  legend = read_legend(page)
  groups = page.with_class("stop").sorted_by(group => group.x())
  rows = read_list(page)
  expect rows.size == groups.size

  var stops = List<SeenStop>()
  for at, group in groups {
    (look, caption) = read_mark(page.inside(group))
    expect read_mark(rows[at].parts) == (look, caption)
    stops.push(SeenStop {
      x: group.x(),
      y: group.y(),
      label: legend[look],
      caption,
      row: rows[at],
      numbers: rows[at].tooltip.lines().map(line => number_in(line)),
    })
  }

  order = stops.flat_map(stop => stop.numbers)
  Reading { story: story.read_as_chat(@live.channels(), order), page, stops }
}

// Returns how the first mark looks, which is its classes and shapes, and what's written on it.
fn read_mark(group: Page) -> (Text, Text) {
  mark = group.with_class("mark")[0]
  parts = group.inside(mark)
  shapes =
    parts.elements.filter(part => part.name != "text").map(part => "{part.name} {part.attributes}")
  ("{mark.attributes} {shapes}", parts.named("text")[0].text)
}

// Returns the label of each look. The legend's marks are the topmost, and each has its label next.
fn read_legend(page: Page) -> Map<Text, Text> {
  marks = page.with_class("mark").sorted_by(mark => mark.y())
  Map.of(
    marks.filter(mark => mark.y() == marks[0].y()),
    mark => (read_mark(page.inside(page.elements[mark.order - 1])).0, page.elements[mark.end].text),
  )
}

// Reads a tooltip's line, such as "Ann (m3): Text 3".
fn number_in(line: Str) -> Int {
  number_of(line.cut(')').0.cut('(').1 else panic("the line has an id"))
}

pub fn read_summary(page: Page) -> Text {
  summary = page.elements[page.with_class("title")[0].end]
  expect summary == page.with_class("quiet")[0]
  summary.text
}

// A row of the list under the diagram. `places` are the lines that name its channels and tickets,
// and `parts` is all that's drawn in it.
pub data SeenRow {
  time: Text,
  senders: Text,
  places: List<Element>,
  words: List<Element>,
  remarks: List<Element>,
  tooltip: Text,
  stripe: Element,
  parts: Page,
}

// Returns the rows from the top down.
pub fn read_list(page: Page) -> List<SeenRow> {
  groups = page.with_class("row")
  expect groups.map(group => group.y()).is_sorted()
  groups.map(group => read_row(page.inside(group)))
}

// The time and the senders have no class of their own, so they're known by their columns.
fn read_row(parts: Page) -> SeenRow {
  [_caption, time, senders, ..] = parts.named("text").sorted_by(cell => cell.x()) else {
    panic("a row has its cells")
  }

  expect time.has_class("quiet")
  SeenRow {
    time: time.text,
    senders: senders.text,
    places: parts.with_class("quiet").filter(line => line != time),
    words: parts.with_class("words"),
    remarks: parts.with_class("remark"),
    tooltip: parts.named("title")[0].text,
    stripe: parts.with_class("stripe")[0],
    parts,
  }
}

// An arc's ends are at the height `y`. It takes `bend` pixels to rise, and `rise` is negative if it
// hangs below.
pub data SeenArc { left: Int, right: Int, y: Int, rise: Int, bend: Int, role: Role, is_guess: Bool }

pub fn Reading.arcs(self) -> List<SeenArc> { @page.with_class("arc").map(path => read_arc(path)) }

// Reads a path such as "M28 74A28 38 0 0 1 56 36H56A28 38 0 0 1 84 74", and checks that it's a
// quarter of an ellipse that bulges outward, a flat top, and that quarter's mirror image.
fn read_arc(path: Element) -> SeenArc {
  [start, rising, falling] = path.attributes["d"].trim_prefix("M").split('A').list() else {
    panic("an arc has two bends")
  }

  [left, y] = read_numbers(start) else { panic("an arc starts at a point") }
  [bend, _, _, _, _, _, top] = read_numbers(rising.cut('H').0) else {
    panic("a bend has seven numbers")
  }

  (right, rise) = (read_numbers(falling)[5], y - top)
  quarter = "{bend} {rise.abs()} 0 0 {if rise > 0 { 1 } else { 0 }}"
  expect rising == "{quarter} {left + bend} {top}H{right - bend}"
  expect falling == "{quarter} {right} {y}"
  expect 0 < 2 * bend <= right - left

  kind = path.attributes["class"].trim_prefix("arc ")
  role = Role.from_name(kind.trim_suffix(" guess")) else panic("an arc has a role")
  is_guess = path.has_class("guess")
  SeenArc {
    left: path.x() + left,
    right: path.x() + right,
    y: path.y() + y,
    rise,
    bend,
    role,
    is_guess,
  }
}

pub fn SeenArc.could_cross(self, other: SeenArc) -> Bool {
  @left < other.left < @right < other.right or other.left < @left < other.right < @right
}

pub fn Reading.crossings(self) -> Int {
  arcs = @arcs()
  arcs.sum(a => arcs.count(b => a.could_cross(b) and a.rise.sign() == b.rise.sign())) / 2
}
