// Lists the stops under the diagram, so that its numbers lead to the words.
import markup
import ./conversation { Conversation }
import ./diagram { Block }
import ./direction { Direction, isolate }
import ./folds { Stop }
import ./marks { Mark, caption }
import ./messages { Message, channels_of, tickets_of }
import ./remarks { find_remarks }
import ./typeset { fit, shorten_name, wrap }
import ./wording

pub const width = 1040  // Unless a name needs more room.
const row_height = 28
const line_height = 18

// Where the columns start.
const time_x = 48
const sender_x = 168
const place_x = 330
const text_x = 480
const column_gap = 12
const sender_room = place_x - sender_x - column_gap
const place_room = text_x - place_x - column_gap
const text_room = width - text_x - column_gap

const name_separator = " · "

// The cells of one row. `words` are the sender's, and `remark` is the program's own.
data Entry { senders: Text, words: List<Text>, remark: List<Text> }

pub fn draw(conversation: Conversation, stops: [Stop]) -> Block {
  proved require stops.all(stop => stop.end <= conversation.messages.size)

  remarks = find_remarks(conversation, stops)
  places = stops.map(stop => place_names(conversation, stop))
  extra = extra_room(places)
  var rows = List<Html>(), y = 0
  for at, stop in stops {
    entry = Entry.of(conversation, stop, remarks[at])
    drawn = draw_row(conversation, stop, entry, places[at], extra)
    rows.push("<g transform='translate(0 {y})'>{drawn.svg}</g>\n")
    y += drawn.height
  }

  Block { svg: Html.join(rows), width: width + extra, height: y }
}

fn place_names(conversation: Conversation, stop: Stop) -> List<Text> {
  held = conversation.messages[stop.start..stop.end]
  channels_of(held).keys() + tickets_of(held).keys()
}

// A name is never split over lines, so that it can be searched for and copied. If one is wider than
// its column, the words of every row move right by this much.
fn extra_room(places: [List<Text>]) -> Int {
  var names = Set<Text>()
  for place in places { names.extend(place) }
  widest = names.map(name => typeset.width(shorten_name(name))).max() else 0
  max(widest - place_room, 0)
}

fn Entry.of(conversation: Conversation, stop: Stop, remark: Text?) -> Entry {
  held = conversation.messages[stop.start..stop.end]
  is_unanswered = conversation.is_unanswered[stop.start]
  Entry {
    senders: senders_cell(held),
    words: if stop.is_fold() { [] } else { words_cell(held[0].content.text, is_unanswered) },
    remark: remark_cell(remark, is_unanswered),
  }
}

// The senders are cut as one line, so each has to be isolated first, while it's still a text of its
// own. `fit` closes the isolate that it cuts through.
fn senders_cell(held: [Message]) -> Text {
  senders = Set.of(held.map(message => message.content.sender))
  fit(senders.map(name => isolate(name)).join(", "), sender_room)
}

// An unanswered message is shown in full, since the question may be at its very end. The words are
// isolated after they're cut or wrapped, since an isolate can't reach from one line to the next.
fn words_cell(text: Str, is_unanswered: Bool) -> List<Text> {
  lines: List<Text> = if is_unanswered { wrap(text, text_room) } else { [fit(text, text_room)] }
  flow = Direction.of(text)
  lines.map(line => flow.isolate(line))
}

// Only an unanswered message's remark can be too long for one line.
fn remark_cell(remark: Text?, is_unanswered: Bool) -> List<Text> {
  text = remark else return []
  if is_unanswered { wrap(text, text_room) } else { [text] }
}

// Pointing at a row shows what had to be cut short.
fn draw_row(
  conversation: Conversation,
  stop: Stop,
  entry: Entry,
  names: [Text],
  extra: Int,
) -> Block {
  proved require stop.end <= conversation.messages.size

  mark = Mark.of(conversation, stop)
  sent = conversation.messages[stop.start].content.time.second
  tooltip =
    conversation.messages[stop.start..stop.end].map(message => tooltip_line(message)).join("\n")
  var place = List<Html>(), texts = List<Html>()
  for line in wrap_names(names, place_room + extra) { place.push(draw_names(place.size, line)) }
  for line in entry.words {
    texts.push(draw_line("words", text_x + extra, texts.size, line))
  }

  for line in entry.remark {
    texts.push(draw_line("remark", text_x + extra, texts.size, line))
  }

  height = row_height + line_height * max(max(place.size, texts.size) - 1, 0)
  svg: Html = """
    <g class='row {mark.name}'><title>{tooltip}</title>
    <rect class='stripe' width='{width + extra}' height='{height - 1}' rx='4'/>
    <g transform='translate(22 14) scale(0.72)'>{mark.draw(caption(stop))}</g>
    <text class='quiet' x='{time_x}' y='18'>{wording.date_and_clock(sent)}</text>
    <text x='{sender_x}' y='18'>{entry.senders}</text>
    {place}{texts}</g>
    """
  Block { svg, width: width + extra, height }
}

fn tooltip_line(message: Message) -> Text {
  content = message.content
  "{isolate(content.sender)} ({isolate(message.copies[0].id)}): {isolate(content.text)}"
}

// Puts as many names on each line as fit.
fn wrap_names(names: [Text], room: Int) -> List<List<Text>> {
  var lines = List<List<Text>>(), used = 0
  for name in names {
    needed = typeset.width(shorten_name(name))
    if lines.is_empty() or used + needed > room {
      lines.push([])
      used = 0
    }

    lines[lines.size - 1].push(name)
    used += needed + typeset.width(name_separator)
  }

  lines
}

// A line's own tooltip hides the row's, so it has one only if a name was cut.
fn draw_names(number: Int, names: [Text]) -> Html {
  full = names.map(name => isolate(name)).join(name_separator)
  shown = names.map(name => Direction.of(name).isolate(shorten_name(name))).join(name_separator)
  tooltip: Html = if shown == full { "" } else { "<title>{full}</title>" }
  "<text class='quiet' x='{place_x}' y='{baseline(number)}'>{tooltip}{shown}</text>\n"
}

fn draw_line(class: Str, x: Int, number: Int, text: Str) -> Html {
  "<text class='{class}' x='{x}' y='{baseline(number)}'>{text}</text>\n"
}

fn baseline(number: Int) -> Int { 18 + number * line_height }
