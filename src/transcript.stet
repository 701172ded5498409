// Lists the stops under the diagram, so that its numbers lead to the words.
import markup
import ./conversation { Conversation }
import ./diagram { Block }
import ./direction { Direction, isolate }
import ./folds { Stop }
import ./marks { Mark, caption }
import ./messages { Message, channels_of, tickets_of }
import ./remarks { find_remarks }
import ./typeset { fit, shorten_name, wrap }
import ./wording

pub const width = 1040  // Unless a name needs more room.
const row_height = 28
const line_height = 18

// Where the columns start.
const time_x = 48
const sender_x = 168
const place_x = 330
const text_x = 480
const column_gap = 12
const sender_room = place_x - sender_x - column_gap
const place_room = text_x - place_x - column_gap
const text_room = width - text_x - column_gap

const name_separator = " · "
const separator_width = typeset.width(name_separator)

// The cells of one row, with each text already cut and given its direction. `words` has the lines
// of the message, and `remark` those that the program adds.
data Entry {
  mark: Mark,
  caption: Text,
  sent: Moment,
  senders: Text,
  places: List<PlaceName>,
  words: List<Text>,
  remark: List<Text>,
  tooltip: Text,  // Pointing at a row shows what had to be cut short.
}

// The name of a channel or a ticket. `width` is that of the part that's shown.
data PlaceName { full: Text, shown: Text, width: Int }

pub fn draw(conversation: Conversation, stops: [Stop]) -> Block {
  proved require stops.all(stop => stop.end <= conversation.messages.size)

  remarks = find_remarks(conversation, stops)
  entries = List.filled_by(stops.size, at => Entry.of(conversation, stops[at], remarks[at]))
  extra = extra_room(entries)
  var rows = List<Html>(), y = 0
  for entry in take entries {
    drawn = draw_row(entry, extra)
    rows.push("<g transform='translate(0 {y})'>{drawn.svg}</g>\n")
    y += drawn.height
  }

  Block { svg: Html.join(rows), width: width + extra, height: y }
}

fn Entry.of(conversation: Conversation, stop: Stop, remark: Text?) -> Entry {
  proved require stop.end <= conversation.messages.size

  held = conversation.messages[stop.start..stop.end]
  is_unanswered = conversation.is_unanswered[stop.start]
  Entry {
    mark: Mark.of(conversation, stop),
    caption: caption(stop),
    sent: held[0].content.time.second,
    senders: senders_cell(held),
    places: (channels_of(held).keys() + tickets_of(held).keys()).map(name => PlaceName.of(name)),
    words: if stop.is_fold() { [] } else { words_cell(held[0].content.text, is_unanswered) },
    remark: remark_cell(remark, is_unanswered),
    tooltip: held.map(message => tooltip_line(message)).join("\n"),
  }
}

// The senders are cut as one line, so each has to be isolated first, while it's still a text of its
// own. `fit` closes the isolate that it cuts through.
fn senders_cell(held: [Message]) -> Text {
  // Most rows have one message, and a set for each would slow a long list.
  if held.size == 1 { return fit(isolate(held[0].content.sender), sender_room) }

  senders = Set.of(held.map(message => message.content.sender))
  fit(senders.map(name => isolate(name)).join(", "), sender_room)
}

// A name is isolated after it's cut, or the isolate's marks would count among its letters.
fn PlaceName.of(name: Str) -> PlaceName {
  (flow, short) = (Direction.of(name), shorten_name(name))
  PlaceName { full: flow.isolate(name), shown: flow.isolate(short), width: typeset.width(short) }
}

// An unanswered message is shown in full, since the question may be at its very end. The words are
// isolated after they're cut or wrapped, since an isolate can't reach from one line to the next.
fn words_cell(text: Str, is_unanswered: Bool) -> List<Text> {
  flow = Direction.of(text)
  if not is_unanswered { return [flow.isolate(fit(text, text_room))] }
  wrap(text, text_room).map(line => flow.isolate(line))
}

// Only an unanswered message's remark can be too long for one line.
fn remark_cell(remark: Text?, is_unanswered: Bool) -> List<Text> {
  text = remark else return []
  if is_unanswered { wrap(text, text_room) } else { [text] }
}

fn tooltip_line(message: Message) -> Text {
  content = message.content
  "{isolate(content.sender)} ({isolate(message.copies[0].id)}): {isolate(content.text)}"
}

// A name is never split over lines, so that it can be searched for and copied. If one is wider than
// its column, the words of every row move right by this much.
fn extra_room(entries: [Entry]) -> Int {
  var widest = place_room
  for entry in entries {
    for place in entry.places { widest = max(widest, place.width) }
  }

  widest - place_room
}

fn draw_row(entry: Entry, extra: Int) -> Block {
  var names = List<Html>(), texts = List<Html>()
  for line in wrap_places(entry.places, place_room + extra) {
    names.push(draw_places(names.size, line))
  }

  for line in entry.words {
    texts.push(draw_line("words", text_x + extra, texts.size, line))
  }

  for line in entry.remark {
    texts.push(draw_line("remark", text_x + extra, texts.size, line))
  }

  height = row_height + line_height * max(max(names.size, texts.size) - 1, 0)
  svg: Html = """
    <g class='row {entry.mark.name}'><title>{entry.tooltip}</title>
    <rect class='stripe' width='{width + extra}' height='{height - 1}' rx='4'/>
    <g transform='translate(22 14) scale(0.72)'>{entry.mark.draw(entry.caption)}</g>
    <text class='quiet' x='{time_x}' y='18'>{wording.date_and_clock(entry.sent)}</text>
    <text x='{sender_x}' y='18'>{entry.senders}</text>
    {names}{texts}</g>
    """
  Block { svg, width: width + extra, height }
}

// Puts as many names on each line as fit.
fn wrap_places(places: [PlaceName], room: Int) -> List<[PlaceName]> {
  var lines = List<[PlaceName]>(), start = 0, used = 0
  for at, place in places {
    if at > start and used + place.width > room {
      lines.push(places[start..at])
      (start, used) = (at, 0)
    }

    used += place.width + separator_width
  }

  if start < places.size { lines.push(places[start..]) }
  lines
}

// A line's own tooltip hides the row's, so it has one only if a name was cut.
fn draw_places(number: Int, places: [PlaceName]) -> Html {
  full = places.map(place => place.full).join(name_separator)
  shown = places.map(place => place.shown).join(name_separator)
  tooltip: Html = if shown == full { "" } else { "<title>{full}</title>" }
  "<text class='quiet' x='{place_x}' y='{baseline(number)}'>{tooltip}{shown}</text>\n"
}

fn draw_line(class: Str, x: Int, number: Int, text: Str) -> Html {
  "<text class='{class}' x='{x}' y='{baseline(number)}'>{text}</text>\n"
}

fn baseline(number: Int) -> Int { 18 + number * line_height }
