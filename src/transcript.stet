// Lists the stops under the diagram, so that its numbers lead to the words.
import markup
import ./conversation { Conversation }
import ./diagram { Block }
import ./direction { Direction, isolate }
import ./folds { Stop }
import ./marks { Mark, caption }
import ./messages { Message, channels_of, tickets_of }
import ./typeset { fit, shorten_name, wrap }
import ./wording

pub const width = 1040  // Unless a name needs more room.
const row_height = 28
const line_height = 18

// Where the columns start.
const time_x = 48
const sender_x = 168
const place_x = 330
const text_x = 480
const column_gap = 12
const place_room = text_x - place_x - column_gap
const text_room = width - text_x - column_gap

const name_separator = " · "

// The cells of one row. `remarks` are the program's own words, and `lines` the sender's.
data Entry { sender: Text, lines: List<Text>, remarks: List<Text> }

pub fn draw(conversation: Conversation, stops: [Stop]) -> Block {
  proved require stops.all(stop => stop.end <= conversation.messages.size)

  instead = replies_instead(conversation)
  guesses = guessed_answers(conversation)
  places = stops.map(stop => place_names(conversation, stop))
  extra = extra_room(places)
  var rows = List<Html>(), y = 0
  for at, stop in stops {
    entry = if stop.is_fold() {
      fold_entry(conversation, stop)
    } else {
      message_entry(conversation, stop.start, instead[stop.start], guesses.get(stop.start))
    }

    drawn = draw_row(conversation, stop, entry, places[at], extra)
    rows.push("<g transform='translate(0 {y})'>{drawn.svg}</g>\n")
    y += drawn.height
  }

  Block { svg: Html.join(rows), width: width + extra, height: y }
}

fn place_names(conversation: Conversation, stop: Stop) -> List<Text> {
  held = conversation.messages[stop.start..stop.end]
  channels_of(held).keys() + tickets_of(held).keys()
}

// A name is never split over lines, so that it can be searched for and copied. If one is wider than
// its column, the words of every row move right by this much.
fn extra_room(places: [List<Text>]) -> Int {
  var names = Set<Text>()
  for place in places { names.extend(place) }
  widest = names.map(name => typeset.width(shorten_name(name))).max() else 0
  max(widest - place_room, 0)
}

// An unanswered message is shown in full, since the question may be at its very end.
fn message_entry(conversation: Conversation, at: Size, instead: Set<Text>, guess: Size?) -> Entry {
  content = conversation.messages[at].content
  flow = Direction.of(content.text)
  if not conversation.is_unanswered[at] {
    remarks: List<Text> = if guess is some(reply) {
      ["Taken as answered by message {reply + 1}."]
    } else if conversation.is_sign_off[at] {
      ["Needs no answer."]
    } else {
      []
    }

    return Entry {
      sender: isolate(content.sender),
      lines: [flow.isolate(fit(content.text, text_room))],
      remarks,
    }
  }

  remark = if instead.is_empty() {
    "Never answered."
  } else {
    "Never answered. It got only {instead.keys().join(" and ")}."
  }

  Entry {
    sender: isolate(content.sender),
    lines: wrap(content.text, text_room).map(line => flow.isolate(line)),
    remarks: wrap(remark, text_room),
  }
}

fn fold_entry(conversation: Conversation, stop: Stop) -> Entry {
  held = conversation.messages[stop.start..stop.end]
  last = held[held.size - 1].content.time.second
  what = if stop.is_old { "earlier history" } else { "routine back-and-forth" }
  Entry {
    sender: Set.of(held.map(message => message.content.sender))
      .map(name => isolate(name))
      .join(", "),
    lines: [],
    remarks: [
      "Messages {stop.start + 1} to {stop.end}: {what} until {wording.day(last)}, {wording.clock(last)}.",
    ],
  }
}

// For each message that has a guessed answer, where that is.
fn guessed_answers(conversation: Conversation) -> Map<Size, Size> {
  Map.of(conversation.links.filter(link => link.is_guess), link => (link.parent, link.reply))
}

// For each unanswered message, what replied to it without answering it.
fn replies_instead(conversation: Conversation) -> List<Set<Text>> {
  var instead = List.filled(conversation.messages.size, Set<Text>())
  for link in conversation.links {
    if not conversation.is_unanswered[link.parent] { continue }
    instead[link.parent].add(match conversation.messages[link.reply].content.role {
      :customer => "the customer's own follow-up"
      :agent => "a reply that's dated before it"
      :note => "an internal note"
      :auto => "an automatic reply"
    })
  }

  instead
}

// Pointing at a row shows what had to be cut short.
fn draw_row(
  conversation: Conversation,
  stop: Stop,
  entry: Entry,
  names: [Text],
  extra: Int,
) -> Block {
  proved require stop.end <= conversation.messages.size

  mark = Mark.of(conversation, stop)
  sent = conversation.messages[stop.start].content.time.second
  tooltip =
    conversation.messages[stop.start..stop.end].map(message => tooltip_line(message)).join("\n")
  var place = List<Html>(), texts = List<Html>()
  for line in wrap_names(names, place_room + extra) { place.push(draw_names(place.size, line)) }
  for line in entry.lines {
    texts.push(draw_line("words", text_x + extra, texts.size, line))
  }

  for line in entry.remarks {
    texts.push(draw_line("remark", text_x + extra, texts.size, line))
  }

  height = row_height + line_height * max(max(place.size, texts.size) - 1, 0)
  svg: Html = """
    <g class='row {mark.name}'><title>{tooltip}</title>
    <rect class='stripe' width='{width + extra}' height='{height - 1}' rx='4'/>
    <g transform='translate(22 14) scale(0.72)'>{mark.draw(caption(stop))}</g>
    <text class='quiet' x='{time_x}' y='18'>{wording.date_and_clock(sent)}</text>
    <text x='{sender_x}' y='18'>{fit(entry.sender, place_x - sender_x - column_gap)}</text>
    {place}{texts}</g>
    """
  Block { svg, width: width + extra, height }
}

fn tooltip_line(message: Message) -> Text {
  content = message.content
  "{isolate(content.sender)} ({isolate(message.copies[0].id)}): {isolate(content.text)}"
}

// Puts as many names on each line as fit.
fn wrap_names(names: [Text], room: Int) -> List<List<Text>> {
  var lines = List<List<Text>>(), used = 0
  for name in names {
    needed = typeset.width(shorten_name(name))
    if lines.is_empty() or used + needed > room {
      lines.push([])
      used = 0
    }

    lines[lines.size - 1].push(name)
    used += needed + typeset.width(name_separator)
  }

  lines
}

// A line's own tooltip hides the row's, so it has one only if a name was cut.
fn draw_names(number: Int, names: [Text]) -> Html {
  full = names.map(name => isolate(name)).join(name_separator)
  shown = names.map(name => Direction.of(name).isolate(shorten_name(name))).join(name_separator)
  tooltip: Html = if shown == full { "" } else { "<title>{full}</title>" }
  "<text class='quiet' x='{place_x}' y='{baseline(number)}'>{tooltip}{shown}</text>\n"
}

fn draw_line(class: Str, x: Int, number: Int, text: Str) -> Html {
  "<text class='{class}' x='{x}' y='{baseline(number)}'>{text}</text>\n"
}

fn baseline(number: Int) -> Int { 18 + number * line_height }
