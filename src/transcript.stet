// Lists the stops under the diagram, so that its numbers lead to the words.
import markup
import time
import ./conversation { Conversation }
import ./diagram { Block }
import ./folds { Stop }
import ./marks { Mark, caption }
import ./typeset { fit, wrap }
import ./wording

pub const width = 1040
const row_height = 28
const line_height = 18

// Where the columns start.
const time_x = 48
const sender_x = 168
const place_x = 330
const text_x = 480
const column_gap = 12
const text_room = width - text_x - column_gap

// The cells of one row. `remarks` are the program's own words, and `lines` the sender's.
data Entry { sender: Text, lines: List<Text>, remarks: List<Text> }

pub fn draw(conversation: Conversation, stops: [Stop]) -> Block {
  proved require stops.all(stop => stop.end <= conversation.messages.size)

  instead = replies_instead(conversation)
  var rows = List<Html>(), y = 0
  for stop in stops {
    entry = if stop.is_fold() {
      fold_entry(conversation, stop)
    } else {
      message_entry(conversation, stop.start, instead[stop.start])
    }

    height = row_height + line_height * max(entry.lines.size + entry.remarks.size - 1, 0)
    rows.push("<g transform='translate(0 {y})'>{draw_row(conversation, stop, entry, height)}</g>\n")
    y += height
  }

  Block { svg: Html.join(rows), width, height: y }
}

// An unanswered message is shown in full, since the question may be at its very end.
fn message_entry(conversation: Conversation, at: Size, instead: Set<Text>) -> Entry {
  content = conversation.messages[at].content
  if not conversation.is_unanswered[at] {
    return Entry { sender: content.sender, lines: [fit(content.text, text_room)], remarks: [] }
  }

  remark = if instead.is_empty() {
    "Never answered."
  } else {
    "Never answered. It got only {instead.keys().join(" and ")}."
  }

  Entry {
    sender: content.sender,
    lines: wrap(content.text, text_room),
    remarks: wrap(remark, text_room),
  }
}

fn fold_entry(conversation: Conversation, stop: Stop) -> Entry {
  held = conversation.messages[stop.start..stop.end]
  last = held[held.size - 1].content.time.second
  Entry {
    sender: Set.of(held.map(message => message.content.sender)).keys().join(", "),
    lines: [],
    remarks: [
      "Messages {stop.start + 1} to {stop.end}: routine back-and-forth until {wording.day(last)}, {wording.clock(last)}.",
    ],
  }
}

// For each unanswered message, what replied to it without answering it.
fn replies_instead(conversation: Conversation) -> List<Set<Text>> {
  var instead = List.filled(conversation.messages.size, Set<Text>())
  for link in conversation.links {
    if not conversation.is_unanswered[link.parent] { continue }
    instead[link.parent].add(match conversation.messages[link.reply].content.role {
      :customer => "the customer's own follow-up"
      :agent => "a reply that's dated before it"
      :note => "an internal note"
      :auto => "an automatic reply"
    })
  }

  instead
}

// Pointing at a row shows what had to be cut short.
fn draw_row(conversation: Conversation, stop: Stop, entry: Entry, height: Int) -> Html {
  proved require stop.end <= conversation.messages.size

  mark = Mark.of(conversation, stop)
  first = conversation.messages[stop.start]
  sent = first.content.time.second
  place = (first.channels().keys() + first.tickets().keys()).join(" · ")
  tooltip = conversation.messages[stop.start..stop.end]
    .map(message => "{message.content.sender} ({message.copies[0].id}): {message.content.text}")
    .join("\n")
  var texts = List<Html>()
  for line in entry.lines { texts.push(draw_line("words", texts.size, line)) }
  for remark in entry.remarks { texts.push(draw_line("remark", texts.size, remark)) }

  """
    <g class='row {mark.name}'><title>{tooltip}</title>
    <rect class='stripe' width='{width}' height='{height - 1}' rx='4'/>
    <g transform='translate(22 14) scale(0.72)'>{mark.draw(caption(stop))}</g>
    <text class='quiet' x='{time_x}' y='18'>{time.date(sent)} {wording.clock(sent)}</text>
    <text x='{sender_x}' y='18'>{fit(entry.sender, place_x - sender_x - column_gap)}</text>
    <text class='quiet' x='{place_x}' y='18'>{fit(place, text_x - place_x - column_gap)}</text>
    {texts}</g>
    """
}

fn draw_line(class: Str, number: Int, text: Str) -> Html {
  "<text class='{class}' x='{text_x}' y='{18 + number * line_height}'>{text}</text>\n"
}
