// Builds rows for the other tests.
import ./export { Content, Role, Row }
import ./instant { Instant }
import ./spans { Span }

pub fn at_minute(minute: Int) -> Instant { Instant { second: Moment.from_seconds(60 * minute) } }

// Returns a row whose text is its id, so that it's a copy of no row with another id.
pub fn row(id: Str, minute: Int, role: Role, replies_to: Str = "", ticket: Str = "") -> Row {
  Row {
    line: 0,
    id,
    content: Content { time: at_minute(minute), sender: role.name, role, text: id },
    replies_to: replies_to.words().map(parent => "{parent}"),
    ticket,
    channel: "",
  }
}

// The same, in the channel "chat".
pub fn chat_row(id: Str, minute: Int, role: Role, replies_to: Str = "", ticket: Str = "") -> Row {
  Row { ..row(id, minute, role, replies_to, ticket), channel: "chat" }
}

pub type Point = Int where 0 <= it <= 11

// Returns the distinct spans between these pairs of points, in the order that a layout needs.
pub fn spans_of(ends: [(Point, Point)]) -> List<Span> {
  var spans = ends.filter_map(((a, b)) => if a == b {
    none
  } else {
    Span { left: min(a, b), right: max(a, b) }
  })

  spans.sort_by(span => span.order())
  spans.dedup()
  spans
}

// Returns m0, m1 and so on, from the customer and an agent in turn. Each replies to the one before.
pub fn rally(count: Size) -> List<Row> {
  List.filled_by(
    count,
    at => row(
      "m{at}",
      at,
      if at % 2 == 0 { :customer } else { :agent },
      if at == 0 { "" } else { "m{at - 1}" },
    ),
  )
}

// The same, in the channel "chat" and with no links.
pub fn unlinked_rally(count: Size) -> List<Row> {
  rally(count).map(linked => Row { ..linked, channel: "chat", replies_to: [] })
}

// A ticket's or a channel's name. Names of one size differ only at their ends, as real ones do.
pub data Name { letter: Letter, size: NameSize, ending: Letter }
type NameSize = Int where 1 <= it <= 41

pub table Letter | written: Str {
  narrow         | "i"
  digit          | "0"
  wide           | "W"
  accented       | "e\u{301}"
  chinese        | "票"
}

pub fn Name.written(self) -> Text { "{@letter.written.repeat(@size - 1)}{@ending.written}" }
