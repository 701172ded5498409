// Builds rows for the other tests.
import ./export { Content, Role, Row }
import ./spans { Span }

// Returns a row whose text is its id, so that it's a copy of no row with another id.
pub fn row(id: Str, minute: Int, role: Role, replies_to: Str = "", ticket: Str = "") -> Row {
  Row {
    line: 0,
    id,
    content: Content { time: Moment.from_seconds(60 * minute), sender: role.name, role, text: id },
    replies_to: replies_to.words().map(parent => "{parent}"),
    ticket,
    channel: "",
  }
}

// A message for a generated story. It may reply to one that's a few places back, and have a copy.
pub data Step { role: Role, wait: Wait, back: Back, copy_kind: CopyKind }
type Wait = Int where 0 <= it <= 2
type Back = Int where 0 <= it <= 5
pub type CopyKind = single | same_id | new_id

// Returns the rows of a story in which message n has the text "m{n}". A reply names its parent's
// renumbered copy, if it has one.
pub fn story(steps: [Step]) -> List<Row> {
  var rows = List<Row>(), minute = 0
  for at, step in steps {
    minute += step.wait
    parent = at - step.back
    parent_id = if step.back == 0 or parent < 0 {
      ""
    } else if steps[parent].copy_kind == :new_id {
      "copy{parent}"
    } else {
      "m{parent}"
    }

    original = row("m{at}", minute, step.role, parent_id, ticket: "T1")
    rows.push(original)
    match step.copy_kind {
      :single => {}
      :same_id => rows.push(Row { ..original, ticket: "T2" })
      :new_id => rows.push(Row { ..original, ticket: "T2", id: "copy{at}", replies_to: [] })
    }
  }

  rows
}

pub type Point = Int where 0 <= it <= 11

// Returns the distinct spans between these pairs of points, in the order that a layout needs.
pub fn spans_of(ends: [(Point, Point)]) -> List<Span> {
  var spans = ends.filter_map(((a, b)) => if a == b {
    none
  } else {
    Span { left: min(a, b), right: max(a, b) }
  })

  spans.sort_by(span => span.order())
  spans.dedup()
  spans
}

// Returns m0, m1 and so on, from the customer and an agent in turn. Each replies to the one before.
pub fn rally(count: Size) -> List<Row> {
  List.filled_by(
    count,
    at => row(
      "m{at}",
      at,
      if at % 2 == 0 { :customer } else { :agent },
      if at == 0 { "" } else { "m{at - 1}" },
    ),
  )
}
