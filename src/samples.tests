// Builds rows for the other tests.
import ./export { Content, Role, Row }

// Returns a row whose text is its id, so that it's a copy of no row with another id.
pub fn row(id: Str, minute: Int, role: Role, replies_to: Str = "", ticket: Str = "") -> Row {
  Row {
    line: 0,
    id,
    content: Content { time: Moment.from_seconds(60 * minute), sender: role.name, role, text: id },
    replies_to: replies_to.words().map(parent => "{parent}"),
    ticket,
    channel: "",
  }
}
