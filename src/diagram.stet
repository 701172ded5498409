// Draws the line, with its stops and arcs.
import markup
import ./conversation { Conversation }
import ./folds { Stop }
import ./layout { Layout }
import ./marks { Mark, caption }
import ./spans { Side }

// A piece of the picture, whose top left corner is the origin.
pub data Block { svg: Html, width: Int, height: Int }

const pitch = 56  // The distance between two stops.
const level_height = 22
const flag_height = 24  // Room at the top for "no answer".

fn stop_x(at: Int) -> Int { at * pitch + pitch / 2 }
fn arc_height(level: Int) -> Int { 16 + level * level_height }

pub fn draw(conversation: Conversation, layout: Layout) -> Block {
  proved require layout.stops.all(stop => stop.end <= conversation.messages.size)

  line_y = flag_height + room(layout, :above)
  height = line_y + room(layout, :below)
  width = layout.stops.size * pitch
  var bands = List<Html>(), stops = List<Html>()
  for at, stop in layout.stops {
    mark = Mark.of(conversation, stop)
    if mark == :unanswered { bands.push(draw_band(stop_x(at), height)) }
    stops.push(
      "<g class='stop' transform='translate({stop_x(at)} {line_y})'>{mark.draw(caption(stop))}</g>\n"
    )
  }

  arcs = List.filled_by(layout.spans.size, at => draw_arc(conversation, layout, at, line_y))
  Block { svg: "{bands}<path class='line' d='M0 {line_y}H{width}'/>\n{arcs}{stops}", width, height }
}

fn room(layout: Layout, side: Side) -> Int {
  var highest = 0
  for at, level in layout.levels {
    if layout.sides[at] == side { highest = max(highest, level) }
  }

  arc_height(highest) + 12
}

fn draw_band(x: Int, height: Int) -> Html {
  """
    <rect class='band' x='{x - pitch / 2 + 1}' width='{pitch - 2}' height='{height}' rx='6'/>
    <text class='flag' x='{x}' y='15'>no answer</text>

    """
}

// Every arc rises within half a pitch, and is flat from there. With ends that wide, a higher arc is
// outside a lower one all the way, which isn't so for plain ellipses.
fn draw_arc(conversation: Conversation, layout: Layout, at: Size, line_y: Int) -> Html {
  (left, right) = (stop_x(layout.spans[at].left), stop_x(layout.spans[at].right))
  height = arc_height(layout.levels[at])
  (top, sweep) = if layout.sides[at] == :above {
    (line_y - height, 1)
  } else {
    (line_y + height, 0)
  }

  bend = "A{pitch / 2} {height} 0 0 {sweep}"
  path =
    "M{left} {line_y}{bend} {left + pitch / 2} {top}H{right - pitch / 2}{bend} {right} {line_y}"
  role = conversation.messages[layout.links[at].reply].content.role
  "<path class='arc {role.name}' d='{path}'/>\n"
}
