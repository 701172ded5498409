// Draws the line, with its stops and arcs, and under it when each stop was and which tickets hold
// it.
import markup
import time
import ./conversation { Conversation }
import ./folds { Stop }
import ./layout { Layout }
import ./marks { Mark, caption }
import ./spans { Side }
import ./typeset
import ./wording

// A piece of the picture, whose top left corner is the origin.
pub data Block { svg: Html, width: Int, height: Int }

const pitch = 56   // The distance between two stops.
const gutter = 96  // Room at the left for the names of the rows.
const times_height = 40
const lane_height = 20
const level_height = 22
const flag_height = 24  // Room at the top for "no answer".

fn stop_x(at: Int) -> Int { gutter + at * pitch + pitch / 2 }
fn arc_height(level: Int) -> Int { 16 + level * level_height }

pub fn draw(conversation: Conversation, layout: Layout) -> Block {
  proved require layout.stops.all(stop => stop.end <= conversation.messages.size)

  line_y = flag_height + room(layout, :above)
  times_y = line_y + room(layout, :below)
  lanes_y = times_y + times_height
  lanes = stops_by_ticket(conversation, layout.stops)
  (width, height) = (gutter + layout.stops.size * pitch, lanes_y + lanes.size * lane_height)
  var bands = List<Html>(), stops = List<Html>()
  for at, stop in layout.stops {
    mark = Mark.of(conversation, stop)
    if mark == :unanswered { bands.push(draw_band(stop_x(at), height)) }
    stops.push(
      "<g class='stop' transform='translate({stop_x(at)} {line_y})'>{mark.draw(caption(stop))}</g>\n"
    )
  }

  arcs = List.filled_by(layout.spans.size, at => draw_arc(conversation, layout, at, line_y))
  svg: Html = """
    {bands}<path class='line' d='M{gutter} {line_y}H{width}'/>
    {arcs}{stops}{draw_times(conversation, layout.stops, times_y)}{draw_lanes(lanes, lanes_y)}
    """
  Block { svg, width, height }
}

fn room(layout: Layout, side: Side) -> Int {
  var highest = 0
  for at, level in layout.levels {
    if layout.sides[at] == side { highest = max(highest, level) }
  }

  arc_height(highest) + 12
}

fn draw_band(x: Int, height: Int) -> Html {
  """
    <rect class='band' x='{x - pitch / 2 + 1}' width='{pitch - 2}' height='{height}' rx='6'/>
    <text class='flag' x='{x}' y='15'>no answer</text>

    """
}

// Every arc rises within half a pitch, and is flat from there. With ends that wide, a higher arc is
// outside a lower one all the way, which isn't so for plain ellipses.
fn draw_arc(conversation: Conversation, layout: Layout, at: Size, line_y: Int) -> Html {
  (left, right) = (stop_x(layout.spans[at].left), stop_x(layout.spans[at].right))
  height = arc_height(layout.levels[at])
  (top, sweep) = if layout.sides[at] == :above {
    (line_y - height, 1)
  } else {
    (line_y + height, 0)
  }

  bend = "A{pitch / 2} {height} 0 0 {sweep}"
  path =
    "M{left} {line_y}{bend} {left + pitch / 2} {top}H{right - pitch / 2}{bend} {right} {line_y}"
  role = conversation.messages[layout.links[at].reply].content.role
  "<path class='arc {role.name}' d='{path}'/>\n"
}

// The stops are evenly spaced, so each has its time, and its date if that has changed.
fn draw_times(conversation: Conversation, stops: [Stop], top: Int) -> List<Html> {
  var labels: List<Html> = ["<text class='small quiet' y='{top + 28}'>Time (UTC)</text>\n"]
  var last_date: time.Date? = none
  for at, stop in stops {
    sent = conversation.messages[stop.start].content.time
    if last_date != time.date(sent) {
      labels.push("<text class='date' x='{stop_x(at)}' y='{top + 14}'>{wording.day(sent)}</text>\n")
    }

    labels.push(
      "<text class='clock' x='{stop_x(at)}' y='{top + 28}'>{wording.clock(sent)}</text>\n"
    )
    last_date = time.date(sent)
  }

  labels
}

// The messages of a fold are all in the same tickets.
fn stops_by_ticket(conversation: Conversation, stops: [Stop]) -> Map<Text, List<Size>> {
  var lanes = Map<Text, List<Size>>()
  for at, stop in stops {
    for ticket in conversation.messages[stop.start].tickets() {
      lanes.get_or_insert(ticket, []).push(at)
    }
  }

  lanes
}

fn draw_lanes(lanes: Map<Text, List<Size>>, top: Int) -> List<Html> {
  var drawn = List<Html>(), y = top + lane_height / 2
  for ticket, stops in lanes {
    dots = stops.map(at => draw_dot(stop_x(at), y))
    drawn.push("""
      <text class='small quiet' y='{y + 4}'><title>{ticket}</title>{typeset.fit("Ticket {ticket}", gutter + pitch / 2)}</text>
      <path class='lane' d='M{stop_x(stops[0])} {y}H{stop_x(stops[stops.size - 1])}'/>{dots}

      """)
    y += lane_height
  }

  drawn
}

fn draw_dot(x: Int, y: Int) -> Html { "<circle class='dot' cx='{x}' cy='{y}' r='3.5'/>" }
