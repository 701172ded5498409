// Draws the line, with its stops and arcs, and under it when each stop was and which tickets hold
// it.
import markup
import time
import ./conversation { Conversation }
import ./direction { isolate }
import ./layout { Layout }
import ./marks { caption }
import ./messages { tickets_of }
import ./placement {
  Arc, Band, PlacedStop, arc_height, gutter, pitch, place_arcs, place_bands, place_stops,
}
import ./spans { Side }
import ./typeset
import ./wording

// A piece of the picture, whose top left corner is the origin.
pub data Block { svg: Html, width: Int, height: Int }

const times_height = 40
const lane_height = 20
const widest_lane_name = 600
const flag_height = 24  // Room at the top for "no answer".

pub fn draw(conversation: Conversation, layout: Layout) -> Block {
  proved require layout.is_for(conversation)

  stops = place_stops(conversation, layout)
  arcs = place_arcs(conversation, layout, stops)
  line_y = flag_height + room(arcs, :above)
  times_y = line_y + room(arcs, :below)
  lanes_y = times_y + times_height
  lanes = dots_by_ticket(conversation, stops)
  (width, height) = (gutter + stops.size * pitch, lanes_y + lanes.size * lane_height)
  bands = place_bands(stops).map(band => draw_band(band, height))
  curves = arcs.map(arc => draw_arc(arc, line_y))
  symbols = stops.map(placed => draw_stop(placed, line_y))
  indent = extra_gutter(lanes.keys())
  svg: Html = """
    <g transform='translate({indent} 0)'>
    {bands}<path class='line' d='M{gutter} {line_y}H{width}'/>
    {curves}{symbols}{draw_times(conversation, stops, times_y)}{draw_lanes(lanes, -indent, lanes_y)}</g>
    """
  Block { svg, width: indent + width, height }
}

fn room(arcs: [Arc], side: Side) -> Int {
  var highest = arc_height(0)
  for arc in arcs {
    if arc.side == side { highest = max(highest, arc.height) }
  }

  highest + 12
}

fn draw_stop(placed: PlacedStop, line_y: Int) -> Html {
  symbol = placed.mark.draw(caption(placed.stop))
  "<g class='stop' transform='translate({placed.x} {line_y})'>{symbol}</g>\n"
}

fn draw_band(band: Band, height: Int) -> Html {
  """
    <rect class='band' x='{band.left}' width='{band.right - band.left}' height='{height}' rx='6'/>
    <text class='flag' x='{(band.left + band.right) / 2}' y='15'>no answer</text>

    """
}

// Every arc rises within half a pitch, and is flat from there. With ends that wide, a higher arc is
// outside a lower one all the way, which isn't so for plain ellipses.
fn draw_arc(arc: Arc, line_y: Int) -> Html {
  Arc { left, right, side, height, role, is_guess } = arc
  (top, sweep) = if side == :above { (line_y - height, 1) } else { (line_y + height, 0) }
  bend = "A{pitch / 2} {height} 0 0 {sweep}"
  path =
    "M{left} {line_y}{bend} {left + pitch / 2} {top}H{right - pitch / 2}{bend} {right} {line_y}"
  "<path class='arc {role.name}{if is_guess { " guess" } else { "" }}' d='{path}'/>\n"
}

// The stops are evenly spaced, so each has its time, and its date if that has changed.
fn draw_times(conversation: Conversation, stops: [PlacedStop], top: Int) -> List<Html> {
  var labels: List<Html> = ["<text class='small quiet' y='{top + 28}'>Time (UTC)</text>\n"]
  var last_date: time.Date? = none
  for placed in stops {
    sent = conversation.messages[placed.stop.start].content.time.second
    if last_date != time.date(sent) {
      labels.push("<text class='date' x='{placed.x}' y='{top + 14}'>{wording.day(sent)}</text>\n")
    }

    labels.push("<text class='clock' x='{placed.x}' y='{top + 28}'>{wording.clock(sent)}</text>\n")
    last_date = time.date(sent)
  }

  labels
}

// For each ticket, returns the x of each stop that has a message in it.
fn dots_by_ticket(conversation: Conversation, stops: [PlacedStop]) -> Map<Text, List<Int>> {
  var lanes = Map<Text, List<Int>>()
  for placed in stops {
    for ticket in tickets_of(conversation.messages[placed.stop.start..placed.stop.end]) {
      lanes.get_or_insert(ticket, []).push(placed.x)
    }
  }

  lanes
}

fn lane_name(ticket: Str) -> Text {
  name = "Ticket {isolate(ticket)}"
  if typeset.is_long_name(ticket) { typeset.fit(name, widest_lane_name) } else { name }
}

// Tickets tend to differ only at their ends, so the diagram moves right to make room for the names.
fn extra_gutter(tickets: [Text]) -> Int {
  widest = tickets.map(ticket => typeset.width(lane_name(ticket))).max() else 0
  max(widest - gutter, 0)
}

fn draw_lanes(lanes: Map<Text, List<Int>>, left: Int, top: Int) -> List<Html> {
  var drawn = List<Html>(), y = top + lane_height / 2
  for ticket, xs in lanes {
    dots = xs.map(x => draw_dot(x, y))
    drawn.push("""
      <text class='small quiet' x='{left}' y='{y + 4}'><title>{isolate(ticket)}</title>{lane_name(ticket)}</text>
      <path class='lane' d='M{xs[0]} {y}H{xs[xs.size - 1]}'/>{dots}

      """)
    y += lane_height
  }

  drawn
}

fn draw_dot(x: Int, y: Int) -> Html { "<circle class='dot' cx='{x}' cy='{y}' r='3.5'/>" }
