// Everything that the picture shows, before it's given pixels.
import ./conversation { Conversation }
import ./folds { Stop, covers, find_stops, folds_none_of }
import ./heights { are_nested, choose_levels }
import ./replies { Link }
import ./sides { choose_sides, count_crossings, has_no_crossings }
import ./spans { Side, Span }

// A span's ends are positions in `stops`. The four lists after `stops` have an item for each arc.
pub type Layout {
  pub readonly stops: List<Stop>,
  pub readonly spans: List<Span>,
  pub readonly links: List<Link>,  // One of the replies that the arc stands for.
  pub readonly sides: List<Side>,
  pub readonly levels: List<Int>,
  pub readonly crossings: Int,
}
  claim @links.size == @spans.size and @sides.size == @spans.size and @levels.size == @spans.size
  claim every split: List<Side> {
    if has_no_crossings(@spans, split) { has_no_crossings(@spans, @sides) }
  }
  claim (@crossings == 0) == has_no_crossings(@spans, @sides)
  claim are_nested(@spans, @sides, @levels)

pub fn Layout.of(conversation: Conversation, should_fold: Bool) -> Layout {
  claim covers(result.stops, conversation.messages.size)
  claim folds_none_of(result.stops, conversation.is_unanswered)

  stops = find_stops(conversation, should_fold)
  arcs = find_arcs(conversation, stops)
  spans = arcs.keys().sorted_by(span => span.order())
  links = spans.map(span => arcs[span])

  // With the agents above and everyone else below, a healthy exchange looks like a wave.
  preferred =
    links.map(link => if is_from_agent(conversation, link) { Side.above } else { Side.below })

  sides = choose_sides(spans, preferred)
  levels = choose_levels(spans, sides)
  crossings = count_crossings(spans, sides)
  Layout { stops, spans, links, sides, levels, crossings }
}

fn is_from_agent(conversation: Conversation, link: Link) -> Bool {
  conversation.messages[link.reply].content.role == :agent
}

// A reply within a fold has no arc. Replies between the same two stops share one, which is an
// agent's if it can be, or an answered question would seem to have had only an automatic reply.
fn find_arcs(conversation: Conversation, stops: [Stop]) -> Map<Span, Link> {
  var stop_of = List<Size>(), arcs = Map<Span, Link>()
  for at, stop in stops { stop_of.grow_by(stop.size(), at) }
  for link in conversation.links {
    (from, to) = (stop_of[link.parent], stop_of[link.reply])
    if from == to { continue }
    span = Span { left: min(from, to), right: max(from, to) }
    if not arcs.has(span) or is_from_agent(conversation, link) { arcs[span] = link }
  }

  arcs
}
