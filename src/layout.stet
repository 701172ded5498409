// Everything that the picture shows, before it's given pixels.
import ./conversation { Conversation }
import ./export { Role }
import ./folds {
  Stop, covers, find_stops, folds_none_of, hides_no_note_or_end, hides_no_slow_answer, marks_old,
}
import ./heights { are_nested, choose_levels }
import ./instant { Instant }
import ./replies { Link }
import ./sides { choose_sides, count_crossings, has_no_crossings }
import ./spans { Side, Span }

// A span's ends are positions in `stops`. The four lists after `stops` have an item for each arc.
pub type Layout {
  pub readonly stops: List<Stop>,
  pub readonly spans: List<Span>,
  pub readonly links: List<Link>,  // One of the replies that the arc stands for.
  pub readonly sides: List<Side>,
  pub readonly levels: List<Int>,
  pub readonly crossings: Int,
}
  claim @links.size == @spans.size and @sides.size == @spans.size and @levels.size == @spans.size
  claim every split: List<Side> {
    if has_no_crossings(@spans, split) { has_no_crossings(@spans, @sides) }
  }
  claim (@crossings == 0) == has_no_crossings(@spans, @sides)
  claim are_nested(@spans, @sides, @levels)
  claim every later, span in @spans {
    every earlier in 0..later { @spans[earlier] != span }
  }

// Says that the span's ends are the stops of a reply and its parent, whichever comes first.
pub spec fn joins(span: Span, link: Link, stops: [Stop]) -> Bool {
  span.right < stops.size
    and stops[span.left].holds(min(link.parent, link.reply))
    and stops[span.right].holds(max(link.parent, link.reply))
}

pub spec fn is_within_a_fold(link: Link, stops: [Stop]) -> Bool {
  any stop in stops { stop.holds(link.parent) and stop.holds(link.reply) }
}

pub spec fn Layout.every_arc_is_a_reply(self, conversation: Conversation) -> Bool {
  every at, link in @links {
    conversation.links.has(link) and joins(@spans[at], link, @stops)
  }
}

pub spec fn Layout.every_reply_has_an_arc(self, conversation: Conversation) -> Bool {
  every link in conversation.links {
    is_within_a_fold(link, @stops) or any at, span in @spans {
      joins(span, link, @stops) and may_stand_for(@links[at], link, conversation)
    }
  }
}

// An agent's reply has an arc that's an agent's, whoever shares it, and a stated one never looks
// like a guess.
pub spec fn may_stand_for(kept: Link, link: Link, conversation: Conversation) -> Bool {
  if has_role(conversation, link.reply, :agent) {
    has_role(conversation, kept.reply, :agent) and (link.is_guess or not kept.is_guess)
  }
}

pub spec fn has_role(conversation: Conversation, at: Int, role: Role) -> Bool {
  0 <= at < conversation.messages.size and conversation.messages[at].content.role == role
}

// Says that the layout tells the truth about this conversation. Only such a layout can be drawn.
pub spec fn Layout.is_for(self, conversation: Conversation) -> Bool {
  covers(@stops, conversation.messages.size)
    and folds_none_of(@stops, conversation.is_unanswered)
    and folds_none_of(@stops, conversation.is_sign_off)
    and (every stop in @stops {
      if stop.end > stop.start + 1 {
        (stop.is_old or hides_no_note_or_end(stop, conversation.messages))
          and hides_no_slow_answer(stop, conversation.messages)
      }
    })
    and @every_arc_is_a_reply(conversation)
    and @every_reply_has_an_arc(conversation)
}

pub fn Layout.of(
  conversation: Conversation,
  should_fold_newer: Bool,
  fold_before: Instant? = none,
) -> Layout {
  claim result.is_for(conversation)
  claim marks_old(result.stops, conversation.messages, fold_before)
  claim result.stops == find_stops(conversation, should_fold_newer, fold_before)

  stops = find_stops(conversation, should_fold_newer, fold_before)
  arcs = find_arcs(conversation, stops)
  spans = arcs.keys().sorted_by(span => span.order())
  links = spans.map(span => arcs[span])
  prove every span, _ in arcs { spans.has(span) }
  prove every span, link in arcs {
    any at, sorted in spans { sorted == span and links[at] == link }
  }

  // With the agents above and everyone else below, a healthy exchange looks like a wave.
  preferred =
    links.map(link => if is_from_agent(conversation, link) { Side.above } else { Side.below })

  sides = choose_sides(spans, preferred)
  levels = choose_levels(spans, sides)
  crossings = count_crossings(spans, sides)
  Layout { stops, spans, links, sides, levels, crossings }
}

fn is_from_agent(conversation: Conversation, link: Link) -> Bool {
  conversation.messages[link.reply].content.role == :agent
}

// A shared arc is an agent's if it can be, or an answered question would seem to have had only an
// automatic reply. It's a guess only if no agent's stated reply shares it.
fn precedence(conversation: Conversation, link: Link) -> Int {
  if not is_from_agent(conversation, link) { 0 } else if link.is_guess { 1 } else { 2 }
}

// A reply within a fold has no arc. Replies between the same two stops share one.
fn find_arcs(conversation: Conversation, stops: [Stop]) -> Map<Span, Link> {
  proved require covers(stops, conversation.messages.size)
  claim every span, link in result { conversation.links.has(link) and joins(span, link, stops) }
  claim every link in conversation.links {
    is_within_a_fold(link, stops) or has_arc(result, link, conversation, stops)
  }

  stop_of = stop_of_each_message(stops, conversation.messages.size)
  var arcs = Map<Span, Link>()
  for done, link in conversation.links {
    invariant every span, kept in arcs { conversation.links.has(kept) and joins(span, kept, stops) }
    invariant every seen in conversation.links[..done] {
      is_within_a_fold(seen, stops) or has_arc(arcs, seen, conversation, stops)
    }

    (from, to) = (stop_of[link.parent], stop_of[link.reply])
    if from == to { continue }
    span = Span { left: min(from, to), right: max(from, to) }
    if not arcs.has(span) or precedence(conversation, link) > precedence(conversation, arcs[span]) {
      arcs[span] = link
    }
  }

  arcs
}

spec fn has_arc(
  arcs: Map<Span, Link>,
  link: Link,
  conversation: Conversation,
  stops: [Stop],
) -> Bool {
  any span, kept in arcs {
    joins(span, link, stops) and may_stand_for(kept, link, conversation)
  }
}

fn stop_of_each_message(stops: [Stop], count: Size) -> List<Size> {
  proved require covers(stops, count)
  claim result.size == count
  claim every message, at in result { at < stops.size and stops[at].holds(message) }
  claim every later, at in result {
    every earlier in 0..later { result[earlier] <= at }
  }

  var stop_of = List<Size>()
  for at, stop in stops {
    invariant stop_of.size == if at == 0 { 0 } else { stops[at - 1].end }
    invariant every message, found in stop_of { found < at and stops[found].holds(message) }

    stop_of.grow_by(stop.size(), at)
  }

  stop_of
}
