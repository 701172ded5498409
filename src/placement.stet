// Gives the layout its pixels. The rules are about what a reader
// sees, so they're claimed again here, of the very numbers that go into the SVG.
import ./conversation { Conversation }
import ./export { Role }
import ./folds { Stop, answers_slowly, are_in_order }
import ./layout { Layout, has_role, is_within_a_fold }
import ./marks { Mark }
import ./replies { Link }
import ./sides { has_no_crossings }
import ./spans { Side }

pub const pitch = 56   // The distance between two stops.
pub const gutter = 96  // Room at the left for the names of the rows.
const level_height = 22

pub data PlacedStop { stop: Stop, x: Int, mark: Mark }
pub data Band { left: Int, right: Int }
pub data Arc { left: Int, right: Int, side: Side, height: Int, role: Role, is_guess: Bool }

// Says that these are the stops, from left to right.
pub spec fn are_placed(placed: [PlacedStop], stops: [Stop]) -> Bool {
  placed.size == stops.size
    and (every at, stop in stops { placed[at].stop == stop })
    and are_spaced(placed)
}

pub spec fn are_spaced(placed: [PlacedStop]) -> Bool {
  every later, b in placed {
    every earlier in 0..later { placed[earlier].x + pitch <= b.x }
  }
}

pub fn place_stops(conversation: Conversation, layout: Layout) -> List<PlacedStop> {
  proved require layout.is_for(conversation)
  claim are_placed(result, layout.stops)
  claim every placed in result { placed.mark.describes(conversation, placed.stop) }

  // Every message is on the line, and none is to the left of an earlier one.
  claim every at in 0..conversation.messages.size {
    any placed in result { placed.stop.holds(at) }
  }

  claim every a in result {
    every b in result {
      if a.x < b.x { is_no_later(a.stop, b.stop, conversation) }
    }
  }

  // Wherever an unanswered message is, it has that mark. So it isn't in a fold.
  claim every placed in result {
    every at in placed.stop.start..placed.stop.end {
      conversation.is_unanswered[at] == (placed.mark == :unanswered)
    }
  }

  // A sign-off is in sight, and isn't red.
  claim every placed in result {
    every at in placed.stop.start..placed.stop.end {
      if conversation.is_sign_off[at] { placed.mark == :customer }
    }
  }

  // A customer who was kept waiting is in sight and isn't red, and the slow answer is in sight too.
  claim every r, reply in conversation.messages {
    every q, question in conversation.messages {
      every placed in result {
        if answers_slowly(reply, question) {
          (if placed.stop.holds(q) { placed.mark == :customer })
            and (if placed.stop.holds(r) { placed.mark == :agent })
        }
      }
    }
  }

  proof are_in_order(layout.stops, conversation.messages.size)
  List.filled_by(layout.stops.size, at => PlacedStop {
    stop: layout.stops[at],
    x: gutter + at * pitch + pitch / 2,
    mark: Mark.of(conversation, layout.stops[at]),
  })
}

pub spec fn is_no_later(a: Stop, b: Stop, conversation: Conversation) -> Bool {
  every i, first in conversation.messages {
    every j, second in conversation.messages {
      if a.holds(i) and b.holds(j) { first.content.time <= second.content.time }
    }
  }
}

pub fn place_bands(stops: [PlacedStop]) -> List<Band> {
  proved require are_spaced(stops)

  // Each unanswered message is in a band, no other stop is, and no band is empty.
  claim every placed in stops {
    (placed.mark == :unanswered) == any band in result { band.left <= placed.x <= band.right }
  }

  claim every band in result {
    any placed in stops { band.left < placed.x < band.right }
  }

  reach = pitch / 2 - 1
  stops
    .filter(placed => placed.mark == :unanswered)
    .map(placed => Band { left: placed.x - reach, right: placed.x + reach })
}

pub fn arc_height(level: Int) -> Int { 16 + level * level_height }

// Says that the arc runs between the stops of a reply and its parent.
pub spec fn Arc.joins(self, link: Link, stops: [PlacedStop]) -> Bool {
  @left < @right
    and stands_at(min(link.parent, link.reply), @left, stops)
    and stands_at(max(link.parent, link.reply), @right, stops)
}

pub spec fn stands_at(message: Int, x: Int, stops: [PlacedStop]) -> Bool {
  any placed in stops { placed.x == x and placed.stop.holds(message) }
}

// Says that no two arcs would cross if they were on these sides.
pub spec fn are_untangled(arcs: [Arc], sides: [Side]) -> Bool {
  sides.size == arcs.size and every i, a in arcs {
    every j, b in arcs {
      if a.left < b.left < a.right < b.right { sides[i] != sides[j] }
    }
  }
}

pub fn place_arcs(conversation: Conversation, layout: Layout, stops: [PlacedStop]) -> List<Arc> {
  proved require layout.is_for(conversation) and are_placed(stops, layout.stops)

  // Each arc is a reply, has the role of whoever replied, and says whether that's a guess.
  claim every arc in result {
    any link in conversation.links {
      arc.joins(link, stops)
        and has_role(conversation, link.reply, arc.role)
        and arc.is_guess == link.is_guess
    }
  }

  // Each reply outside a fold has an arc, and an agent's reply has an agent's arc. A stated one
  // never looks like a guess.
  claim every link in conversation.links {
    is_within_a_fold(link, layout.stops) or any arc in result {
      arc.joins(link, stops)
        and if has_role(conversation, link.reply, :agent) {
          arc.role == :agent and (link.is_guess or not arc.is_guess)
        }
    }
  }

  claim every split: List<Side> {
    if are_untangled(result, split) { are_untangled(result, result.map(arc => arc.side)) }
  }

  claim (layout.crossings == 0) == are_untangled(result, result.map(arc => arc.side))

  // No two arcs have the same ends, and an arc is higher than those that it encloses on its side.
  claim every i, outer in result {
    outer.height > 0 and every j, inner in result {
      if i != j and outer.left <= inner.left and inner.right <= outer.right {
        (outer.left < inner.left or inner.right < outer.right)
          and (outer.side != inner.side or outer.height > inner.height)
      }
    }
  }

  arcs = List.filled_by(layout.spans.size, at => Arc {
    left: stops[layout.spans[at].left].x,
    right: stops[layout.spans[at].right].x,
    side: layout.sides[at],
    height: arc_height(layout.levels[at]),
    role: conversation.messages[layout.links[at].reply].content.role,
    is_guess: layout.links[at].is_guess,
  })

  prove every at, arc in arcs { arc.joins(layout.links[at], stops) }
  prove arcs.map(arc => arc.side) == layout.sides
  prove every split: List<Side> {
    are_untangled(arcs, split) == has_no_crossings(layout.spans, split)
  }

  arcs
}
