// Gives the layout its pixels. The rules are about what a reader
// sees, so they're claimed again here, of the very numbers that go into the SVG.
import ./conversation { Conversation }
import ./folds { Stop, are_in_order }
import ./layout { Layout }
import ./marks { Mark }

pub const pitch = 56   // The distance between two stops.
pub const gutter = 96  // Room at the left for the names of the rows.

pub data PlacedStop { stop: Stop, x: Int, mark: Mark }
pub data Band { left: Int, right: Int }

// Says that these are the stops, from left to right.
pub spec fn are_placed(placed: [PlacedStop], stops: [Stop]) -> Bool {
  placed.size == stops.size
    and (every at, stop in stops { placed[at].stop == stop })
    and are_spaced(placed)
}

pub spec fn are_spaced(placed: [PlacedStop]) -> Bool {
  every later, b in placed {
    every earlier in 0..later { placed[earlier].x + pitch <= b.x }
  }
}

pub fn place_stops(conversation: Conversation, layout: Layout) -> List<PlacedStop> {
  proved require layout.is_for(conversation)
  claim are_placed(result, layout.stops)
  claim every placed in result { placed.mark.describes(conversation, placed.stop) }

  // Every message is on the line, and none is to the left of an earlier one.
  claim every at in 0..conversation.messages.size {
    any placed in result { placed.stop.holds(at) }
  }

  claim every a in result {
    every b in result {
      if a.x < b.x { is_no_later(a.stop, b.stop, conversation) }
    }
  }

  // Wherever an unanswered message is, it has that mark. So it isn't in a fold.
  claim every placed in result {
    every at in placed.stop.start..placed.stop.end {
      conversation.is_unanswered[at] == (placed.mark == :unanswered)
    }
  }

  proof are_in_order(layout.stops, conversation.messages.size)
  List.filled_by(layout.stops.size, at => PlacedStop {
    stop: layout.stops[at],
    x: gutter + at * pitch + pitch / 2,
    mark: Mark.of(conversation, layout.stops[at]),
  })
}

pub spec fn is_no_later(a: Stop, b: Stop, conversation: Conversation) -> Bool {
  every i, first in conversation.messages {
    every j, second in conversation.messages {
      if a.holds(i) and b.holds(j) { first.content.time <= second.content.time }
    }
  }
}

pub fn place_bands(stops: [PlacedStop]) -> List<Band> {
  proved require are_spaced(stops)

  // Each unanswered message is in a band, no other stop is, and no band is empty.
  claim every placed in stops {
    (placed.mark == :unanswered) == any band in result { band.left <= placed.x <= band.right }
  }

  claim every band in result {
    any placed in stops { band.left < placed.x < band.right }
  }

  reach = pitch / 2 - 1
  stops
    .filter(placed => placed.mark == :unanswered)
    .map(placed => Band { left: placed.x - reach, right: placed.x + reach })
}
