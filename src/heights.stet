// Nests the arcs by height. The lowest arcs have level 1.
import ./spans { Side, Span, alternate, first_overlapping, is_ordered }

pub spec fn encloses(outer: Span, inner: Span) -> Bool {
  outer != inner and outer.left <= inner.left and inner.right <= outer.right
}

// Says that an arc is higher than those that it encloses on its side. Arcs that cross have
// different heights too, or their flat tops would run together.
pub spec fn are_nested(spans: [Span], sides: [Side], levels: [Int]) -> Bool {
  every a, level in levels {
    level >= 1 and every b in 0..levels.size {
      if sides[a] == sides[b] {
        (if encloses(spans[a], spans[b]) { level > levels[b] })
          and (if alternate(spans[a], spans[b]) { level != levels[b] })
      }
    }
  }
}

pub fn choose_levels(spans: [Span], sides: [Side]) -> List<Int> {
  proved require is_ordered(spans) and sides.size == spans.size
  claim result.size == spans.size and are_nested(spans, sides, result)

  var levels = List<Int>()
  for at in 0..spans.size {
    invariant levels.size == at and are_nested(spans, sides, levels)

    levels.push(lowest_free_level(spans, sides, levels))
  }

  levels
}

// Returns the level for the first arc that has none yet.
fn lowest_free_level(spans: [Span], sides: [Side], levels: [Int]) -> Int {
  proved require is_ordered(spans) and levels.size < spans.size and sides.size == spans.size
  claim result >= 1 and every x, other in levels {
    if sides[x] == sides[levels.size] {
      (if encloses(spans[levels.size], spans[x]) { result > other })
        and (if alternate(spans[levels.size], spans[x]) { result != other })
    }
  }

  at = levels.size
  var level = 1, taken = Set<Int>()
  for earlier in first_overlapping(spans, at)..at {
    invariant level >= 1 and every x in 0..earlier {
      if sides[x] == sides[at] {
        (if encloses(spans[at], spans[x]) { level > levels[x] })
          and (if alternate(spans[at], spans[x]) { taken.has(levels[x]) })
      }
    }

    if sides[earlier] != sides[at] { continue }
    if spans[at].crosses(spans[earlier]) {
      taken.add(levels[earlier])
    } else {
      level = max(level, levels[earlier] + 1)
    }
  }

  while taken.has(level) { level += 1 }

  level
}
