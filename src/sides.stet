// Puts each arc above or below the line.
import ./spans { Side, Span, alternate, first_overlapping, is_ordered }

pub spec fn has_no_crossings(spans: [Span], sides: [Side]) -> Bool {
  sides.size == spans.size and is_clean_up_to(spans, sides, spans.size)
}

spec fn is_clean_up_to(spans: [Span], sides: [Side], end: Int) -> Bool {
  every a in 0..end {
    every b in 0..end {
      if alternate(spans[a], spans[b]) { sides[a] != sides[b] }
    }
  }
}

// An arc gets its preferred side unless it could cross another.
pub fn choose_sides(spans: [Span], preferred: [Side]) -> List<Side> {
  proved require is_ordered(spans) and preferred.size == spans.size
  claim result.size == spans.size

  // If the arcs can be split between two sides without crossings, they are.
  claim every split: List<Side> {
    if has_no_crossings(spans, split) { has_no_crossings(spans, result) }
  }

  var sides = separate_crossing_arcs(spans, preferred)
  if count_crossings(spans, sides) > 0 { reduce_crossings(spans, edit sides) }
  sides
}

pub fn count_crossings(spans: [Span], sides: [Side]) -> Int {
  proved require is_ordered(spans) and sides.size == spans.size
  claim result >= 0 and (result == 0) == has_no_crossings(spans, sides)

  var total = 0
  for at, span in spans {
    invariant total >= 0 and (total == 0) == is_clean_up_to(spans, sides, at)

    for earlier in first_overlapping(spans, at)..at {
      invariant (total == 0)
        == (is_clean_up_to(spans, sides, at) and every x in 0..earlier {
          if alternate(spans[x], span) { sides[x] != sides[at] }
        })

      if sides[earlier] == sides[at] and span.crosses(spans[earlier]) { total += 1 }
    }
  }

  total
}

// Finding the fewest crossings is NP-hard, so this moves one arc at a time for as long as that
// helps. Each move removes a crossing, so it ends.
fn reduce_crossings(spans: [Span], edit sides: [Side]) {
  proved require is_ordered(spans) and sides.size == spans.size

  // How many crossings there would be fewer if an arc changed sides.
  var gains = List.filled(spans.size, 0)
  for at, span in spans {
    for earlier in first_overlapping(spans, at)..at {
      if span.crosses(spans[earlier]) {
        gain = if sides[earlier] == sides[at] { 1 } else { -1 }
        gains[earlier] += gain
        gains[at] += gain
      }
    }
  }

  while gains.find_max_by(gain => gain) is some(best) and gains[best] > 0 {
    sides[best] = sides[best].opposite()
    gains[best] = -gains[best]
    for other, span in spans {
      if span.crosses(spans[best]) {
        gains[other] += if sides[other] == sides[best] { 2 } else { -2 }
      }
    }
  }
}

// Two arcs that would cross need opposite sides, which ties them into a group that can only be
// flipped as a whole. A group is named by its first arc.
type Groups { leaders: List<Size> = [], sides: List<Side> = [] }
  claim @leaders.size == @sides.size
  claim every at, leader in @leaders { leader <= at }

// Says that the split has each group as it's here, or flipped as a whole.
spec fn Groups.fits(self, split: [Side]) -> Bool {
  every a in 0..@leaders.size {
    every b in 0..@leaders.size {
      if @leaders[a] == @leaders[b] { (@sides[a] == @sides[b]) == (split[a] == split[b]) }
    }
  }
}

fn Groups.add(edit self, side: Side) {
  @leaders.push(@leaders.size)
  @sides.push(side)
}

// Joins the groups of two arcs, with those arcs on opposite sides. If they're in one group already,
// it's too late to change that.
fn Groups.oppose(edit self, a: Size, b: Size) {
  proved require a < @leaders.size and b < @leaders.size
  claim @leaders.size == old @leaders.size and @leaders[a] == @leaders[b]
  claim every x in 0..@leaders.size {
    every y in 0..@leaders.size {
      if (old @leaders)[x] == (old @leaders)[y] { @leaders[x] == @leaders[y] }
    }
  }

  claim every split: List<Side> {
    if split.size >= @leaders.size and split[a] != split[b] and (old self).fits(split) {
      @fits(split)
    }
  }

  kept = min(@leaders[a], @leaders[b])
  joined = max(@leaders[a], @leaders[b])
  if kept == joined { return }
  must_flip = @sides[a] == @sides[b]
  for at in joined..@leaders.size {
    invariant every x in 0..@leaders.size {
      is_moved = x < at and (old @leaders)[x] == joined
      @leaders[x] == (if is_moved { kept } else { (old @leaders)[x] })
        and (@sides[x] != (old @sides)[x]) == (is_moved and must_flip)
    }

    if @leaders[at] == joined {
      @leaders[at] = kept
      if must_flip { @sides[at] = @sides[at].opposite() }
    }
  }
}

fn separate_crossing_arcs(spans: [Span], preferred: [Side]) -> List<Side> {
  proved require is_ordered(spans) and preferred.size == spans.size
  claim result.size == spans.size
  claim every split: List<Side> {
    if has_no_crossings(spans, split) { has_no_crossings(spans, result) }
  }

  var groups = Groups {}
  for at, span in spans {
    groups.add(preferred[at])
    for earlier in first_overlapping(spans, at)..at {
      // Arcs that cross share a group, and any split without crossings has every group as it's
      // here, or flipped. So if there's such a split, this is one too.
      invariant groups.joins_crossings(spans, at)
      invariant every x in 0..earlier {
        if alternate(spans[x], span) { groups.leaders[x] == groups.leaders[at] }
      }

      invariant every split: List<Side> {
        if has_no_crossings(spans, split) { groups.fits(split) }
      }

      if span.crosses(spans[earlier]) { groups.oppose(earlier, at) }
    }
  }

  groups.sides
}

spec fn Groups.joins_crossings(self, spans: [Span], end: Int) -> Bool {
  every a in 0..end {
    every b in 0..end {
      if alternate(spans[a], spans[b]) { @leaders[a] == @leaders[b] }
    }
  }
}
