// Which arcs cross, and which enclose others. A span is the stretch of the line between an arc's
// ends.

pub data Span { left: Size, right: Size } where left < right
pub type Side = above | below

pub fn Side.opposite(self) -> Side {
  if self == :above { :below } else { :above }
}

// Two arcs on one side cross if their ends alternate. Arcs that share an end only touch.
pub spec fn alternate(a: Span, b: Span) -> Bool {
  a.left < b.left < a.right < b.right or b.left < a.left < b.right < a.right
}

pub fn Span.crosses(self, other: Span) -> Bool {
  claim result == alternate(self, other)

  if @left < other.left {
    other.left < @right < other.right
  } else {
    other.left < @left < other.right < @right
  }
}

// Sorting by this puts a span after all that it encloses.
pub fn Span.order(self) -> (Int, Int) { (@right, -@left) }

pub spec fn is_ordered(spans: [Span]) -> Bool {
  every later, b in spans {
    every earlier in 0..later {
      spans[earlier].right < b.right
        or (spans[earlier].right == b.right and spans[earlier].left >= b.left)
    }
  }
}

// Of the spans before `at`, those from the result on overlap it. Most replies come soon, so looking
// only at those is far quicker than trying every pair.
pub fn first_overlapping(spans: [Span], at: Size) -> Size {
  proved require is_ordered(spans) and at < spans.size
  claim result <= at
  claim every earlier in 0..at {
    (earlier >= result) == (spans[earlier].right > spans[at].left)
  }

  var first = at
  while first > 0 and spans[first - 1].right > spans[at].left { first -= 1 }
  first
}
