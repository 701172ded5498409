// Orders the messages that their times can't.
import graph
import ./replies { Link }

// Returns the positions 0..count. Each is the lowest whose parents have all come before it.
pub fn parents_first(count: Size, links: [Link]) -> List<Int> {
  kept = without_loops(count, links)
  replies = parent_graph(count, kept).reversed()
  var parents_left = List.filled(count, 0), ready = Heap<Int>(), order = List<Int>()
  for link in kept { parents_left[link.reply] += 1 }
  for at in 0..count {
    if parents_left[at] == 0 { ready.push(at, is_lower) }
  }

  while ready.pop(is_lower) is some(next) {
    order.push(next)
    for reply in replies.successors(next) {
      parents_left[reply] -= 1
      if parents_left[reply] == 0 { ready.push(reply, is_lower) }
    }
  }

  order
}

fn is_lower(a: Int, b: Int) -> Bool { a < b }

// Messages in a loop would wait for each other forever. A depth-first search finishes a parent
// before its reply, except over a link that closes a loop, so those links are dropped.
fn without_loops(count: Size, links: [Link]) -> List<Link> {
  var finished = List.filled(count, 0)

  // allow(slow-guard): it looks at each message once, as the search itself does.
  for rank, at in parent_graph(count, links).postorder(List.filled_by(count, at => at)) {
    finished[at] = rank
  }

  links.filter(link => finished[link.parent] < finished[link.reply])
}

fn parent_graph(count: Size, links: [Link]) -> graph.Graph {
  graph.Graph.from_edges(count, links.map(link => (Int(link.reply), Int(link.parent))))
    else panic("a billion messages don't fit in memory")
}
