// Tells words that were said twice from a message that was copied. A chat's times may give only the
// minute, so a "Yes" to each of two questions differs in nothing but its id and its parent.
import ./export { Content, Row }

pub spec fn has_clear_ids(rows: [Row]) -> Bool {
  every a in rows {
    every b in rows {
      if a.id == b.id { a.content == b.content }
    }
  }
}

// A copy may reply to its parent's copy, so a parent that's in the export is known by the position
// of the first row with its content. A missing one has only its id.
type Parent = first_row(Int) | missing(Text)

// Says that rows[first] is the first with this id's content.
spec fn stands_for(first: Int, id: Str, rows: [Row]) -> Bool {
  opaque
  0 <= first < rows.size
    and (any row in rows { row.id == id and row.content == rows[first].content })
    and every earlier in 0..first { rows[earlier].content != rows[first].content }
}

spec fn Parent.has_id(self, id: Str, rows: [Row]) -> Bool {
  match self {
    :first_row(first) => stands_for(first, id, rows)
    :missing(named) => named == id and not any row in rows { row.id == id }
  }
}

// Says that some row with this id replies to the parent.
spec fn has_parent(id: Str, parent: Parent, rows: [Row]) -> Bool {
  opaque
  any row in rows { row.id == id and row_replies_to(row, parent, rows) }
}

// A reply to a row with the same content doesn't count, since a copy may name its own original.
spec fn row_replies_to(row: Row, parent: Parent, rows: [Row]) -> Bool {
  not parent.has_id(row.id, rows) and any id in row.replies_to { parent.has_id(id, rows) }
}

// A copy may lose links, or be given a new parent in another ticket. But within one ticket, two
// replies with no parent in common aren't copies.
spec fn are_unrelated_replies(a: Row, b: Row, rows: [Row]) -> Bool {
  a.ticket == b.ticket
    and (any parent: Parent { has_parent(a.id, parent, rows) })
    and (any parent: Parent { has_parent(b.id, parent, rows) })
    and not any parent: Parent {
      has_parent(a.id, parent, rows) and has_parent(b.id, parent, rows)
    }
}

// Says that two unrelated replies have this content, so its rows aren't all copies of one message.
spec fn was_said_twice(content: Content, rows: [Row]) -> Bool {
  opaque
  not content.text.is_empty() and any a in rows {
    any b in rows {
      a.content == content and b.content == content and are_unrelated_replies(a, b, rows)
    }
  }
}

// Says that two rows with the same content aren't copies: it was said twice, and their parents
// differ.
pub spec fn were_sent_separately(a: Row, b: Row, rows: [Row]) -> Bool {
  opaque
  was_said_twice(a.content, rows) and any parent: Parent {
    has_parent(a.id, parent, rows) != has_parent(b.id, parent, rows)
  }
}

// Gives a number to each id whose words were said twice. Of the ids with those words, only its
// copies have the same one.
pub fn number_repeats(rows: [Row]) -> Map<Text, Int> {
  proved require has_clear_ids(rows)
  claim every a in rows {
    every b in rows {
      if a.content == b.content {
        (result.get(a.id) != result.get(b.id)) == were_sent_separately(a, b, rows)
      }
    }
  }

  parents = find_parents(rows)
  said_twice = find_said_twice(rows, parents)
  var numbers = Map<Text, Int>()
  for done, row in rows {
    invariant every id, _ in numbers {
      any seen in rows[..done] { seen.id == id }
    }

    invariant every seen in rows[..done] {
      numbers.get(seen.id) == find_occasion(said_twice, seen.content, parents[seen.id])
    }

    if find_occasion(said_twice, row.content, parents[row.id]) is some(number) {
      numbers[row.id] = number
    }
  }

  prove every a in rows {
    every b in rows {
      (parents[a.id] != parents[b.id]) == any parent: Parent {
        has_parent(a.id, parent, rows) != has_parent(b.id, parent, rows)
      }
    }
  }

  prove every a in rows { numbers.has(a.id) == said_twice.has(a.content) }
  prove every a in rows {
    every b in rows {
      if a.content == b.content and said_twice.has(a.content) {
        (numbers.get(a.id) == numbers.get(b.id)) == (parents[a.id] == parents[b.id])
      }
    }
  }

  numbers
}

// Where some words were said, and in reply to what.
data Occasion { ticket: Text, parents: Set<Parent> }

fn Occasion.of(row: Row, parents: Map<Text, Set<Parent>>) -> Occasion {
  Occasion { ticket: row.ticket, parents: parents[row.id] }
}

fn Occasion.is_unrelated_to(self, other: Occasion) -> Bool {
  @ticket == other.ticket
    and not (@parents.is_empty() or other.parents.is_empty() or @parents.has_any(other.parents))
}

fn find_occasion(
  said_twice: Map<Content, List<Occasion>>,
  content: Content,
  parents: Set<Parent>,
) -> Int? {
  (try said_twice.get(content)).find_where(occasion => occasion.parents == parents)
}

spec fn Occasion.is_of(self, row: Row, rows: [Row]) -> Bool {
  @ticket == row.ticket
    and every parent: Parent { @parents.has(parent) == has_parent(row.id, parent, rows) }
}

// Returns the occasions of each content that was said twice.
fn find_said_twice(rows: [Row], parents: Map<Text, Set<Parent>>) -> Map<Content, List<Occasion>> {
  proved require are_parents(parents, rows)
  claim every row in rows { result.has(row.content) == was_said_twice(row.content, rows) }
  claim every row in rows {
    if result.get(row.content) is some(occasions) {
      any occasion in occasions { occasion.parents == parents[row.id] }
    }
  }

  var said_twice = find_occasions(rows, parents)
  prove every content, occasions in said_twice {
    has_unrelated(occasions) == was_said_twice(content, rows)
  } by {
    occasions_decide_said_twice(occasions, content, rows)
  }

  said_twice.retain((_, occasions) => has_unrelated(occasions))

  prove every content, occasions in said_twice { are_occasions(occasions, content, rows) }
  prove every row in rows {
    every occasion: Occasion {
      if occasion.is_of(row, rows) { occasion.parents == parents[row.id] }
    }
  }

  said_twice
}

fn has_unrelated(occasions: [Occasion]) -> Bool {
  occasions.any(a => occasions.any(b => a.is_unrelated_to(b)))
}

spec fn are_occasions(occasions: [Occasion], content: Content, rows: [Row]) -> Bool {
  not content.text.is_empty()
    and (every occasion in occasions {
      any row in rows { row.content == content and occasion.is_of(row, rows) }
    })
    and every row in rows {
      if row.content == content {
        any occasion in occasions { occasion.is_of(row, rows) }
      }
    }
}

// A content's occasions are enough to tell whether it was said twice.
proof fn occasions_decide_said_twice(occasions: [Occasion], content: Content, rows: [Row]) {
  require are_occasions(occasions, content, rows)
  claim has_unrelated(occasions) == was_said_twice(content, rows)

  prove every x in occasions {
    every y in occasions {
      every a in rows {
        every b in rows {
          if x.is_of(a, rows) and y.is_of(b, rows) {
            x.is_unrelated_to(y) == are_unrelated_replies(a, b, rows)
          }
        }
      }
    }
  }
}

fn find_occasions(rows: [Row], parents: Map<Text, Set<Parent>>) -> Map<Content, List<Occasion>> {
  proved require are_parents(parents, rows)
  claim every content, occasions in result { are_occasions(occasions, content, rows) }
  claim every row in rows { row.content.text.is_empty() or result.has(row.content) }

  var found = Map<Content, List<Occasion>>()
  for done, row in rows {
    invariant every content, occasions in found {
      not content.text.is_empty() and every occasion in occasions {
        any seen in rows { seen.content == content and occasion.is_of(seen, rows) }
      }
    }

    invariant every seen in rows[..done] {
      seen.content.text.is_empty()
        or (found.get(seen.content) is some(occasions)
          and any occasion in occasions { occasion.is_of(seen, rows) })
    }

    if row.content.text.is_empty() { continue }
    found.get_or_insert(row.content, []).push_unique(Occasion.of(row, parents))
  }

  found
}

spec fn are_parents(parents: Map<Text, Set<Parent>>, rows: [Row]) -> Bool {
  every row in rows {
    parents.get(row.id) is some(found)
      and every parent: Parent { found.has(parent) == has_parent(row.id, parent, rows) }
  }
}

fn find_parents(rows: [Row]) -> Map<Text, Set<Parent>> {
  proved require has_clear_ids(rows)
  claim are_parents(result, rows)

  firsts = find_firsts(rows)
  var parents = Map<Text, Set<Parent>>()
  for done, row in rows {
    invariant every seen in rows[..done] { parents.has(seen.id) }
    invariant every id, found in parents {
      every parent: Parent {
        found.has(parent)
          == any seen in rows[..done] { seen.id == id and row_replies_to(seen, parent, rows) }
      }
    }

    named = find_row_parents(row, firsts)
    prove every parent: Parent { named.has(parent) == row_replies_to(row, parent, rows) }
    parents.get_or_insert(row.id, Set()).add_all(named)
  }

  parents
}

fn Parent.of(id: Str, firsts: Map<Text, Int>) -> Parent {
  if firsts.get(id) is some(first) { :first_row(first) } else { :missing(id) }
}

fn find_row_parents(row: Row, firsts: Map<Text, Int>) -> Set<Parent> {
  claim every parent: Parent {
    result.has(parent)
      == (Parent.of(row.id, firsts) != parent
        and any id in row.replies_to { Parent.of(id, firsts) == parent })
  }

  var named = Set<Parent>()
  for id in row.replies_to {
    parent = Parent.of(id, firsts)
    if parent != Parent.of(row.id, firsts) { named.add(parent) }
  }

  named
}

fn find_firsts(rows: [Row]) -> Map<Text, Int> {
  proved require has_clear_ids(rows)
  claim every id: Text {
    result.has(id) == any row in rows { row.id == id }
  }

  claim every id: Text {
    every first: Int { (result.get(id) == first) == stands_for(first, id, rows) }
  }

  var by_content = Map<Content, Int>(), by_id = Map<Text, Int>()
  for at, row in rows {
    invariant every content, first in by_content {
      0 <= first < at
        and rows[first].content == content
        and every earlier in 0..first { rows[earlier].content != content }
    }

    invariant every seen in rows[..at] { by_content.has(seen.content) and by_id.has(seen.id) }
    invariant every id, first in by_id { stands_for(first, id, rows) }

    by_id[row.id] = by_content.get_or_insert(row.content, at)
  }

  by_id
}

// Says that two ids are one and the same, or name rows with one time, sender, role and text.
spec fn name_alike(a: Text, b: Text, rows: [Row]) -> Bool {
  a == b or any x in rows {
    any y in rows { x.id == a and y.id == b and x.content == y.content }
  }
}

// Says that some row with this id replies to another message, which needn't be in the export.
spec fn is_reply_to(id: Text, parent: Text, rows: [Row]) -> Bool {
  not name_alike(id, parent, rows)
    and any row in rows { row.id == id and row.replies_to.has(parent) }
}

// Says that both are replies, with no parent in common. It goes by the ids as they're written, so
// that it can't share a mistake with Parent.
pub spec fn reply_to_different_parents(a: Text, b: Text, rows: [Row]) -> Bool {
  (any parent: Text { is_reply_to(a, parent, rows) })
    and (any parent: Text { is_reply_to(b, parent, rows) })
    and every x: Text {
      every y: Text {
        if is_reply_to(a, x, rows) and is_reply_to(b, y, rows) { not name_alike(x, y, rows) }
      }
    }
}

// Two replies with one content and ticket, but no parent in common, are never copies.
pub proof fn different_parents_mean_separate(a: Row, b: Row, rows: [Row]) {
  require has_clear_ids(rows) and rows.has(a) and rows.has(b)
  require a.content == b.content and a.ticket == b.ticket
  require reply_to_different_parents(a.id, b.id, rows)
  claim a.id != b.id and (a.content.text.is_empty() or were_sent_separately(a, b, rows))

  prove every id: Text {
    any parent: Parent { parent.has_id(id, rows) }
  } by {
    any_id_can_be_a_parent(id, rows)
  }

  prove every parent: Parent {
    every x: Text {
      every y: Text {
        if parent.has_id(x, rows) and parent.has_id(y, rows) { name_alike(x, y, rows) }
      }
    }
  }

  prove every parent: Parent {
    every x: Text {
      every y: Text {
        if parent.has_id(x, rows) and name_alike(x, y, rows) { parent.has_id(y, rows) }
      }
    }
  }

  prove any parent: Parent { has_parent(a.id, parent, rows) }
  prove any parent: Parent { has_parent(b.id, parent, rows) }
  prove are_unrelated_replies(a, b, rows)
}

// Some Parent stands for each id, whether or not it's in the export.
proof fn any_id_can_be_a_parent(id: Text, rows: [Row]) {
  claim any parent: Parent { parent.has_id(id, rows) }

  if rows.find_where(row => row.id == id) is some(at)
      and rows.find_where(row => row.content == rows[at].content) is some(first) {
    prove Parent.first_row(first).has_id(id, rows)
  } else {
    prove Parent.missing(id).has_id(id, rows)
  }
}
