// Tells words that were said twice from a message that was copied. A chat's times may give only the
// minute, so a "Yes" to each of two questions differs in nothing but its id and its parent.
import ./export { Content, Row }

pub spec fn has_clear_ids(rows: [Row]) -> Bool {
  every a in rows {
    every b in rows {
      if a.id == b.id { a.content == b.content }
    }
  }
}

// Says that rows[first] is the first with this id's content. A copy may reply to its parent's copy,
// so here a parent is known by that position, and not by its id.
spec fn stands_for(first: Int, id: Str, rows: [Row]) -> Bool {
  opaque
  0 <= first < rows.size
    and (any row in rows { row.id == id and row.content == rows[first].content })
    and every earlier in 0..first { rows[earlier].content != rows[first].content }
}

spec fn has_parent(id: Str, parent: Int, rows: [Row]) -> Bool {
  opaque
  any row in rows { row.id == id and names(row, parent, rows) }
}

spec fn names(row: Row, parent: Int, rows: [Row]) -> Bool {
  not stands_for(parent, row.id, rows) and any id in row.replies_to { stands_for(parent, id, rows) }
}

// A copy may lose links, or be given a new parent in another ticket. But within one ticket, two
// replies with no parent in common aren't copies.
spec fn are_unrelated_replies(a: Row, b: Row, rows: [Row]) -> Bool {
  a.ticket == b.ticket
    and (any parent: Int { has_parent(a.id, parent, rows) })
    and (any parent: Int { has_parent(b.id, parent, rows) })
    and not any parent: Int {
      has_parent(a.id, parent, rows) and has_parent(b.id, parent, rows)
    }
}

spec fn is_repeated(content: Content, rows: [Row]) -> Bool {
  opaque
  not content.text.is_empty() and any a in rows {
    any b in rows {
      a.content == content and b.content == content and are_unrelated_replies(a, b, rows)
    }
  }
}

// Says that two rows with the same content were sent separately.
pub spec fn is_repeat(a: Row, b: Row, rows: [Row]) -> Bool {
  opaque
  is_repeated(a.content, rows) and any parent: Int {
    has_parent(a.id, parent, rows) != has_parent(b.id, parent, rows)
  }
}

// Gives a number to each id whose words were repeated. Of the ids with those words, only its copies
// have the same one.
pub fn number_repeats(rows: [Row]) -> Map<Text, Int> {
  proved require has_clear_ids(rows)
  claim every a in rows {
    every b in rows {
      if a.content == b.content {
        (result.get(a.id) != result.get(b.id)) == is_repeat(a, b, rows)
      }
    }
  }

  parents = find_parents(rows)
  repeated = find_repeated(rows, parents)
  var numbers = Map<Text, Int>()
  for done, row in rows {
    invariant every id, _ in numbers {
      any seen in rows[..done] { seen.id == id }
    }

    invariant every seen in rows[..done] {
      numbers.get(seen.id) == find_occasion(repeated, seen.content, parents[seen.id])
    }

    if find_occasion(repeated, row.content, parents[row.id]) is some(number) {
      numbers[row.id] = number
    }
  }

  prove every a in rows {
    every b in rows {
      (parents[a.id] != parents[b.id]) == any parent: Int {
        has_parent(a.id, parent, rows) != has_parent(b.id, parent, rows)
      }
    }
  }

  prove every a in rows { numbers.has(a.id) == repeated.has(a.content) }
  prove every a in rows {
    every b in rows {
      if a.content == b.content and repeated.has(a.content) {
        (numbers.get(a.id) == numbers.get(b.id)) == (parents[a.id] == parents[b.id])
      }
    }
  }

  numbers
}

// Where some words were said, and in reply to what.
data Occasion { ticket: Text, parents: Set<Int> }

fn Occasion.of(row: Row, parents: Map<Text, Set<Int>>) -> Occasion {
  Occasion { ticket: row.ticket, parents: parents[row.id] }
}

fn Occasion.is_unrelated_to(self, other: Occasion) -> Bool {
  @ticket == other.ticket
    and not (@parents.is_empty() or other.parents.is_empty() or @parents.has_any(other.parents))
}

fn find_occasion(
  repeated: Map<Content, List<Occasion>>,
  content: Content,
  parents: Set<Int>,
) -> Int? {
  (try repeated.get(content)).find_where(occasion => occasion.parents == parents)
}

spec fn Occasion.is_of(self, row: Row, rows: [Row]) -> Bool {
  @ticket == row.ticket
    and every parent: Int { @parents.has(parent) == has_parent(row.id, parent, rows) }
}

// Returns the occasions of each content that was repeated.
fn find_repeated(rows: [Row], parents: Map<Text, Set<Int>>) -> Map<Content, List<Occasion>> {
  proved require are_parents(parents, rows)
  claim every row in rows { result.has(row.content) == is_repeated(row.content, rows) }
  claim every row in rows {
    if result.get(row.content) is some(occasions) {
      any occasion in occasions { occasion.parents == parents[row.id] }
    }
  }

  var repeated = find_occasions(rows, parents)
  prove every content, occasions in repeated {
    has_unrelated(occasions) == is_repeated(content, rows)
  } by {
    shows_repeats(occasions, content, rows)
  }

  repeated.retain((_, occasions) => has_unrelated(occasions))

  prove every content, occasions in repeated { are_occasions(occasions, content, rows) }
  prove every row in rows {
    every occasion: Occasion {
      if occasion.is_of(row, rows) { occasion.parents == parents[row.id] }
    }
  }

  repeated
}

fn has_unrelated(occasions: [Occasion]) -> Bool {
  occasions.any(a => occasions.any(b => a.is_unrelated_to(b)))
}

spec fn are_occasions(occasions: [Occasion], content: Content, rows: [Row]) -> Bool {
  not content.text.is_empty()
    and (every occasion in occasions {
      any row in rows { row.content == content and occasion.is_of(row, rows) }
    })
    and every row in rows {
      if row.content == content {
        any occasion in occasions { occasion.is_of(row, rows) }
      }
    }
}

proof fn shows_repeats(occasions: [Occasion], content: Content, rows: [Row]) {
  require are_occasions(occasions, content, rows)
  claim has_unrelated(occasions) == is_repeated(content, rows)

  prove every x in occasions {
    every y in occasions {
      every a in rows {
        every b in rows {
          if x.is_of(a, rows) and y.is_of(b, rows) {
            x.is_unrelated_to(y) == are_unrelated_replies(a, b, rows)
          }
        }
      }
    }
  }
}

fn find_occasions(rows: [Row], parents: Map<Text, Set<Int>>) -> Map<Content, List<Occasion>> {
  proved require are_parents(parents, rows)
  claim every content, occasions in result { are_occasions(occasions, content, rows) }
  claim every row in rows { row.content.text.is_empty() or result.has(row.content) }

  var found = Map<Content, List<Occasion>>()
  for done, row in rows {
    invariant every content, occasions in found {
      not content.text.is_empty() and every occasion in occasions {
        any seen in rows { seen.content == content and occasion.is_of(seen, rows) }
      }
    }

    invariant every seen in rows[..done] {
      seen.content.text.is_empty()
        or (found.get(seen.content) is some(occasions)
          and any occasion in occasions { occasion.is_of(seen, rows) })
    }

    if row.content.text.is_empty() { continue }
    found.get_or_insert(row.content, []).push_unique(Occasion.of(row, parents))
  }

  found
}

spec fn are_parents(parents: Map<Text, Set<Int>>, rows: [Row]) -> Bool {
  every row in rows {
    parents.get(row.id) is some(found)
      and every parent: Int { found.has(parent) == has_parent(row.id, parent, rows) }
  }
}

fn find_parents(rows: [Row]) -> Map<Text, Set<Int>> {
  proved require has_clear_ids(rows)
  claim are_parents(result, rows)

  firsts = find_firsts(rows)
  var parents = Map<Text, Set<Int>>()
  for done, row in rows {
    invariant every seen in rows[..done] { parents.has(seen.id) }
    invariant every id, found in parents {
      every parent: Int {
        found.has(parent)
          == any seen in rows[..done] { seen.id == id and names(seen, parent, rows) }
      }
    }

    named = find_named(row, firsts)
    prove every parent: Int { named.has(parent) == names(row, parent, rows) }
    parents.get_or_insert(row.id, Set()).add_all(named)
  }

  parents
}

fn find_named(row: Row, firsts: Map<Text, Int>) -> Set<Int> {
  claim every parent: Int {
    result.has(parent)
      == (firsts.get(row.id) != parent and any id in row.replies_to { firsts.get(id) == parent })
  }

  var named = Set<Int>()
  for id in row.replies_to {
    if firsts.get(id) is some(parent) and firsts.get(row.id) != parent { named.add(parent) }
  }

  named
}

fn find_firsts(rows: [Row]) -> Map<Text, Int> {
  proved require has_clear_ids(rows)
  claim every id: Text {
    every first: Int { (result.get(id) == first) == stands_for(first, id, rows) }
  }

  var by_content = Map<Content, Int>(), by_id = Map<Text, Int>()
  for at, row in rows {
    invariant every content, first in by_content {
      0 <= first < at
        and rows[first].content == content
        and every earlier in 0..first { rows[earlier].content != content }
    }

    invariant every seen in rows[..at] { by_content.has(seen.content) and by_id.has(seen.id) }
    invariant every id, first in by_id { stands_for(first, id, rows) }

    by_id[row.id] = by_content.get_or_insert(row.content, at)
  }

  by_id
}
