// Puts a line's characters in the order that a browser shows them, for the other tests. It follows
// the Unicode Bidirectional Algorithm (UAX #9), whose rules the comments name. It knows only the
// kinds of character that the tests use, and doesn't pair brackets or limit the depth.

// `left` and `right` are letters that start from that side.
type Kind = left | right | arabic | digit | arabic_digit | hyphen | comma | neutral

table kind_of(c: Char) -> Kind {
  'A'..='Z' or 'a'..='z' or '\u{200e}' => :left
  '\u{5d0}'..='\u{5ea}' or '\u{200f}'  => :right
  '\u{61b}'..='\u{64a}'                => :arabic
  '0'..='9'                            => :digit
  '\u{660}'..='\u{669}'                => :arabic_digit
  '+' or '-'                           => :hyphen
  ',' or '.' or ':'                    => :comma
  else                                 => :neutral
}

fn is_mark(c: Char) -> Bool {
  c is '\u{61c}' | '\u{200e}' | '\u{200f}' | '\u{202a}'..='\u{202e}' | '\u{2066}'..='\u{2069}'
}

fn opens_isolate(c: Char) -> Bool { c is '\u{2066}'..='\u{2068}' }

pub fn without_marks(text: Str) -> Text { visible(text.char_list()) }

fn visible(chars: [Char]) -> Text { chars.filter(c => not is_mark(c)).map(c => "{c}").join("") }

// An odd level runs from the right. Only the cells of one `sequence` affect each other.
data Cell { char: Char, kind: Kind, level: Int, sequence: Int }

// Returns what's seen from left to right. An SVG's lines start from the left.
pub fn shown(line: Str, starts_from_right: Bool = false) -> Text {
  base = if starts_from_right { 1 } else { 0 }
  cells = follow_marks(line.char_list(), base)
  var placed = copy cells
  for _, sequence in List.filled_by(cells.size, at => at).group_by(at => cells[at].sequence) {
    (first, last) = (sequence[0], sequence[sequence.size - 1])
    level = cells[first].level
    before = cells.get(first - 1)?.level else base
    after = if opens_isolate(cells[last].char) {
      base
    } else {
      cells.get(last + 1)?.level else base
    }

    var kinds = sequence.map(at => cells[at].kind)
    kinds.insert(0, side_of(max(level, before)))
    kinds.push(side_of(max(level, after)))
    resolve_numbers(edit kinds)
    for nth, at in sequence { placed[at].level += rise(kinds, nth + 1, level) }
  }

  visible(reorder(placed, 0))
}

fn side_of(level: Int) -> Kind {
  if level % 2 == 1 { :right } else { :left }
}

// An isolate has the sequence that it `interrupts`, and an override the kind that it `forces`.
data Scope { level: Int, forces: Kind? = none, interrupts: Int? = none }

fn Scope.next_level(self, side: Kind) -> Int {
  if side_of(@level + 1) == side { @level + 1 } else { @level + 2 }
}

// X1 to X10.
fn follow_marks(chars: [Char], base: Int) -> List<Cell> {
  var cells = List<Cell>(), open: List<Scope> = [Scope { level: base }]
  for at, c in chars {
    var resumed: Int? = none
    if c == '\u{2069}'
        and open.find_last_where(inner => inner.interrupts is not none) is some(closed) {
      resumed = open[closed].interrupts
      open.truncate(closed)
    }

    scope = open[open.size - 1]
    match c {
      '\u{202a}' => open.push(Scope { level: scope.next_level(:left) })
      '\u{202b}' => open.push(Scope { level: scope.next_level(:right) })
      '\u{202c}' => if open.size > 1 and scope.interrupts is none { open.truncate(open.size - 1) }
      '\u{202d}' => open.push(Scope { level: scope.next_level(:left), forces: :left })
      '\u{202e}' => open.push(Scope { level: scope.next_level(:right), forces: :right })
      else => {
        run = if cells.last() is some(last) and last.level == scope.level {
          last.sequence
        } else {
          at
        }

        sequence = resumed else run
        cells.push(Cell {
          char: c,
          kind: scope.forces else kind_of(c),
          level: scope.level,
          sequence,
        })

        if opens_isolate(c) {
          open.push(Scope {
            level: scope.next_level(isolate_side(chars[at..])),
            interrupts: sequence,
          })
        }
      }
    }
  }

  cells
}

// X5a to X5c. The characters begin with the one that opens the isolate.
fn isolate_side(chars: [Char]) -> Kind {
  if chars[0] == '\u{2066}' { return :left }
  if chars[0] == '\u{2067}' { return :right }
  var depth = 0
  for c in chars {
    if opens_isolate(c) { depth += 1 }
    if c == '\u{2069}' { depth -= 1 }
    if depth == 0 or (depth == 1 and kind_of(c) == :left) { break }
    if depth == 1 and kind_of(c) is :right | :arabic { return :right }
  }

  :left
}

// W2 to W7.
fn resolve_numbers(edit kinds: List<Kind>) {
  var letter = kinds[0]
  for edit kind in kinds {
    if kind is :left | :right | :arabic { letter = kind }
    if kind == :digit and letter == :arabic { kind = :arabic_digit }
    if kind == :arabic { kind = :right }
  }

  for at in 1..kinds.size - 1 {
    if kinds[at - 1] == kinds[at + 1]
        and (kinds[at - 1], kinds[at]) is (:digit, :hyphen)
          | (:digit, :comma)
          | (:arabic_digit, :comma) {
      kinds[at] = kinds[at - 1]
    }
  }

  for edit kind in kinds {
    if kind is :left | :right { letter = kind }
    if kind == :digit and letter == :left { kind = :left }
  }
}

// N1, N2, I1 and I2: how far a character's level is above its sequence's.
fn rise(kinds: [Kind], at: Int, level: Int) -> Int {
  if kinds[at] is :digit | :arabic_digit { return 2 - level % 2 }
  var before = at, after = at
  while pull(kinds[before]) is none { before -= 1 }
  while pull(kinds[after]) is none { after += 1 }
  if pull(kinds[before]) == pull(kinds[after]) and pull(kinds[after]) != side_of(level) {
    1
  } else {
    0
  }
}

table pull(kind: Kind) -> Kind? {
  :left                                        => :left
  :right or :arabic or :digit or :arabic_digit => :right
  :hyphen or :comma or :neutral                => none
}

// L2. No cell is below this level.
fn reorder(cells: [Cell], level: Int) -> List<Char> {
  var pieces = List<List<Char>>(), at = 0
  while at < cells.size {
    higher = cells[at..].find_where(cell => cell.level == level) else (cells.size - at)
    pieces.push(
      if higher == 0 { [cells[at].char] } else { reorder(cells[at..at + higher], level + 1) }
    )
    at += max(higher, 1)
  }

  if side_of(level) == :right { pieces.reverse() }
  pieces.flat_map(piece => piece)
}

// These orders were read from Chromium. Here H is a Hebrew letter, and A an Arabic one.
test "the model orders a line as a browser does" {
  (line, seen) = each(
    ("H ab H! cd", "H ab H! cd"),
    ("\u{2067}H ab H! cd\u{2069}", "cd !H ab H"),
    ("\u{2068}12 H?\u{2069} 34", "?H 12 34"),
    ("H 47-2", "47-2 H"),
    ("A 47-2", "2-47 A"),
    ("\u{202e}ab\u{202c} cd", "ba cd"),
    ("\u{2066}\u{202e}ab\u{2069} cd", "ba cd"),
    ("\u{2066}\u{2069}\u{202e}ab\u{2069} cd", "dc ba"),
    ("\u{2066}\u{2067}12\u{2069} 34", "12 34"),
  )
  expect shown(spelled(line)) == spelled(seen)
}

fn spelled(line: Str) -> Text { line.replace("H", "\u{5d0}").replace("A", "\u{627}") }
