// Gives each text from the export the direction of its first letter, and keeps it from reordering
// what stands beside it. That's done with Unicode's invisible isolates, and not with markup, since
// a tooltip can't have any.
import unicode

const left_to_right_isolate: Char = '\u{2066}'
const right_to_left_isolate: Char = '\u{2067}'
const end_of_isolate: Char = '\u{2069}'

// A `plain` text has nothing that a browser would reorder, so it's left as it is.
pub type Direction = plain | left_to_right | right_to_left

pub fn Direction.of(text: Str) -> Direction {
  if text.is_ascii() or not text.char_list().any(c => can_reorder(c)) { return :plain }
  for c in text.chars {
    if not unicode.is_letter(c) { continue }
    return if is_in_right_to_left_script(c) { :right_to_left } else { :left_to_right }
  }

  :left_to_right
}

fn can_reorder(c: Char) -> Bool {
  is_in_right_to_left_script(c) or is_isolate_mark(c) or c is '\u{200f}' | '\u{202a}'..='\u{202e}'
}

// Unicode keeps these blocks for Hebrew, Arabic and the like, with their digits and punctuation.
fn is_in_right_to_left_script(c: Char) -> Bool {
  c is '\u{590}'..='\u{8ff}' | '\u{fb1d}'..='\u{fdff}' | '\u{fe70}'..='\u{fefe}'
    or c is '\u{10800}'..='\u{10fff}' | '\u{1e800}'..='\u{1efff}'
}

pub fn is_isolate_mark(c: Char) -> Bool { c is '\u{2066}'..='\u{2069}' }

pub fn isolate(text: Str) -> Text { Direction.of(text).isolate(text) }

// Takes a part of a text that has this direction. The part's own first letter may differ.
pub fn Direction.isolate(self, part: Str) -> Text {
  start = match self {
    :plain => return part
    :left_to_right => left_to_right_isolate
    :right_to_left => right_to_left_isolate
  }

  "{start}{balance(part)}{end_of_isolate}"
}

// Pairs up a text's isolate marks, which could otherwise end the isolate around it too early or too
// late. Other direction marks end with that isolate anyway.
pub fn balance(text: Str) -> Text {
  if text.is_ascii() { return text }
  var balanced = "", depth = 0
  for c in text.chars {
    if c == end_of_isolate {
      // A stray end becomes an empty isolate, which has just the same effect on its neighbors.
      if depth == 0 { balanced.push_char(left_to_right_isolate) } else { depth -= 1 }
    } else if is_isolate_mark(c) {
      depth += 1
    }

    balanced.push_char(c)
  }

  for _ in 0..depth { balanced.push_char(end_of_isolate) }
  balanced
}
