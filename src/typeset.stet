// Fits text into a width in pixels. An SVG file can't measure text, so the widths are estimates for
// 13px Helvetica, which err on the wide side. Counting letters would cut off a complaint in
// capitals.
import unicode

fn letter_width(letter: Str) -> Int {
  match letter[0] {
    ' ' | 'i' | 'j' | 'l' | 'f' | 't' | 'I' | '.' | ',' | ':' | '!' | '\'' => 4
    'r' | '-' | '(' | ')' => 5
    'm' | 'w' | 'M' | 'W' | '@' | '%' => 13
    'A'..='Z' | '&' => 10
    0..=127 => 7
    else => if unicode.display_width(letter) > 1 { 17 } else { 10 }
  }
}

pub fn width(text: Str) -> Int {
  var total = 0
  for letter in unicode.graphemes(text) { total += letter_width(letter) }
  total
}

// Ends with an ellipsis if anything was cut.
pub fn fit(text: Str, room: Int) -> Text {
  if width(text) <= room { return text }
  var kept = "", used = width("…")
  for letter in unicode.graphemes(text) {
    used += letter_width(letter)
    if used > room { break }
    kept.add(letter)
  }

  "{kept}…"
}

// Breaks at spaces, and within a word that's too long for a line, as a link or Chinese text may be.
pub fn wrap(text: Str, room: Int) -> List<Text> {
  var lines = List<Text>(), line = "", used = 0
  for word in text.words() {
    if used > 0 and used + width(" ") + width(word) > room {
      lines.push(replace(edit line, ""))
      used = 0
    } else if used > 0 {
      line.add(" ")
      used += width(" ")
    }

    for letter in unicode.graphemes(word) {
      if used > 0 and used + letter_width(letter) > room {
        lines.push(replace(edit line, ""))
        used = 0
      }

      line.add(letter)
      used += letter_width(letter)
    }
  }

  if not line.is_empty() { lines.push(line) }
  lines
}
