// Fits text into a width in pixels. An SVG file can't measure text, so the widths are estimates for
// 13px Helvetica, which err on the wide side. Counting letters would cut off a complaint in
// capitals.
import unicode
import ./direction

fn letter_width(letter: Str) -> Int {
  (first, _) = letter.bytes.decode_char(0) else panic("a grapheme isn't empty")
  if direction.is_isolate_mark(first) { return 0 }
  if not letter.is_ascii() and unicode.display_width(letter) > 1 { return 17 }
  match first {
    ' ' | 'i' | 'j' | 'l' | 'f' | 't' | 'I' | '.' | ',' | ':' | '!' | '\'' | '·' => 4
    'r' | '-' | '(' | ')' | '‘'..='„' => 5
    'c' | 'k' | 's' | 'v' | 'x' | 'y' | 'z' => 7
    'G' | 'M' | 'O' | 'Q' | 'm' | 'w' => 11
    'W' | '@' | '%' | 'Æ' | 'æ' | 'Œ' | 'œ' | 'Ŵ' | 'Ύ' => 14
    'Ђ' | 'Љ' | 'Њ' | 'Ћ' | 'Ж' | 'Ш' | 'Щ' | 'Ы' | 'Ю' | 'љ' => 14
    'A'..='Z' | '&' => 10
    '\u{0}'..='\u{7f}' => 8
    'Ǆ'..='ǌ' | 'Ǳ'..='Ƕ' => 19                                // Two letters in one.
    'ƕ'..='Ư' | 'Ǣ'..='ǽ' | 'ȸ'..='ʩ' | 'Ͳ' | 'Ϡ'..='Ϻ' => 14  // Rarer Latin and Greek.
    'Ἢ' | 'Ἣ' | 'Ὂ' | 'Ὃ' | 'Ὢ' | 'Ὣ' | 'ᾚ' | 'ᾛ' | 'ᾪ' | 'ᾫ' | 'Ⱳ' => 15
    'Ѡ'..='ԣ' => 16                                      // Rarer Cyrillic.
    'Թ'..='Ծ' | 'ա' | 'խ' | 'պ' | 'տ' | 'փ' => 13        // Wide Armenian.
    '\u{633}'..='\u{636}' | '\u{69a}'..='\u{6b4}' => 16  // The widest Arabic.
    '\u{60a}' | '\u{628}' | '\u{62a}' | '\u{62b}' | '\u{637}' | '\u{638}' | '\u{641}' => 14
    '\u{66e}' | '\u{679}'..='\u{680}' | '\u{7d8}' => 13
    '\u{1400}'..='\u{169f}' => 22  // Canadian syllabics and Ogham.
    '‱' | '⅒' | 'Ⅶ'..='ↂ' | '⋘'..='⏺' | '⟚'..='⟿' | '⨌' | '⬤'..='⬳' => 23
    '₧' | '₯' | '℃' | '℻' | 'Ⓜ' | '◯'..='✍' => 17
    '\u{a640}'..='\u{a7ff}' | '\u{fb13}'..='\u{fb17}' | '\u{feb1}'..='\u{febe}' => 20  // Old forms.
    '\u{80}'..='\u{7ff}' => 11  // Accents, Greek, Cyrillic, Hebrew and Arabic.
    else => 14
  }
}

pub fn width(text: Str) -> Int {
  var total = 0
  for letter in unicode.graphemes(text) { total += letter_width(letter) }
  total
}

// Ends with an ellipsis if anything was cut, and then closes any isolate that the cut left open.
pub fn fit(text: Str, room: Int) -> Text {
  if width(text) <= room { return text }
  var kept = "", used = width("…")
  for letter in unicode.graphemes(text) {
    used += letter_width(letter)
    if used > room { break }
    kept.add(letter)
  }

  direction.balance("{kept}…")
}

const longest_name = 40

// Tickets tend to differ only at their ends, so only a long name may be cut, and not a wide one.
pub fn is_long_name(name: Str) -> Bool { unicode.grapheme_count(name) > longest_name }

pub fn shorten_name(name: Str) -> Text {
  if is_long_name(name) { "{unicode.first_graphemes(name, longest_name)}…" } else { name }
}

// Breaks at spaces, and within a word that's too long for a line, as a link or Chinese text may be.
pub fn wrap(text: Str, room: Int) -> List<Text> {
  var lines = List<Text>(), line = "", used = 0
  for word in text.words() {
    if used > 0 and used + width(" ") + width(word) > room {
      lines.push(replace(edit line, ""))
      used = 0
    } else if used > 0 {
      line.add(" ")
      used += width(" ")
    }

    for letter in unicode.graphemes(word) {
      if used > 0 and used + letter_width(letter) > room {
        lines.push(replace(edit line, ""))
        used = 0
      }

      line.add(letter)
      used += letter_width(letter)
    }
  }

  if not line.is_empty() { lines.push(line) }
  lines
}
