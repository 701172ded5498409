test has_only_closing_words {
  "ok"                               => true
  "OK, thank you!! Bye."             => true
  "! oKay...GREAT,thanks "           => true
  "thanks?"                          => false
  "Thanks, but it is the wrong size" => false
  "not ok"                           => false
  "okthanks"                         => false
  "thank yous"                       => false
  "thank, you"                       => false
  "thankyou"                         => false
  "thank"                            => false
  "you"                              => false
  "ok; bye"                          => false
  "ok 👎"                            => false
  "!!!"                              => false
  ""                                 => false
}

// This is the slow model of a sign-off. It follows README.md's rule, from left to right.
fn reads_as_sign_off(text: Str) -> Bool {
  start = text.trim_chars(separators)
  ["ok", "okay", "great", "thanks", "thank you", "bye"].any(phrase => {
    start.strip_prefix(phrase) is some(rest)
      and (rest.is_empty() or (" ,.!".has(rest[0]) and reads_as_sign_off(rest)))
  })
}

test "any four pieces of text are a sign-off just when the slow model says so" {
  pieces = [
    "", "ok", "ay", "great", "thank", "s", "you", "thank you", "bye", " ", ",", ".", "!", "?",
  ]
  for start in pieces.flat_map(a => pieces.map(b => a + b)) {
    for end in pieces.flat_map(a => pieces.map(b => a + b)) {
      expect has_only_closing_words(start + end.upper_ascii()) == reads_as_sign_off(start + end)
    }
  }
}
