// Knows the words that end a chat and need no answer.

const separators = ascii_set(" ,.!")
const closing_words: [Str; 5] = ["ok", "okay", "great", "thanks", "bye"]

pub fn has_only_closing_words(text: Str) -> Bool {
  // The space within "thank you" isn't a separator, so "thank, you" isn't a sign-off.
  lowered = text.lower_ascii().replace("thank you", "thanks")
  words = lowered.split_in(separators).filter(word => not word.is_empty())
  not words.is_empty() and words.all(word => closing_words.has(word))
}
