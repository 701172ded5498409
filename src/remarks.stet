// Words what the program itself says in a row of the list.
import ./conversation { Conversation }
import ./folds { Stop }
import ./wording

// Returns each stop's remark, if it has one.
pub fn find_remarks(conversation: Conversation, stops: [Stop]) -> List<Text?> {
  instead = replies_instead(conversation)
  guesses = guessed_answers(conversation)
  stops.map(stop => remark_on(conversation, stop, instead[stop.start], guesses.get(stop.start)))
}

fn remark_on(conversation: Conversation, stop: Stop, instead: Set<Text>, guess: Size?) -> Text? {
  if stop.is_fold() { return describe_fold(conversation, stop) }
  if conversation.is_unanswered[stop.start] { return describe_unanswered(instead) }
  if guess is some(reply) { return "Taken as answered by message {reply + 1}." }
  if conversation.is_sign_off[stop.start] { return "Needs no answer." }
  none
}

fn describe_fold(conversation: Conversation, fold: Stop) -> Text {
  what = if fold.is_old { "earlier history" } else { "routine back-and-forth" }
  last = conversation.messages[fold.end - 1].content.time.second
  until = "{wording.day(last)}, {wording.clock(last)}"
  "Messages {fold.start + 1} to {fold.end}: {what} until {until}."
}

fn describe_unanswered(instead: Set<Text>) -> Text {
  if instead.is_empty() { return "Never answered." }
  "Never answered. It got only {instead.keys().join(" and ")}."
}

// For each message that has a guessed answer, where that is.
fn guessed_answers(conversation: Conversation) -> Map<Size, Size> {
  Map.of(conversation.links.filter(link => link.is_guess), link => (link.parent, link.reply))
}

// For each unanswered message, what replied to it without answering it.
fn replies_instead(conversation: Conversation) -> List<Set<Text>> {
  var instead = List.filled(conversation.messages.size, Set<Text>())
  for link in conversation.links {
    if not conversation.is_unanswered[link.parent] { continue }
    instead[link.parent].add(match conversation.messages[link.reply].content.role {
      :customer => "the customer's own follow-up"
      :agent => "a reply that's dated before it"
      :note => "an internal note"
      :auto => "an automatic reply"
    })
  }

  instead
}
