// Warns of the replies and columns that the export got wrong, and the names that --chat did. They
// don't stop the picture, but they may be why a message looks answered or unanswered.
import ./conversation { Conversation }
import ./instant { Instant }

// Returns every warning, in the order that they're printed. `columns` are those of the export.
pub fn find(conversation: Conversation, columns: [Text]) -> List<Text> {
  about_channels(conversation) + about_columns(conversation, columns) + about_replies(conversation)
}

fn about_channels(conversation: Conversation) -> List<Text> {
  Set.of(conversation.chat_channels)
    .keys()
    .filter(name => not conversation.messages.any(message => message.channels().has(name)))
    .map(name => "no row has the channel \"{name}\"")
}

// Without tickets, a guess can come from another chat. Without texts, it sees no question mark.
fn about_columns(conversation: Conversation, columns: [Text]) -> List<Text> {
  if conversation.chat_channels.is_empty() { return [] }
  needed: List<Text> = ["ticket", "text"]
  needed
    .filter(name => not columns.has(name))
    .map(name => "the export has no \"{name}\" column, so --chat may hide a question")
}

data BadReply { line: Int, parent: Str, problem: Str }

fn about_replies(conversation: Conversation) -> List<Text> {
  var times = Map<Text, Instant>(), bad_replies = List<BadReply>()
  for message in conversation.messages {
    for row in message.copies { times[row.id] = row.content.time }
  }

  for message in conversation.messages {
    for row in message.copies {
      for parent in row.replies_to {
        if problem_with_parent(row.content.time, times.get(parent)) is some(problem) {
          bad_replies.push(BadReply { line: row.line, parent, problem })
        }
      }
    }
  }

  bad_replies.sort_by(bad => bad.line)
  bad_replies.map(bad => "line {bad.line}: it replies to \"{bad.parent}\", which {bad.problem}")
}

fn problem_with_parent(sent: Instant, parent_sent: Instant?) -> Str? {
  earliest = parent_sent else return "isn't in the export"
  if sent < earliest { "has a later time" } else { none }
}
