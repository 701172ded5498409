// Finds the replies and columns that the export got wrong, and the names that --chat did. They
// don't stop the picture, but they may be why a message looks answered or unanswered.
import ./conversation { Conversation }
import ./instant { Instant }

pub data Warning { line: Int, problem: Text }

// Returns them in the order of their lines.
pub fn find(conversation: Conversation) -> List<Warning> {
  var times = Map<Text, Instant>(), warnings = List<Warning>()
  for message in conversation.messages {
    for row in message.copies { times[row.id] = row.content.time }
  }

  for message in conversation.messages {
    for row in message.copies {
      for id in row.replies_to {
        if problem_with_reply(row.content.time, times.get(id)) is some(problem) {
          warnings.push(Warning {
            line: row.line,
            problem: "it replies to \"{id}\", which {problem}",
          })
        }
      }
    }
  }

  warnings.sort_by(warning => warning.line)
  warnings
}

fn problem_with_reply(sent: Instant, parent_sent: Instant?) -> Str? {
  earliest = parent_sent else return "isn't in the export"
  if sent < earliest { "has a later time" } else { none }
}

pub fn unknown_channels(conversation: Conversation) -> List<Text> {
  Set.of(conversation.chat_channels)
    .keys()
    .filter(name => not conversation.messages.any(message => message.channels().has(name)))
}

// Without tickets, a guess can come from another chat. Without texts, it sees no question mark.
pub fn missing_chat_columns(conversation: Conversation, columns: [Text]) -> List<Text> {
  if conversation.chat_channels.is_empty() { return [] }
  needed: List<Text> = ["ticket", "text"]
  needed.filter(name => not columns.has(name))
}
