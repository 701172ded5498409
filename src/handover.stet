// Lists what's still open as plain text, for whoever takes the complaint over.
import printf
import ./conversation { Conversation }
import ./messages { Message }
import ./wording

pub fn list_open(conversation: Conversation) -> Text {
  find_open(conversation).map(at => line_for(at + 1, conversation.messages[at])).join("")
}

// Returns the position of each unanswered message, once and in order.
fn find_open(conversation: Conversation) -> List<Size> {
  claim every at in result { at < conversation.messages.size }
  claim every at, is_unanswered in conversation.is_unanswered { result.has(at) == is_unanswered }
  claim every later, at in result {
    every earlier in 0..later { result[earlier] < at }
  }

  var open = List<Size>()
  for at, is_unanswered in conversation.is_unanswered {
    if is_unanswered { open.push(at) }
  }

  open
}

// A tab is a control character too, so each field is made safe before they're joined.
fn line_for(number: Int, message: Message) -> Text {
  fields: List<Text> = [
    "{number}",
    message.copies[0].id,
    wording.date_and_clock(message.content.time.second),
    message.tickets().keys().join(";"),
    message.content.text,
  ]
  "{fields.map(field => printf.replace_control_chars(field)).join("\t")}\n"
}
