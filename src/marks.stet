// The symbols for messages and folds. Each kind has its own shape, so that none depends on color.
import markup
import ./conversation { Conversation }
import ./folds { Stop }

pub table Mark | label: Str {
  unanswered   | "Never answered"
  customer     | "Customer"
  agent        | "Agent"
  note         | "Internal note"
  auto         | "Automatic"
  fold         | "Folded routine"
}

// Says that what the legend says of this mark is true of the stop.
pub spec fn Mark.describes(self, conversation: Conversation, stop: Stop) -> Bool {
  if stop.end > conversation.messages.size { return false }
  if stop.end > stop.start + 1 { return self == :fold }
  role = conversation.messages[stop.start].content.role
  match self {
    :unanswered => conversation.is_unanswered[stop.start]
    :customer => role == :customer and not conversation.is_unanswered[stop.start]
    :agent => role == :agent
    :note => role == :note
    :auto => role == :auto
    :fold => false
  }
}

pub fn Mark.of(conversation: Conversation, stop: Stop) -> Mark {
  proved require stop.end <= conversation.messages.size
  claim (result == :unanswered)
    == (stop.end == stop.start + 1 and conversation.is_unanswered[stop.start])
  claim result.describes(conversation, stop)

  if stop.is_fold() { return :fold }
  match conversation.messages[stop.start].content.role {
    :customer => if conversation.is_unanswered[stop.start] { :unanswered } else { :customer }
    :agent => :agent
    :note => :note
    :auto => :auto
  }
}

// Messages are numbered from 1, and a fold shows how many it holds.
pub fn caption(stop: Stop) -> Text {
  if stop.is_fold() { "+{stop.size()}" } else { "{stop.start + 1}" }
}

// Draws the mark around the origin.
pub fn Mark.draw(self, text: Str) -> Html {
  shape: Html = match self {
    :unanswered => "<circle class='halo' r='19'/><circle r='14'/>"
    :customer => "<circle r='14'/>"
    :agent => "<rect x='-13' y='-13' width='26' height='26' rx='5'/>"
    :note => "<path d='M0 -17L17 0L0 17L-17 0Z'/>"
    :auto => "<path d='M-7 -13H7L15 0L7 13H-7L-15 0Z'/>"
    :fold => "<rect x='-15' y='-15' width='36' height='24' rx='9'/><rect x='-20' y='-11' width='36' height='24' rx='9'/>"
  }

  (x, y) = if self == :fold { (-2, 5) } else { (0, 4) }
  size = if text.size > 3 { 8 } else { 12 }
  "<g class='mark {@name}'>{shape}<text x='{x}' y='{y}' font-size='{size}'>{text}</text></g>"
}
