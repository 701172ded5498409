// Finds which messages share a live chat. `channels` are the names that --chat gave.
import ./messages { Message }

// Rows with no ticket count as one ticket.
pub data Chat { channel: Text, ticket: Text }

// A blank isn't a name, or an unset shell variable would make a chat of every row with no channel.
pub spec fn is_named(channel: Text, channels: [Text]) -> Bool {
  channel != "" and channels.has(channel)
}

pub spec fn is_in_a_chat(message: Message, channels: [Text]) -> Bool {
  any row in message.copies { is_named(row.channel, channels) }
}

pub spec fn share_a_chat(a: Message, b: Message, channels: [Text]) -> Bool {
  any x in a.copies {
    any y in b.copies {
      is_named(x.channel, channels) and x.channel == y.channel and x.ticket == y.ticket
    }
  }
}

pub fn chats_of(message: Message, channels: [Text]) -> Set<Chat> {
  claim every chat: Chat {
    result.has(chat) == any row in message.copies {
      is_named(row.channel, channels) and row.channel == chat.channel and row.ticket == chat.ticket
    }
  }

  var chats = Set<Chat>()
  for row in message.copies {
    if row.channel != "" and channels.has(row.channel) {
      chats.add(Chat { channel: row.channel, ticket: row.ticket })
    }
  }

  chats
}

// Takes each message's chats. Returns for each the position of the next wanted message that shares
// one of them, or the number of messages if there's none.
pub fn find_next(chats: [Set<Chat>], is_wanted: [Bool]) -> List<Size> {
  proved require is_wanted.size == chats.size
  claim result.size == chats.size
  claim every at, next in result { is_next(next, at, chats, is_wanted) }

  var found = List<Size>.filled(chats.size, chats.size), upcoming = Map<Chat, Size>()
  for at in reverse 0..chats.size {
    found[at] = earliest(chats[at], upcoming, chats.size)
    if is_wanted[at] {
      for chat in chats[at] { upcoming[chat] = at }
    }
  }

  found
}

pub spec fn is_next(next: Int, at: Int, chats: [Set<Chat>], is_wanted: [Bool]) -> Bool {
  0 <= at < next <= chats.size == is_wanted.size
    and (next == chats.size or (is_wanted[next] and chats[at].has_any(chats[next])))
    and every between in at + 1..next {
      not (is_wanted[between] and chats[at].has_any(chats[between]))
    }
}

fn earliest(chats: Set<Chat>, upcoming: Map<Chat, Size>, end: Size) -> Size {
  var first = end
  for chat in chats {
    if upcoming.get(chat) is some(at) { first = min(first, at) }
  }

  first
}
