// Finds which messages share a live chat. `channels` are the names that --chat gave.
import ./messages { Message }

// Rows with no ticket count as one ticket.
pub data Chat { channel: Text, ticket: Text }

// A blank isn't a name, or an unset shell variable would make a chat of every row with no channel.
pub spec fn is_named(channel: Text, channels: [Text]) -> Bool {
  channel != "" and channels.has(channel)
}

pub spec fn is_in_a_chat(message: Message, channels: [Text]) -> Bool {
  any row in message.copies { is_named(row.channel, channels) }
}

pub spec fn share_a_chat(a: Message, b: Message, channels: [Text]) -> Bool {
  any x in a.copies {
    any y in b.copies {
      is_named(x.channel, channels) and x.channel == y.channel and x.ticket == y.ticket
    }
  }
}

pub fn chats_of(message: Message, channels: [Text]) -> Set<Chat> {
  claim every chat: Chat {
    result.has(chat) == any row in message.copies {
      is_named(row.channel, channels) and row.channel == chat.channel and row.ticket == chat.ticket
    }
  }

  var chats = Set<Chat>()
  for row in message.copies {
    if row.channel != "" and channels.has(row.channel) {
      chats.add(Chat { channel: row.channel, ticket: row.ticket })
    }
  }

  chats
}

// Says that two messages' sets overlap just when they share a chat.
pub spec fn are_chats(chats: [Set<Chat>], messages: [Message], channels: [Text]) -> Bool {
  chats.size == messages.size and every i, a in messages {
    every j, b in messages { chats[i].has_any(chats[j]) == share_a_chat(a, b, channels) }
  }
}

pub fn find_chats(messages: [Message], channels: [Text]) -> List<Set<Chat>> {
  claim are_chats(result, messages, channels)

  chats = messages.map(message => chats_of(message, channels))
  prove every i, a in messages {
    every x in a.copies {
      if is_named(x.channel, channels) {
        chats[i].has(Chat { channel: x.channel, ticket: x.ticket })
      }
    }
  }

  chats
}

// Takes each message's chats. Returns for each the position of the next wanted message that shares
// one of them, or the number of messages if there's none.
pub fn find_next(chats: [Set<Chat>], is_wanted: [Bool]) -> List<Size> {
  proved require is_wanted.size == chats.size
  claim result.size == chats.size
  claim every at, next in result { is_next(next, at, chats, is_wanted) }

  var found = List<Size>.filled(chats.size, chats.size), upcoming = Map<Chat, Size>()
  for at in reverse 0..chats.size {
    invariant every done in at..chats.size { is_next(found[done], done, chats, is_wanted) }
    invariant every chat, next in upcoming {
      at <= next < chats.size and is_wanted[next] and chats[next].has(chat)
    }

    invariant every done in at..chats.size {
      every chat in chats[done] {
        if is_wanted[done] { upcoming.get(chat) is some(next) and next <= done }
      }
    }

    found[at] = earliest(chats[at], upcoming, chats.size)
    if is_wanted[at] { set_each(edit upcoming, chats[at], at) }
  }

  found
}

pub spec fn is_next(next: Int, at: Int, chats: [Set<Chat>], is_wanted: [Bool]) -> Bool {
  0 <= at < next <= chats.size == is_wanted.size
    and (next == chats.size or (is_wanted[next] and chats[at].has_any(chats[next])))
    and every between in at + 1..next {
      not (is_wanted[between] and chats[at].has_any(chats[between]))
    }
}

fn earliest(chats: Set<Chat>, upcoming: Map<Chat, Size>, end: Size) -> Size {
  claim result <= end and (result == end or any chat in chats { upcoming.get(chat) == result })
  claim every chat in chats {
    if upcoming.get(chat) is some(at) { result <= at }
  }

  var first = end
  for chat in chats {
    if upcoming.get(chat) is some(at) { first = min(first, at) }
  }

  first
}

fn set_each(edit upcoming: Map<Chat, Size>, chats: Set<Chat>, at: Size) {
  claim every chat: Chat {
    upcoming.get(chat) == if chats.has(chat) { some(at) } else { (old upcoming).get(chat) }
  }

  for chat in chats { upcoming[chat] = at }
}
