// Rebuilds the threads: which message replies to which.
import ./messages { Message }

// Both are positions in a list of messages. A guess is an answer that the export doesn't state.
pub data Link { parent: Size, reply: Size, is_guess: Bool = false }

pub spec fn has_id(message: Message, id: Str) -> Bool {
  any row in message.copies { row.id == id }
}

// A merge may drop a link from one copy, or point it at another copy, so every copy counts.
pub spec fn replies_to(reply: Message, parent: Message) -> Bool {
  any row in reply.copies {
    any id in row.replies_to { has_id(parent, id) }
  }
}

pub spec fn has_unique_ids(messages: [Message]) -> Bool {
  every i, a in messages {
    every j, b in messages {
      every row in a.copies {
        if has_id(b, row.id) { i == j }
      }
    }
  }
}

// Says that there's a link for each stated reply, and no other.
pub spec fn are_all_links(links: [Link], messages: [Message]) -> Bool {
  (every link in links { is_link(link, messages) }) and has_every_reply(links, messages)
}

// A copy that names its own original isn't a reply.
pub spec fn has_every_reply(links: [Link], messages: [Message]) -> Bool {
  every r, reply in messages {
    every p, parent in messages {
      if r != p and replies_to(reply, parent) { has_link(links, p, r) }
    }
  }
}

pub spec fn has_link(links: [Link], parent: Int, reply: Int) -> Bool {
  any link in links {
    link.parent == parent and link.reply == reply and not link.is_guess
  }
}

pub spec fn is_link(link: Link, messages: [Message]) -> Bool {
  not link.is_guess
    and link.parent < messages.size
    and link.reply < messages.size
    and link.parent != link.reply
    and replies_to(messages[link.reply], messages[link.parent])
}

pub fn find_links(messages: [Message]) -> List<Link> {
  proved require has_unique_ids(messages)
  claim are_all_links(result, messages)

  positions = positions_by_id(messages)
  var links = List<Link>()
  for reply, message in messages {
    invariant every link in links { is_link(link, messages) }
    invariant every r in 0..reply {
      every p, parent in messages {
        if r != p and replies_to(messages[r], parent) { has_link(links, p, r) }
      }
    }

    parents = find_parents(message, positions).keys().filter(parent => parent != reply)
    prove every p, parent in messages {
      if p != reply and replies_to(message, parent) { parents.has(p) }
    }

    links.append(parents.map(parent => Link { parent, reply }))
  }

  links
}

fn positions_by_id(messages: [Message]) -> Map<Text, Size> {
  claim every id, at in result { at < messages.size and has_id(messages[at], id) }
  claim every message in messages {
    every row in message.copies { result.has(row.id) }
  }

  var positions = Map<Text, Size>()
  for at, message in messages {
    for row in message.copies { positions[row.id] = at }
  }

  positions
}

fn find_parents(message: Message, positions: Map<Text, Size>) -> Set<Size> {
  claim every parent in result {
    any row in message.copies {
      any id in row.replies_to { positions.get(id) == parent }
    }
  }

  claim every row in message.copies {
    every id in row.replies_to {
      if positions.get(id) is some(parent) { result.has(parent) }
    }
  }

  var parents = Set<Size>()
  for row in message.copies {
    for id in row.replies_to {
      if positions.get(id) is some(parent) { parents.add(parent) }
    }
  }

  parents
}
