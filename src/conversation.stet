// A customer's distinct messages in time order, with their replies.
import graph
import ./export { Row }
import ./messages { Message, check_ids, counts_each_once, merge_copies }
import ./replies { Link, are_all_links, find_links, has_unique_ids }

pub type Conversation { pub readonly messages: List<Message>, pub readonly links: List<Link> }
  claim is_in_time_order(@messages)
  claim are_all_links(@links, @messages)

pub spec fn is_in_time_order(messages: [Message]) -> Bool {
  every later in 0..messages.size {
    every earlier in 0..later {
      messages[earlier].content.time <= messages[later].content.time
    }
  }
}

pub fn Conversation.of(rows: [Row]) -> Conversation {
  claim succeeds == every a in rows {
    every b in rows {
      if a.id == b.id { a.content == b.content }
    }
  }

  claim if succeeds { counts_each_once(result.messages, rows) }

  check_ids(rows)
  var messages = merge_copies(rows)
  ranks = thread_ranks(messages)
  messages.sort_by(message => (message.content.time, ranks[message.copies[0].id]))
  links = find_links(messages)
  Conversation { messages, links }
}

// Chat exports often give only the minute, and some list the newest message first. So among the
// messages of one instant, a reply is ranked after what it replies to, and the rest keep the
// export's order. The key is a message's first id.
fn thread_ranks(messages: [Message]) -> Map<Text, Int> {
  proved require has_unique_ids(messages)

  ties = find_links(messages)
    .filter(link => messages[link.parent].content.time == messages[link.reply].content.time)
    .map(link => (Int(link.reply), Int(link.parent)))
  parents =
    graph.Graph.from_edges(messages.size, ties) else panic("a billion messages don't fit in memory")
  var ranks = Map<Text, Int>()
  for rank, at in parents.postorder(List.filled_by(messages.size, at => at)) {
    ranks[messages[at].copies[0].id] = rank
  }

  ranks
}
