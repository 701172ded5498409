// Guesses which agent's message in a live chat answers a customer's, where no reply says so.
import ./chats { Chat, find_chats, find_next, share_a_chat }
import ./messages { Message }
import ./replies { Link, are_all_links, replies_to }

const longest_wait = 30m

pub fn has_question_mark(text: Str) -> Bool {
  text.contains("?") or text.contains("？") or text.contains("؟")
}

// Says that the message at r is the guessed answer to the one at q, if that has no stated one.
pub spec fn fits_as_answer(r: Int, q: Int, messages: [Message], channels: [Text]) -> Bool {
  0 <= q < r < messages.size
    and is_next_agent(r, q, messages, channels)
    and comes_soon(messages[r], messages[q])
    and if has_question_mark(messages[q].content.text) {
      names_nothing(messages[r]) and not has_rival_question(r, q, messages, channels)
    } else {
      names_nothing(messages[r]) or names_a_follow_up(r, q, messages, channels)
    }
}

spec fn is_next_agent(r: Int, q: Int, messages: [Message], channels: [Text]) -> Bool {
  0 <= q < r < messages.size and every at in q + 1..r + 1 {
    (messages[at].content.role == :agent and share_a_chat(messages[q], messages[at], channels))
      == (at == r)
  }
}

spec fn comes_soon(reply: Message, question: Message) -> Bool {
  (asked, replied) = (question.content.time, reply.content.time)
  wait = replied.second - asked.second
  wait < 30m or (wait == 30m and replied.nanos <= asked.nanos)
}

spec fn names_nothing(reply: Message) -> Bool {
  every row in reply.copies { row.replies_to.size == 0 }
}

// Says that a customer wrote the message at `at`, between those at q and r and in a chat of q's.
spec fn is_follow_up(at: Int, r: Int, q: Int, messages: [Message], channels: [Text]) -> Bool {
  0 <= q < at < r < messages.size
    and messages[at].content.role == :customer
    and share_a_chat(messages[q], messages[at], channels)
}

spec fn has_rival_question(r: Int, q: Int, messages: [Message], channels: [Text]) -> Bool {
  any at, message in messages {
    is_follow_up(at, r, q, messages, channels) and has_question_mark(message.content.text)
  }
}

spec fn names_a_follow_up(r: Int, q: Int, messages: [Message], channels: [Text]) -> Bool {
  any at, message in messages {
    is_follow_up(at, r, q, messages, channels) and replies_to(messages[r], message)
  }
}

// Returns a link to each message that has a guessed answer. `links` are the stated replies.
pub fn find_guesses(
  messages: [Message],
  links: [Link],
  has_no_stated_answer: [Bool],
  channels: [Text],
) -> List<Link> {
  proved require are_all_links(links, messages) and has_no_stated_answer.size == messages.size
  claim every link in result {
    link.is_guess
      and fits_as_answer(link.reply, link.parent, messages, channels)
      and has_no_stated_answer[link.parent]
  }

  claim every q in 0..messages.size {
    every r in 0..messages.size {
      if has_no_stated_answer[q] and fits_as_answer(r, q, messages, channels) {
        any link in result { link.parent == q and link.reply == r }
      }
    }
  }

  if channels.is_empty() { return [] }
  chats = find_chats(messages, channels)
  next_agent = find_next(chats, messages.map(message => message.content.role == :agent))
  next_question = find_next(chats, messages.map(message => is_question(message)))
  links_from = links.group_by(link => link.reply)
  var guesses = List<Link>()
  for parent, reply in next_agent {
    invariant every link in guesses {
      link.is_guess
        and fits_as_answer(link.reply, link.parent, messages, channels)
        and has_no_stated_answer[link.parent]
    }

    invariant every q in 0..parent {
      every r in 0..messages.size {
        if has_no_stated_answer[q] and fits_as_answer(r, q, messages, channels) {
          any link in guesses { link.parent == q and link.reply == r }
        }
      }
    }

    prove every r in 0..messages.size {
      is_next_agent(r, parent, messages, channels) == (r == reply)
    }

    if not has_no_stated_answer[parent] or reply == messages.size { continue }

    has_rival = next_question[parent] < reply
    prove has_rival == has_rival_question(reply, parent, messages, channels)
    is_follow_up_named = links_from.get(reply) is some(stated)
      and stated.any(link => answers_follow_up(link, parent, messages, chats))
    prove is_follow_up_named == names_a_follow_up(reply, parent, messages, channels)
    if may_answer(messages[reply], messages[parent], has_rival, is_follow_up_named) {
      guesses.push(Link { parent, reply, is_guess: true })
    }
  }

  guesses
}

fn may_answer(reply: Message, asked: Message, has_rival: Bool, is_follow_up_named: Bool) -> Bool {
  if reply.content.time.is_later_by_more_than(longest_wait, asked.content.time) { return false }
  is_unlinked = reply.copies.all(row => row.replies_to.is_empty())
  if has_question_mark(asked.content.text) {
    is_unlinked and not has_rival
  } else {
    is_unlinked or is_follow_up_named
  }
}

fn is_question(message: Message) -> Bool {
  message.content.role == :customer and has_question_mark(message.content.text)
}

// Customers type in bursts, and an agent often replies only to the last line of one.
fn answers_follow_up(link: Link, first: Size, messages: [Message], chats: [Set<Chat>]) -> Bool {
  first < link.parent < link.reply
    and messages[link.parent].content.role == :customer
    and chats[first].has_any(chats[link.parent])
}
