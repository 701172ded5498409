// A customer's distinct messages in time order, with their replies, and which were never answered.
import ./chats { chats_of, is_in_a_chat, share_a_chat }
import ./export { Row }
import ./guesses { find_guesses, fits_as_answer }
import ./messages { Message, check_ids, counts_each_once, is_copy, merge_copies }
import ./repeats { different_parents_mean_separate, has_clear_ids, reply_to_different_parents }
import ./replies {
  Link, are_all_links, find_links, has_every_reply, has_unique_ids, is_link, replies_to,
}
import ./sign_offs { has_only_closing_words }
import ./ties { parents_first }

pub type Conversation {
  pub readonly messages: List<Message>,
  pub readonly chat_channels: List<Text>,
  pub readonly links: List<Link>,  // The stated replies and the guessed answers.
  pub readonly is_unanswered: List<Bool>,
  pub readonly is_sign_off: List<Bool>,
}
  claim is_in_time_order(@messages)
  claim are_all_replies(@links, @messages, @chat_channels)
  claim marks_unanswered(@is_unanswered, @messages, @chat_channels)
  claim marks_sign_offs(@is_sign_off, @messages, @chat_channels)

pub spec fn is_in_time_order(messages: [Message]) -> Bool {
  every later in 0..messages.size {
    every earlier in 0..later {
      messages[earlier].content.time <= messages[later].content.time
    }
  }
}

pub spec fn answers(reply: Message, question: Message) -> Bool {
  reply.content.role == :agent
    and reply.content.time >= question.content.time
    and replies_to(reply, question)
}

pub spec fn lacks_stated_answer(message: Message, messages: [Message]) -> Bool {
  message.content.role == :customer and not any reply in messages { answers(reply, message) }
}

pub spec fn is_guessed_answer(r: Int, q: Int, messages: [Message], channels: [Text]) -> Bool {
  fits_as_answer(r, q, messages, channels) and lacks_stated_answer(messages[q], messages)
}

// Says that there's a link for each stated reply and each guessed answer, and no other.
pub spec fn are_all_replies(links: [Link], messages: [Message], channels: [Text]) -> Bool {
  (every link in links {
    if link.is_guess {
      is_guessed_answer(link.reply, link.parent, messages, channels)
    } else {
      is_link(link, messages)
    }
  })
    and has_every_reply(links, messages)
    and every q in 0..messages.size {
      every r in 0..messages.size {
        if is_guessed_answer(r, q, messages, channels) {
          any link in links { link.parent == q and link.reply == r and link.is_guess }
        }
      }
    }
}

pub spec fn lacks_answer(q: Int, messages: [Message], channels: [Text]) -> Bool {
  0 <= q < messages.size
    and lacks_stated_answer(messages[q], messages)
    and not any r in 0..messages.size { fits_as_answer(r, q, messages, channels) }
}

// Such a message is a sign-off only if it's a customer's, and has no answer.
pub spec fn looks_like_sign_off(message: Message, channels: [Text]) -> Bool {
  is_in_a_chat(message, channels) and has_only_closing_words(message.content.text)
}

pub spec fn marks_unanswered(marks: [Bool], messages: [Message], channels: [Text]) -> Bool {
  marks.size == messages.size and every at, message in messages {
    marks[at]
      == (lacks_answer(at, messages, channels) and not looks_like_sign_off(message, channels))
  }
}

pub spec fn marks_sign_offs(marks: [Bool], messages: [Message], channels: [Text]) -> Bool {
  marks.size == messages.size and every at, message in messages {
    marks[at] == (lacks_answer(at, messages, channels) and looks_like_sign_off(message, channels))
  }
}

pub fn Conversation.of(rows: [Row], chat_channels: [Text] = []) -> Conversation {
  claim succeeds == every a in rows {
    every b in rows {
      if a.id == b.id { a.content == b.content }
    }
  }

  claim if succeeds {
    counts_each_once(result.messages, rows) and result.chat_channels == chat_channels
  }

  // The order doesn't depend on the channels.
  claim if succeeds { result.messages == line_up(rows) }

  check_ids(rows)
  messages = line_up(rows)
  stated = find_links(messages)
  has_no_stated_answer = find_without_stated_answer(messages, stated)
  guessed = find_guesses(messages, stated, has_no_stated_answer, chat_channels)
  has_no_answer = without_guessed(has_no_stated_answer, guessed)

  is_sign_off = List.filled_by(
    messages.size,
    at => has_no_answer[at] and closes_a_chat(messages[at], chat_channels),
  )
  is_unanswered = List.filled_by(messages.size, at => has_no_answer[at] and not is_sign_off[at])
  Conversation { messages, chat_channels, links: stated + guessed, is_unanswered, is_sign_off }
}

fn line_up(rows: [Row]) -> List<Message> {
  proved require has_clear_ids(rows)
  claim counts_each_once(result, rows) and is_in_time_order(result) and has_unique_ids(result)

  var messages = merge_copies(rows)
  ranks = thread_ranks(messages)
  messages.sort_by(message => (message.content.time, ranks[message.copies[0].id]))
  messages
}

fn without_guessed(has_no_stated_answer: [Bool], guessed: [Link]) -> List<Bool> {
  claim result.size == has_no_stated_answer.size
  claim every at, has_no_answer in result {
    has_no_answer == (has_no_stated_answer[at] and not any link in guessed { link.parent == at })
  }

  var has_no_answer = copy has_no_stated_answer
  for link in guessed { has_no_answer[link.parent] = false }
  has_no_answer
}

fn closes_a_chat(message: Message, channels: [Text]) -> Bool {
  claim result == looks_like_sign_off(message, channels)

  not chats_of(message, channels).is_empty() and has_only_closing_words(message.content.text)
}

// Marks each customer's message that has no stated answer. It may still have a guessed one, or be a
// sign-off.
fn find_without_stated_answer(messages: [Message], links: [Link]) -> List<Bool> {
  proved require are_all_links(links, messages)
  claim result.size == messages.size
  claim every at, message in messages { result[at] == lacks_stated_answer(message, messages) }

  var has_no_stated_answer = messages.map(message => message.content.role == :customer)
  for done, link in links {
    invariant every at, message in messages {
      has_no_stated_answer[at]
        == (message.content.role == :customer and not any seen in links[..done] {
          seen.parent == at and answers(messages[seen.reply], message)
        })
    }

    reply = messages[link.reply].content
    if reply.role == :agent and reply.time >= messages[link.parent].content.time {
      has_no_stated_answer[link.parent] = false
    }
  }

  has_no_stated_answer
}

// Chat exports often give only the minute, and some list the newest message first. So among the
// messages of one instant, a reply is ranked after what it replies to, and the rest keep the
// export's order. The key is a message's first id.
fn thread_ranks(messages: [Message]) -> Map<Text, Int> {
  proved require has_unique_ids(messages)

  ties = find_links(messages)
    .filter(link => messages[link.parent].content.time == messages[link.reply].content.time)
  var ranks = Map<Text, Int>()
  for rank, at in parents_first(messages.size, ties) { ranks[messages[at].copies[0].id] = rank }

  ranks
}

// Says that the export itself has an agent's public reply to this row, or to a copy of it.
pub spec fn has_public_reply(asked: Row, rows: [Row]) -> Bool {
  any reply in rows {
    reply.content.role == :agent and any target in rows {
      is_copy(target, asked, rows) and reply.replies_to.has(target.id)
    }
  }
}

// Outside a live chat, no question is forgotten: no note, copy or broken link can hide that nobody
// wrote back.
pub proof fn no_question_is_forgotten(
  conversation: Conversation,
  rows: [Row],
  at: Size,
  asked: Row,
) {
  require counts_each_once(conversation.messages, rows)
  require at < conversation.messages.size and conversation.messages[at].copies.has(asked)
  require asked.content.role == :customer and not has_public_reply(asked, rows)
  require not is_in_a_chat(conversation.messages[at], conversation.chat_channels)
  claim conversation.is_unanswered[at]
}

// Two replies in one ticket with no parent in common are never one message, so an answer to one
// can't hide the other.
pub proof fn unrelated_replies_stay_apart(messages: [Message], rows: [Row], a: Row, b: Row) {
  require has_clear_ids(rows) and counts_each_once(messages, rows) and a.ticket == b.ticket
  require reply_to_different_parents(a.id, b.id, rows)
  claim not any message in messages { message.copies.has(a) and message.copies.has(b) }

  if rows.has(a) and rows.has(b) and a.content == b.content {
    different_parents_mean_separate(a, b, rows)
  }
}

// Nothing that the customer couldn't have taken for an answer is guessed to be one.
pub proof fn a_guess_is_an_agent_in_the_chat(conversation: Conversation, link: Link) {
  require conversation.links.has(link) and link.is_guess
  claim link.parent < link.reply < conversation.messages.size

  spec asked = conversation.messages[link.parent]
  spec reply = conversation.messages[link.reply]
  claim asked.content.role == :customer and reply.content.role == :agent
  claim share_a_chat(asked, reply, conversation.chat_channels)
  claim asked.content.time <= reply.content.time
  claim not reply.content.time.is_later_by_more_than(30m, asked.content.time)
}

// Naming a channel moves no message, turns none red, and clears none outside that channel.
pub proof fn chat_only_clears_its_own(rows: [Row], channels: [Text]) {
  claim if Conversation.of(rows) returns plain {
    if Conversation.of(rows, channels) returns live { only_clears_chats(plain, live, channels) }
  }
}

spec fn only_clears_chats(plain: Conversation, live: Conversation, channels: [Text]) -> Bool {
  live.messages == plain.messages and every at, message in plain.messages {
    if live.is_unanswered[at] != plain.is_unanswered[at] {
      plain.is_unanswered[at] and any row in message.copies { channels.has(row.channel) }
    }
  }
}
