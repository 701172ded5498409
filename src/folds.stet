// Folds routine back-and-forth and the earlier history, so that what went wrong stands out.
import ./conversation { Conversation }
import ./instant { Instant }
import ./messages { Message }
import ./replies { Link, replies_to }

// One place on the line. It holds the messages start..end, and is a fold if that's more than one.
// Either all of them are old or none is.
pub data Stop { start: Size, end: Size, is_old: Bool } where start < end

pub fn Stop.size(self) -> Int { @end - @start }
pub fn Stop.is_fold(self) -> Bool { @size() > 1 }
pub spec fn Stop.holds(self, at: Int) -> Bool { @start <= at < @end }

// Two messages are as quick to read as a fold.
const smallest_fold = 3

// A reply is prompt if it's at most this many places after what it replies to.
const prompt_reach = 3

// An answer that takes any longer is slow.
const longest_wait = 24h

// Says that the stops hold each of the messages once, in order.
pub spec fn covers(stops: [Stop], count: Int) -> Bool {
  (every at, stop in stops {
    stop.end <= count and stop.start == if at == 0 { 0 } else { stops[at - 1].end }
  }) and count == if stops.size == 0 { 0 } else { stops[stops.size - 1].end }
}

pub proof fn are_in_order(stops: [Stop], count: Int) {
  require covers(stops, count)
  claim every later, stop in stops {
    every earlier in 0..later { stops[earlier].end <= stop.start }
  }

  claim every at in 0..count {
    any stop in stops { stop.holds(at) }
  }

  if stops.last() is some(last) { are_in_order(stops[..stops.size - 1], last.start) }
}

pub spec fn folds_none_of(stops: [Stop], marks: [Bool]) -> Bool {
  every stop in stops {
    every at in stop.start..stop.end {
      if marks[at] { stop.end == stop.start + 1 }
    }
  }
}

pub spec fn hides_no_note_or_end(fold: Stop, messages: [Message]) -> Bool {
  0 < fold.start
    and fold.end < messages.size
    and every at in fold.start..fold.end { messages[at].content.role != :note }
}

pub spec fn answers_slowly(reply: Message, question: Message) -> Bool {
  (asked, replied) = (question.content.time, reply.content.time)
  wait = replied.second - asked.second
  question.content.role == :customer
    and reply.content.role == :agent
    and replies_to(reply, question)
    and (wait > 24h or (wait == 24h and replied.nanos > asked.nanos))
}

pub spec fn hides_no_slow_answer(fold: Stop, messages: [Message]) -> Bool {
  every r, reply in messages {
    every q, question in messages {
      if answers_slowly(reply, question) { not fold.holds(r) and not fold.holds(q) }
    }
  }
}

// Says that an old stop holds only messages dated before the time, and any other holds none.
pub spec fn marks_old(stops: [Stop], messages: [Message], fold_before: Instant?) -> Bool {
  every stop in stops {
    every at, message in messages {
      if stop.holds(at) {
        stop.is_old == (fold_before is some(time) and message.content.time < time)
      }
    }
  }
}

// Messages dated before `fold_before` are old, and the rest are newer.
pub fn find_stops(
  conversation: Conversation,
  should_fold_newer: Bool,
  fold_before: Instant? = none,
) -> List<Stop> {
  claim covers(result, conversation.messages.size)
  claim marks_old(result, conversation.messages, fold_before)

  // An unanswered message is never folded away, and nor is a sign-off.
  claim folds_none_of(result, conversation.is_unanswered)
  claim folds_none_of(result, conversation.is_sign_off)

  claim every stop in result {
    if stop.end > stop.start + 1 {
      stop.end >= stop.start + 3
        and (stop.is_old
          or (should_fold_newer and hides_no_note_or_end(stop, conversation.messages)))
        and hides_no_slow_answer(stop, conversation.messages)
    }
  }

  is_old = find_old(conversation, fold_before)
  fold_runs(find_foldable(conversation, should_fold_newer, is_old), is_old)
}

// Folding the earlier history hides no newer message that would be in sight without it.
pub proof fn hides_nothing_newer(
  conversation: Conversation,
  should_fold_newer: Bool,
  time: Instant,
  at: Size,
  fold: Stop,
  plain: Stop,
) {
  require at < conversation.messages.size and conversation.messages[at].content.time >= time
  require find_stops(conversation, should_fold_newer, time).has(fold)
    and fold.holds(at)
    and fold.is_fold()
  require find_stops(conversation, should_fold_newer, none).has(plain) and plain.holds(at)
  claim plain.is_fold()

  none_old = find_old(conversation, none)
  is_foldable = find_foldable(conversation, should_fold_newer, none_old)
  prove not fold.is_old
  prove every held in fold.start..fold.end { is_foldable[held] and not none_old[held] }
  prove starts_a_run(min(at, fold.end - 3), is_foldable, none_old)
}

fn find_old(conversation: Conversation, fold_before: Instant?) -> List<Bool> {
  conversation.messages.map(message => fold_before is some(time) and message.content.time < time)
}

// A foldable message is folded if it's in a long enough run of them.
fn find_foldable(
  conversation: Conversation,
  should_fold_newer: Bool,
  is_old: [Bool],
) -> List<Bool> {
  (is_settled, is_routine) = (find_settled(conversation), find_routine(conversation))
  List.filled_by(is_old.size, at => {
    is_settled[at] and (is_old[at] or (should_fold_newer and is_routine[at]))
  })
}

// Says that the three messages from `at` on are foldable, and all old or all newer.
spec fn starts_a_run(at: Int, is_foldable: [Bool], is_old: [Bool]) -> Bool {
  0 <= at
    and at + 2 < is_foldable.size
    and is_old.size == is_foldable.size
    and is_foldable[at]
    and is_foldable[at + 1]
    and is_foldable[at + 2]
    and is_old[at] == is_old[at + 1]
    and is_old[at] == is_old[at + 2]
}

// Says that the stop is a run of three or more such messages, or one message that's in no run.
spec fn Stop.fits_runs(self, is_foldable: [Bool], is_old: [Bool]) -> Bool {
  (every at in @start..@end { is_old.get(at) == @is_old })
    and if @end > @start + 1 {
      @end >= @start + 3 and every at in @start..@end { is_foldable.get(at) == true }
    } else {
      not starts_a_run(@start - 2, is_foldable, is_old)
        and not starts_a_run(@start - 1, is_foldable, is_old)
        and not starts_a_run(@start, is_foldable, is_old)
    }
}

fn fold_runs(is_foldable: [Bool], is_old: [Bool]) -> List<Stop> {
  proved require is_old.size == is_foldable.size
  claim covers(result, is_foldable.size)
  claim every stop in result { stop.fits_runs(is_foldable, is_old) }

  var stops = List<Stop>(), start = 0
  while start < is_foldable.size {
    // The stops so far hold just the messages before start.
    invariant covers(stops, start) and 0 <= start <= is_foldable.size

    // No run has been cut in two.
    invariant not starts_a_run(start - 2, is_foldable, is_old)
      and not starts_a_run(start - 1, is_foldable, is_old)

    var end = start
    while end < is_foldable.size and is_foldable[end] and is_old[end] == is_old[start] { end += 1 }

    if end - start < smallest_fold { end = start + 1 }
    stops.push(Stop { start, end, is_old: is_old[start] })
    start = end
  }

  stops
}

// A fold may hold only settled messages, however old they are. That's all but an unanswered
// message, a sign-off, and a slow answer with its question.
fn find_settled(conversation: Conversation) -> List<Bool> {
  claim result.size == conversation.messages.size
  claim every at, is_settled in result {
    if is_settled {
      not conversation.is_unanswered[at] and not conversation.is_sign_off[at]
    }
  }

  claim every r, reply in conversation.messages {
    every q, question in conversation.messages {
      if answers_slowly(reply, question) { not result[r] and not result[q] }
    }
  }

  var is_settled = List.filled_by(
    conversation.messages.size,
    at => not conversation.is_unanswered[at] and not conversation.is_sign_off[at],
  )
  for done, link in conversation.links {
    invariant every seen in conversation.links[..done] {
      if answers_slowly(conversation.messages[seen.reply], conversation.messages[seen.parent]) {
        not is_settled[seen.parent] and not is_settled[seen.reply]
      }
    }

    if is_slow_answer(conversation, link) {
      (is_settled[link.parent], is_settled[link.reply]) = (false, false)
    }
  }

  is_settled
}

// Only the customer's wait matters, since a customer may take days to write back.
fn is_slow_answer(conversation: Conversation, link: Link) -> Bool {
  question = conversation.messages[link.parent].content
  reply = conversation.messages[link.reply].content
  question.role == :customer
    and reply.role == :agent
    and reply.time.is_later_by_more_than(longest_wait, question.time)
}

// A message is routine if it has replies or is one, and all of those links are routine. But a note
// isn't, nor the first or last message, nor a move to another ticket or channel.
fn find_routine(conversation: Conversation) -> List<Bool> {
  claim result.size == conversation.messages.size
  claim every at, is_routine in result {
    if is_routine {
      0 < at < result.size - 1 and conversation.messages[at].content.role != :note
    }
  }

  messages = conversation.messages
  var is_linked = List.filled(messages.size, false)
  var has_odd_link = List.filled(messages.size, false)
  for link in conversation.links {
    (is_linked[link.parent], is_linked[link.reply]) = (true, true)
    if not is_routine_link(conversation, link) {
      (has_odd_link[link.parent], has_odd_link[link.reply]) = (true, true)
    }
  }

  List.filled_by(messages.size, at => {
    0 < at < messages.size - 1
      and is_linked[at]
      and not has_odd_link[at]
      and messages[at].content.role != :note
      and is_same_place(messages[at - 1], messages[at])
  })
}

// A routine reply is prompt, and neither touches nor skips a message that stands out.
fn is_routine_link(conversation: Conversation, link: Link) -> Bool {
  if not (0 < link.reply - link.parent <= prompt_reach) { return false }
  for at in link.parent..=link.reply {
    if stands_out(conversation, at) { return false }
  }

  true
}

// These keep their neighbors in sight too, which a sign-off or a slow answer doesn't.
fn stands_out(conversation: Conversation, at: Size) -> Bool {
  conversation.is_unanswered[at] or conversation.messages[at].content.role == :note
}

fn is_same_place(a: Message, b: Message) -> Bool {
  a.tickets() == b.tickets() and a.channels() == b.channels()
}
