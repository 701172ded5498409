// Generates conversations for the other tests. A story has both an export and what really happened,
// so that a test can tell what's right without asking the program.
import csv
import random
import time
import ./export { Content, Role, Row }
import ./instant { Instant }

// Random steps are seldom routine, so a story also has exchanges, in which the customer and an
// agent take turns to reply to the message before. A delay is an exchange with a wait before its
// middle answer. A chat has short lines in one place, and few links.
pub type Scene = message(Step) | exchange(Turns) | delay(Wait) | chat(ChatLines)
pub type ChatLine = remark | question | thanks | unlinked_answer | linked_answer
type ChatLines = List<ChatLine> where it.size <= 7
type Turns = Int where 1 <= it <= 7

pub data Step {
  role: Role,
  targets: Targets,
  wait: Wait = :a_minute,
  text_kind: TextKind = :short,
  move: Move = :stay,
  copy_kind: CopyKind = :single,
}

// What a message replies to. One that's past an end of the story is missing from the export.
pub type Target = previous | back(Distance) | ahead(Distance) | itself
type Distance = Int where 1 <= it <= 5
type Targets = List<Target> where it.size <= 3

pub table Wait | minutes: Int {
  no_time      | 0
  a_minute     | 1
  half_an_hour | 30
  hours        | 700
  a_day        | 1440
  over_a_day   | 1441
}

pub type TextKind = short | blank | long | question | thanks
pub type Move = stay | new_ticket | new_channel
pub type CopyKind = single | same_id | new_id

// A message as it was sent. `parents` has the numbers of the other messages that it replies to,
// even by a guess, and `guess` is the number of its own guessed answer.
pub data Sent {
  content: Content,
  parents: Set<Int>,
  tickets: Set<Text>,
  channel: Text,
  guess: Int? = none,
  is_sign_off: Bool = false,
}

// Message n is `sent[n]`, and its rows have the id "m{n}" or "copy{n}".
pub data Story { sent: List<Sent>, rows: List<Row>, fold_before: Instant? = none }

// The seed shuffles the rows.
pub fn Story.of(scenes: [Scene], seed: u64 = 0) -> Story {
  steps = scenes.flat_map(scene => steps_of(scene))
  var sent = List<Sent>(), rows = List<Row>(), minute = 0, ticket = "T1", channel = "email"
  for number, step in steps {
    minute += step.wait.minutes
    match step.move {
      :stay => {}
      :new_ticket => ticket = if ticket == "T1" { "T2" } else { "T1" }
      :new_channel => channel = if channel == "email" { "chat" } else { "email" }
    }

    content = content_of(step, number, minute)
    targets = step.targets.map(target => number + target.offset())
    replies_to = targets.map(target => latest_id(steps, target))
    original = Row { line: 0, id: "m{number}", content, replies_to, ticket, channel }
    copies = copies_of(original, step.copy_kind, latest_id(steps, number))
    parents = Set.of(targets.filter(target => target != number and 0 <= target < steps.size))
    sent.push(Sent { content, parents, tickets: Set.of(copies.map(row => row.ticket)), channel })
    rows.append(copies)
  }

  var rng = random.new(seed)
  rng.shuffle(edit rows)
  for at in 0..rows.size { rows[at].line = at + 2 }
  Story { sent, rows }
}

fn steps_of(scene: Scene) -> List<Step> {
  match scene {
    :message(step) => [step]
    :exchange(turns) => List.filled_by(turns, turn => Step {
      role: if turn % 2 == 0 { :customer } else { :agent },
      targets: [:previous],
    })
    :delay(wait) => steps_of(:exchange(3))
      + [Step { role: :agent, targets: [:previous], wait }]
      + steps_of(:exchange(2))
    :chat(lines) => lines.map(line => match line {
      :remark => Step { role: :customer, targets: [] }
      :question => Step { role: :customer, targets: [], text_kind: :question }
      :thanks => Step { role: :customer, targets: [], text_kind: :thanks }
      :unlinked_answer => Step { role: :agent, targets: [] }
      :linked_answer => Step { role: :agent, targets: [:previous] }
    })
  }
}

fn Target.offset(self) -> Int {
  match self {
    :previous => -1
    :back(distance) => -distance
    :ahead(distance) => distance
    :itself => 0
  }
}

fn content_of(step: Step, number: Int, minute: Int) -> Content {
  sender = match step.role {
    :customer => "Ann"
    :agent | :note => "Bo"
    :auto => "Desk"
  }

  text: Text = match step.text_kind {
    :short => "Text {number}"
    :blank => ""
    :long => "Text {number} goes on{" and on".repeat(20)}, and why?"
    :question => "Text {number}?"
    // The number is in punctuation, so that this is a sign-off and still no other message's copy.
    :thanks => "Thanks{number.to_radix(2, 1).replace("0", ".").replace("1", "!")}"
  }

  Content {
    time: Instant { second: Moment.from_seconds(60 * minute) },
    sender,
    role: step.role,
    text,
  }
}

// A reply names its parent's renumbered copy, if it has one. A blank message keeps its id, or its
// copy would be another message.
fn latest_id(steps: [Step], number: Int) -> Text {
  is_renumbered =
    steps.get(number) is some(step) and step.copy_kind == :new_id and step.text_kind != :blank
  if is_renumbered { "copy{number}" } else { "m{number}" }
}

fn copies_of(original: Row, kind: CopyKind, new_id: Str) -> List<Row> {
  match kind {
    :single => [original]
    :same_id => [original, Row { ..original, ticket: "T3" }]
    :new_id => [original, Row { ..original, ticket: "T3", id: new_id, replies_to: [] }]
  }
}

// Every other row has its time in another zone, as a merged ticket's may.
pub fn Story.export(self) -> Text {
  var out = csv.Writer.for_programs(',')
  out.write_row(["id", "ticket", "channel", "time", "sender", "role", "reply_to", "text"])
  for row in @rows {
    content = row.content
    sent = if row.line % 2 == 0 {
      time.format(content.time.second)
    } else {
      time.format(content.time.second - 5h).replace("Z", "-05:00")
    }

    out.write_row([
      row.id,
      row.ticket,
      row.channel,
      sent,
      content.sender,
      content.role.name,
      row.replies_to.join(";"),
      content.text,
    ])
  }

  out.take_text()
}

pub fn number_of(id: Str) -> Int {
  id.trim_prefix("m").trim_prefix("copy").to_int() else panic("an id ends with its number")
}

pub fn Story.is_unanswered(self, number: Int) -> Bool {
  asked = @sent[number].content
  asked.role == :customer and not @sent[number].is_sign_off and not @sent.any(reply => {
    reply.parents.has(number) and reply.content.role == :agent and reply.content.time >= asked.time
  })
}

// Adds the guesses and the sign-offs. `order` has the story's numbers, as they stand on the line.
pub fn Story.read_as_chat(self, channels: [Text], order: [Int]) -> Story {
  var story = copy self
  for at, number in order {
    if not @is_unanswered(number) or not channels.has(@sent[number].channel) { continue }
    guess = @guess_for(number, order[at + 1..])
    story.sent[number].guess = guess
    story.sent[number].is_sign_off =
      guess is none and @sent[number].content.text.starts_with("Thanks")
    if guess is some(reply) { story.sent[reply].parents.add(number) }
  }

  story
}

// This is the slow model of a guess, written from the rule as README.md gives it.
fn Story.guess_for(self, number: Int, later: [Int]) -> Int? {
  asked = @sent[number]
  in_chat = later.filter(other => {
    @sent[other].channel == asked.channel and @sent[other].tickets.has_any(asked.tickets)
  })

  next = try in_chat.find_where(other => @sent[other].content.role == :agent)
  reply = in_chat[next]
  between = in_chat[..next].filter(other => @sent[other].content.role == :customer)
  is_blank = @rows.all(row => number_of(row.id) != reply or row.replies_to.is_empty())
  fits = if asked.content.text.has('?') {
    is_blank and not between.any(other => @sent[other].content.text.has('?'))
  } else {
    is_blank or between.any(other => @sent[reply].parents.has(other))
  }

  if fits and @sent[reply].content.time.second <= asked.content.time.second + 30m {
    reply
  } else {
    none
  }
}

// Counts back from the end. The time is either after every message, or exactly that of one.
pub fn Story.pick_time(self, pick: Int) -> Instant {
  back = pick % (@sent.size + 1)
  if back == 0 {
    return Instant.parse("9999-01-01T00:00:00Z") else panic("it's a time")
  }

  @sent[@sent.size - back].content.time
}

pub fn Story.is_old(self, number: Int) -> Bool {
  @fold_before is some(cutoff) and @sent[number].content.time < cutoff
}

pub fn Story.is_slow(self, reply: Int, parent: Int) -> Bool {
  (asked, answer) = (@sent[parent].content, @sent[reply].content)
  asked.role == :customer and answer.role == :agent and answer.time.second > asked.time.second + 24h
}

// Says whether a chain of replies, all of one instant, leads from a message back to another.
pub fn Story.follows_at_once(self, reply: Int, ancestor: Int) -> Bool {
  var reached: List<Int> = [reply], done = 0
  while done < reached.size {
    for parent in @sent[reached[done]].parents {
      if @sent[parent].content.time == @sent[reply].content.time { reached.push_unique(parent) }
    }

    done += 1
  }

  reached.has(ancestor)
}
