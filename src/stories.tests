// Generates conversations for the other tests. A story has both an export and what really happened,
// so that a test can tell what's right without asking the program.
import csv
import random
import time
import ./export { Content, Role, Row }
import ./instant { Instant }

// Random steps are seldom routine, so a story also has exchanges, in which the customer and an
// agent take turns to reply to the message before. A delay is an exchange with a wait before its
// middle answer.
pub type Scene = message(Step) | exchange(Turns) | delay(Wait)
type Turns = Int where 1 <= it <= 7

pub data Step {
  role: Role,
  targets: Targets,
  wait: Wait = :a_minute,
  length: Length = :short,
  move: Move = :stay,
  copy_kind: CopyKind = :single,
}

// What a message replies to. One that's past an end of the story is missing from the export.
pub type Target = previous | back(Distance) | ahead(Distance) | itself
type Distance = Int where 1 <= it <= 5
type Targets = List<Target> where it.size <= 3

pub table Wait | minutes: Int {
  no_time      | 0
  a_minute     | 1
  hours        | 700
  a_day        | 1440
  over_a_day   | 1441
}

pub type Length = short | blank | long
pub type Move = stay | new_ticket | new_channel
pub type CopyKind = single | same_id | new_id

// A message as it was sent. `parents` has the numbers of the other messages that it replies to.
pub data Sent { content: Content, parents: Set<Int>, tickets: Set<Text>, channel: Text }

// Message n is `sent[n]`, and its rows have the id "m{n}" or "copy{n}".
pub data Story { sent: List<Sent>, rows: List<Row> }

// The seed shuffles the rows.
pub fn Story.of(scenes: [Scene], seed: u64 = 0) -> Story {
  steps = scenes.flat_map(scene => steps_of(scene))
  var sent = List<Sent>(), rows = List<Row>(), minute = 0, ticket = "T1", channel = "email"
  for number, step in steps {
    minute += step.wait.minutes
    match step.move {
      :stay => {}
      :new_ticket => ticket = if ticket == "T1" { "T2" } else { "T1" }
      :new_channel => channel = if channel == "email" { "chat" } else { "email" }
    }

    content = content_of(step, number, minute)
    targets = step.targets.map(target => number + target.offset())
    replies_to = targets.map(target => latest_id(steps, target))
    original = Row { line: 0, id: "m{number}", content, replies_to, ticket, channel }
    copies = copies_of(original, step.copy_kind, latest_id(steps, number))
    parents = Set.of(targets.filter(target => target != number and 0 <= target < steps.size))
    sent.push(Sent { content, parents, tickets: Set.of(copies.map(row => row.ticket)), channel })
    rows.append(copies)
  }

  var rng = random.new(seed)
  rng.shuffle(edit rows)
  for at in 0..rows.size { rows[at].line = at + 2 }
  Story { sent, rows }
}

fn steps_of(scene: Scene) -> List<Step> {
  match scene {
    :message(step) => [step]
    :exchange(turns) => List.filled_by(turns, turn => Step {
      role: if turn % 2 == 0 { :customer } else { :agent },
      targets: [:previous],
    })
    :delay(wait) => steps_of(:exchange(3))
      + [Step { role: :agent, targets: [:previous], wait }]
      + steps_of(:exchange(2))
  }
}

fn Target.offset(self) -> Int {
  match self {
    :previous => -1
    :back(distance) => -distance
    :ahead(distance) => distance
    :itself => 0
  }
}

fn content_of(step: Step, number: Int, minute: Int) -> Content {
  sender = match step.role {
    :customer => "Ann"
    :agent | :note => "Bo"
    :auto => "Desk"
  }

  text: Text = match step.length {
    :short => "Text {number}"
    :blank => ""
    :long => "Text {number} goes on{" and on".repeat(20)}, and why?"
  }

  Content {
    time: Instant { second: Moment.from_seconds(60 * minute) },
    sender,
    role: step.role,
    text,
  }
}

// A reply names its parent's renumbered copy, if it has one. A blank message keeps its id, or its
// copy would be another message.
fn latest_id(steps: [Step], number: Int) -> Text {
  is_renumbered =
    steps.get(number) is some(step) and step.copy_kind == :new_id and step.length != :blank
  if is_renumbered { "copy{number}" } else { "m{number}" }
}

fn copies_of(original: Row, kind: CopyKind, new_id: Str) -> List<Row> {
  match kind {
    :single => [original]
    :same_id => [original, Row { ..original, ticket: "T3" }]
    :new_id => [original, Row { ..original, ticket: "T3", id: new_id, replies_to: [] }]
  }
}

// Every other row has its time in another zone, as a merged ticket's may.
pub fn Story.export(self) -> Text {
  var out = csv.Writer.for_programs(',')
  out.write_row(["id", "ticket", "channel", "time", "sender", "role", "reply_to", "text"])
  for row in @rows {
    content = row.content
    sent = if row.line % 2 == 0 {
      time.format(content.time.second)
    } else {
      time.format(content.time.second - 5h).replace("Z", "-05:00")
    }

    out.write_row([
      row.id,
      row.ticket,
      row.channel,
      sent,
      content.sender,
      content.role.name,
      row.replies_to.join(";"),
      content.text,
    ])
  }

  out.take_text()
}

pub fn number_of(id: Str) -> Int {
  id.trim_prefix("m").trim_prefix("copy").to_int() else panic("an id ends with its number")
}

pub fn Story.is_unanswered(self, number: Int) -> Bool {
  asked = @sent[number].content
  asked.role == :customer and not @sent.any(reply => {
    reply.parents.has(number) and reply.content.role == :agent and reply.content.time >= asked.time
  })
}

pub fn Story.is_slow(self, reply: Int, parent: Int) -> Bool {
  (asked, answer) = (@sent[parent].content, @sent[reply].content)
  asked.role == :customer and answer.role == :agent and answer.time.second > asked.time.second + 24h
}

// Says whether a chain of replies, all of one instant, leads from a message back to another.
pub fn Story.follows_at_once(self, reply: Int, ancestor: Int) -> Bool {
  var reached: List<Int> = [reply], done = 0
  while done < reached.size {
    for parent in @sent[reached[done]].parents {
      if @sent[parent].content.time == @sent[reply].content.time { reached.push_unique(parent) }
    }

    done += 1
  }

  reached.has(ancestor)
}
