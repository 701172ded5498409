import ./instant { Instant }
import ./samples { row }

fn ids_of(rows: [Row]) -> Text {
  merge_copies(rows).map(message => message.copies.map(each_row => each_row.id).join("=")).join(" ")
}

test "a copy is merged, whether it kept its id or got a new one" {
  first = row("a", 1, :customer, ticket: "T1")
  rows = [first, row("b", 2, :agent), Row { ..first, ticket: "T2" }, Row { ..first, id: "z" }]
  expect ids_of(rows) == "a=a=z b"
}

test "another time, sender, role or text makes another message" {
  first = row("a", 1, :agent)
  content = each(
    Content { ..first.content, time: Instant { ..first.content.time, nanos: 1 } },
    Content { ..first.content, sender: "Cy" },
    Content { ..first.content, role: :note },
    Content { ..first.content, text: "other" },
  )
  expect ids_of([first, Row { ..first, id: "b", content }]) == "a b"
}

test "a renumbered copy may lose links, name other copies, or join another ticket's thread" {
  question = row("q", 1, :customer)
  reply = row("r", 2, :agent, "p q")
  rows = [
    row("o", 1, :customer),
    row("p", 1, :customer),
    question,
    Row { ..question, id: "q2" },
    reply,
    each(
      Row { ..reply, id: "r2", replies_to: [] },
      Row { ..reply, id: "r2", replies_to: ["q2"] },
      Row { ..reply, id: "r2", replies_to: ["r"] },
      Row { ..reply, id: "r2", replies_to: ["q", "gone"] },
      Row { ..reply, id: "r2", replies_to: ["o"], ticket: "T2" },
    ),
  ]
  expect ids_of(rows) == "o p q=q2 r=r2"
}

test "a renumbered copy counts twice if its only parent is another missing id" {
  reply = row("r", 2, :agent, each("q", "lost"))
  renumbered = Row { ..reply, id: "r2", replies_to: ["r", "gone"] }
  expect ids_of([row("q", 1, :customer), reply, renumbered]) == "q r r2"
}

test "rows with one id are copies, whatever they reply to" {
  rows = [
    row("p", 1, :customer),
    row("q", 1, :customer),
    row("r", 2, :agent, "p"),
    row("r", 2, :agent, "q"),
  ]
  expect ids_of(rows) == "p q r=r"
}

test "rows without text are copies only if they share an id" {
  var photo = row("a", 1, :customer)
  photo.content.text = ""
  expect ids_of([photo, Row { ..photo, id: "b" }, photo]) == "a=a b"
}

test "one id can't name both a reply and a note" {
  reply = Row { ..row("a", 1, :agent), line: 2 }
  check_ids([reply, reply])
  expect check_ids([reply, Row { ..row("a", 1, :note), line: 5 }]) fails Invalid {
    line: 5,
    problem: "line 2 has the same id, but another time, sender, role or text",
  }
}
