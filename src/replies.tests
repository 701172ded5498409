import ./export { Row }
import ./messages { merge_copies }
import ./samples { row }

fn links_of(rows: [Row]) -> Text {
  find_links(merge_copies(rows)).map(link => "{link.reply}>{link.parent}").join(" ")
}

test "a message may reply to several, and several to one" {
  rows = [
    row("a", 1, :customer),
    row("b", 2, :customer),
    row("c", 3, :agent, "a b"),
    row("d", 4, :note, "a"),
  ]
  expect links_of(rows) == "2>0 2>1 3>0"
}

test "a reply to any copy is a reply to the message, and is linked once" {
  question = row("a", 1, :customer)
  answer = row("b", 2, :agent, "a2")
  rows = [question, Row { ..question, id: "a2" }, answer, Row { ..answer, replies_to: ["a"] }]
  expect links_of(rows) == "1>0"
}

test "a link that only one copy kept is found" {
  expect links_of([row("a", 1, :customer), row("b", 2, :agent), row("b", 2, :agent, "a")]) == "1>0"
}

test "a reply to itself, to its own copy or to an unknown id has no link" {
  first = row("a", 1, :customer, "a gone")
  expect links_of([first, Row { ..first, id: "a2", replies_to: ["a"] }]) == ""
}
