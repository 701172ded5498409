import time
import ./export { Row }
import ./folds { find_stops }
import ./reading { Reading, Sample, SeenRow, SeenStop, page_of, read_list, read_summary }
import ./samples { Letter, Name, at_minute, rally, row, unlinked_rally }
import ./stories { Story, number_of }
import ./viewer { Element, Page }

fn transcript_of(rows: [Row], chat_channels: [Text] = []) -> Text {
  conversation = Conversation.of(rows, chat_channels)
  draw(conversation, find_stops(conversation, true)).svg.into_text()
}

fn names_in(line: Str) -> List<Text> { line.split_text(" · ").map(name => "{name}") }

fn names_shown(listed: SeenRow) -> List<Text> {
  listed.places.flat_map(line => names_in(line.text))
}

test "an unanswered message says what it got instead" {
  question = row("q", 5, :customer)
  expect transcript_of([question]).contains(">Never answered.<")
  expect transcript_of([
    question,
    row("a", 6, :auto, "q"),
    row("n", 7, :note, "q"),
    row("o", 8, :note, "q"),
  ]).contains(">Never answered. It got only an automatic reply and an internal note.<")
  expect not transcript_of([question, row("n", 6, :note, "q"), row("r", 7, :agent, "q")])
    .contains("Never")
}

test "a long message is cut short unless it's unanswered" {
  var question = row("q", 1, :customer)
  question.content.text = "{"word ".repeat(100)}why?"
  expect transcript_of([question]).contains(" why?</text>")
  expect not transcript_of([question, row("r", 2, :agent, "q")]).contains(" why?</text>")
}

test "a guessed answer is named in the customer's row, unless that's folded" {
  remarks = Page.of(transcript_of(unlinked_rally(6), ["chat"])).with_class("remark")
  expect remarks.map(remark => remark.text) == [
    "Taken as answered by message 2.",
    "Messages 2 to 5: routine back-and-forth until 1 Jan, 00:04.",
  ]
}

test "a fold names its messages" {
  expect transcript_of(rally(8))
    .contains(">Messages 2 to 7: routine back-and-forth until 1 Jan, 00:06.<")
}

test "a stop's row says when, who and where, and pointing at it shows every word" (sample: Sample) {
  Reading { story, stops, .. } = sample.read()
  for stop in stops {
    held = stop.numbers.map(number => story.sent[number])
    expect stop.row.time == time.format(held[0].content.time.second)[..16].replace("T", " ")
    expect stop.row.senders == Set.of(held.map(sent => sent.content.sender)).keys().join(", ")
    rows = stop.numbers.flat_map(
      number => story.rows.filter(each_row => number_of(each_row.id) == number)
    )
    places = Set.of(rows.map(each_row => each_row.channel) + rows.map(each_row => each_row.ticket))
    expect names_shown(stop.row) == places.keys()
    for at, line in stop.row.tooltip.lines() {
      expect story.is_old(stop.numbers[at])
        or places == Set.of(held[at].tickets.keys() + [held[at].channel])
      expect line.starts_with(held[at].content.sender)
        and line.ends_with("): {held[at].content.text}")
    }
  }
}

test "a fold's row gives its messages' numbers, whether they're old, and when they end" (
  sample: Sample,
) {
  Reading { story, stops, .. } = sample.read()
  var passed = 0
  for stop in stops {
    (first, last) = (passed + 1, stop.numbers[stop.numbers.size - 1])
    passed += stop.numbers.size
    if first == passed { continue }
    what = if story.is_old(last) { "earlier history" } else { "routine back-and-forth" }
    ended = story.sent[last].content.time.second
    until = "{wording.day(ended)}, {time.format(ended)[11..16]}"
    expect stop.row.remarks.map(line => line.text)
      == ["Messages {first} to {passed}: {what} until {until}."]
  }
}

test "an unanswered message's row has all its words, and all that it got instead" (sample: Sample) {
  Reading { story, stops, .. } = sample.read()
  for stop in stops.filter(stop => stop.numbers.size == 1) {
    number = stop.numbers[0]
    text = story.sent[number].content.text
    words = stop.row.words.map(line => line.text)
    remark = stop.row.remarks.map(line => line.text).join(" ")
    if story.is_unanswered(number) {
      roles = story.sent.filter(reply => reply.parents.has(number)).map(reply => reply.content.role)
      expect words.join(" ") == text and remark.starts_with("Never answered.")
      expect remark.contains("own follow-up") == roles.has(:customer)
      expect remark.contains("dated before it") == roles.has(:agent)
      expect remark.contains("internal note") == roles.has(:note)
      expect remark.contains("automatic reply") == roles.has(:auto)
    } else {
      expect words.size == 1 and remark == expected_remark(story, stops, number)
      expect words[0] == text
        or (words[0].strip_suffix("…") is some(start) and text.starts_with(start))
    }
  }
}

fn expected_remark(story: Story, stops: [SeenStop], number: Int) -> Text {
  if story.sent[number].is_sign_off { return "Needs no answer." }
  guess = story.sent[number].guess else return ""
  at = stops.flat_map(stop => stop.numbers).find(guess) else panic("it's on the line")
  "Taken as answered by message {at + 1}."
}

test "only an unanswered message's row is highlighted" (sample: Sample) {
  Reading { story, page, stops } = sample.read()
  for at, group in page.with_class("row") {
    expect group.has_class("unanswered") == story.is_unanswered(stops[at].numbers[0])
  }
}

test "a question after a row of dashes stays on the page" {
  var question = row("q", 1, :customer)
  question.content.text = "{"—".repeat(47)} refund?"

  // A dash is as wide as the font is high.
  for line in Page.of(transcript_of([question])).with_class("words") {
    expect line.x() + 13 * line.text.count("—") <= width
  }
}

test "each row says which tickets its message is in" {
  page = page_of(
    export.parse("""
      id,ticket,channel,time,sender,role,reply_to,text
      a1,SUPPORT-4711,email,2027-01-04T09:00:00Z,Jo,customer,,When will an engineer come?
      b1,SUPPORT-4790,email,2027-01-04T10:00:00Z,Jo,customer,,Can I borrow a router?
      c1,SUPPORT-4711,email,2027-01-04T11:00:00Z,Jo,customer,,Will I be credited for the lost days?
      c1,SUPPORT-4790,email,2027-01-04T11:00:00Z,Jo,customer,,Will I be credited for the lost days?
      c1,BILLING-2027-00018,email,2027-01-04T11:00:00Z,Jo,customer,,Will I be credited for the lost days?
      """).rows
  )
  expect read_summary(page)
    == "3 messages, 3 unanswered, 2 duplicates removed, 0 folded, 0 crossings"
  expect read_list(page).map(listed => names_shown(listed).join(" ")) == [
    "email SUPPORT-4711",
    "email SUPPORT-4790",
    "email SUPPORT-4711 SUPPORT-4790 BILLING-2027-00018",
  ]
}

test "an old fold is called earlier history, and a newer one isn't" {
  expect page_of(rally(8), fold_before: at_minute(4))
      .with_class("remark")
      .map(remark => remark.text)
    == [
      "Messages 1 to 4: earlier history until 1 Jan, 00:03.",
      "Messages 5 to 7: routine back-and-forth until 1 Jan, 00:06.",
    ]
}

test "an old fold names its channels and then its tickets, in the line's order, not the export's" {
  var rows = rally(4)
  for at, ticket in ["", "T2", "T1", "T2"] { rows[at].ticket = ticket }
  for at, channel in ["sms", "", "sms", "chat"] { rows[at].channel = channel }
  rows.push(Row { ..rows[3], ticket: "T0" })
  expect read_list(page_of(rows.reversed(), fold_before: at_minute(4)))
      .map(listed => names_shown(listed).join(" "))
    == ["sms chat T2 T1 T0"]
}

data Place { channel: Name, ticket: Name }
type Places = List<Place> where it.size <= 6

// Returns a picture with four rows. An old fold has a note from each of the `answered` places. A
// message and a newer fold are in all of those, and a question is in all the `forgotten` ones.
fn page_of_places(answered: [Place], forgotten: [Place]) -> Page {
  var question = row("q", 9, :customer)
  question.content.text = "Why? ".repeat(30)
  var notes = ["x", "y", "z"].map(id => row(id, -1, :note))
  for at, place in answered { notes += copied_to([place], [row("n{at}", -1, :note)]) }
  rows = notes
    + copied_to(answered, [row("ack", 0, :auto)] + rally(6))
    + copied_to(forgotten, [question])
  page = page_of(rows, fold_before: at_minute(0))
  expect page.with_class("row").map(group => group.has_class("fold")) == [true, false, true, false]
  page
}

fn copied_to(places: [Place], rows: [Row]) -> List<Row> {
  if places.is_empty() { return rows }
  places.flat_map(place => rows.map(original => Row {
    ..original,
    channel: place.channel.written(),
    ticket: place.ticket.written(),
  }))
}

test "a row shows all its names, in full up to 40 letters, and the rest when pointed at" (
  answered: Places,
  forgotten: Places,
) {
  expect_all_names(answered, forgotten)
}

test "it's the 41st letter of a name that's cut, however wide the letters are" {
  letter = each(Letter.all)
  name = Name { letter, size: each(40, 41), ending: letter }
  places = [Place { channel: name, ticket: name }]
  expect_all_names(places, places)
}

fn expect_all_names(answered: [Place], forgotten: [Place]) {
  for at, listed in read_list(page_of_places(answered, forgotten)) {
    places = if at < 3 { answered } else { forgotten }
    names = Map.of(places, place => (place.channel.written(), place.channel)).values()
      + Map.of(places, place => (place.ticket.written(), place.ticket)).values()
    var passed = 0
    for line in listed.places {
      for shown in names_in(line.text) {
        name = names[passed]
        if name.size <= 40 {
          expect shown == name.written()
        } else {
          expect shown == "{name.letter.written.repeat(40)}…"
          expect names_in(listed.parts.inside(line).named("title")[0].text).has(name.written())
        }

        passed += 1
      }
    }

    expect passed == names.size
  }
}

// Returns the left, top, right and bottom of a line of 13px text.
fn box_of(text: Element) -> (Int, Int, Int, Int) {
  (text.x(), text.y() - 12, text.x() + typeset.width(text.text), text.y() + 3)
}

test "whatever its names, a row's text stays on its stripe and the page, and overlaps no other" (
  answered: Places,
  forgotten: Places,
) {
  page = page_of_places(answered, forgotten)
  paper = page.with_class("paper")[0]
  var boxes = List<(Int, Int, Int, Int)>()
  for listed in read_list(page) {
    stripe = listed.stripe
    for text in listed.parts.named("text") {
      (left, top, right, bottom) = box_of(text)
      expect [stripe, paper].all(area => area.covers(left, top) and area.covers(right, bottom))
      expect boxes.all(((l, t, r, b)) => r < left or right < l or b < top or bottom < t)
      boxes.push((left, top, right, bottom))
    }
  }
}

test "a name in wide Arabic letters ends before the message's words begin" {
  listed = read_list(page_of([row("q", 1, :customer, ticket: "\u{634}".repeat(40))]))[0]

  // In Chromium, that name is 468 pixels wide.
  expect listed.places[0].x() + 468 < listed.words[0].x()
}
