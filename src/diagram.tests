import ./export { Role, Row }
import ./reading { Reading, Sample, SeenArc, mark_reach, page_of }
import ./samples { Name, at_minute, rally, row }
import ./viewer { Element, Page }

test "a merged message has a dot in each of its tickets, and each day is named once" {
  conversation = Conversation.of([
    row("a", 1, :customer, ticket: "T1"),
    row("b", 2, :agent, "a", ticket: "T2"),
    row("a", 1, :customer, ticket: "T2"),
    row("c", 24 * 60, :customer),
  ])
  layout = Layout.of(conversation, true)
  stops = place_stops(conversation, layout)
  lanes = dots_by_ticket(conversation, stops)
  expect lanes.size == 2 and lanes["T1"] == [stops[0].x] and lanes["T2"] == [stops[0].x, stops[1].x]

  svg = draw(conversation, layout).svg.into_text()
  expect svg.count("class='dot'") == 3
  expect svg.count(">1 Jan<") == 1 and svg.count(">2 Jan<") == 1 and svg.contains(">00:02<")
}

test "an old fold has one dot in each of its tickets" {
  var rows = rally(6)
  for at, ticket in ["T2", "", "T1", "T2", "T3", "T1"] { rows[at].ticket = ticket }
  conversation = Conversation.of(rows)
  stops = place_stops(conversation, Layout.of(conversation, true, at_minute(4)))
  lanes = dots_by_ticket(conversation, stops)
  expect lanes.keys() == ["T2", "T1", "T3"]
  expect lanes["T2"] == [stops[0].x] and lanes["T1"] == [stops[0].x, stops[2].x]
}

test "the marks are painted over the line and the arcs, so that their numbers can be read" {
  conversation = Conversation.of(rally(3))
  page = Page.of(draw(conversation, Layout.of(conversation, true)).svg.into_text())
  first_mark = page.with_class("mark")[0]
  expect (page.with_class("line") + page.with_class("arc")).all(
    path => path.order < first_mark.order
  )
}

test "from left to right, the line has each message once, in time order" (sample: Sample) {
  Reading { story, page, stops } = sample.read()
  numbers = stops.flat_map(stop => stop.numbers)
  expect numbers.sorted() == List.filled_by(story.sent.size, number => number)
  expect numbers.map(number => story.sent[number].content.time).is_sorted()

  if stops.is_empty() { return }
  (left, right, y) = page.with_class("line")[0].level_line()
  var passed = 0
  for at, stop in stops {
    expect left < stop.x < right and stop.y == y
    if at > 0 {
      expect stop.x - stops[at - 1].x == stops[1].x - stops[0].x
        and stop.x - stops[at - 1].x > 2 * mark_reach
    }

    expect stop.caption
      == if stop.numbers.size > 1 { "+{stop.numbers.size}" } else { "{passed + 1}" }
    passed += stop.numbers.size
  }
}

table label_of(role: Role) -> Str {
  :customer => "Customer"
  :agent    => "Agent"
  :note     => "Internal note"
  :auto     => "Automatic"
}

test "what the legend says of each stop's mark is true" (sample: Sample) {
  Reading { story, stops, .. } = sample.read()
  for stop in stops {
    for number in stop.numbers {
      if story.is_unanswered(number) {
        expect stop.label == "Never answered" and stop.numbers.size == 1
      } else if stop.numbers.size > 1 {
        expect stop.label == "Folded routine" and (sample.should_fold_newer or story.is_old(number))
      } else {
        expect stop.label == label_of(story.sent[number].content.role)
      }
    }
  }
}

test "a band that says no answer is behind each unanswered message, and nothing else" (
  sample: Sample,
) {
  Reading { story, page, stops } = sample.read()
  forgotten = stops.filter(stop => stop.numbers.any(number => story.is_unanswered(number)))
  bands = page.with_class("band").sorted_by(band => band.x())
  flags = page.with_class("flag").sorted_by(flag => flag.x())
  expect bands.size == forgotten.size and flags.size == forgotten.size

  // A band is opaque, so it has to be painted before all that it shares a column with.
  in_front = ["line", "arc", "stop", "date", "clock", "lane", "dot"].flat_map(
    class => page.with_class(class)
  )
  for at, stop in forgotten {
    (band, flag) = (bands[at], flags[at])
    expect band.covers(stop.x - mark_reach, stop.y - mark_reach)
    expect band.covers(stop.x + mark_reach, stop.y + mark_reach)
    expect stops.count(
      other => band.covers(other.x - mark_reach, other.y)
        or band.covers(other.x + mark_reach, other.y)
    ) == 1
    expect flag.text == "no answer" and flag.x() == stop.x and band.covers(flag.x(), flag.y())
    expect band.order < flag.order and in_front.all(element => band.order < element.order)
  }
}

test "each reply outside a fold has one arc, in the color of whoever replied" (sample: Sample) {
  seen = sample.read()
  var x_of = Map<Int, Int>(), repliers = Map<(Int, Int), List<Role>>()
  var stated_by_agents = Set<(Int, Int)>()
  for stop in seen.stops {
    for number in stop.numbers { x_of[number] = stop.x }
  }

  for number, reply in seen.story.sent {
    for parent in reply.parents {
      (from, to) = (x_of[parent], x_of[number])
      if from != to {
        repliers.get_or_insert((min(from, to), max(from, to)), []).push(reply.content.role)
        if reply.content.role == :agent and seen.story.sent[parent].guess != number {
          stated_by_agents.add((min(from, to), max(from, to)))
        }
      }
    }
  }

  arcs = seen.arcs()
  expect arcs.map(arc => (arc.left, arc.right)).sorted() == repliers.keys().sorted()
  for arc in arcs {
    roles = repliers[(arc.left, arc.right)]
    expect roles.has(arc.role) and (arc.role == :agent) == roles.has(:agent)
    expect arc.is_guess == (arc.role == :agent and not stated_by_agents.has((arc.left, arc.right)))
    expect arc.y == seen.stops[0].y
  }

  expect seen.page.named("text").any(label => label.text.starts_with("Guessed answer"))
    == arcs.any(arc => arc.is_guess)
}

test "an arc passes outside the marks and the arcs that it encloses" (sample: Sample) {
  arcs = sample.read().arcs()
  for outer in arcs {
    expect outer.rise.abs() > mark_reach
    for inner in arcs.filter(other => other != outer and other.rise.sign() == outer.rise.sign()) {
      if outer.left <= inner.left and inner.right <= outer.right {
        expect outer.rise.abs() >= inner.rise.abs() + visible_gap and outer.bend <= inner.bend
      }

      if outer.could_cross(inner) { expect (outer.rise - inner.rise).abs() >= visible_gap }
    }
  }
}

// Two strokes that are any closer run together.
const visible_gap = 5

// Puts an arc on one side, all that it could cross on the other, and so on, until two clash.
fn can_be_untangled(arcs: [SeenArc]) -> Bool {
  var is_above = Map<Int, Bool>()
  for first in 0..arcs.size {
    if is_above.has(first) { continue }
    is_above[first] = true
    var waiting: List<Int> = [first]
    while waiting.pop() is some(at) {
      for other, arc in arcs {
        if not arc.could_cross(arcs[at]) { continue }
        if is_above.get(other) == is_above[at] { return false }
        if not is_above.has(other) { waiting.push(other) }
        is_above[other] = not is_above[at]
      }
    }
  }

  true
}

test "arcs cross only if they must, and leave their usual side only if they could" (
  sample: Sample,
) {
  seen = sample.read()
  arcs = seen.arcs()
  expect (seen.crossings() == 0) == can_be_untangled(arcs)
  for arc in arcs {
    if not arcs.any(other => arc.could_cross(other)) {
      expect (arc.rise > 0) == (arc.role == :agent)
    }
  }
}

test "under each stop is its time, and its date if that's new" (sample: Sample) {
  Reading { story, page, stops } = sample.read()
  var clocks = List<(Int, Text)>(), dates = List<(Int, Text)>(), last_date: time.Date? = none
  for stop in stops {
    sent = story.sent[stop.numbers[0]].content.time.second
    clocks.push((stop.x, time.format(sent)[11..16]))
    if last_date != time.date(sent) { dates.push((stop.x, wording.day(sent))) }
    last_date = time.date(sent)
  }

  expect page.with_class("clock").map(label => (label.x(), label.text)) == clocks
  expect page.with_class("date").map(label => (label.x(), label.text)) == dates
}

test "a ticket's lane has a dot under each of its messages, and no other" (sample: Sample) {
  Reading { story, page, stops } = sample.read()
  tickets = Set.of(story.rows.map(each_row => each_row.ticket))
  lanes = page.with_class("lane").map(lane => lane.level_line())
  expect lanes.size == tickets.size
  for ticket in tickets {
    name = page.elements.first_where(element => element.text == "Ticket {ticket}")
      else panic("each ticket is named")
    dots = page.with_class("dot").filter(dot => (dot.y() - name.y()).abs() <= 5)
    xs = dots.map(dot => dot.x())
    expect lanes.has((xs[0], xs[xs.size - 1], dots[0].y()))
    expect xs.size == stops.count(stop => xs.has(stop.x))
    for stop in stops {
      in_ticket = stop.numbers.count(number => story.sent[number].tickets.has(ticket))
      expect xs.has(stop.x) == (in_ticket > 0)
      expect story.is_old(stop.numbers[0]) or in_ticket == 0 or in_ticket == stop.numbers.size
    }
  }
}

fn questions_in(tickets: [Text]) -> List<Row> {
  tickets.map(ticket => row(ticket, 1, :customer, ticket: ticket))
}

fn lane_names(page: Page) -> List<Element> {
  page.named("text").filter(label => label.text.starts_with("Ticket "))
}

test "two tickets with one prefix have different names" {
  expect lane_names(page_of(questions_in(["SUPPORT-4711", "SUPPORT-4790"]))).map(name => name.text)
    == ["Ticket SUPPORT-4711", "Ticket SUPPORT-4790"]
}

test "a ticket of 40 wide letters is named in full" {
  ticket = each("W", "票").repeat(40)
  expect lane_names(page_of(questions_in([ticket])))[0].text == "Ticket {ticket}"
}

type PrefixSize = Int where 0 <= it <= 35

test "a ticket is named in full, on the page and left of the line" (sizes: List<PrefixSize>) {
  letter = each("W", "i", "0")
  expect_named_in_full(List.filled_by(sizes.size, at => "{letter.repeat(sizes[at])}{at}"))
}

test "a lane names any ticket of up to 40 letters in full" (names: List<Name>) {
  tickets = names.filter(name => name.size <= 40).map(name => name.written())
  expect_named_in_full(Set.of(tickets).keys())
}

fn expect_named_in_full(tickets: [Text]) {
  page = page_of(questions_in(tickets))
  names = lane_names(page)
  expect names.map(name => name.text) == tickets.map(ticket => "Ticket {ticket}")
  for name in names {
    (left, right, _) = page.with_class("line")[0].level_line()
    expect 0 <= name.x() and name.x() + typeset.width(name.text) * 11 / 13 <= left
    expect right <= page.elements[0].number("width")
  }
}
