import ./bidi { shown, without_marks }
import ./conversation { Conversation }
import ./export { Row }
import ./layout { Layout }
import ./picture
import ./samples { at_minute, row }
import ./viewer { Page }

// Messages before minute 0 are folded.
fn page_of(rows: [Row]) -> Page {
  conversation = Conversation.of(rows)
  Page.of(picture.draw(conversation, Layout.of(conversation, false, at_minute(0))))
}

// `shown` goes from left to right, so it has an Arabic or Hebrew word's last letter first.
fn backward(word: Str) -> Text { word.char_list().reversed().map(c => "{c}").join("") }

const mixed_export = """
  id,time,sender,role,reply_to,ticket,channel,text
  a,2027-01-04T09:01:00Z,Jo,customer,,7,email,طلبت iPhone ووصلني iPad
  b,2027-01-04T09:02:00Z,Jo,customer,,7,email,הזמנתי iPhone וקיבלתי iPad
  c,2027-01-04T09:03:00Z,Jo,customer,,4711-2,دردشة,Refund?
  """

test "an Arabic or Hebrew message with Latin words reads from the right" {
  (at, ordered, received) = each((0, "طلبت", "ووصلني"), (1, "הזמנתי", "וקיבלתי"))
  page = page_of(export.parse(mixed_export).rows)
  expect page.with_class("quiet")[0].text
    == "3 messages, 3 unanswered, 0 duplicates removed, 0 folded, 0 crossings"

  listed = page.inside(page.with_class("row")[at])
  seen = "iPad {backward(received)} iPhone {backward(ordered)}"
  expect shown(listed.with_class("words")[0].text) == seen
  expect shown(listed.named("title")[0].text).ends_with("): {seen}")
}
