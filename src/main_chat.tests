// Tests the command's --chat: its guesses, its sign-offs, and how it reads a channel's name.
import shlex
import server/scenarios { CommandResult, read_file, run_command }
import ./main { as_lines, summary, with_tool }
import ./viewer { Page }

test "in a chat, a burst is answered, but not a question that was passed over" with scenarios {
  input = """
    id,ticket,channel,time,sender,role,reply_to,text
    m1,7,chat,2027-01-04T09:00:00Z,Jo,customer,,Can I get a refund?
    m2,7,chat,2027-01-04T09:01:00Z,Jo,customer,,Where is the engineer?
    m3,7,chat,2027-01-04T09:02:00Z,Jo,customer,,I have waited all day
    m4,7,chat,2027-01-04T09:03:00Z,Ida,agent,,He is on his way.
    m5,7,chat,2027-01-04T09:04:00Z,Jo,customer,,Can he ring first？
    m6,7,chat,2027-01-04T09:05:00Z,Jo,customer,,also
    m7,7,chat,2027-01-04T09:06:00Z,Jo,customer,,my address has changed
    m8,7,chat,2027-01-04T09:07:00Z,Ida,agent,m7,I have updated it.
    m9,7,chat,2027-01-04T09:08:00Z,Jo,customer,,the router is hot
    m10,7,chat,2027-01-04T09:09:00Z,Ida,agent,m7,It is in our records now.
    m11,7,chat,2027-01-04T09:10:00Z,Ida,agent,,Have a good day.
    """
  with_tool(() => {
    expect run_command("--chat chat --open", input: input) == CommandResult {
      stdout: as_lines([
        "1\tm1\t2027-01-04 09:00\t7\tCan I get a refund?",
        "5\tm5\t2027-01-04 09:04\t7\tCan he ring first？",
        "9\tm9\t2027-01-04 09:08\t7\tthe router is hot",
      ]),
      stderr: summary(messages: 11, unanswered: 3, folded: 3),
    }
  })
}

test "a guess is an agent's message within 30 minutes" with scenarios {
  input = """
    id,ticket,channel,time,sender,role,reply_to,text
    m1,7,chat,2027-01-04T09:00:00Z,Jo,customer,,Is anyone there?
    m2,7,chat,2027-01-04T09:00:05Z,Desk,auto,,You are in the queue.
    m3,7,chat,2027-01-04T09:10:00Z,Ida,note,,Ida will take this.
    m4,7,chat,2027-01-04T09:30:00Z,Ida,agent,,I am here.
    m5,7,chat,2027-01-04T09:31:00Z,Jo,customer,,Where is my order?
    m6,7,chat,2027-01-04T10:01:01Z,Ida,agent,,Are you still there?
    m7,7,chat,2027-01-04T10:02:00Z,Jo,customer,,Can I cancel it?
    m8,7,chat,2027-01-04T10:03:00Z,Ida,note,,Ask billing.
    m9,7,chat,2027-01-04T10:04:00Z,Desk,auto,,This chat has ended.
    """
  with_tool(() => {
    expect run_command("--chat chat --open", input: input) == CommandResult {
      stdout: as_lines([
        "5\tm5\t2027-01-04 09:31\t7\tWhere is my order?",
        "7\tm7\t2027-01-04 10:02\t7\tCan I cancel it?",
      ]),
      stderr: summary(messages: 9, unanswered: 2),
    }
  })
}

test "a guess stays in its own channel and ticket" with scenarios {
  input = """
    id,ticket,channel,time,sender,role,reply_to,text
    m1,7,chat,2027-01-04T09:00:00Z,Jo,customer,,Where is my order?
    m2,8,chat,2027-01-04T09:01:00Z,Jo,customer,,Why was I charged twice?
    m3,9,sms,2027-01-04T09:02:00Z,Jo,customer,,Can you ring me?
    m4,7,email,2027-01-04T09:03:00Z,Jo,customer,,Is the shop open?
    m5,9,chat,2027-01-04T09:04:00Z,Ida,agent,,How can I help?
    m6,7,email,2027-01-04T09:05:00Z,Ida,agent,,Here is our price list.
    m7,7,chat,2027-01-04T09:06:00Z,Ida,agent,,It is at the depot.
    m8,6,chat,2027-01-04T09:07:00Z,Ida,agent,,I have refunded one charge.
    x2,6,chat,2027-01-04T09:01:00Z,Jo,customer,,Why was I charged twice?
    m9,,sms,2027-01-04T09:08:00Z,Jo,customer,,Is it sent?
    m10,,sms,2027-01-04T09:09:00Z,Ida,agent,,Yes it is.
    """
  with_tool(() => {
    expect run_command("--chat chat --chat sms --open", input: input) == CommandResult {
      stdout: as_lines([
        "3\tm3\t2027-01-04 09:02\t9\tCan you ring me?",
        "4\tm4\t2027-01-04 09:03\t7\tIs the shop open?",
      ]),
      stderr: summary(messages: 10, unanswered: 2, duplicates: 1),
    }
  })
}

test "only closing words in a chat are a sign-off" with scenarios {
  input = """
    id,ticket,channel,time,sender,role,reply_to,text
    m1,7,chat,2027-01-04T09:00:00Z,Ida,agent,,Your order has shipped.
    m2,7,chat,2027-01-04T09:01:00Z,Jo,customer,,"OK, thank you!! Bye."
    m3,7,chat,2027-01-04T09:02:00Z,Jo,customer,,thanks?
    m4,7,chat,2027-01-04T09:03:00Z,Jo,customer,,"Thanks, but it is the wrong size"
    m5,7,chat,2027-01-04T09:04:00Z,Jo,customer,,okthanks
    m6,7,chat,2027-01-04T09:05:00Z,Jo,customer,,!!!
    m7,7,chat,2027-01-04T09:06:00Z,Jo,customer,,
    m8,7,email,2027-01-04T09:07:00Z,Jo,customer,,Thanks!
    m9,7,chat,2027-01-04T09:08:00Z,Jo,customer,,okay...
    """
  with_tool(() => {
    expect run_command("--chat chat --open", input: input) == CommandResult {
      stdout: as_lines([
        "3\tm3\t2027-01-04 09:02\t7\tthanks?",
        "4\tm4\t2027-01-04 09:03\t7\tThanks, but it is the wrong size",
        "5\tm5\t2027-01-04 09:04\t7\tokthanks",
        "6\tm6\t2027-01-04 09:05\t7\t!!!",
        "7\tm7\t2027-01-04 09:06\t7\t",
        "8\tm8\t2027-01-04 09:07\t7\tThanks!",
      ]),
      stderr: summary(messages: 9, unanswered: 6),
    }
  })
}

test "a sign-off has the customer's mark and a remark, and no band" with scenarios {
  input = """
    id,ticket,channel,time,sender,role,reply_to,text
    m1,7,chat,2027-01-04T09:00:00Z,Jo,customer,,Where is my order?
    m2,7,chat,2027-01-04T09:01:00Z,Ida,agent,,What is its number?
    m3,7,chat,2027-01-04T09:02:00Z,Jo,customer,,5512
    m4,7,chat,2027-01-04T09:03:00Z,Ida,agent,,It is at the depot.
    m5,7,chat,2027-01-04T09:04:00Z,Jo,customer,m4,thanks
    m6,7,chat,2027-01-04T10:00:00Z,Jo,customer,,Can I collect it?
    m7,7,chat,2027-01-04T10:01:00Z,Ida,agent,,Yes you can.
    m8,7,chat,2027-01-04T10:02:00Z,Jo,customer,,great
    m9,7,chat,2027-01-04T10:03:00Z,Ida,agent,,Have a good day.
    """
  with_tool(() => {
    expect run_command("--chat chat -o out.svg", input: input)
      == CommandResult { stderr: summary(messages: 9, unanswered: 0, folded: 6) }

    page = Page.of(read_file("out.svg") else panic("it was saved"))
    sign_off = page.with_class("row")[2]
    expect sign_off.has_class("customer") and page.with_class("band").is_empty()
    expect page.inside(sign_off).with_class("remark").map(line => line.text) == ["Needs no answer."]
  })
}

test "of a complaint's chats and emails, only the forgotten questions are open" with scenarios {
  input = """
    id,ticket,channel,time,sender,role,reply_to,text
    a1,881,email,2027-01-02T09:00:00Z,jo@example.com,customer,,My broadband has been down since Tuesday. When will an engineer come?
    b1,882,email,2027-01-02T09:00:03Z,jo@example.com,customer,,My broadband has been down since Tuesday. When will an engineer come?
    a2,881,email,2027-01-02T09:00:06Z,Desk,auto,a1,We got your request.
    a3,881,email,2027-01-02T13:10:00Z,Sam,agent,a1,An engineer is booked for Monday morning.
    a4,881,email,2027-01-02T13:30:00Z,jo@example.com,customer,a3,Will I be credited for the lost days?
    a5,881,email,2027-01-02T14:00:00Z,Sam,note,a4,Billing to confirm.
    c1,890,chat,2027-01-04T12:01:00Z,Jo,customer,,hi
    c2,890,chat,2027-01-04T12:01:10Z,Jo,customer,,nobody came this morning
    c3,890,chat,2027-01-04T12:01:25Z,Jo,customer,,where is the engineer?
    c4,890,chat,2027-01-04T12:03:00Z,Ida,agent,c3,Sorry! He is running late and will be there by 14:00.
    c5,890,chat,2027-01-04T12:03:30Z,Jo,customer,c4,ok
    c6,890,chat,2027-01-04T12:03:40Z,Jo,customer,c4,can he ring first?
    c7,890,chat,2027-01-04T12:04:30Z,Ida,agent,c6,Yes he will.
    c8,890,chat,2027-01-04T12:05:00Z,Jo,customer,c7,thanks
    d1,895,chat,2027-01-05T10:00:00Z,Jo,customer,,It works now. Do I send the old router back?
    d2,895,chat,2027-01-05T10:01:00Z,Ida,agent,,Yes please. I'll email a label.
    d3,895,chat,2027-01-05T10:02:00Z,Jo,customer,,With the cable?
    d4,895,chat,2027-01-05T10:03:00Z,Ida,agent,,Just the router.
    d5,895,chat,2027-01-05T10:03:20Z,Jo,customer,,Great thanks
    """
  with_tool(() => {
    expect run_command("--chat chat --open", input: input) == CommandResult {
      stdout: as_lines([
        "2\tb1\t2027-01-02 09:00\t882\tMy broadband has been down since Tuesday. When will an engineer come?",
        "5\ta4\t2027-01-02 13:30\t881\tWill I be credited for the lost days?",
      ]),
      stderr: summary(messages: 19, unanswered: 2, folded: 9),
    }
  })
}

test "--chat finds a name with a full-width space or two spaces, but not in other capitals"
    with scenarios {
  input = """
    id,time,sender,role,reply_to,ticket,channel,text
    a,2027-01-04T09:00:00Z,Jo,customer,,7,LINE\u{3000}チャット,Refund?
    b,2027-01-04T09:01:00Z,Sam,agent,,7,LINE\u{3000}チャット,Yes
    c,2027-01-04T09:02:00Z,Jo,customer,,8,Live  chat,Tracking?
    d,2027-01-04T09:03:00Z,Sam,agent,,8,Live  chat,It is X1.
    e,2027-01-04T09:04:00Z,Jo,customer,,9,live chat,Open today?
    f,2027-01-04T09:05:00Z,Sam,agent,,9,live chat,Until six.
    """
  options = "--chat 'LINE\u{3000}チャット' --chat 'Live  chat' --open"
  with_tool(() => {
    expect run_command(options, input: input) == CommandResult {
      stdout: "5\te\t2027-01-04 09:04\t9\tOpen today?\n",
      stderr: summary(messages: 6, unanswered: 1),
    }
  })
}

table Piece  | written: Str {
  word       | "chat"
  space      | " "
  tab        | "\t"
  line_break | "\r\n"
  no_break   | "\u{a0}"
  full_width | "\u{3000}"
  zero_width | "\u{200b}"
  dash       | "-"
  option     | "--open"
  quote      | "\""
  comma      | ","
}

// Runs an export with a question and an unlinked answer in this channel, which --chat names.
fn expect_chat_finds(name: Str) {
  cell = "\"{name.replace("\"", "\"\"")}\""
  input = """
    id,time,sender,role,reply_to,ticket,channel,text
    a,2027-01-04T09:00:00Z,Jo,customer,,7,{cell},Refund?
    b,2027-01-04T09:01:00Z,Sam,agent,,7,{cell},Yes
    """
  expected = if name.char_list().all(c => c.is_space()) {
    CommandResult {
      stdout: "1\ta\t2027-01-04 09:00\t7\tRefund?\n",
      stderr: as_lines(["arcs: warning: no row has the channel \"\""])
        + summary(messages: 2, unanswered: 1),
    }
  } else {
    CommandResult { stderr: summary(messages: 2, unanswered: 0) }
  }

  with_tool(
    () => expect run_command(shlex.join(["--chat", name, "--open"]), input: input) == expected
  )
}

test "any cell that isn't blank names its channel when it's copied to --chat" (
  pieces: List<Piece>,
  ending: Text,
) with scenarios {
  start = pieces.map(piece => piece.written).join("")
  expect_chat_finds(start)
  expect_chat_finds(start + ending.replace("\u{0}", ""))  // No command line can hold a NUL.
}

test "--chat takes a name that starts with a dash, and a blank one names nothing" with scenarios {
  expect_chat_finds(each("-chat", "--open", "--", "--help", "", " \u{3000}"))
}
