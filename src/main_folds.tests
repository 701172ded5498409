// Tests the command's folds, with --no-fold and --fold-before.
import server/scenarios { CommandResult, read_file, run_command, write_file }
import ./main { summary, with_tool }
import ./viewer { Page }

const complaint: [u8] = embed "../examples/complaint.csv"

test "the example is folded unless --no-fold is given" with scenarios {
  with_tool(() => {
    expect run_command("", input: complaint).stderr
      == summary(messages: 25, unanswered: 3, duplicates: 3, folded: 10)
    expect run_command("--no-fold", input: complaint).stderr
      == summary(messages: 25, unanswered: 3, duplicates: 3)
  })
}

test "with --no-fold, three answers in their questions' order leave a crossing" with scenarios {
  input = """
    id,ticket,channel,time,sender,role,reply_to,text
    a,7,email,2027-01-04T09:00:00Z,Jo,customer,,Where is it?
    b,7,email,2027-01-04T09:01:00Z,Jo,customer,,Can I collect it?
    c,7,email,2027-01-04T09:02:00Z,Jo,customer,,When do you close?
    d,7,email,2027-01-04T09:10:00Z,Sam,agent,a,At the depot.
    e,7,email,2027-01-04T09:11:00Z,Sam,agent,b,Yes you can.
    f,7,email,2027-01-04T09:12:00Z,Sam,agent,c,At six.
    """
  with_tool(() => {
    write_file("export.csv", input)
    expect run_command("export.csv --no-fold -o out.svg")
      == CommandResult { stderr: summary(messages: 6, unanswered: 0, crossings: 1) }
  })
}

const settled_history = """
  id,ticket,channel,time,sender,role,reply_to,text
  m1,7,email,2027-01-04T09:00:00Z,Jo,customer,,Where is my order?
  m2,7,email,2027-01-04T09:01:00Z,Desk,auto,m1,We got your request.
  m3,7,email,2027-01-04T09:30:00Z,Sam,note,,Asked the depot.
  m4,8,chat,2027-01-04T10:00:00Z,Jo,customer,,Can I change the address?
  m5,8,chat,2027-01-04T10:02:00Z,Ida,agent,m4,Yes. It is changed.
  m6,7,email,2027-01-04T11:00:00Z,Sam,agent,m1,It ships today.
  m7,7,email,2027-01-06T09:00:00Z,Jo,customer,m6,It came but the lid is cracked.
  m8,7,email,2027-01-06T09:10:00Z,Sam,agent,m7,Which color is it?
  m9,7,email,2027-01-06T09:20:00Z,Jo,customer,m8,Blue.
  m10,7,email,2027-01-06T09:30:00Z,Sam,agent,m9,Large or small?
  m11,7,email,2027-01-06T09:40:00Z,Jo,customer,m10,Large.
  m12,7,email,2027-01-06T09:50:00Z,Sam,agent,m11,A new lid is on its way.
  """

const open_history = """
  {settled_history}
  m13,7,email,2027-01-06T10:00:00Z,Jo,customer,m12,Do I send the old one back?
  """

test "--fold-before folds three or more old messages, apart from the newer ones" with scenarios {
  (options, folded) = each(
    ("2027-01-05T00:00:00Z", 11),
    ("2027-01-04T11:02:00+01:00 --no-fold", 4),
    ("2027-01-04T09:30:00Z", 5),
    ("2027-01-04T09:30:00.000000001Z", 8),
    ("2027-01-06T09:25:00Z", 9),
    ("0000-01-01T00:00:00Z", 5),
    ("9999-12-31T23:59:59Z", 12),
  )
  with_tool(() => {
    expect run_command("--open --fold-before {options}", input: open_history) == CommandResult {
      stdout: "13\tm13\t2027-01-06 10:00\t7\tDo I send the old one back?\n",
      stderr: summary(messages: 13, unanswered: 1, folded: folded),
    }
  })
}

test "with --no-fold, only the earlier history is folded" with scenarios {
  options = "--fold-before 2027-01-05T00:00:00Z --no-fold -o out.svg"
  with_tool(() => {
    expect run_command(options, input: open_history)
      == CommandResult { stderr: summary(messages: 13, unanswered: 1, folded: 6) }

    page = Page.of(read_file("out.svg") else panic("it was saved"))
    expect page.inside(page.with_class("row")[0]).named("text").map(cell => cell.text) == [
      "+6",
      "2027-01-04 09:00",
      "Jo, Desk, Sam, Ida",
      "email · chat · 7 · 8",
      "Messages 1 to 6: earlier history until 4 Jan, 11:00.",
    ]
  })
}

test "a history that's all old and settled is one fold with no arcs" with scenarios {
  options = "--fold-before 2027-02-01T00:00:00Z -o out.svg"
  with_tool(() => {
    expect run_command(options, input: settled_history)
      == CommandResult { stderr: summary(messages: 12, unanswered: 0, folded: 12) }

    page = Page.of(read_file("out.svg") else panic("it was saved"))
    expect page.with_class("stop").size == 1 and page.with_class("arc").is_empty()
  })
}

test "an old question with a guessed answer is folded, along with its copy" with scenarios {
  input = """
    id,ticket,channel,time,sender,role,reply_to,text
    c1,9,chat,2027-01-04T09:00:00Z,Jo,customer,,Is the shop open?
    c2,9,chat,2027-01-04T09:01:00Z,Ida,note,,Checking the hours.
    c3,9,chat,2027-01-04T09:02:00Z,Ida,agent,,Until six.
    x1,7,chat,2027-01-04T10:00:00+01:00,Jo,customer,,Is the shop open?
    c4,9,chat,2027-01-05T09:00:00Z,Jo,customer,,Can I park there?
    c5,9,chat,2027-01-05T09:01:00Z,Ida,agent,,Yes you can.
    c6,9,chat,2027-01-05T09:02:00Z,Jo,customer,,Is it free?
    """
  options = "--fold-before 2027-01-05T00:00:00Z --chat chat --open"
  with_tool(() => {
    expect run_command(options, input: input) == CommandResult {
      stdout: "6\tc6\t2027-01-05 09:02\t9\tIs it free?\n",
      stderr: summary(messages: 6, unanswered: 1, duplicates: 1, folded: 3),
    }
  })
}

test "the history folds around a sign-off, an open question and a slow answer" with scenarios {
  input = """
    id,ticket,channel,time,sender,role,reply_to,text
    m1,7,chat,2027-01-04T09:00:00Z,Jo,customer,,Where is my order?
    m2,7,chat,2027-01-04T09:01:00Z,Ida,agent,m1,At the depot.
    m3,7,chat,2027-01-04T09:02:00Z,Ida,note,,Asked the depot.
    m4,7,chat,2027-01-04T09:03:00Z,Jo,customer,,thanks
    m5,7,email,2027-01-04T10:00:00Z,Jo,customer,,Can I change the address?
    m6,7,email,2027-01-04T10:01:00Z,Desk,auto,m5,We got your request.
    m7,7,email,2027-01-04T10:05:00Z,Sam,agent,m5,It is changed.
    m8,7,email,2027-01-04T11:00:00Z,Jo,customer,,Will I be credited?
    m9,7,email,2027-01-04T11:05:00Z,Sam,note,m8,Billing to confirm.
    m10,7,email,2027-01-04T12:00:00Z,Jo,customer,,When will it ship?
    m11,7,email,2027-01-05T12:00:01Z,Sam,agent,m10,It ships today.
    m12,7,email,2027-01-05T12:05:00Z,Sam,note,,Closing.
    """
  with_tool(() => {
    write_file("export.csv", input)
    options = "--chat chat --fold-before 2027-02-01T00:00:00Z --open"
    expect run_command("export.csv {options}") == CommandResult {
      stdout: "8\tm8\t2027-01-04 11:00\t7\tWill I be credited?\n",
      stderr: summary(messages: 12, unanswered: 1, folded: 6),
    }
  })
}

test "--fold-before refuses anything but a time with its zone, and writes nothing" with scenarios {
  written = each("2027-01-05", "2027-01-05T00:00:00", "2027-02-30T00:00:00Z", "yesterday", "")
  options = each("in.csv", "in.csv -o out.svg", "in.csv --open", "missing.csv")
  with_tool(() => {
    expect run_command("{options} --fold-before={written}") == CommandResult {
      exit_code: 2,
      stderr: "arcs: --fold-before needs a time like 2027-01-04T09:30:00Z or 2027-01-04T10:30:00+01:00\n",
    }

    expect read_file("out.svg") is none
  })
}
