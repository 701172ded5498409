// Tests the command's warnings, in the order that it prints them: channels, columns and replies.
import server/scenarios { CommandResult, run_command, write_file }
import ./main { as_lines, summary, with_tool }

test "a --chat name that no row has gets one warning" with scenarios {
  input = """
    id,ticket,channel,time,sender,role,reply_to,text
    m1,7,livechat,2027-01-04T09:00:00Z,Jo,customer,,Where is my order?
    m2,7,livechat,2027-01-04T09:01:00Z,Ida,agent,,At the depot.
    """
  options = each(
    "--chat Livechat",
    "--chat Livechat --chat Livechat",
    "--chat ' Livechat' --chat 'Livechat '",
  )
  with_tool(() => {
    expect run_command("{options} --open", input: input) == CommandResult {
      stdout: "1\tm1\t2027-01-04 09:00\t7\tWhere is my order?\n",
      stderr: as_lines(["arcs: warning: no row has the channel \"Livechat\""])
        + summary(messages: 2, unanswered: 1),
    }
  })
}

fn no_column(name: Str) -> Text {
  "arcs: warning: the export has no \"{name}\" column, so --chat may hide a question\n"
}

test "--chat warns if the ticket column is misnamed" with scenarios {
  input = """
    id,time,sender,role,reply_to,ticket_id,channel,text
    a,2027-01-04T09:00:00Z,Jo,customer,,7,chat,Refund?
    b,2027-01-04T09:01:00Z,Sam,agent,,8,chat,Hello
    """
  with_tool(() => {
    expect run_command("--chat chat --open", input: input)
      == CommandResult { stderr: no_column("ticket") + summary(messages: 2, unanswered: 0) }
  })
}

test "--chat warns if the text column is misnamed" with scenarios {
  input = """
    id,time,sender,role,reply_to,ticket,channel,body
    a,2027-01-04T09:00:00Z,Jo,customer,,7,chat,Refund?
    b,2027-01-04T09:01:00Z,Jo,customer,,7,chat,Tracking?
    c,2027-01-04T09:02:00Z,Sam,agent,b,7,chat,It is X1.
    """
  with_tool(() => {
    expect run_command("--chat chat --open", input: input)
      == CommandResult { stderr: no_column("text") + summary(messages: 3, unanswered: 0) }
  })
}

table Column | heading: Str   | cell: Str | is_there: Bool {
  filled     | ",NAME"        | ",chat"   | true
  blank      | ",NAME"        | ","       | true
  padded     | ", NAME\u{a0}" | ",chat"   | true
  misnamed   | ",NAME_id"     | ",chat"   | false
  left_out   | ""             | ""        | false
}

// Returns a header, and the first `count` of a question with a missing parent and an unlinked
// reply.
fn export_with(ticket: Column, channel: Column, text: Column, count: RowCount) -> Text {
  var header = "id,time,sender,role,reply_to", cells = ""
  for (name, column) in [("text", text), ("channel", channel), ("Ticket", ticket)] {
    header += column.heading.replace("NAME", name)
    cells += column.cell
  }

  rows = ["q,2027-01-04T09:00:00Z,Jo,customer,gone", "r,2027-01-04T09:01:00Z,Sam,agent,"]
  header + rows[..count].map(row => "\n{row}{cells}").join("")
}

type RowCount = Int where 0 <= it <= 2

fn Column.or_blank(self) -> Column {
  if @is_there { self } else { :blank }
}

test "a missing column differs from a blank one only by --chat's warning" (
  ticket: Column,
  channel: Column,
  text: Column,
  count: RowCount,
  is_list: Bool,
) with scenarios {
  with_tool(() => {
    for chats in ["", "--chat chat", "--chat chat --chat sms", "--chat ''"] {
      options = if is_list { "{chats} --open" } else { "{chats}" }
      whole = run_command(
        options,
        input: export_with(ticket.or_blank(), channel.or_blank(), text.or_blank(), count),
      )
      expect whole.exit_code == 0 and not whole.stderr.contains("column")

      var lines = whole.stderr.lines().map(line => "{line}\n")
      after_channels = lines.count(line => line.contains("no row has the channel"))
      if chats != "" and not text.is_there { lines.insert(after_channels, no_column("text")) }
      if chats != "" and not ticket.is_there { lines.insert(after_channels, no_column("ticket")) }
      expect run_command(options, input: export_with(ticket, channel, text, count))
        == CommandResult { ..whole, stderr: lines.join("") }
    }
  })
}

test "a reply to a missing or later message gets a warning, and answers nothing" with scenarios {
  input = """
    id,time,sender,role,reply_to
    q,2027-01-04T09:00:00Z,Ann,customer,
    tie,2027-01-04T09:00:00Z,Bo,note,q
    lost,2027-01-04T09:05:00Z,Bo,agent,gone
    early,2027-01-04T08:00:00Z,Bo,agent,q
    """
  with_tool(() => {
    expect run_command("-o out.svg", input: input) == CommandResult {
      stderr: as_lines([
        "arcs: warning: line 4: it replies to \"gone\", which isn't in the export",
        "arcs: warning: line 5: it replies to \"q\", which has a later time",
      ]) + summary(messages: 4, unanswered: 1),
    }

    expect not run_command("", input: input.replace("gone", "\u{1b}[2J")).stderr.contains("\u{1b}")
  })
}

test "a reply is dated before its parent if its time zone makes it so" with scenarios {
  input = """
    id,ticket,channel,time,sender,role,reply_to,text
    q,7,email,2027-01-04T09:00:00Z,Jo,customer,,Can I cancel?
    r,7,email,2027-01-04T09:30:00+01:00,Sam,agent,q,Yes you can.
    """
  with_tool(() => {
    write_file("export.csv", input)
    expect run_command("export.csv --open") == CommandResult {
      stdout: "2\tq\t2027-01-04 09:00\t7\tCan I cancel?\n",
      stderr: as_lines(["arcs: warning: line 3: it replies to \"q\", which has a later time"])
        + summary(messages: 2, unanswered: 1),
    }
  })
}
