// Tests the command's --open: which messages it lists, in what order, and where the list goes.
import server/scenarios { CommandResult, read_file, run_command, write_file }
import ./main { as_lines, small_export, small_summary, summary, with_tool }

test "--open lists the red messages in place of the picture" with scenarios {
  input = """
    id,ticket,channel,time,sender,role,reply_to,text
    x2,4790,email,2027-01-05T00:30:59+01:00,Jo,customer,,"Will I be credited
    for the lost days?"
    m1,4711,chat,2027-01-04T09:00:00Z,Jo,customer,,Where is my order?
    m2,4711,chat,2027-01-04T09:01:00Z,Ida,agent,,At the depot.
    m3,4711,chat,2027-01-04T09:02:00Z,Jo,customer,m2,thanks
    m4,4711,email,2027-01-04T23:30:59Z,Jo,customer,,Will I be credited for the lost days?
    m4,4790,email,2027-01-04T23:30:59Z,Jo,customer,,Will I be credited for the lost days?
    m5,,email,2027-01-05T08:00:00Z,Jo,customer,,
    """
  with_tool(() => {
    expect run_command("--open", input: input) == CommandResult {
      stdout: as_lines([
        "1\tm1\t2027-01-04 09:00\t4711\tWhere is my order?",
        "3\tm3\t2027-01-04 09:02\t4711\tthanks",
        "4\tx2\t2027-01-04 23:30\t4790;4711\tWill I be credited for the lost days?",
        "5\tm5\t2027-01-05 08:00\t\t",
      ]),
      stderr: summary(messages: 5, unanswered: 4, duplicates: 2),
    }
  })
}

test "a question stays open after an automatic reply, a note and a reply to the note"
    with scenarios {
  input = """
    Text,Role,priority,ID,reply_to,Sender,Time
    Where is my refund?,Customer,high,m1,,Jo,2027-01-04T09:00:00Z
    We got your request.,AUTO,high,m2,m1,Desk,2027-01-04T09:00:05Z
    Ask billing.,note,high,m3,m1,Sam,2027-01-04T09:10:00Z
    Billing has it.,agent,high,m4,m3,Ida,2027-01-04T09:20:00Z
    """
  with_tool(() => {
    expect run_command("--open", input: input) == CommandResult {
      stdout: "1\tm1\t2027-01-04 09:00\t\tWhere is my refund?\n",
      stderr: summary(messages: 4, unanswered: 1),
    }
  })
}

test "at one instant, a message is numbered after what it replies to" with scenarios {
  input = """
    id,ticket,channel,time,sender,role,reply_to,text
    c,7,chat,2027-01-04T09:00:00Z,Jo,customer,b,Can I collect it?
    b,7,chat,2027-01-04T09:00:00Z,Sam,agent,a,At the depot.
    x,7,chat,2027-01-04T09:00:00Z,Jo,customer,,Hello?
    a,7,chat,2027-01-04T09:00:00Z,Jo,customer,,Where is it?
    """
  with_tool(() => {
    write_file("export.csv", input)
    expect run_command("export.csv --open") == CommandResult {
      stdout: as_lines([
        "1\tx\t2027-01-04 09:00\t7\tHello?",
        "4\tc\t2027-01-04 09:00\t7\tCan I collect it?",
      ]),
      stderr: summary(messages: 4, unanswered: 2),
    }
  })
}

test "--out saves the list, even an empty one" with scenarios {
  with_tool(() => {
    expect run_command("in.csv --open -o open.txt") == CommandResult { stderr: small_summary }
    expect read_file("open.txt") == "3\tm3\t2027-01-04 09:10\t\tCan I change the address?\n"
    answered = "{small_export}\nm4,2027-01-04T09:15:00Z,Bo,agent,m3,Yes."
    expect run_command("--open -o open.txt", input: answered).exit_code == 0
    expect read_file("open.txt") == ""
  })
}

test "the list is refused whenever the picture is, and changes no file" with scenarios {
  (options, input) = each(
    ("in.csv -o ./in.csv", ""),
    ("-o in.csv", small_export),
    ("-o in.csv", "id"),
    ("in.csv -o nowhere/out", ""),
  )
  with_tool(() => {
    refused = run_command("{options} --open", input: input)
    expect refused.exit_code != 0 and refused == run_command(options, input: input)
    expect read_file("in.csv") == small_export
  })
}
