// Tests which rows the command counts as copies of one message.
import server/scenarios { CommandResult, run_command }
import ./main { as_lines, summary, with_tool }

test "the same words in reply to two missing parents are two messages" with scenarios {
  input = """
    id,time,sender,role,reply_to,ticket,channel,text
    a,2027-01-04T09:05:00Z,Jo,customer,x,7,chat,Yes
    b,2027-01-04T09:05:00Z,Jo,customer,y,7,chat,Yes
    c,2027-01-04T09:06:00Z,Sam,agent,a,7,chat,Done
    """
  with_tool(() => {
    expect run_command("--open", input: input) == CommandResult {
      stdout: "2\tb\t2027-01-04 09:05\t7\tYes\n",
      stderr: as_lines([
        "arcs: warning: line 2: it replies to \"x\", which isn't in the export",
        "arcs: warning: line 3: it replies to \"y\", which isn't in the export",
      ]) + summary(messages: 3, unanswered: 1),
    }
  })
}

test "a missing parent differs from one that's there, and its reply can have a copy"
    with scenarios {
  input = """
    id,time,sender,role,reply_to,ticket,channel,text
    x,2027-01-04T09:04:00Z,Sam,agent,,7,chat,Shall I cancel it?
    a,2027-01-04T09:05:00Z,Jo,customer,x,7,chat,Yes
    b,2027-01-04T09:05:00Z,Jo,customer,y,7,chat,Yes
    b2,2027-01-04T09:05:00Z,Jo,customer,y,8,chat,Yes
    c,2027-01-04T09:06:00Z,Sam,agent,a,7,chat,Done
    """
  with_tool(() => {
    listed = run_command("--open", input: input)
    expect listed.exit_code == 0 and listed.stdout == "3\tb\t2027-01-04 09:05\t7;8\tYes\n"
    expect listed.stderr.ends_with(summary(messages: 4, unanswered: 1, duplicates: 1))
  })
}

test "a reply to a missing parent has copies as any other reply does" with scenarios {
  input = """
    id,time,sender,role,reply_to,ticket,channel,text
    a,2027-01-04T09:01:00Z,Jo,customer,x,7,email,Same parent
    a2,2027-01-04T09:01:00Z,Jo,customer,x,7,email,Same parent
    b,2027-01-04T09:02:00Z,Jo,customer,x,7,email,One link lost
    b2,2027-01-04T09:02:00Z,Jo,customer,,7,email,One link lost
    c,2027-01-04T09:03:00Z,Jo,customer,x,7,email,Two tickets
    c2,2027-01-04T09:03:00Z,Jo,customer,y,8,email,Two tickets
    d,2027-01-04T09:04:00Z,Jo,customer,x,7,email,Same id
    d,2027-01-04T09:04:00Z,Jo,customer,y,7,email,Same id
    """
  with_tool(() => {
    listed = run_command("--open", input: input)
    expect listed.exit_code == 0
      and listed.stdout == as_lines([
        "1\ta\t2027-01-04 09:01\t7\tSame parent",
        "2\tb\t2027-01-04 09:02\t7\tOne link lost",
        "3\tc\t2027-01-04 09:03\t7;8\tTwo tickets",
        "4\td\t2027-01-04 09:04\t7\tSame id",
      ])
    expect listed.stderr.ends_with(summary(messages: 4, unanswered: 4, duplicates: 4))
  })
}
