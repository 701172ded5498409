// These tests run the real main on a simulated machine.
import server/scenarios { CommandResult, run_command }

const small_export = """
  id,time,sender,role,reply_to,text
  m1,2027-01-04T09:00:00Z,Ann,customer,,Where is my order?
  m2,2027-01-04T09:05:00Z,Bo,agent,m1,It's on its way.
  m3,2027-01-04T09:10:00Z,Ann,customer,m2,Can I change the address?
  """

fn with_tool(scene: fn()) {
  scenarios.run(main, autostart: false, files: [("in.csv", small_export)], scene)
}

test "reads a file or standard input" with scenarios {
  with_tool(() => {
    expect run_command("in.csv") == CommandResult { stdout: "3 messages, 1 unanswered\n" }
    expect run_command("", input: small_export) == run_command("in.csv")
    expect run_command("--help").stdout.contains("usage")
  })
}

test "a bad export exits with 1, and one that can't be read with 2" with scenarios {
  with_tool(() => {
    expect run_command("", input: small_export.replace("agent", "boss")) == CommandResult {
      exit_code: 1,
      stderr: "arcs: line 3: the role isn't customer, agent, note or auto\n",
    }

    expect run_command("", input: [0xff])
      == CommandResult { exit_code: 1, stderr: "arcs: the export isn't UTF-8\n" }
    expect run_command("x")
      == CommandResult { exit_code: 2, stderr: "arcs: \"x\": no such file or folder\n" }
  })
}
