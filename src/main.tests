// Tests the command's files and exit codes, and a whole run on a generated story. It also has the
// helpers for main_chat, main_copies, main_folds, main_open and main_warnings, which test the rest.
import server/scenarios { CommandResult, read_file, run_command, write_file }
import ./reading { Sample, read_summary }
import ./stories { Story, number_of }
import ./viewer { Page }

pub const small_export = """
  id,time,sender,role,reply_to,text
  m1,2027-01-04T09:00:00Z,Ann,customer,,Where is my order?
  m2,2027-01-04T09:05:00Z,Bo,agent,m1,It's on its way.
  m3,2027-01-04T09:10:00Z,Ann,customer,m2,Can I change the address?
  """

// Runs the real main on a simulated machine, which has the small export as in.csv.
pub fn with_tool(scene: fn()) {
  scenarios.run(main, autostart: false, files: [("in.csv", small_export)], scene)
}

pub fn as_lines(lines: [Str]) -> Text { lines.map(line => "{line}\n").join("") }

// The last line that a run prints to standard error. It doesn't put commas in large counts.
pub fn summary(
  messages: Int,
  unanswered: Int,
  duplicates: Int = 0,
  folded: Int = 0,
  crossings: Int = 0,
) -> Text {
  counts: List<Text> = [
    count_of(messages, "message"),
    "{unanswered} unanswered",
    "{count_of(duplicates, "duplicate")} removed",
    "{folded} folded",
    count_of(crossings, "crossing"),
  ]
  "arcs: {counts.join(", ")}\n"
}

fn count_of(count: Int, noun: Str) -> Text {
  if count == 1 { "1 {noun}" } else { "{count} {noun}s" }
}

pub const small_summary = summary(messages: 3, unanswered: 1)

test "reads a file or standard input, and prints or saves the picture" with scenarios {
  with_tool(() => {
    printed = run_command("in.csv")
    expect printed.exit_code == 0
      and printed.stdout.starts_with("<svg")
      and printed.stderr == small_summary
    expect run_command("", input: small_export) == printed
    expect run_command("in.csv -o out.svg") == CommandResult { stderr: small_summary }
    expect read_file("out.svg") == printed.stdout
    expect run_command("--help").stdout.contains("usage")
  })
}

const order: [u8] = embed "../examples/order.csv"

test "README.md's first example prints what it says" with scenarios {
  with_tool(() => {
    expect run_command("-o order.svg", input: order)
      == CommandResult { stderr: summary(messages: 4, unanswered: 1, duplicates: 1) }
  })
}

test "the export is never overwritten, and a bad export saves nothing" with scenarios {
  with_tool(() => {
    expect run_command("in.csv -o ./in.csv")
      == CommandResult { exit_code: 2, stderr: "arcs: --out would overwrite the export\n" }
    expect read_file("in.csv") == small_export
    expect run_command("-o out.svg", input: "id").exit_code == 1
    expect read_file("out.svg") is none
  })
}

test "an export that comes by standard input isn't overwritten either" with scenarios {
  with_tool(() => {
    expect run_command("-o in.csv", input: small_export)
      == CommandResult { exit_code: 2, stderr: "arcs: --out would overwrite the export\n" }
    expect read_file("in.csv") == small_export
  })
}

test "however an export arrives, it's kept, and any other file is replaced" (sample: Sample)
    with scenarios {
  text = Story.of(sample.scenes, sample.seed).export()
  with_tool(() => {
    write_file("in.csv", text)
    for source in ["in.csv", "./in.csv", ""] {
      for out in ["in.csv", "./in.csv"] {
        expect run_command("{source} -o {out}", input: text).exit_code == 2
        expect read_file("in.csv") == text
      }

      write_file("out.svg", "x".repeat(text.size))
      expect run_command("{source} -o out.svg", input: text).exit_code == 0
      expect read_file("out.svg") is some(saved) and saved.starts_with("<svg")
    }
  })
}

test "a refused export leaves the old picture alone" with scenarios {
  refused = small_export.replace("m3,", each("m1,", "m1;2,", "\""))
  with_tool(() => {
    write_file("out.svg", "the old picture")
    expect run_command("-o out.svg", input: refused).exit_code == 1
    expect read_file("out.svg") == "the old picture"
  })
}

test "an id that names two messages is refused, with both lines" with scenarios {
  input = """
    id,ticket,channel,time,sender,role,reply_to,text
    1,7,email,2027-01-04T09:00:00Z,Jo,customer,,Can I cancel?
    1,8,email,2027-01-04T10:00:00Z,Jo,customer,,Where is my refund?
    """
  with_tool(() => {
    write_file("export.csv", input)
    expect run_command("export.csv -o out.svg") == CommandResult {
      exit_code: 1,
      stderr: "arcs: line 3: line 2 has the same id, but another time, sender, role or text\n",
    }

    expect read_file("out.svg") is none
  })
}

test "one row with an unknown role is enough to save no picture" with scenarios {
  input = """
    id,ticket,channel,time,sender,role,reply_to,text
    q,7,email,2027-01-04T09:00:00Z,Jo,customer,,Can I cancel?
    r,7,email,2027-01-04T09:05:00Z,Sam,private,q,Ask billing.
    """
  with_tool(() => {
    write_file("export.csv", input)
    expect run_command("export.csv -o out.svg") == CommandResult {
      exit_code: 1,
      stderr: "arcs: line 3: the role isn't customer, agent, note or auto\n",
    }

    expect read_file("out.svg") is none
  })
}

test "a picture that can't be saved exits with 3" with scenarios {
  with_tool(() => expect run_command("in.csv -o nowhere/out.svg").exit_code == 3)
}

test "a bad export exits with 1, and one that can't be read with 2" with scenarios {
  with_tool(() => {
    expect run_command("", input: small_export.replace("agent", "boss")) == CommandResult {
      exit_code: 1,
      stderr: "arcs: line 3: the role isn't customer, agent, note or auto\n",
    }

    expect run_command("", input: [0xff])
      == CommandResult { exit_code: 1, stderr: "arcs: the export isn't UTF-8\n" }
    expect run_command("x")
      == CommandResult { exit_code: 2, stderr: "arcs: \"x\": no such file or folder\n" }
  })
}

fn expected_warnings(story: Story, chat_channels: [Text]) -> List<Text> {
  var lines = chat_channels
    .filter(name => story.rows.all(row => row.channel != name))
    .map(name => "arcs: warning: no row has the channel \"{name}\"")
  for row in story.rows {
    for id in row.replies_to {
      start = "arcs: warning: line {row.line}: it replies to \"{id}\", which"
      match story.sent.get(number_of(id)) {
        none => lines.push("{start} isn't in the export")
        some(parent) => if parent.content.time > row.content.time {
          lines.push("{start} has a later time")
        }
      }
    }
  }

  lines
}

test "a story's export gives its picture, and a warning for each bad reply" (sample: Sample)
    with scenarios {
  seen = sample.read()
  with_tool(() => {
    chats = sample.live.channels().map(name => "--chat {name}").join(" ")
    var options = if sample.should_fold_newer { copy chats } else { "{chats} --no-fold" }
    if seen.story.fold_before is some(cutoff) { options.add(" --fold-before {cutoff.second}") }
    printed = run_command(options, input: seen.story.export())
    expect printed.exit_code == 0 and Page.of(printed.stdout) == seen.page
    expect printed.stderr.lines().map(line => "{line}")
      == expected_warnings(seen.story, sample.live.channels()) + ["arcs: {read_summary(seen.page)}"]

    listed = run_command("{options} --open", input: seen.story.export())
    expect listed.exit_code == 0 and listed.stderr == printed.stderr
    expect listed.stdout == run_command("{chats} --open", input: seen.story.export()).stdout
  })
}
