// The command: reads an export, and reports on it.
import cli
import io
import system
import ./conversation { Conversation }
import ./export

// Draws a customer's messages on one line, with replies as arcs, and highlights the unanswered
// ones.
data Options {
  file: cli.File?,  // the export, as CSV (default: standard input)
}

Options is cli.Cli { file as "EXPORT" }

table Cause    | exit_code: u8 {
  bad_export   | 1
  read_failed  | 2
  write_failed | 3
}

data Failure { cause: Cause, message: Text }

fn read_export(file: cli.File?) -> Text {
  bytes = io.reader_or_stdin(file?.path()).read_all() catch e {
    fail Failure { cause: :read_failed, message: "{e}" }
  }

  bytes.into_text() else fail Failure { cause: :bad_export, message: "the export isn't UTF-8" }
}

fn run(options: Options) {
  text = read_export(options.file)
  conversation = Conversation.of(export.parse(text)) catch e {
    fail Failure { cause: :bad_export, message: "line {e.line}: {e.problem}" }
  }

  unanswered = conversation.is_unanswered.count(it_is => it_is)
  io.write_stdout(
    "{conversation.messages.size.with_noun("message", "messages")}, {unanswered} unanswered\n"
  ) catch e {
    fail Failure { cause: :write_failed, message: "{e}" }
  }
}

fn main() -> u8 {
  options = cli.read<Options>("arcs") catch e { return cli.report(e) }
  run(options) catch e {
    return io.report(e.cause.exit_code, "arcs: {system.unquoted_line(e.message)}")
  }

  0
}
