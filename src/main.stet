// The command: reads an export, and prints or saves its picture or the list of what's open.
import cli
import io
import printf
import system
import ./conversation { Conversation }
import ./export
import ./handover
import ./instant { Instant }
import ./layout { Layout }
import ./picture
import ./warnings

// A channel's name may start with a dash, and a plain Text would take that for another option. This
// isn't said in Options, since the comments there become --help.
type ChannelName = cli.AnyText

// Draws a customer's messages on one line, with replies as arcs, and highlights the unanswered
// ones.
data Options {
  file: cli.File?,          // the export, as CSV (default: standard input)
  out: cli.File?,           // save the picture or the list here (default: standard output)
  no_fold: Bool,            // show routine messages too
  fold_before: Text?,       // fold the history before this time, even with --no-fold
  chat: List<ChannelName>,  // read this channel as live chat, and guess its answers
  open: Bool,               // list the unanswered messages as text, in place of the picture
}

Options is cli.Cli {
  file as "EXPORT",
  out as "-o --out FILE",
  fold_before as "--fold-before TIME",
  chat as "--chat NAME"
}

table Cause    | exit_code: u8 {
  bad_export   | 1
  bad_usage    | 2
  read_failed  | 2
  write_failed | 3
}

data Failure { cause: Cause, message: Text }

fn refusal(invalid: export.Invalid) -> Failure {
  Failure { cause: :bad_export, message: "line {invalid.line}: {invalid.problem}" }
}

fn read_fold_before(written: Text?) -> Instant? {
  Instant.parse(try written) else fail Failure {
    cause: :bad_usage,
    message: "--fold-before needs a time like {instant.examples}",
  }
}

// A few private-use characters are escaped in an argument, but not in a cell. A name that isn't
// UTF-8 is left as it is.
fn read_channel(name: Str) -> Text {
  export.tidy_spaces(system.raw_name_bytes(name).utf8() else name)
}

fn read_export(file: cli.File?) -> Text {
  bytes = io.reader_or_stdin(file?.path()).read_all() catch e {
    fail Failure { cause: :read_failed, message: "{e}" }
  }

  bytes.into_text() else fail Failure { cause: :bad_export, message: "the export isn't UTF-8" }
}

// Standard input has no name to compare, so its file is known by what it holds.
fn would_overwrite_export(options: Options, text: Str) -> Bool {
  out = options.out?.path() else return false
  if options.file is some(file) and io.is_same_file(file.path(), out) { return true }
  found = io.stat(out) else return false
  found.kind == :file and found.size == text.size and io.read(out) == text.bytes
}

// The picture or the list is the only file that's written, and a refused export leaves the old one
// alone.
claim never uses files except [files.read, io.save_or_print]
claim before io.save_or_print(_, _) { export.parse returned _ and Conversation.of returned _ }

fn run(options: Options) {
  claim before io.save_or_print(_, _) {
    options.file is none or options.out is none or io.is_same_file returned false
  }

  claim before io.save_or_print(_, _) {
    any read_export returned exported { would_overwrite_export(options, exported) returned false }
  }

  fold_before = read_fold_before(options.fold_before)
  text = read_export(options.file)
  parsed = export.parse(text) catch e { fail refusal(e) }
  chat_channels = options.chat.map(name => read_channel(Text(name)))
  conversation = Conversation.of(parsed.rows, chat_channels) catch e { fail refusal(e) }

  would_overwrite = would_overwrite_export(options, text) catch e {
    fail Failure { cause: :write_failed, message: "{e}" }
  }

  if would_overwrite {
    fail Failure { cause: :bad_usage, message: "--out would overwrite the export" }
  }

  for warning in warnings.find(conversation, parsed.columns) { say("warning: {warning}") }

  layout = Layout.of(conversation, not options.no_fold, fold_before)
  output = if options.open {
    handover.list_open(conversation)
  } else {
    picture.draw(conversation, layout)
  }

  io.save_or_print(options.out?.path(), add => add(output)) catch e {
    fail Failure { cause: :write_failed, message: "{e}" }
  }

  say(picture.summary(conversation, layout))
}

// An id may hold control characters, which mustn't reach a terminal.
fn say(message: Str) {
  io.print_error("arcs: {printf.replace_control_chars(message)}")
}

fn main() -> u8 {
  options = cli.read<Options>("arcs") catch e { return cli.report(e) }
  run(options) catch e {
    return io.report(e.cause.exit_code, "arcs: {system.unquoted_line(e.message)}")
  }

  0
}
