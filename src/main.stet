// The command line, and the three commands.
import cli
import io
import ./counted
import ./inputs { Input, Queued }
import ./listing
import ./newlines
import ./pieces
import ./question { Undecided }
import ./rejoin { Rejoiner }
import ./report { Misuse, exit_damaged, exit_failed, exit_undecided, warn }
import ./rules { Rules, Tally }
import ./streams { Stream }
import ./vetting

// Rewrites syslog streams as one counted stream, for a receiver with a strict size limit.
// To send each message as one line, use normalize --escape-newlines and rejoin --restore-newlines.
type Command =
  | normalize(Normalize)  // write the streams as one counted stream
  | rejoin(Rejoin)        // put the divided messages of a counted stream back together
  | inspect(Inspect)      // show each stream's framing, headers and messages

data Normalize {
  files: List<cli.FileOrDash>,  // the streams, or else standard input
  out: cli.FileOrDash?,         // where to write, in place of standard output
  limit: pieces.Limit = 1024,   // the most bytes in a frame, with its count
  framing: List<cli.AnyText>,   // counted or newline, for one stream or for all
  rules: cli.File?,             // each sender's own continuation rules
  escape_newlines: Bool,        // write each LF in a message as #012
}

data Rejoin {
  files: List<cli.FileOrDash>,  // the counted streams, or else standard input
  out: cli.FileOrDash?,         // where to write, in place of standard output
  restore_newlines: Bool,       // turn each #012 from --escape-newlines back into an LF
}

data Inspect {
  files: List<cli.FileOrDash>,  // the streams, or else standard input
  framing: List<cli.AnyText>,   // counted or newline, for one stream or for all
  rules: cli.File?,             // each sender's own continuation rules
}

Command is cli.Cli

Inspect is cli.Cli {
  files as "FILE", framing as "--framing [FILE=]KIND", rules as "--rules FILE"
}

Rejoin is cli.Cli { files as "FILE", out as "-o --out FILE" }

Normalize is cli.Cli {
  files as "FILE",
  out as "-o --out FILE",
  limit as "-l --limit BYTES",
  framing as "--framing [FILE=]KIND",
  rules as "--rules FILE"
}

fn normalize(options: Normalize) -> u8 {
  // Nothing is written until every stream's framing is settled.
  claim before io.save_or_print(_, _) { question.settle_framings returned _ }
  claim never uses files except [files.read, io.save_or_print]
  claim never uses Stdout except [io.save_or_print]

  // Whatever damage leaves out, the exit code says so.
  claim if succeeds and streams.each_frame returned some(_) { result == exit_damaged }
  claim if succeeds and streams.skip_partial_frame returned some(_) { result == exit_damaged }

  inputs = vetting.stream_inputs(options.files)
  out = vetting.output_path(options.out, inputs)
  rules = read_rules(options.rules, inputs, out)
  var settled = question.settle_framings(inputs, options.framing)
  var exit_code = u8(0)
  io.save_or_print(out, add => exit_code = write_frames(edit settled, rules, options, add))
  exit_code
}

fn write_frames(
  edit settled: List<Stream>,
  rules: Rules,
  options: Normalize,
  add: fn([u8]) fails io.Error,
) -> u8 {
  claim if succeeds and streams.each_frame returned some(_) { result == exit_damaged }
  claim if succeeds and streams.skip_partial_frame returned some(_) { result == exit_damaged }

  var exit_code = u8(0), tally = Tally(rules)
  for edit stream in settled {
    stream.each_message(rules, edit tally, edit exit_code, message => {
      for frame in frames_of(message, options) { add(frame) }
    })
  }

  exit_code
}

fn frames_of(message: [u8], options: Normalize) -> List<List<u8>> {
  claim every frame in result { frame.size <= options.limit }
  claim if options.escape_newlines {
    every frame in result { not frame.has('\n') }
  }

  claim if is_utf8(message) {
    every frame in result { is_utf8(frame) }
  }

  if options.escape_newlines {
    pieces.frames(newlines.escape(message), options.limit)
  } else {
    pieces.frames(message, options.limit)
  }
}

fn rejoin_pieces(options: Rejoin) -> u8 {
  claim if succeeds and streams.each_frame returned some(_) { result == exit_damaged }

  inputs = vetting.stream_inputs(options.files)
  out = vetting.output_path(options.out, inputs)

  // Each file's end is fixed before anything is written, since one of them may be the output.
  var queue = inputs.map(input => Queued(input.open())), exit_code = u8(0)
  io.save_or_print(
    out,
    add => exit_code = write_rejoined(edit queue, options.restore_newlines, add),
  )
  exit_code
}

// The inputs share one Rejoiner, since a receiver may start a new file between two pieces.
fn write_rejoined(
  edit queue: List<Queued>,
  restores_newlines: Bool,
  add: fn([u8]) fails io.Error,
) -> u8 {
  claim if succeeds and streams.each_frame returned some(_) { result == exit_damaged }

  var rejoiner = Rejoiner(restores_newlines), exit_code = u8(0)
  for edit queued in queue {
    invariant if streams.each_frame returned some(_) { exit_code == exit_damaged }

    streams.each_arrival(edit queued, edit exit_code, arrival => {
      rejoiner.add(arrival, whole => add(counted.frame(whole)))
    })
  }

  for problem in rejoiner.finish(piece => add(counted.frame(piece))) {
    report.damage("{problem}, so it was left in pieces", edit exit_code)
  }

  exit_code
}

fn inspect(options: Inspect) -> u8 {
  claim before io.with_stdout(_) { question.settle_framings returned _ }
  claim never uses Stdout except [io.with_stdout]

  inputs = vetting.stream_inputs(options.files)
  vetting.refuse_reading_back(inputs)
  rules = read_rules(options.rules, inputs, out: none)
  var settled = question.settle_framings(inputs, options.framing)
  var exit_code = u8(0), tally = Tally(rules)
  io.with_stdout(add => {
    for edit stream in settled {
      add("== {listing.printable(stream.name())}: {stream.framing.name} framing\n")
      stream.each_message(rules, edit tally, edit exit_code, message => add(listing.entry(message)))
    }

    for line_number, count in tally.by_line_number {
      add("== rules line {line_number}: matched {count}\n")
    }
  })

  exit_code
}

fn read_rules(option: cli.File?, inputs: [Input], out: Path?) -> Rules {
  file = option else return Rules()
  input = vetting.rules_input(file, inputs, out)
  contents = io.read(file.path())
  Rules.read(contents) catch bad {
    fail Misuse { message: "{input.name}: line {bad.line_number}: {bad.problem}" }
  }
}

fn run(command: Command) -> u8 {
  match command {
    :normalize(options) => normalize(options)
    :rejoin(options) => rejoin_pieces(options)
    :inspect(options) => inspect(options)
  }
}

fn main() -> u8 {
  command = cli.read<Command>("logframe") catch e { return cli.report(e) }
  run(command) catch e {
    match e {
      Misuse(misuse) => warn(misuse.message)
      Undecided(_) => return exit_undecided
      io.Error(error) => warn(error.unquoted())
    }

    exit_failed
  }
}
