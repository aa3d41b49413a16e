// The command line, the files and the exit codes.
import cli
import io
import system
import ./counted
import ./framing { Framing }
import ./streams

const exit_damaged = u8(1)
const exit_failed = u8(2)

// Rewrites syslog streams as one counted stream, for a receiver with a strict size limit.
type Command =
  | normalize(Normalize)  // write the streams as one counted stream

data Normalize {
  files: List<cli.FileOrDash>,  // the streams, or else standard input
  out: cli.FileOrDash?,         // where to write, in place of standard output
  framing: Framing,
}

Command is cli.Cli

Normalize is cli.Cli {
  files as "FILE", out as "-o --out FILE", framing as "--framing"
}

// A command line that can't be obeyed.
type Misuse { message: Text }

// A stream that was named on the command line. Standard input has no path.
type Input { name: Text, path: Path? }

fn inputs_of(files: [cli.FileOrDash]) -> List<Input> {
  if files.is_empty() { return [Input { name: "-", path: none }] }
  if files.count(file => file.path() is none) > 1 {
    fail Misuse { message: "standard input can only be read once" }
  }

  files.map(file => Input { name: file.text(), path: file.path() })
}

// Replacing an input would destroy whatever couldn't be read from it.
fn output_path(out: cli.FileOrDash?, inputs: [Input]) -> Path? {
  path = try (try out).path()
  for input in inputs {
    if input.path is some(source) and io.is_same_file(source, path) {
      fail Misuse { message: "{input.name} is both an input and the output" }
    }
  }

  path
}

fn warn(message: Str) { Log.line("logframe: {system.unquoted_line(message)}") }

fn normalize(options: Normalize) -> u8 {
  inputs = inputs_of(options.files)
  var exit_code = u8(0)
  io.save_or_print(output_path(options.out, inputs), add => {
    for input in inputs {
      var reader = io.reader_or_stdin(input.path)
      damage = streams.each_message(edit reader, options.framing, message => {
        if not message.is_empty() { add(counted.frame(message)) }
      })

      if damage is some(found) {
        warn("{input.name}: {found.text()}")
        exit_code = exit_damaged
      }
    }
  })

  exit_code
}

fn run(command: Command) -> u8 {
  match command {
    :normalize(options) => normalize(options)
  }
}

fn main() -> u8 {
  command = cli.read<Command>("logframe") catch e { return cli.report(e) }
  run(command) catch e {
    match e {
      Misuse(misuse) => warn(misuse.message)
      io.Error(error) => warn(error.unquoted())
    }

    exit_failed
  }
}
