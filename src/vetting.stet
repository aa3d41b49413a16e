// Refuses a command line whose inputs and output would spoil each other, by whatever names.
import cli
import io
import ./inputs { Input }
import ./report { Misuse }

// The streams that a command reads, which are just standard input if it names none.
pub fn stream_inputs(files: [cli.FileOrDash]) -> List<Input> {
  if files.is_empty() { return [Input("-", none)] }
  if files.count(file => file.path() is none) > 1 {
    fail Misuse { message: "standard input can only be read once" }
  }

  inputs = files.map(file => Input(file.text(), file.path()))
  for at, input in inputs { refuse_shared_pipe(input, inputs[..at]) }
  inputs
}

// The rules are read before anything is written, so only a file that `-o` replaces can spoil them.
pub fn rules_input(file: cli.File, streams: [Input], out: Path?) -> Input {
  input = Input(file.text(), file.path())
  refuse_shared_pipe(input, streams)
  if out is some(path) { refuse_input_as_output(path, [input]) }
  input
}

// Returns the file that a command replaces, or none if it writes to standard output.
pub fn output_path(out: cli.FileOrDash?, streams: [Input]) -> Path? {
  path = out?.path()
  if path is some(named) {
    // Replacing an input would destroy whatever couldn't be read from it.
    refuse_input_as_output(named, streams)
  } else {
    refuse_reading_back(streams)
  }

  path
}

// An input with a fixed end may be standard output too, since it ends before what's written there.
pub fn refuse_reading_back(streams: [Input]) {
  refuse_input_as_output("/dev/stdout", streams.filter(input => not input.has_fixed_end()))
}

// A terminal or a socket may be both, since what's written to one isn't what's read from it.
fn refuse_input_as_output(out: Path, inputs: [Input]) {
  if io.stat(out) is some(stat)
      and stat.kind is not :char_device | :socket
      and inputs.first_where(input => input.is_same_file(stat)) is some(input) {
    fail Misuse { message: "{input.name} is both an input and the output" }
  }
}

// Two inputs that read one pipe would each get some of its bytes.
fn refuse_shared_pipe(input: Input, others: [Input]) {
  if input.stat is some(stat)
      and stat.kind is :pipe | :socket
      and others.first_where(other => other.is_same_file(stat)) is some(earlier) {
    fail Misuse {
      message: "{earlier.name} and {input.name} are one pipe, which can only be read once",
    }
  }
}
