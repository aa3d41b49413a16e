// Settles each stream's framing, by the user's choice or by its opening, and asks if both fit.
import cli
import shlex
import system
import ./framing { Choice, Framing }
import ./inputs { Input, Source }
import ./listing
import ./report { Misuse, warn }
import ./streams { Stream }

// A stream fits both framings, and the user has been asked to choose.
pub type Undecided {}

// Settles every input's framing first, so that nothing is written while a choice is open.
pub fn settle_framings(inputs: [Input], values: [cli.AnyText]) -> List<Stream> {
  claim if succeeds { detect_or_ask never returned none }

  choices = values.map(value => read_choice(value, inputs))
  var settled = List<Stream>()
  for at, input in inputs {
    invariant if detect_or_ask returned none { settled.size < at }

    var source = input.open()
    kind =
      framing.chosen(choices, input.name) else detect_or_ask(input.name, edit source) else continue
    settled.push(Stream(source, kind))
  }

  if settled.size < inputs.size { fail Undecided {} }
  settled
}

// The option takes any text, since a choice for standard input begins with a dash: `-=counted`.
fn read_choice(value: cli.AnyText, inputs: [Input]) -> Choice {
  choice = Choice.read(value.text()) else fail Misuse {
    message: "--framing must be counted, newline, FILE=counted or FILE=newline (see --help)",
  }

  if choice.file is some(file) and not inputs.any(input => input.name == file) {
    fail Misuse { message: "--framing names {file}, which isn't one of the inputs" }
  }

  choice
}

fn detect_or_ask(name: Str, edit source: Source) -> Framing? {
  // It follows the verdict, and never both asks and answers.
  claim if succeeds {
    last framing.Evidence.verdict returned found and result == found
  }

  claim if succeeds and warn called { result is none }

  start = streams.byte_order_mark_size(edit source)
  evidence = streams.examine(edit source, start)
  if evidence.verdict() is some(detected) { return detected }

  warn("{name} fits both framings: its opening is {evidence.readings(start)}")
  warn("choose with {advice(name, :counted)} or {advice(name, :newline)}")
  none
}

// The option that chooses a stream's framing, spelled so that it can be pasted into a shell.
fn advice(name: Str, kind: Framing) -> Text {
  bytes = system.raw_name_bytes(name)
  if listing.printable(bytes) == name and not name.has('\t') {
    return "--framing {shlex.quote(name)}={kind.name}"
  }

  escaped = bytes.map(byte => "\\{Int(byte).to_radix(8, 3)}").join("")
  "--framing \"$(printf '{escaped}={kind.name}')\""
}
