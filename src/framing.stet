// Works out how a stream separates its messages.
part proofs/framing

import ./counted
import ./header

pub type Framing = counted | newline

// How many of a stream's first bytes are examined.
pub const opening_size = 64 * 1024

// What a stream's opening looks like under each framing.
pub data Evidence {
  // As counted frames:
  frames: Size = 0,           // the number of whole ones
  counts_hold: Bool = false,  // It begins with a count, and each one leads to the next or the end.
  first_has_header: Bool = false,
  later_has_header: Bool = false,  // A count led exactly to another count and a header.

  // As lines:
  lines: Size = 0,
  has_newline: Bool = false,
  line_has_header: Bool = false,
}

spec fn counted_stream(messages: [List<u8>]) -> [u8] {
  if messages.is_empty() {
    []
  } else {
    counted.with_count(messages[0]) + counted_stream(messages[1..])
  }
}

// Whether `opening` is what a sender has written so far, if it puts a count before each message.
spec fn opens(opening: [u8], is_all: Bool, messages: [List<u8>]) -> Bool {
  (every message in messages { 0 < message.size <= Int.max_value() })
    and opening.is_prefix_of(counted_stream(messages))
    and (not is_all or opening == counted_stream(messages))
}

// `is_all` says that the stream ends where `opening` does.
pub fn examine(opening: [u8], is_all: Bool) -> Evidence {
  // A counted stream is recognized, whatever its messages hold and wherever the opening ends.
  claim every messages: List<List<u8>> {
    if not opening.is_empty() and opens(opening, is_all, messages) { result.counts_hold }
  }

  var evidence = Evidence { has_newline: opening.has('\n') }
  for line in opening.split_inclusive('\n') {
    evidence.lines += 1
    if header.is_present(line) { evidence.line_has_header = true }
  }

  var rest = opening[counted.gap_size(opening)..]
  prove every messages: List<List<u8>> {
    if opens(opening, is_all, messages) { rest == opening }
  }

  while not rest.is_empty() {
    invariant every messages: List<List<u8>> {
      if opens(opening, is_all, messages) {
        evidence.frames <= messages.size
          and opens(rest, is_all, messages[evidence.frames..])
          and (evidence.frames > 0 or rest == opening)
      }
    }

    prove every messages: List<List<u8>> {
      if opens(opening, is_all, messages) {
        evidence.frames < messages.size
          and reads_on(counted.read_frame(rest), is_all, messages[evidence.frames + 1..])
      }
    } by {
      reads_first(rest, is_all, messages[evidence.frames..])
    }

    match counted.read_frame(rest) {
      :whole(message, after) => {
        // This looks past the message's end, since a wrong count may be too small for the header.
        evidence.note_header(rest.last_items(message.size + after.size))
        evidence.frames += 1
        rest = after[counted.gap_size(after)..]
      }
      :cut_short(arrived) => {
        evidence.note_header(arrived)
        return Evidence { ..evidence, counts_hold: not is_all }
      }
      :no_count => return evidence
    }
  }

  Evidence { ..evidence, counts_hold: evidence.frames > 0 }
}

fn Evidence.note_header(edit self, message: [u8]) {
  if not header.is_present(message) { return }
  if @frames == 0 { @first_has_header = true } else { @later_has_header = true }
}

// Returns none if both framings fit, so that the user has to choose.
pub fn Evidence.verdict(self) -> Framing? {
  // A stream whose counts add up, or that begins with a count and a header, is never split at its
  // newlines unasked.
  claim if @counts_hold or @first_has_header { result != :newline }

  // One number could be a line's first word, so it's never dropped as a count on its own evidence.
  claim if result == :counted { @first_has_header or @later_has_header or @frames >= 2 }

  match (@fits_counted(), @fits_newline()) {
    (false, _) => :newline
    (true, false) => :counted
    (true, true) => none
  }
}

// A counted stream may be damaged, but a line that only begins with a number isn't one.
fn Evidence.fits_counted(self) -> Bool {
  @counts_hold or @first_has_header or @later_has_header or @frames >= 2
}

// Any bytes can be cut into lines, so this asks whether the counts could be a coincidence.
fn Evidence.fits_newline(self) -> Bool {
  if @later_has_header { return false }
  if not @has_newline { return not @first_has_header and @frames < 2 }
  @line_has_header or not (@counts_hold and @first_has_header)
}

// Says how each framing reads the opening, for someone who has to choose.
pub fn Evidence.readings(self) -> Text {
  ending = if @counts_hold { "" } else { ", and then a count that doesn't fit" }
  "{@frames.with_noun("counted message", "counted messages")}{ending}, or "
    + "{@lines.with_noun("line", "lines")}"
}

// The user's choice, written as KIND for every stream, or as FILE=KIND for one.
pub data Choice { file: Text?, framing: Framing }

pub fn Choice.read(text: Str) -> Choice? {
  match text.cut_last('=') {
    (file, some(kind)) => Choice { file, framing: try Framing.from_name(kind) }
    (kind, none) => Choice { file: none, framing: try Framing.from_name(kind) }
  }
}

// A choice that names the stream beats one for every stream, and a later one beats an earlier.
pub fn chosen(choices: [Choice], name: Str) -> Framing? {
  named = choices.last_where(choice => choice.file is some(file) and file == name)
  (named else choices.last_where(choice => choice.file is none))?.framing
}
