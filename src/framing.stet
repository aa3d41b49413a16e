// Works out how a stream separates its messages.
part proofs/framing

import ./counted
import ./header

pub type Framing = counted | newline

// How many of a stream's first bytes are examined, after any byte-order mark.
pub const opening_size = 64 * 1024

// The most bytes in the count of a frame that fits in an opening, with its space.
const widest_count = "{opening_size} ".size

// What a stream's opening looks like under each framing.
pub data Evidence {
  // As counted frames:
  frames: Size = 0,           // the number of whole ones
  counts_hold: Bool = false,  // It begins with a count, and each one leads to the next or the end.
  first_has_header: Bool = false,
  later_has_header: Bool = false,  // A count led exactly to another count and a header.
  late_start: Size? = none,        // where they begin, if the stream starts inside one

  // As lines:
  lines: Size = 0,
  has_newline: Bool = false,
  line_has_header: Bool = false,
}

spec fn counted_stream(messages: [List<u8>]) -> [u8] {
  if messages.is_empty() {
    []
  } else {
    counted.with_count(messages[0]) + counted_stream(messages[1..])
  }
}

// Whether `opening` is what a sender has written so far, if it puts a count before each message.
spec fn opens(opening: [u8], is_all: Bool, messages: [List<u8>]) -> Bool {
  (every message in messages { 0 < message.size <= Int.max_value() })
    and opening.is_prefix_of(counted_stream(messages))
    and (not is_all or opening == counted_stream(messages))
}

// `is_all` says that the stream ends where `opening` does.
pub fn examine(opening: [u8], is_all: Bool) -> Evidence {
  // A counted stream is recognized, whatever its messages hold and wherever the opening ends.
  claim every messages: List<List<u8>> {
    if not opening.is_empty() and opens(opening, is_all, messages) {
      result.counts_hold and result.late_start is none
    }
  }

  // Two frames with headers are only taken for lines if the first line has a priority.
  claim if result.verdict() == :newline and not first_line_has_header(opening) {
    every at in 0..opening.size { not begins_two_frames(opening[at..]) }
  }

  evidence = examine_from_start(opening, is_all)
  if evidence.fits_counted() or first_line_has_header(opening) { return evidence }
  Evidence { ..evidence, late_start: find_frames(opening) }
}

fn examine_from_start(opening: [u8], is_all: Bool) -> Evidence {
  claim every messages: List<List<u8>> {
    if not opening.is_empty() and opens(opening, is_all, messages) { result.counts_hold }
  }

  var evidence = Evidence { has_newline: opening.has('\n') }
  for line in opening.split_inclusive('\n') {
    evidence.lines += 1
    if header.is_present(line) { evidence.line_has_header = true }
  }

  var rest = opening[counted.gap_size(opening)..]

  // A stream that's nothing but frames has no line ending to skip before the first.
  prove every messages: List<List<u8>> {
    if opens(opening, is_all, messages) { rest == opening }
  }

  while not rest.is_empty() {
    invariant every messages: List<List<u8>> {
      if opens(opening, is_all, messages) {
        evidence.frames <= messages.size
          and opens(rest, is_all, messages[evidence.frames..])
          and (evidence.frames > 0 or rest == opening)
      }
    }

    prove every messages: List<List<u8>> {
      if opens(opening, is_all, messages) {
        evidence.frames < messages.size
          and reads_on(counted.read_frame(rest), is_all, messages[evidence.frames + 1..])
      }
    } by {
      reads_first(rest, is_all, messages[evidence.frames..])
    }

    match counted.read_frame(rest) {
      :whole(message, after) => {
        // This looks past the message's end, since a wrong count may be too small for the header.
        evidence.note_header(rest.last_items(message.size + after.size))
        evidence.frames += 1
        rest = after[counted.gap_size(after)..]
      }
      :cut_short(arrived) => {
        evidence.note_header(arrived)
        return Evidence { ..evidence, counts_hold: not is_all }
      }
      :no_count => return evidence
    }
  }

  Evidence { ..evidence, counts_hold: evidence.frames > 0 }
}

fn Evidence.note_header(edit self, message: [u8]) {
  if not header.is_present(message) { return }
  if @frames == 0 { @first_has_header = true } else { @later_has_header = true }
}

fn first_line_has_header(opening: [u8]) -> Bool {
  for line in opening.split('\n') {
    if not line.is_empty() and line != "\r".bytes { return header.is_present(line) }
  }

  false
}

// Returns the earliest byte that begins two frames, which may be inside a run of digits.
fn find_frames(opening: [u8]) -> Size? {
  claim if result is some(at) { at < opening.size and begins_two_frames(opening[at..]) }
  claim every at in 0..(result else opening.size) { not begins_two_frames(opening[at..]) }

  for at in 0..opening.size {
    if opening[at].is_digit() and begins_two_frames(opening[at..]) { return at }
  }

  none
}

// Whether these bytes of an opening begin with a whole frame that has a header, and then another
// count and header.
fn begins_two_frames(bytes: [u8]) -> Bool {
  // Without this, a long run of digits would be read to its end from each of its bytes.
  if not bytes.first_items(widest_count).has(' ') { return false }

  :whole(message, after) = counted.read_frame(bytes) else return false
  header.is_present(message) and begins_count_and_header(after)
}

fn begins_count_and_header(bytes: [u8]) -> Bool {
  match counted.read_frame(bytes[counted.gap_size(bytes)..]) {
    :whole(message, after) => header.is_present(bytes.last_items(message.size + after.size))
    :cut_short(arrived) => header.is_present(arrived)
    :no_count => false
  }
}

// Whether a stream's first bytes rule out a late start, whatever follows them.
pub fn starts_cleanly(arrived: [u8]) -> Bool {
  begins_count_and_header(arrived) or first_line_has_header(arrived)
}

// Returns none if both framings fit, so that the user has to choose.
pub fn Evidence.verdict(self) -> Framing? {
  // A stream whose counts add up, or that begins with a count and a header, is never split at its
  // newlines unasked.
  claim if @counts_hold or @first_has_header { result != :newline }

  // One number could be a line's first word, so it's never dropped as a count on its own evidence.
  claim if result == :counted { @first_has_header or @later_has_header or @frames >= 2 }

  if @late_start is not none { return none }
  match (@fits_counted(), @fits_newline()) {
    (false, _) => :newline
    (true, false) => :counted
    (true, true) => none
  }
}

// A counted stream may be damaged, but a line that only begins with a number isn't one.
fn Evidence.fits_counted(self) -> Bool {
  @counts_hold or @first_has_header or @later_has_header or @frames >= 2
}

// Any bytes can be cut into lines, so this asks whether the counts could be a coincidence.
fn Evidence.fits_newline(self) -> Bool {
  if @later_has_header { return false }
  if not @has_newline { return not @first_has_header and @frames < 2 }
  @line_has_header or not (@counts_hold and @first_has_header)
}

// Says how each framing reads the opening, for someone who has to choose. `start` is the opening's
// offset in its stream.
pub fn Evidence.readings(self, start: Size) -> Text {
  as_lines = @lines.with_noun("line", "lines")
  if @late_start is some(at) {
    return "counted messages from byte {start + at}, or {as_lines}"
  }

  ending = if @counts_hold { "" } else { ", and then a count that doesn't fit" }
  "{@frames.with_noun("counted message", "counted messages")}{ending}, or {as_lines}"
}

// The user's choice, written as KIND for every stream, or as FILE=KIND for one.
pub data Choice { file: Text?, framing: Framing }

pub fn Choice.read(text: Str) -> Choice? {
  match text.cut_last('=') {
    (file, some(kind)) => Choice { file, framing: try Framing.from_name(kind) }
    (kind, none) => Choice { file: none, framing: try Framing.from_name(kind) }
  }
}

// A choice that names the stream beats one for every stream, and a later one beats an earlier.
pub fn chosen(choices: [Choice], name: Str) -> Framing? {
  named = choices.last_where(choice => choice.file is some(file) and file == name)
  (named else choices.last_where(choice => choice.file is none))?.framing
}
