// Separates an input into its messages, without holding all of it in memory.
import ./counted
import ./encoding { byte_order_mark }
import ./framing { Evidence, Framing, opening_size }
import ./gather { Gatherer }
import ./header
import ./inputs { Queued, Source }
import ./pieces
import ./report
import ./rules { Rules, Tally }

const nul = ascii_set("\0")
const lf_or_nul = ascii_set("\n\0")

// Why part of a counted stream can't be read. Each case holds its frame's offset in bytes.
pub type Damage = late_start(Int) | cut_short(Int) | no_count(Int)

fn Damage.report(self, name: Str, edit exit_code: u8) {
  text = match self {
    :late_start(at) =>
      "the first whole message is at byte {at}, so what came before it was left out"
    :cut_short(at) => "the stream ends inside the message at byte {at}, so that one was left out"
    :no_count(at) => "expected a count at byte {at}, so the rest of the stream was left out"
  }

  report.damage("{name}: {text}", edit exit_code)
}

// An input whose framing is settled, and that's waiting for its turn.
pub type Stream { queued: Queued, pub readonly framing: Framing }

pub fn Stream.new(take source: Source, framing: Framing) -> Stream {
  Stream { queued: Queued(source), framing }
}

pub fn Stream.name(self) -> Str { @queued.input.name }

// Passes each message to `handle`, with its continuation lines attached, and reports any damage.
pub fn Stream.each_message<E>(
  edit self,
  rules: Rules,
  edit tally: Tally,
  edit exit_code: u8,
  handle: fn([u8]) fails E,
) {
  kind = @framing
  take_turn(edit @queued, may_start_late: kind is :counted, edit exit_code, (edit source) => {
    gather_messages(edit source, kind, rules, edit tally, handle)
  })
}

// Passes each counted message or piece to `handle` just as it arrived, and reports any damage.
pub fn each_arrival<E>(edit queued: Queued, edit exit_code: u8, handle: fn([u8]) fails E) {
  take_turn(edit queued, may_start_late: false, edit exit_code, (edit source) => {
    each_frame(edit source, handle)
  })
}

// Resumes an input, skips to its first message, and has `read` go on from there until the stream
// ends or is damaged. Whatever is left out, at either end, is reported.
fn take_turn<E>(
  edit queued: Queued,
  may_start_late: Bool,
  edit exit_code: u8,
  read: fn(edit Source) -> Damage? fails E,
) {
  var source = queued.resume()
  source.skip(byte_order_mark_size(edit source))
  if may_start_late and skip_partial_frame(edit source) is some(damage) {
    damage.report(queued.input.name, edit exit_code)
  }

  if read(edit source) is some(damage) { damage.report(queued.input.name, edit exit_code) }
}

fn gather_messages<E>(
  edit source: Source,
  framing: Framing,
  rules: Rules,
  edit tally: Tally,
  handle: fn([u8]) fails E,
) -> Damage? {
  var gatherer = Gatherer(rules)
  damage = match framing {
    :counted => each_frame(edit source, message => {
      // A piece from an earlier run couldn't be rejoined if anything were attached to it.
      is_piece = pieces.read(message) is not none
      if is_piece {
        gatherer.add_alone(message, handle)
      } else {
        gatherer.add(message, edit tally, handle)
      }
    })
    :newline => {
      each_line(edit source, line => gatherer.add(line, edit tally, handle))
      none
    }
  }

  gatherer.finish(handle)
  damage
}

// The size of the byte-order mark that an unread stream begins with, or 0 if it has none.
pub fn byte_order_mark_size(edit source: Source) -> Size {
  for at, byte in byte_order_mark.bytes {
    if source.fill(at + 1) <= at or source.buffered()[at] != byte { return 0 }
  }

  byte_order_mark.size
}

// Waits for a stream's opening, which is `start` bytes ahead, and leaves it all to be read.
pub fn examine(edit source: Source, start: Size) -> Evidence {
  end = start + opening_size
  is_all = source.fill(end + 1) <= end
  framing.examine(source.buffered().first_items(end)[start..], is_all)
}

// If a counted stream starts inside a frame, skips to the first whole one.
pub fn skip_partial_frame(edit source: Source) -> Damage? {
  // A slow pipe that starts cleanly isn't kept waiting for the rest of its opening.
  while not framing.starts_cleanly(source.buffered()) {
    if source.buffered().size > opening_size or not read_more(edit source) {
      source.skip(try examine(edit source, start: 0).late_start)
      return :late_start(source.position())
    }
  }

  none
}

// Waits for just a byte, since a pipe may go quiet. Returns false at the end of the stream.
fn read_more(edit source: Source) -> Bool {
  available = source.buffered().size
  source.fill(available + 1) > available
}

fn each_line<E>(edit source: Source, handle: fn([u8]) fails E) {
  while source.fill(1) > 0 {
    (end, next) = find_line_ending(edit source)
    line = line_text(source.buffered()[..end])

    // NULs never make an empty line.
    if not (line.is_empty() and source.buffered()[end..next].starts_with("\0")) { handle(line) }
    source.skip(next)
  }
}

// Waits for a whole line, and returns where its ending starts and stops. That's an LF, or the NULs
// before a priority or at the stream's end. The last line may have none.
fn find_line_ending(edit source: Source) -> (Size, Size) {
  var at = 0
  while source.fill(at + 1) > at {
    rest = source.buffered()[at..]
    end = at + (rest.find_in(lf_or_nul) else rest.size)
    if source.buffered().get(end) == '\n' { return (end, end + 1) }

    at = end
    while source.buffered().get(at) == 0 {
      at = source.buffered().skip(at, nul)
      _ = source.fill(at + header.widest_priority)
    }

    after = source.buffered()[at..]
    if at > end and (after.is_empty() or header.is_present(after)) { return (end, at) }
  }

  (at, at)
}

// Leaves out the CR of a line's ending, and a byte-order mark that would hide its header.
fn line_text(line: [u8]) -> [u8] {
  text = line.strip_suffix("\r") else line
  if text.strip_prefix(byte_order_mark) is some(rest) and header.is_present(rest) { return rest }
  text
}

// Passes each counted message to `handle` as it is, until the stream ends or is damaged.
pub fn each_frame<E>(edit source: Source, handle: fn([u8]) fails E) -> Damage? {
  while source.fill(1) > 0 {
    gap = counted.gap_size(source.buffered())
    if gap > 0 {
      source.skip(gap)
      continue
    }

    available = source.buffered().size
    match counted.read_frame(source.buffered()) {
      :whole(message, rest) => {
        handle(message)
        frame_size = available - rest.size
        source.skip(frame_size)
      }
      :cut_short(_) => {
        // The count may be wildly wrong, so this doesn't ask for that many bytes.
        if not read_more(edit source) { return :cut_short(source.position()) }
      }
      :no_count => return :no_count(source.position())
    }
  }

  none
}
