// Separates an input into its messages, without holding all of it in memory.
import io
import ./counted
import ./framing { Framing }
import ./gather { Gatherer }
import ./pieces

// Why the rest of a counted stream can't be read. Each case holds its frame's offset in bytes.
pub type Damage = cut_short(Int) | no_count(Int)

pub fn Damage.text(self) -> Text {
  match self {
    :cut_short(at) => "the stream ends inside the message at byte {at}, so that one was left out"
    :no_count(at) => "expected a count at byte {at}, so the rest of the stream was left out"
  }
}

// Passes each message to `handle`, with its continuation lines attached, until the stream ends or
// is damaged.
pub fn each_message<E>(
  edit reader: io.Reader,
  framing: Framing,
  handle: fn([u8]) fails E,
) -> Damage? {
  var gatherer = Gatherer()
  damage = match framing {
    :counted => each_frame(edit reader, message => {
      // A piece from an earlier run couldn't be rejoined if anything were attached to it.
      is_piece = pieces.read(message) is not none
      if is_piece { gatherer.add_alone(message, handle) } else { gatherer.add(message, handle) }
    })
    :newline => {
      each_line(edit reader, line => gatherer.add(line, handle))
      none
    }
  }

  gatherer.finish(handle)
  damage
}

fn each_line<E>(edit reader: io.Reader, handle: fn([u8]) fails E) {
  while reader.read_until('\n') is some(line) { handle(line.strip_suffix("\r") else line) }
}

// Passes each counted message to `handle` as it is, until the stream ends or is damaged.
pub fn each_frame<E>(edit reader: io.Reader, handle: fn([u8]) fails E) -> Damage? {
  while reader.fill(1) > 0 {
    gap = counted.gap_size(reader.buffered())
    if gap > 0 {
      reader.skip(gap)
      continue
    }

    available = reader.buffered().size
    match counted.read_frame(reader.buffered()) {
      :whole(message, rest) => {
        handle(message)
        frame_size = available - rest.size
        reader.skip(frame_size)
      }
      :cut_short(_) => {
        // The count may be wildly wrong, and a pipe may go quiet, so this waits for just a byte.
        if reader.fill(available + 1) == available { return :cut_short(reader.position()) }
      }
      :no_count => return :no_count(reader.position())
    }
  }

  none
}
