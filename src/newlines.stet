// Writes a message as one line, by the codes of escapes.stet, and turns that back.
//
// Those codes are visible, so they could be read as more of a header. A message whose time, host
// or app they'd change keeps those as they are, and gets a mark where its text starts.
import ./cuts
import ./escapes
import ./header

// Its space ends any header, and its other bytes can't be taken for indentation.
const text_mark = " #text:"

// A message's header up to its app, the rest of its header, and its text. Only the last two can
// hold an LF.
type Parts { names: [u8], details: [u8], text: [u8] }

fn Parts.of(message: [u8]) -> Parts {
  claim result.names + result.details + result.text == message and not result.names.has('\n')
  claim if is_utf8(message) {
    is_utf8(result.names) and is_utf8(result.details) and is_utf8(result.text)
  }

  found = header.parse_origin(message) else return Parts { names: [], details: [], text: message }
  end = message.size - found.text.size
  names_end = end - found.details_size
  proof cuts.stays_utf8(message[..end], names_end)
  Parts { names: message[..names_end], details: message[names_end..end], text: message[end..] }
}

// The parts on either side of a line's mark, if it has one.
fn Parts.around_mark(line: [u8]) -> Parts? {
  if line.size <= text_mark.size or not line.contains(text_mark) { return none }

  // A header that didn't end with a space is read as ending with the mark's.
  parts = Parts.of(line)
  end = line.size - parts.text.size
  at = if parts.text.starts_with(" ") { end } else { max(end - 1, 0) }
  text = try line[at..].strip_prefix(text_mark)
  names_end = min(parts.names.size, at)
  Parts { names: line[..names_end], details: line[names_end..at], text }
}

pub fn escape(message: [u8]) -> List<u8> {
  claim not result.has('\n') and restored(result) == message
  claim header.have_same_origin(result, message)
  claim if is_utf8(message) { is_utf8(result) }

  // A mark is only added where it's needed, and nothing but escapes changes otherwise.
  claim if header.have_same_origin(escapes.encode(message), message)
      and Parts.around_mark(escapes.encode(message)) is none {
    result == escapes.encoded(message)
  }

  proof escapes.is_undone(message)
  plain = escapes.encode(message)
  keeps_origin = plain == message or header.have_same_origin(plain, message)
  if keeps_origin and Parts.around_mark(plain) is none { return plain }

  parts = Parts.of(message)
  proof escapes.stays_utf8(parts.details)
  proof escapes.stays_utf8(parts.text)
  marked =
    concat([parts.names, escapes.encode(parts.details), text_mark, escapes.encode(parts.text)])
  if not (header.have_same_origin(marked, message) and restore(marked) == message) {
    panic("the mark ends a header where it ended before")
  }

  marked
}

pub fn restore(line: [u8]) -> List<u8> {
  claim result == restored(line)

  parts = Parts.around_mark(line) else return escapes.decode(line)
  concat([parts.names, escapes.decode(parts.details), escapes.decode(parts.text)])
}

// The spec of `restore`.
pub spec fn restored(line: [u8]) -> [u8] {
  parts = Parts.around_mark(line) else return escapes.decoded(line)
  parts.names + escapes.decoded(parts.details) + escapes.decoded(parts.text)
}
