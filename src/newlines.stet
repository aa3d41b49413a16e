// Writes a message as one line, by the codes of escapes.stet, and turns that back.
//
// Those codes are visible, so they could be read as more of a header. A message whose origin they'd
// change keeps that as it is, and gets the delimiter ` #text:` between its header and its text.
import ./cuts
import ./escapes
import ./header

// The delimiter's space ends any header, and its word can't be taken for indentation.
const delimiter_word = "#text:"
const delimiter = " {delimiter_word}"

// A message's header up to its app, the rest of its header, and its text. Only the last two can
// hold an LF.
type Parts { names: [u8], details: [u8], text: [u8] }

fn Parts.of(message: [u8]) -> Parts {
  claim result.names + result.details + result.text == message and not result.names.has('\n')
  claim if is_utf8(message) {
    is_utf8(result.names) and is_utf8(result.details) and is_utf8(result.text)
  }

  found = header.parse_origin(message) else return Parts { names: [], details: [], text: message }
  end = message.size - found.text.size
  names_end = end - found.details_size
  proof cuts.stays_utf8(message[..end], names_end)
  Parts { names: message[..names_end], details: message[names_end..end], text: message[end..] }
}

// The parts on either side of the delimiter, if that's where a line's header ends.
fn Parts.around_delimiter(line: [u8]) -> Parts? {
  // The delimiter alone would be restored as an empty message, which no frame can carry.
  if line.size <= delimiter.size { return none }

  // Few lines hold one, and the others aren't worth parsing.
  if not line.contains(delimiter) { return none }

  parts = Parts.of(line)
  if parts.text.strip_prefix(delimiter) is some(text) { return Parts { ..parts, text } }

  // A header that didn't end with a space is read as ending with the delimiter's.
  text = try parts.text.strip_prefix(delimiter_word)
  if parts.details.is_empty() {
    Parts { ..parts, names: try parts.names.strip_suffix(" "), text }
  } else {
    Parts { ..parts, details: try parts.details.strip_suffix(" "), text }
  }
}

pub fn escape(message: [u8]) -> List<u8> {
  claim not result.has('\n') and restored(result) == message
  claim header.have_same_origin(result, message)
  claim if is_utf8(message) { is_utf8(result) }

  // The delimiter is only added where it's needed, and nothing but escapes changes otherwise.
  claim if header.have_same_origin(escapes.encode(message), message)
      and Parts.around_delimiter(escapes.encode(message)) is none {
    result == escapes.encoded(message)
  }

  proof escapes.is_undone(message)
  plain = escapes.encode(message)
  keeps_origin = plain == message or header.have_same_origin(plain, message)
  if keeps_origin and Parts.around_delimiter(plain) is none { return plain }

  parts = Parts.of(message)
  proof escapes.stays_utf8(parts.details)
  proof escapes.stays_utf8(parts.text)
  delimited =
    concat([parts.names, escapes.encode(parts.details), delimiter, escapes.encode(parts.text)])
  if not (header.have_same_origin(delimited, message) and restore(delimited) == message) {
    panic("the delimiter ends a header where it ended before")
  }

  delimited
}

pub fn restore(line: [u8]) -> List<u8> {
  claim result == restored(line)

  parts = Parts.around_delimiter(line) else return escapes.decode(line)
  var message = List<u8>()
  message.reserve(line.size)
  message.extend(parts.names)
  message.extend(escapes.decode(parts.details))
  message.extend(escapes.decode(parts.text))
  message
}

// The spec of `restore`.
pub spec fn restored(line: [u8]) -> [u8] {
  parts = Parts.around_delimiter(line) else return escapes.decoded(line)
  parts.names + escapes.decoded(parts.details) + escapes.decoded(parts.text)
}
