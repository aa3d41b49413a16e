// Writes a message as one line, with rsyslog's #012 for each LF, and turns that back.
//
// A #012 that's already in the text mustn't come back as an LF, so its # is escaped in the same
// way, which gives #043012. The same then goes for #043012, #043043012 and so on, and for no
// other #.
//
// Those escapes are visible, so they could be read as more of a header. A message whose time, host
// or app they'd change keeps those as they are, and gets a mark where its text starts.
import ./cuts
import ./header

// Its space ends any header, and its other bytes can't be taken for indentation.
const text_mark = " #text:"

const newline_code = "012"
const hash_code = "043"
const code_size = 3
const escapable = ascii_set("\n#")

// A message's header up to its app, the rest of its header, and its text. Only the last two can
// hold an LF.
type Parts { names: [u8], details: [u8], text: [u8] }

fn Parts.of(message: [u8]) -> Parts {
  claim result.names + result.details + result.text == message and not result.names.has('\n')
  claim if is_utf8(message) {
    is_utf8(result.names) and is_utf8(result.details) and is_utf8(result.text)
  }

  found = header.parse_origin(message) else return Parts { names: [], details: [], text: message }
  end = message.size - found.text.size
  names_end = end - found.details_size
  proof cuts.stays_utf8(message[..end], names_end)
  Parts { names: message[..names_end], details: message[names_end..end], text: message[end..] }
}

// The parts on either side of a line's mark, if it has one.
fn Parts.around_mark(line: [u8]) -> Parts? {
  if line.size <= text_mark.size or not line.contains(text_mark) { return none }

  // A header that didn't end with a space is read as ending with the mark's.
  parts = Parts.of(line)
  end = line.size - parts.text.size
  at = if parts.text.starts_with(" ") { end } else { max(end - 1, 0) }
  text = try line[at..].strip_prefix(text_mark)
  names_end = min(parts.names.size, at)
  Parts { names: line[..names_end], details: line[names_end..at], text }
}

pub fn escape(message: [u8]) -> List<u8> {
  claim not result.has('\n') and original(result) == message
  claim header.have_same_origin(result, message)
  claim if is_utf8(message) { is_utf8(result) }

  // A mark is only added where it's needed, and nothing but escapes changes otherwise.
  claim if header.have_same_origin(escape_all(message), message)
      and Parts.around_mark(escape_all(message)) is none {
    result == escaped(message)
  }

  proof is_undone(message)
  plain = escape_all(message)
  keeps_origin = plain == message or header.have_same_origin(plain, message)
  if keeps_origin and Parts.around_mark(plain) is none { return plain }

  parts = Parts.of(message)
  proof stays_utf8(parts.details)
  proof stays_utf8(parts.text)
  marked = concat([parts.names, escape_all(parts.details), text_mark, escape_all(parts.text)])
  if not (header.have_same_origin(marked, message) and restore(marked) == message) {
    panic("the mark ends a header where it ended before")
  }

  marked
}

pub fn restore(line: [u8]) -> List<u8> {
  claim result == original(line)

  parts = Parts.around_mark(line) else return restore_all(line)
  concat([parts.names, restore_all(parts.details), restore_all(parts.text)])
}

pub spec fn original(line: [u8]) -> [u8] {
  parts = Parts.around_mark(line) else return restored(line)
  parts.names + restored(parts.details) + restored(parts.text)
}

fn escape_all(message: [u8]) -> List<u8> {
  claim result == escaped(message) and not result.has('\n')

  var line = List<u8>(), rest = message
  while rest.find_in(escapable) is some(at) {
    invariant line + escaped(rest) == escaped(message)

    proof escapes_plainly(rest, at)
    line.extend(rest[..at])
    line.push('#')
    if rest[at] == '\n' {
      line.extend(newline_code)
    } else if starts_with_code(rest[at + 1..]) {
      line.extend(hash_code)
    }

    rest = rest[at + 1..]
  }

  proof escapes_plainly(rest, rest.size)
  line.extend(rest)
  line
}

fn restore_all(line: [u8]) -> List<u8> {
  claim result == restored(line)

  var message = List<u8>(), rest = line
  while rest.find('#') is some(at) {
    invariant message + restored(rest) == restored(line)

    proof restores_plainly(rest, at)
    message.extend(rest[..at])
    rest = rest[at + 1..]
    message.push(if rest.starts_with(newline_code) { '\n' } else { '#' })
    if starts_with_code(rest) { rest = rest[code_size..] }
  }

  proof restores_plainly(rest, rest.size)
  message.extend(rest)
  message
}

// Whether a # before this text would be read as an escape.
fn starts_with_code(text: [u8]) -> Bool {
  claim result == is_code(text)

  var rest = text
  while rest.strip_prefix(hash_code) is some(after) { rest = after }
  rest.starts_with(newline_code)
}

spec fn is_code(text: [u8]) -> Bool {
  decreases text.size

  text.starts_with("012") or (text.starts_with("043") and is_code(text[3..]))
}

spec fn escaped(message: [u8]) -> [u8] {
  decreases message.size
  claim not result.has('\n') and result.size >= message.size

  first = message.first() else return []
  rest = message[1..]
  if first == '\n' { return "#012".bytes + escaped(rest) }
  if first == '#' and is_code(rest) { return "#043".bytes + escaped(rest) }
  [first] + escaped(rest)
}

spec fn restored(line: [u8]) -> [u8] {
  decreases line.size

  first = line.first() else return []
  if line.starts_with("#012") { return ['\n'] + restored(line[4..]) }
  if line.starts_with("#043") and is_code(line[4..]) { return ['#'] + restored(line[4..]) }
  [first] + restored(line[1..])
}

// Any message comes back exactly, even one that already holds escapes.
proof fn is_undone(message: [u8]) {
  decreases message.size
  claim restored(escaped(message)) == message

  if message.size > 0 {
    is_undone(message[1..])
    keeps_code(message[1..])
  }
}

proof fn stays_utf8(message: [u8]) {
  decreases message.size
  claim if is_utf8(message) { is_utf8(escaped(message)) }

  if is_utf8(message) and message.size > 0 {
    width = utf8_width(message[0])
    stays_utf8(message[width..])
    if message[0] is not '\n' | '#' { escapes_plainly(message, width) }
  }
}

// Escaping what follows a # doesn't change how that # is read.
proof fn keeps_code(text: [u8]) {
  decreases text.size
  claim is_code(escaped(text)) == is_code(text)

  if text.starts_with("043") { keeps_code(text[3..]) }
}

proof fn escapes_plainly(text: [u8], size: Int) {
  require 0 <= size <= text.size, every at in 0..size { text[at] is not '\n' | '#' }
  decreases size
  claim escaped(text) == text[..size] + escaped(text[size..])

  if size > 0 { escapes_plainly(text[1..], size - 1) }
}

proof fn restores_plainly(text: [u8], size: Int) {
  require 0 <= size <= text.size, every at in 0..size { text[at] != '#' }
  decreases size
  claim restored(text) == text[..size] + restored(text[size..])

  if size > 0 { restores_plainly(text[1..], size - 1) }
}
