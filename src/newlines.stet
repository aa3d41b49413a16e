// Writes a message as one line, with rsyslog's #012 for each LF, and turns that back.
//
// A #012 that's already in the text mustn't come back as an LF, so its # is escaped in the same
// way, which gives #043012. The same then goes for #043012, #043043012 and so on, and for no
// other #.

const newline_code = "012"
const hash_code = "043"
const code_size = 3
const escapable = ascii_set("\n#")

pub fn escape(message: [u8]) -> List<u8> {
  var line = List<u8>(), rest = message
  while rest.find_in(escapable) is some(at) {
    line.extend(rest[..at])
    line.push('#')
    if rest[at] == '\n' {
      line.extend(newline_code)
    } else if starts_with_code(rest[at + 1..]) {
      line.extend(hash_code)
    }

    rest = rest[at + 1..]
  }

  line.extend(rest)
  line
}

pub fn restore(line: [u8]) -> List<u8> {
  var message = List<u8>(), rest = line
  while rest.find('#') is some(at) {
    message.extend(rest[..at])
    rest = rest[at + 1..]
    message.push(if rest.starts_with(newline_code) { '\n' } else { '#' })
    if starts_with_code(rest) { rest = rest[code_size..] }
  }

  message.extend(rest)
  message
}

// Whether a # before this text would be read as an escape.
fn starts_with_code(text: [u8]) -> Bool {
  var rest = text
  while rest.strip_prefix(hash_code) is some(after) { rest = after }
  rest.starts_with(newline_code)
}
