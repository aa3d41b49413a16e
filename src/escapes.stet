// Writes any text with rsyslog's #012 for each LF, and turns that back. It knows nothing of
// headers.
//
// A #012 that's already in the text mustn't come back as an LF, so its # is escaped in the same
// way, which gives #043012. The same then goes for #043012, #043043012 and so on, and for no
// other #.
//
// `encoded` is the spec of `encode`, and `decoded` is the spec of `decode`.
part proofs/escapes

const newline_code = "012"
const hash_code = "043"
const code_size = 3
const escapable = ascii_set("\n#")

pub fn encode(text: [u8]) -> List<u8> {
  claim result == encoded(text) and not result.has('\n')

  var coded = List<u8>(), rest = text
  while rest.find_in(escapable) is some(at) {
    invariant coded + encoded(rest) == encoded(text)

    proof encodes_plainly(rest, at)
    coded.extend(rest[..at])
    coded.push('#')
    if rest[at] == '\n' {
      coded.extend(newline_code)
    } else if starts_with_code(rest[at + 1..]) {
      coded.extend(hash_code)
    }

    rest = rest[at + 1..]
  }

  proof encodes_plainly(rest, rest.size)
  coded.extend(rest)
  coded
}

pub fn decode(coded: [u8]) -> List<u8> {
  claim result == decoded(coded)

  var text = List<u8>(), rest = coded
  text.reserve(coded.size)
  while rest.find('#') is some(at) {
    invariant text + decoded(rest) == decoded(coded)

    proof decodes_plainly(rest, at)
    text.extend(rest[..at])
    rest = rest[at + 1..]
    text.push(if rest.starts_with(newline_code) { '\n' } else { '#' })
    if starts_with_code(rest) { rest = rest[code_size..] }
  }

  proof decodes_plainly(rest, rest.size)
  text.extend(rest)
  text
}

// Whether a # before this text would be read as an escape.
fn starts_with_code(text: [u8]) -> Bool {
  claim result == is_code(text)

  var rest = text
  while rest.strip_prefix(hash_code) is some(after) { rest = after }
  rest.starts_with(newline_code)
}

spec fn is_code(text: [u8]) -> Bool {
  decreases text.size

  text.starts_with("012") or (text.starts_with("043") and is_code(text[3..]))
}

pub spec fn encoded(text: [u8]) -> [u8] {
  decreases text.size
  claim not result.has('\n') and result.size >= text.size

  first = text.first() else return []
  rest = text[1..]
  if first == '\n' { return "#012".bytes + encoded(rest) }
  if first == '#' and is_code(rest) { return "#043".bytes + encoded(rest) }
  [first] + encoded(rest)
}

pub spec fn decoded(coded: [u8]) -> [u8] {
  decreases coded.size

  first = coded.first() else return []
  if coded.starts_with("#012") { return ['\n'] + decoded(coded[4..]) }
  if coded.starts_with("#043") and is_code(coded[4..]) { return ['#'] + decoded(coded[4..]) }
  [first] + decoded(coded[1..])
}
