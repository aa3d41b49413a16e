// The patterns in a rules file, with `*`, `?`, sets and escapes. The glob library won't do, since
// its sets have another syntax, and only match text that's UTF-8.

pub table PatternMistake | message: Str {
  empty_set              | "empty set"
  unclosed_set           | "unclosed set"
  backward_range         | "backward range"
  dangling_backslash     | "dangling backslash"
}

// A character is a code point, or for a byte that isn't UTF-8, that byte plus this.
const stray_bytes = 0x110000

type Range { low: Int, high: Int }
type Part = any_run | any_one | literal(Int) | inside(List<Range>) | outside(List<Range>)

pub type Pattern { parts: List<Part> }

pub fn Pattern.read(source: [u8]) -> Pattern {
  var parts = List<Part>(), rest = Cursor { bytes: source }
  while not rest.bytes.is_empty() {
    if rest.skip("*") {
      parts.push(:any_run)
    } else if rest.skip("?") {
      parts.push(:any_one)
    } else if rest.skip("[!") {
      parts.push(:outside(rest.read_set()))
    } else if rest.skip("[") {
      parts.push(:inside(rest.read_set()))
    } else {
      parts.push(:literal(rest.read_literal()))
    }
  }

  Pattern { parts }
}

// Whether the whole text matches. Only the latest `*` is ever made longer, since it can take in
// whatever an earlier one could have. So this takes at most the text's size times the pattern's.
pub fn Pattern.matches(self, text: [u8]) -> Bool {
  var at = 0, rest = Cursor { bytes: text }
  var after_run: (Int, Cursor)? = none  // the part and the text that follow the latest `*`
  while not rest.bytes.is_empty() {
    if @parts.get(at) is some(:any_run) {
      at += 1
      if at == @parts.size { return true }
      after_run = (at, rest)
    } else if @parts.get(at) is some(part) and part.accepts(rest.read_character()) {
      at += 1
    } else {
      (at, rest) = after_run else return false
      _ = rest.read_character()
      after_run = (at, rest)
    }
  }

  @parts[at..].all(part => part is :any_run)
}

fn Part.accepts(self, character: Int) -> Bool {
  match self {
    :any_run | :any_one => true
    :literal(own) => character == own
    :inside(ranges) => is_in(ranges, character)
    :outside(ranges) => not is_in(ranges, character)
  }
}

fn is_in(ranges: [Range], character: Int) -> Bool {
  ranges.any(range => range.low <= character <= range.high)
}

// What's left of a pattern or a text.
type Cursor { bytes: [u8] }

// Reads a set's members, and the bracket that closes it.
fn Cursor.read_set(edit self) -> List<Range> {
  var ranges = List<Range>()
  while not @skip("]") {
    if @bytes.is_empty() { fail PatternMistake.unclosed_set }

    low = @read_literal()
    is_range = @bytes.get(1) is some(next) and next != ']' and @skip("-")
    high = if is_range { @read_literal() } else { low }
    if high < low { fail PatternMistake.backward_range }
    ranges.push(Range { low, high })
  }

  if ranges.is_empty() { fail PatternMistake.empty_set }
  ranges
}

fn Cursor.read_literal(edit self) -> Int {
  if @skip(`\t`) { return Int('\t') }
  if @skip(`\`) and @bytes.is_empty() { fail PatternMistake.dangling_backslash }
  @read_character()
}

fn Cursor.read_character(edit self) -> Int {
  (character, size) = match @bytes.decode_char(0) {
    some((char, width)) => (Int(char), width)
    none => (stray_bytes + Int(@bytes[0]), 1)
  }

  @bytes = @bytes[size..]
  character
}

// Moves past `prefix`, and returns whether it was there.
fn Cursor.skip(edit self, prefix: [u8]) -> Bool {
  @bytes = @bytes.strip_prefix(prefix) else return false
  true
}
