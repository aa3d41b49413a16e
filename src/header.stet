// Syslog headers: those of RFC 5424, and the looser BSD ones of RFC 3164.
//
// A message's origin is its time, host and app.
import time
import ./cuts
import ./encoding { byte_order_mark }

const digits = ascii_set("0123456789")
const visible = ascii_set_where(c => c is '!'..='~')
const tag_bytes = ascii_set_where(c => c is '!'..='~' and c is not '[' | ']' | ':')
const space_and_byte_order_mark = " {byte_order_mark}"
const months = ["Jan", "Feb", "Mar", "Apr", "May", "Jun", "Jul", "Aug", "Sep", "Oct", "Nov", "Dec"]
const month_size = 3
const max_fraction_digits = 6

pub type Priority = Int where 0 <= it <= 191
pub const widest_priority = "<191>".size

// A Header has to have a priority, so a line that has none is given this. It's never looked at.
const placeholder_priority = 0

// A field that the sender left out is empty.
pub data Header {
  priority: Priority,
  timestamp: [u8] = [],
  host: [u8] = [],
  app: [u8] = [],
  process: [u8] = [],
  message_id: [u8] = [],
  structured_data: [u8] = [],
  details_size: Size = 0,  // in RFC 5424, how many of the header's bytes come after its app
  text: [u8],              // the rest of the message
}

pub fn Header.names_host_or_app(self) -> Bool { not (@host.is_empty() and @app.is_empty()) }

// Whether `rest` is an end of `bytes`, and doesn't begin inside a character.
pub spec fn is_clean_end(rest: [u8], bytes: [u8]) -> Bool {
  bytes.ends_with(rest) and not cuts.cuts_character(bytes, bytes.size - rest.size)
}

// Whether the bytes before a header's details hold no LF, and don't end inside a character.
pub spec fn has_plain_names(header: Header, bytes: [u8]) -> Bool {
  end = bytes.size - header.text.size - header.details_size
  end >= 0 and not bytes[..end].has('\n') and not cuts.cuts_character(bytes, end)
}

pub spec fn has_single_words(header: Header) -> Bool {
  not (header.host.has(' ')
    or header.app.has(' ')
    or header.process.has(' ')
    or header.message_id.has(' '))
}

spec fn size_of_parts(header: Header) -> Int {
  header.timestamp.size
    + header.host.size
    + header.app.size
    + header.process.size
    + header.message_id.size
    + header.structured_data.size
    + header.text.size
}

// Returns none unless the message begins with a priority, such as <13>. Whatever follows that and
// isn't recognized is the message's text.
pub fn parse(message: [u8]) -> Header? {
  claim (result is not none) == is_present(message)
  claim if result is some(header) {
    is_clean_end(header.text, message)
      and has_single_words(header)
      and has_plain_names(header, message)
  }

  // No more is left out of the fields and the text than the punctuation of the emptiest header.
  claim if result is some(header) {
    message.size - size_of_parts(header) <= "<191>1 - - - - - - ".size + byte_order_mark.size
  }

  (priority, rest) = try read_priority(message)
  parse_rfc5424(priority, rest) else parse_bsd(priority, rest)
}

pub fn is_present(message: [u8]) -> Bool { read_priority(message) is not none }

// Whether a line with no priority begins with its origin, as a BSD header would give it.
pub fn names_its_origin(line: [u8]) -> Bool { parse_without_priority(line) is not none }

// Like `parse`, but also reads a line with no priority that names its origin. So the result's
// priority may be a placeholder.
pub fn parse_origin(message: [u8]) -> Header? {
  claim if result is some(header) {
    is_clean_end(header.text, message) and has_plain_names(header, message)
  }

  parse(message) else parse_without_priority(message)
}

// Returns none unless the line begins with a BSD header's timestamp, host and tag.
fn parse_without_priority(line: [u8]) -> Header? {
  claim if result is some(header) {
    is_clean_end(header.text, line) and has_plain_names(header, line)
  }

  // Few lines have a timestamp, and the others aren't worth searching for a tag.
  if read_bsd_timestamp(line) is none { return none }

  found = parse_bsd(placeholder_priority, line)
  if found.host.is_empty() or found.app.is_empty() { return none }
  found
}

// Whether two messages are read as having the same origin.
pub fn have_same_origin(one: [u8], other: [u8]) -> Bool {
  match (parse_origin(one), parse_origin(other)) {
    (some(a), some(b)) => a.timestamp == b.timestamp and a.host == b.host and a.app == b.app
    (a, b) => a is none and b is none
  }
}

// Returns the priority, and what follows it.
pub fn read_priority(message: [u8]) -> (Priority, [u8])? {
  claim if result is some((_, rest)) { is_clean_end(rest, message) }

  inside = try message.strip_prefix("<")
  end = inside.skip(0, digits)
  if end > 3 { return none }
  priority = try Priority.of(try inside[..end].parse_digits(10))
  (priority, try inside[end..].strip_prefix(">"))
}

// Returns where the word that begins at `at` ends, if it's read as a header's field would be.
pub fn word_end(message: [u8], at: Size) -> Size {
  require at <= message.size
  claim if not cuts.cuts_character(message, at) { not cuts.cuts_character(message, result) }

  message.skip(at, visible)
}

// The times that a timestamp may stand for, which are only good for comparing. A BSD one has no
// year, so it's placed in a leap year and in the ordinary one after it. Between them, those have
// every midnight that there can be.
pub fn moments(timestamp: [u8]) -> List<Moment> {
  if time.parse(timestamp) is some(moment) { return [moment] }
  bsd = BsdTime.read(timestamp) else return []
  [2000, 2001].filter_map(year => bsd.moment_in(year))
}

// Whether two BSD timestamps are the same but for a day's padding. They needn't name a real time.
pub fn is_same_bsd_time(one: [u8], other: [u8]) -> Bool {
  BsdTime.read(one) is some(first) and BsdTime.read(other) == first
}

// 1 TIMESTAMP HOST APP PROCESS MESSAGE-ID STRUCTURED-DATA TEXT
fn parse_rfc5424(priority: Priority, after_priority: [u8]) -> Header? {
  claim if result is some(header) {
    is_clean_end(header.text, after_priority) and has_plain_names(header, after_priority)
  }

  (timestamp, after_timestamp) = try read_field(try after_priority.strip_prefix("1 "))
  if not timestamp.is_empty() and time.parse(timestamp) is none { return none }
  (host, after_host) = try read_field(after_timestamp)
  (app, after_app) = try read_field(after_host)
  (process, after_process) = try read_field(after_app)
  (message_id, rest) = try read_field(after_process)
  end = try structured_data_size(rest)
  if rest.get(end) is some(next) and next is not ' ' | '\n' { return none }

  structured_data = without_nil(rest[..end])

  // A byte-order mark here only says that the text is UTF-8.
  after = rest[end..]
  text = after.strip_prefix(space_and_byte_order_mark) else after.strip_prefix(" ") else after
  details_size = after_app.size - text.size
  Header {
    priority,
    timestamp,
    host,
    app,
    process,
    message_id,
    structured_data,
    details_size,
    text,
  }
}

// Returns a word, and what follows the space after it.
fn read_field(bytes: [u8]) -> ([u8], [u8])? {
  claim if result is some((_, rest)) { is_clean_end(rest, bytes) }

  end = bytes.skip(0, visible)
  if end == 0 { return none }
  (without_nil(bytes[..end]), try bytes[end..].strip_prefix(" "))
}

fn without_nil(field: [u8]) -> [u8] {
  if field == "-".bytes { field[..0] } else { field }
}

// Structured data is a dash, or one element after another.
fn structured_data_size(bytes: [u8]) -> Size? {
  if bytes.starts_with("-") { return 1 }

  var size = try element_size(bytes)
  while bytes.get(size) == '[' { size += try element_size(bytes[size..]) }
  size
}

// A header's structured data, less the elements that have any of these IDs.
pub fn without_elements(structured_data: [u8], ids: [[u8]]) -> List<u8> {
  claim result == other_elements(structured_data, ids)

  var kept = List<u8>(), rest = structured_data
  while not rest.is_empty() {
    invariant kept + other_elements(rest, ids) == other_elements(structured_data, ids)

    size = element_size(rest) else panic("a header's elements are whole")
    (id, _) = rest[1..size - 1].cut(' ')
    if not ids.has(id) { kept.extend(rest[..size]) }
    rest = rest[size..]
  }

  kept
}

pub spec fn other_elements(elements: [u8], ids: [[u8]]) -> [u8] {
  decreases elements.size
  claim if ids.is_empty() { result == elements }

  size = element_size(elements) else return elements
  later = other_elements(elements[size..], ids)
  if ids.has(elements[1..size - 1].cut(' ').0) { later } else { elements[..size] + later }
}

// An element is like [id key="value"], where a backslash in a value escapes the next byte.
fn element_size(bytes: [u8]) -> Size? {
  claim if result is some(size) { 2 <= size <= bytes.size and bytes[size - 1] == ']' }

  if not bytes.starts_with("[") { return none }

  var is_quoted = false, is_escaped = false
  for at, byte in bytes {
    if is_escaped {
      is_escaped = false
    } else if byte == '"' {
      is_quoted = not is_quoted
    } else if is_quoted {
      is_escaped = byte == '\\'
    } else if byte == ']' {
      return at + 1
    }
  }

  none
}

// TIMESTAMP HOST APP[PROCESS]: TEXT, where any part may be missing. A host needs a timestamp before
// it, or it couldn't be told from the text's first word.
fn parse_bsd(priority: Priority, after_priority: [u8]) -> Header {
  claim is_clean_end(result.text, after_priority) and has_plain_names(result, after_priority)

  var header = Header { priority, text: after_priority }
  if read_bsd_timestamp(header.text) is some((timestamp, after_timestamp)) {
    header = Header { ..header, timestamp, text: after_timestamp }
    if read_tag(after_timestamp, may_be_host: true) is none {
      (host, text) = read_field(after_timestamp) else return header
      header = Header { ..header, host, text }
    }
  }

  (app, process, text) = read_tag(header.text, may_be_host: false) else return header
  Header { ..header, app, process, text }
}

// Many senders put an RFC 3339 timestamp in a BSD header, so this accepts both.
fn read_bsd_timestamp(bytes: [u8]) -> ([u8], [u8])? {
  claim if result is some((_, rest)) { is_clean_end(rest, bytes) }

  bsd_size = bsd_timestamp_size(bytes)
  end = bsd_size else bytes.skip(0, visible)
  if bsd_size is none and time.parse(bytes[..end]) is none { return none }
  (bytes[..end], try bytes[end..].strip_prefix(" "))
}

// The size of the timestamp that `bytes` begin with, if it's like `Jan  6 07:14:29`. Its day
// needn't be padded, and its seconds may have a fraction.
fn bsd_timestamp_size(bytes: [u8]) -> Size? {
  claim if result is some(size) { size <= bytes.size and not bytes[..size].has('\n') }

  end = try (shape_end(bytes, " _9 99:99:99") else shape_end(bytes, " 9 99:99:99"))
  if not months.any(name => bytes.starts_with(name)) { return none }

  fraction = bytes[end..].strip_prefix(".") else return end
  places = fraction.skip(0, digits)
  if 1 <= places <= max_fraction_digits { end + 1 + places } else { none }
}

// Where this shape ends, if it's what follows a month's name. In it, 9 is a digit, and _ is a digit
// or a space.
inline fn shape_end(bytes: [u8], shape: [u8]) -> Size? {
  found = try bytes.slice(month_size, month_size + shape.size)
  for at, expected in shape {
    byte = found[at]
    fits = match expected {
      '9' => byte.is_digit()
      '_' => byte.is_digit() or byte == ' '
      else => byte == expected
    }

    if not fits { return none }
  }

  month_size + shape.size
}

type BsdTime { month: Int, day: Int, time_of_day: [u8] }

fn BsdTime.read(timestamp: [u8]) -> BsdTime? {
  if bsd_timestamp_size(timestamp) != timestamp.size { return none }

  month = 1 + (try months.find_where(name => timestamp.starts_with(name)))
  (day, time_of_day) = timestamp[month_size..].trim_start().cut(' ')
  BsdTime { month, day: try day.parse_digits(10), time_of_day: try time_of_day }
}

fn BsdTime.moment_in(self, year: Int) -> Moment? {
  time.parse(concat(["{year}-{@month.zero_pad(2)}-{@day.zero_pad(2)}T", @time_of_day, "Z"]))
}

// Reads `app:` or `app[process]:` and any one space, and returns those two and the text after them.
fn read_tag(bytes: [u8], may_be_host: Bool) -> ([u8], [u8], [u8])? {
  claim if result is some((_, _, rest)) { is_clean_end(rest, bytes) }

  app = bytes[..bytes.skip(0, tag_bytes)]
  if app.is_empty() { return none }

  var rest = bytes[app.size..], process = rest[..0]
  if rest.strip_prefix("[") is some(inside) {
    process = inside[..inside.skip(0, tag_bytes)]
    rest = try inside[process.size..].strip_prefix("]")
  }

  after_colon = try rest.strip_prefix(":")

  // A colon inside a word may belong to a host, such as fe80::1, or to text, such as 12:30.
  is_inside_word = process.is_empty() and after_colon.first() is some(next) and visible.has(next)
  if is_inside_word and (may_be_host or not app[0].is_letter()) { return none }
  (app, process, after_colon.strip_prefix(" ") else after_colon)
}
