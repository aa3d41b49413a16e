import ./header

test "each LF is escaped, but no other control character" {
  expect escape("\na\r\n\t\n\n") == "#012a\r#012\t#012#012".bytes
}

test "text that would be restored as something else has its # escaped" {
  expect escape("order #0123\n") == "order #0430123#012".bytes
  expect escape("##043012 #043043012") == "##043043012 #043043043012".bytes
}

test "any other # is left alone" {
  text = each("#", "##", "#01", "#011", "#015", "#043", "#04301", "#043 012", "#0012", "012")
  expect escape(text) == text.bytes
  expect escape("{text}\n2") == "{text}#0122".bytes
}

test "only what escaping writes is restored" {
  expect restore("#012a##012#0123#043012#043043012") == "\na#\n\n3#012#043012".bytes

  text = each("#", "#01", "#011", "#043", "#043043", "#04301", "012", "a\nb")
  expect restore(text) == text.bytes
}

test "text that's nearly an escape comes back exactly" {
  parts = ["", "\n", "#", "012", "043", "01", "2"]
  message = each(parts) + each(parts) + each(parts) + each(parts)
  line = escape(message)
  expect not line.has('\n') and restore(line) == message.bytes
}

// The time, host and app that a message is read as having, even if it has no priority. Such a
// line is lent one here, since this mustn't share `header.parse_origin` with the code that it
// checks.
fn origin_of(message: [u8]) -> Text {
  with_priority = concat([if header.names_its_origin(message) { "<0>" } else { "" }, message])
  found = header.parse(with_priority) else return "no header"
  [found.timestamp, found.host, found.app].map(field => field.utf8_lossy()).join("|")
}

fn check_escaping(message: Str) {
  line = escape(message)
  expect not line.has('\n') and line.utf8() is not none
  expect origin_of(line) == origin_of(message)
  expect restore(line) == message.bytes
}

table Start   | text: Str {
  rfc5424     | `<11>1 2027-01-06T07:14:29Z web app 7 ID [x k="\""] ` + "\u{feff}a b"
  no_data     | "<11>1 - web app - - - a b"
  bsd         | "<11>Jan  6 07:14:29 web app[7]: a b"
  no_host     | "<11>Jan 6 07:14:29.5 app: a b: c"
  no_app      | "<11>2027-01-06T07:14:29Z web a b"
  no_time     | "<11>3proxy: a b"
  no_priority | "Jan  6 07:14:29 db 3proxy: a b"
}

table Insert   | text: Str {
  nothing      | ""
  newline      | "\n"
  escaped      | "#012"
  escaped_hash | "#043012"
  space        | " "
  colon        | ":"
  wide         | "é"
  delimiter    | " #text:"
  bare_word    | "#text:"
}

test "escaping keeps a message's time, host and app, wherever two LFs or escapes are" {
  (start, first, second) = (each(Start.all).text, each(Insert.all).text, each(Insert.all).text)
  places = List.filled_by(start.size + 1, at => at).filter(at => start.first_bytes(at).size == at)
  for n, one in places {
    for other in places[n..] {
      check_escaping(start[..one] + first + start[one..other] + second + start[other..])
    }
  }
}

test "the same goes for any changes to a header, and for escaping twice" (
  start: Start,
  changes: [(u8, Insert, Bool)],
) {
  var message = copy start.text
  for (place, insert, is_cut) in changes {
    before = message.first_bytes(Int(place) % (message.size + 1))
    message = before + insert.text + if is_cut { "" } else { message[before.size..] }
  }

  check_escaping(message)
  check_escaping(escape(message).utf8_lossy())
}

test "a message gets a delimiter if escapes would change its header, or it seems to have one" {
  (message, line) = each(
    ("<11>1 - web app 7 - -\n\tat x", "<11>1 - web app 7 - - #text:#012\tat x"),
    ("<11>1 - web app 7 - [x k=\"\n\"]\n", "<11>1 - web app 7 - [x k=\"#012\"] #text:#012"),
    ("<11>Jan  6 07:14:29 app:\nError: a", "<11>Jan  6 07:14:29 app: #text:#012Error: a"),
    ("<11>one\ntwo: three", "<11> #text:one#012two: three"),
    ("<11>a#012:b#012", "<11>a#012: #text:b#043012"),
    ("<11>app: #text:a", "<11>app:  #text:#text:a"),
  )

  expect escape(message) == line.bytes and restore(line) == message.bytes
}

test "any other message has no delimiter" {
  message = each(
    "<11>1 - web app 7 - - \n\tat x",
    "<11>1 - web app 7 - [x k=\"\n #text:\"] a",
    "<11>Jan  6 07:14:29 web app:\nError: a",
    "<11>Jan  6 07:14:29 app: \nError: a",
    "<11>app: a #text:\n",
    "<11>app:#text:",
    " #text:",  // A count can't be 0, so this mustn't be restored as nothing.
  )

  expect escape(message) == message.replace("\n", "#012").bytes
  check_escaping(message)
}

test "what was escaped before there were delimiters is still restored" {
  message = each("<11>1 - web app 7 - -\n\tat x", "<11>Jan  6 07:14:29 app:\nValueError: bad card")
  expect restore(message.replace("\n", "#012")) == message.bytes
}
