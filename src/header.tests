// Shows a header's fields in order, between bars.
fn fields(message: Str) -> Text {
  header = parse(message) else return "no header"
  parts = [
    header.timestamp,
    header.host,
    header.app,
    header.process,
    header.message_id,
    header.structured_data,
    header.text,
  ]

  "{header.priority}|{parts.map(part => part.utf8_lossy()).join("|")}"
}

test "RFC 5424 headers" {
  expect fields("<34>1 2003-10-11T22:14:15.003Z web su 7 ID47 - it failed")
    == "34|2003-10-11T22:14:15.003Z|web|su|7|ID47||it failed"
  expect fields("<0>1 - - - - - -") == "0|||||||"
  expect fields("<0>1 - h - - - -\nmore") == "0||h|||||\nmore"
  expect fields(`<165>1 - h a - - [x k="a\"] b"][y k="\\"] [text]`)
    == `165||h|a|||[x k="a\"] b"][y k="\\"]|[text]`
}

test "a damaged RFC 5424 header leaves only its priority" {
  rest = each("1 - h a - - [x k=\"]", "1 - h a - - -x", "1 - h a", "1 of the 3 disks is - full")
  expect fields("<13>{rest}") == "13|||||||{rest}"
}

test "BSD headers" {
  expect fields("<11>Jan  6 07:14:29 web app[42]: boom") == "11|Jan  6 07:14:29|web|app|42|||boom"
  expect fields("<11>Oct 11 22:14:15 su: \tat x") == "11|Oct 11 22:14:15||su||||\tat x"
  expect fields("<11>Oct 11 22:14:15 fe80::1 su: a") == "11|Oct 11 22:14:15|fe80::1|su||||a"
  expect fields("<11>Oct 11 22:14:15 web no tag") == "11|Oct 11 22:14:15|web|||||no tag"
  expect fields("<11>2027-01-06T07:14:29+01:00 web a: b")
    == "11|2027-01-06T07:14:29+01:00|web|a||||b"
  expect fields("<11>app[42]:boom") == "11|||app|42|||boom"
  expect fields("<191>just text") == "191|||||||just text"
}

test "what isn't a header" {
  message = each("", "text", " <13>a", "<>a", "<192>a", "<0013>a", "<13", "<init>", "<-1>a")
  expect parse(message) is none and not is_present(message)
}

test "timestamps can be compared across midnight" {
  expect moments("Feb  1 00:00:01") == moments("Jan 31 23:59:59").map(before => before + 2s)
  expect moments("Feb 29 00:00:00").size == 1
  expect moments("2027-01-06T08:00:00+01:00") == moments("2027-01-06T07:00:00Z")
  expect moments(each("", "Jan 32 00:00:00", "Jan  1 25:00:00")).is_empty()
}

test "the text is the end of the message, however its header is damaged" (at: u8, byte: u8?) {
  var message = copy each(
    `<165>1 2003-10-11T22:14:15Z h a 1 m [x k="\]"] text`,
    "<11>Jan  6 07:14:29 web app[42]: text",
    "<11>Jan 6 07:14:29.123456 web app[42]: text",
  ).bytes

  index = Int(at) % message.size
  if byte is some(other) { message[index] = other } else { message.truncate(index) }
  header = parse(message) else return
  expect message.ends_with(header.text)
  _ = moments(header.timestamp)
}

test "a BSD timestamp is read as it came, however its day is padded and its seconds end" {
  day = each("6", " 6", "06", "16")
  timestamp = "{each(months)} {day} 07:14:29{".123456"[..each(0, 2, 3, 4, 5, 6, 7)]}"
  expect fields("<11>{timestamp} web app[7]: boom") == "11|{timestamp}|web|app|7|||boom"
  expect fields("<11>{timestamp} app: boom") == "11|{timestamp}||app||||boom"
}

test "what's nearly a BSD timestamp is text" {
  nearly = each(
    "Jan6 07:14:29",
    "Jan  07:14:29",
    "Jan   07:14:29",
    "Jan   6 07:14:29",
    "Jan  16 07:14:29",
    "Jan 116 07:14:29",
    "Jan 6  07:14:29",
    "Jan 6 7:14:29",
    "Jan 6 07:14:290",
    "Jan 6 07:14:29.",
    "Jan 6 07:14:29,5",
    "Jan 6 07:14:29.5Z",
    "Jan 6 07:14:29.1234567",
    "Jam 6 07:14:29",
  )

  expect fields("<11>{nearly} web app: boom") == "11|||||||{nearly} web app: boom"
}

test "a tag is read as it was written, whatever follows its colon" {
  (start, named) = each(
    ("", "|"),
    ("Jan  6 07:14:29 web ", "Jan  6 07:14:29|web"),
    ("Jan 6 07:14:29.5 fe80::1 ", "Jan 6 07:14:29.5|fe80::1"),
    ("2027-01-06T07:14:29Z - ", "2027-01-06T07:14:29Z|"),
  )

  app = each("a", "Z", "fe80", "postfix/smtpd", "java.lang.Error")
  (brackets, process) = each(("", ""), ("[]", ""), ("[7]", "7"))
  for byte in 0..128 {
    text = "{Char(u8(byte))}x: y"
    expect fields("<11>{start}{app}{brackets}:{text}")
      == "11|{named}|{app}|{process}|||{text.trim_prefix(" ")}"
  }
}

test "a colon inside a word ends no tag after a timestamp, or if no letter begins the name" {
  word = each("app:first", "fe80::1", "12:30", "_a:b", "@:a", "`:a", "\{\"a\":1}")
  expect fields("<11>Jan  6 07:14:29 {word} up") == "11|Jan  6 07:14:29|{word}|||||up"
  expect fields("<11>Jan  6 07:14:29 {word}") == "11|Jan  6 07:14:29||||||{word}"
  if word[0] is 'a'..='z' { return }

  expect fields("<11>Jan  6 07:14:29 web {word}") == "11|Jan  6 07:14:29|web|||||{word}"
  expect fields("<11>{word}") == "11|||||||{word}"
}
