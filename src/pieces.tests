import ./listing

fn sent(message: Str, limit: Limit) -> List<Text> {
  frames(message, limit)
    .map(frame => frame.utf8() else panic("a character was cut"))
    .map(text => "{text}")
}

test "a message is divided only if its frame is over the limit" {
  fitting = "<13>" + "a".repeat(57)
  expect sent(fitting, 64) == ["61 {fitting}"]
  expect sent(fitting + "a", 64).size == 2
}

test "each piece repeats the header" {
  expect sent("<11>Jan  6 07:14:29 web app: " + "€".repeat(12), 66) == [
    "59 <11>Jan  6 07:14:29 web app: [piece 1/4 366d5d17] €€€",
    "59 <11>Jan  6 07:14:29 web app: [piece 2/4 366d5d17] €€€",
    "59 <11>Jan  6 07:14:29 web app: [piece 3/4 366d5d17] €€€",
    "59 <11>Jan  6 07:14:29 web app: [piece 4/4 366d5d17] €€€",
  ]
}

// The header that a receiver finds in each frame.
fn headers_received(message: [u8], limit: Limit) -> List<Text> {
  frames(message, limit).map(frame => {
    :whole(body, _) = counted.read_frame(frame) else panic("a frame is whole")
    header_shown(body)
  })
}

fn header_shown(message: [u8]) -> Text { listing.entry(message).lines()[0] }

test "a header with no space after it doesn't run into the marker" {
  message = "<11>1 2027-01-06T07:14:29Z web app 7 - -" + "\nno header here".repeat(8)
  expect headers_received(message, 128)
    == List.filled(3, "user.err  time=2027-01-06T07:14:29Z  host=web  app=app  process=7")
  expect sent(message, 128)[1].contains(" 7 - -\n[piece 2/3 ")
}

table Start | text: Str {
  priority  | "<11>"
  bsd_time  | "<11>Jan  6 07:14:29"
  fraction  | "<11>Jan 6 07:14:29.5"
  bsd_host  | "<11>Jan  6 07:14:29 web"
  bsd_app   | "<11>Jan  6 07:14:29 web app"
  iso_time  | "<11>2027-01-06T07:14:29Z"
  app       | "<11>app"
  rfc5424   | "<11>1 2027-01-06T07:14:29Z web app 7 - "
}

table Next | text: Str {
  nothing  | ""
  space    | " "
  newline  | "\n"
  tab      | "\t"
  wide     | "é"
  bom      | "\u{feff}"
  word     | "a"
  colon    | ":"
  dash     | "-"
  process  | "[7]"
  open     | "[x k=\""
}

test "each piece's header reads as the message's own, however that ends" {
  start = each(Start.all).text + each(Next.all).text
  for second in Next.all {
    for third in Next.all {
      message = start + second.text + third.text + ". text".repeat(30)
      expect headers_received(message, 128).all(found => found == header_shown(message))
    }
  }
}

test "a piece that can't repeat the header has just its priority" (
  start: Start,
  rest: [Next],
  extra: u8,
) {
  message = start.text + rest.map(next => next.text).join("") + "x".repeat(400)
  own = header_shown(message)
  expect headers_received(message, 64 + Int(extra))
    .all(found => found == own or found == "user.err")
}

test "a header that leaves no room is divided too, behind its priority" {
  found = sent("<11>1 - web app - - [x k=\"{"v".repeat(60)}\"] text", 64)
  expect found.size == 3 and found.all(frame => frame.contains(" <11>[piece "))
}

test "a header is repeated as long as it leaves an eighth of the space" {
  // After the count and the marker, this limit leaves 800 bytes.
  size = each(700, 701)
  lead = "<11>" + "a".repeat(size - 6) + ": "
  expect sent(lead + "b".repeat(200), 829).all(frame => frame.contains("{lead}[piece "))
    == (size == 700)
}

test "a message that looks like a piece is wrapped in one" {
  expect sent("<13>[piece 1/2 00000000] a", 1024)
    == ["47 <13>[piece 1/1 17708634] [piece 1/2 00000000] a"]
  expect sent("<13>[piece of cake]", 1024) == ["19 <13>[piece of cake]"]
}

test "what isn't a piece" {
  message = each(
    "[piece 0/2 00000000] a",
    "[piece 3/2 00000000] a",
    "[piece 1/2 0000000] a",
    "[piece 1/2 00000000]",
    "[piece 1/99999999999999999999 00000000] a",
    "[piece [piece 1/2 00000000] a",
  )

  expect read(message) is none
}

test "pieces fit and hold whole characters, however many digits their numbers have" {
  limit = each(64, 99, 100, 101, 103, 104, 1000, 1004)
  message = "<13>app: " + "a😀é€".repeat(each(7, 10, 99, 100, 1000, 10_000))
  expect sent(message, limit).all(frame => frame.size <= limit)
}

test "no character is cut, in the header or the text" (data: Text, text: Text, extra: u8) {
  message = each(
    "<11>1 - web app - - [x k=\"{data}\"] \u{feff}{text}",
    "<11>Jan  6 07:14:29 {data}: {text}",
    "{data}{text}",
  ) + "😀€é".repeat(40)

  expect frames(message, 64 + Int(extra)).all(frame => frame.utf8() is not none)
}
