fn sent(message: Str, limit: Limit) -> List<Text> {
  frames(message, limit)
    .map(frame => frame.utf8() else panic("a character was cut"))
    .map(text => "{text}")
}

test "a message is divided only if its frame is over the limit" {
  fitting = "<13>" + "a".repeat(57)
  expect sent(fitting, 64) == ["61 {fitting}"]
  expect sent(fitting + "a", 64).size == 2
}

test "each piece repeats the header" {
  expect sent("<11>Jan  6 07:14:29 web app: " + "€".repeat(12), 66) == [
    "59 <11>Jan  6 07:14:29 web app: [piece 1/4 366d5d17] €€€",
    "59 <11>Jan  6 07:14:29 web app: [piece 2/4 366d5d17] €€€",
    "59 <11>Jan  6 07:14:29 web app: [piece 3/4 366d5d17] €€€",
    "59 <11>Jan  6 07:14:29 web app: [piece 4/4 366d5d17] €€€",
  ]
}

test "a header that leaves no room is divided too, behind its priority" {
  found = sent("<11>1 - web app - - [x k=\"{"v".repeat(60)}\"] text", 64)
  expect found.size == 3 and found.all(frame => frame.contains(" <11>[piece "))
}

test "a message that looks like a piece is wrapped in one" {
  expect sent("<13>[piece 1/2 00000000] a", 1024)
    == ["47 <13>[piece 1/1 17708634] [piece 1/2 00000000] a"]
  expect sent("<13>[piece of cake]", 1024) == ["19 <13>[piece of cake]"]
}

test "what isn't a piece" {
  message = each(
    "[piece 0/2 00000000] a",
    "[piece 3/2 00000000] a",
    "[piece 1/2 0000000] a",
    "[piece 1/2 00000000]",
    "[piece 1/99999999999999999999 00000000] a",
    "[piece [piece 1/2 00000000] a",
  )

  expect read(message) is none
}

test "pieces fit and hold whole characters, however many digits their numbers have" {
  limit = each(64, 99, 100, 101, 103, 104, 1000, 1004)
  message = "<13>app: " + "a😀é€".repeat(each(7, 10, 99, 100, 1000, 10_000))
  expect sent(message, limit).all(frame => frame.size <= limit)
}

test "no character is cut, in the header or the text" (data: Text, text: Text, extra: u8) {
  message = each(
    "<11>1 - web app - - [x k=\"{data}\"] \u{feff}{text}",
    "<11>Jan  6 07:14:29 {data}: {text}",
    "{data}{text}",
  ) + "😀€é".repeat(40)

  expect frames(message, 64 + Int(extra)).all(frame => frame.utf8() is not none)
}
