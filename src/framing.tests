fn verdict_of(stream: [u8]) -> Framing? { examine(stream, true).verdict() }

test "newline streams" {
  stream = each(
    "",
    "\n",
    "<13>a\n<13>b\n",
    "<13>no newline at the end",
    "<13>a\n5 <13>b\n",
    "\tat the.middle(Of.java:1)\n<13>a\n",
    "3 retries left\n<13>a\n",
    "404 not found\n<13>a\n",
    "2027-01-06 started\n",
  )

  expect verdict_of(stream) == :newline
}

test "counted streams" {
  stream = each(
    "5 <13>a",
    "7 <13>a\nb",
    "5 hello5 world",
    "\r\n7 <13>a\nb",
    "3 a\nb99 <13>cut short",
    "6 <13>a\n6 <13>b\n",
    "5 <13>a\n5 <13>b\n",
    "11 <13>a\n<13>b5 <13>c",
    "7 <13>a\nb99 <13>cut short",
    "99 <13>cut short",
    "7 <13>a\nb5 <13>c, and then damage",
  )

  expect verdict_of(stream) == :counted
}

test "streams that fit both" {
  stream = each(
    "12 <13>a\n<13>b\n",  // One counted message, or a stray line and a message.
    "12 apples sold\n11 pears sold\n",
    "99 <13>a\n<13>b\n",   // Cut short, or not counted at all.
    "1 <13>a\n2 <13>b\n",  // Wrong counts, or line numbers.
    "3 a\nb3 c\nd9 e",
  )

  expect verdict_of(stream) is none
}

test "a first message that's longer than the opening" {
  expect examine("99999 <13>a\n\tat b\n", false).verdict() == :counted
  expect examine("99999 <13>a\n<13>b\n", false).verdict() is none
  expect examine("99999 a\nb\n", false).verdict() is none
}

table Fragment | text: Str {
  word         | "a"
  newline      | "\n"
  priority     | "<13>"
  count        | "5 "
}

fn spelled(fragments: [Fragment]) -> Text { fragments.map(fragment => fragment.text).join("") }

test "a counted stream is never taken for lines" (first: [Fragment], others: [List<Fragment>]) {
  bodies = [spelled(first) + "."] + others.map(other => spelled(other) + ".")
  expect verdict_of(bodies.flat_map(body => counted.frame(body))) != :newline

  with_headers = (bodies + ["last"]).flat_map(body => counted.frame("<13>{body}"))
  expect verdict_of(with_headers) == :counted
}

test "a stream that begins with a header is lines" (rest: [Fragment]) {
  expect verdict_of("<13>{spelled(rest)}") == :newline
}

test "a choice for one stream beats a choice for all" {
  choices = ["a=b=newline", "newline", "counted"].filter_map(text => Choice.read(text))
  expect chosen(choices, "a=b") == :newline
  expect chosen(choices, "other") == :counted
  expect chosen(choices[..1], "other") is none
  expect Choice.read(each("", "lines", "a=")) is none
}

test "a lone line isn't taken for a frame because its first word happens to be its size" {
  expect verdict_of("11 apples sold{each("", "\n")}") is none
}

test "where the frames begin, in a stream that starts inside one" {
  (stream, start) = each(
    ("x5 <13>a5 <13>b", 1),
    ("x5 <13>a\r\n\n99 <13>", 1),  // The second frame needn't be whole, or its count right.
    ("x5 <13>a1 <13>b", 1),
    ("x1005 <13>a5 <13>b", 4),
    ("05 <13>a5 <13>b", 1),
    ("x15 <13>a8 <13>bcde5 <13>f", 1),  // Both 15 and 5 lead to another frame.
    ("200 ok5 <13>a5 <13>b", 6),
    ("1 ok5 <13>a5 <13>b", 4),
    ("x\n<13>y\n5 <13>a5 <13>b", 8),
    ("\r\r\n<13>y\n5 <13>a5 <13>b", 9),
  )

  expect examine(stream, true).late_start == start and verdict_of(stream) is none
  expect not starts_cleanly(stream[..each(0..=stream.size)])
}

test "less than a frame, a count and their two headers is no late start" {
  stream = each(
    "x5 <13>a",
    "x5 <13>a5 <13",
    "x5 <13>a5 hello",
    "x5 hello5 <13>b",
    "x5 <13>a 5 <13>b",
    "x5 <13>a05 <13>b",
    "x6 <192>a5 <13>b",
  )

  expect verdict_of(stream) == :newline
}

test "a stream that wouldn't have been lines has no late start" {
  stream = each("5 <13>aXX", "1 <13>a\n", "1 a1 bXX") + "5 <13>b5 <13>c"
  expect examine(stream, true).late_start is none
}
