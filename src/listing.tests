test "every field is shown" {
  expect entry("<191>1 2027-01-06T07:14:29Z web app 7 ID1 [x] a\n\tb")
    == "local7.debug  time=2027-01-06T07:14:29Z  host=web  app=app  process=7  id=ID1  data=[x]\n"
      + "  | a\n  | \tb\n"
  expect entry("<0>a") == "kern.emerg\n  | a\n"
  expect entry("a") == "(no header)\n  | a\n"
}

test "a message can't control the terminal" {
  expect printable(concat(["é\u{1b}[2J\r", [u8(0xff)]])) == `é\x1b[2J\x0d\xff`
}
