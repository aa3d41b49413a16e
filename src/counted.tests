test "a frame counts bytes, and not characters" { expect frame("é\n") == "3 é\n".bytes }

test "a newline doesn't end a frame" {
  expect read_frame("7 a\n<13>b2 c") == :whole("a\n<13>b", "2 c")
}

test "every beginning of a frame is cut short" {
  expect read_frame("12 hello, world"[..each(1..15)]) is :cut_short(_)
  expect read_frame("12 hello") == :cut_short("hello")
}

test "what isn't a count" {
  text = each("", "<13>a", "0 ", "01 a", "-1 a", "1\na", "1a", " 1 a", "99999999999999999999 a")
  expect read_frame(text) == :no_count
}
