// These tests run the real main on a simulated machine. So do those in commands/, which has a file
// for each topic, and shares the helpers here.
import server/scenarios { CommandResult, check_all_or_nothing, read_file, run_command, write_file }

pub fn with_tool(scene: fn()) {
  files = [("lines", "<13>a\r\n<13>b"), ("counts", "11 <13>c\n<13>d5 <13>e")]
  scenarios.run(main, autostart: false, files: files.map(x => (x.0, x.1.bytes)), scene)
}

pub fn printed(stdout: Str) -> CommandResult { CommandResult { stdout } }

pub fn refused(message: Str) -> CommandResult {
  CommandResult { exit_code: 2, stderr: "logframe: {message}\n" }
}

pub const bom = "\u{feff}"  // a byte-order mark

// This doesn't call `counted.frame`, so that a slip there can't change what's expected too.
pub fn as_frames(messages: [Text]) -> Text { messages.map(one => "{one.size} {one}").join("") }

pub table Fragment | text: Str {
  newline          | "\n"
  line_ending      | "\r\n"
  indent           | "\t"
  count            | "5 "
  priority         | "<13>"
  marker           | "[piece 1/1 00000000] "
  escaped          | "#012"
  escaped_hash     | "#043012"
  wide             | "😀€é"
  filler           | "the quick brown fox jumps over the lazy dog"
}

pub fn spelled(text: [Fragment]) -> Text { text.map(fragment => fragment.text).join("") }

test "either framing becomes a counted stream" with scenarios {
  with_tool(() => {
    expect run_command("normalize --framing newline lines") == printed("5 <13>a5 <13>b")
    expect run_command("normalize --framing counted counts") == printed("11 <13>c\n<13>d5 <13>e")
    expect run_command("normalize --framing counted", input: "5 <13>a\r\n6 <13>b\n\n")
      == printed("5 <13>a6 <13>b\n")
    expect run_command("normalize --framing counted", input: "") == printed("")
  })
}

test "each stream's framing is worked out by itself" with scenarios {
  with_tool(() => {
    expect run_command("normalize lines counts") == printed("5 <13>a5 <13>b11 <13>c\n<13>d5 <13>e")
    expect run_command("normalize", input: "") == printed("")
  })
}

test "inspect shows each stream's framing and messages" with scenarios {
  with_tool(() => {
    listed = """
      == -: newline framing
      user.err  time=Jan  6 07:14:29  host=web  app=app
        | boom
        |   at a
      == counts: counted framing
      user.notice
        | c
        | <13>d
      user.notice
        | e
      """

    expect run_command("inspect - counts", input: "<11>Jan  6 07:14:29 web app: boom\n  at a\n")
      == printed("{listed}\n")
    expect run_command("inspect", input: "5 a\nb\nc").exit_code == 3
  })
}

test "inspect shows no header for a line that has no priority" with scenarios {
  input = "<11>Jan 6 07:14:29 web app: boom\n<11>Jan 6 07:14:29 web app: \tat x\n"
    + "Jan 6 07:14:29.25 db pg[7]: up\n"
  listed = """
    == -: newline framing
    user.err  time=Jan 6 07:14:29  host=web  app=app
      | boom
      | \tat x
    (no header)
      | Jan 6 07:14:29.25 db pg[7]: up
    """

  with_tool(() => {
    expect run_command("inspect", input: input) == printed("{listed}\n")
  })
}

test "the output can be a file, but not an input" with scenarios {
  with_tool(() => {
    expect run_command("normalize --framing newline lines -o out") == printed("")
    expect read_file("out") == "5 <13>a5 <13>b"
    expect run_command("normalize --framing newline lines -o ./lines")
      == refused("lines is both an input and the output")
    expect run_command("normalize --framing newline - -")
      == refused("standard input can only be read once")
    expect run_command("normalize --framing newline lines gone -o out")
      == refused("gone: no such file or folder")
    expect read_file("out") == "5 <13>a5 <13>b"
  })
}

test "rejoin doesn't replace an input either" with scenarios {
  with_tool(() => {
    expect run_command("rejoin counts -o counts")
      == refused("counts is both an input and the output")
  })
}

test "whatever fails, the output file is the old one or the new one" with scenarios {
  with_tool(() => {
    write_file("out", "old")
    check_all_or_nothing("normalize --framing newline lines -o out")
  })
}
