// These tests run the real main on a simulated machine. So do those in commands/, which has a file
// for each topic, and shares the helpers here.
import server/scenarios { CommandResult, check_all_or_nothing, read_file, run_command, write_file }
import ./counted

pub fn with_tool(scene: fn()) {
  files = [("lines", "<13>a\r\n<13>b"), ("counts", "11 <13>c\n<13>d5 <13>e")]
  scenarios.run(main, autostart: false, files: files.map(x => (x.0, x.1.bytes)), scene)
}

pub fn printed(stdout: Str) -> CommandResult { CommandResult { stdout } }

pub fn refused(message: Str) -> CommandResult {
  CommandResult { exit_code: 2, stderr: "logframe: {message}\n" }
}

pub const mark = "\u{feff}"

pub fn as_frames(messages: [Text]) -> Text { messages.map(one => "{one.size} {one}").join("") }

pub table Fragment | text: Str {
  newline          | "\n"
  line_ending      | "\r\n"
  indent           | "\t"
  count            | "5 "
  priority         | "<13>"
  marker           | "[piece 1/1 00000000] "
  escaped          | "#012"
  escaped_hash     | "#043012"
  wide             | "😀€é"
  filler           | "the quick brown fox jumps over the lazy dog"
}

pub fn spelled(text: [Fragment]) -> Text { text.map(fragment => fragment.text).join("") }

pub fn check_frames_fit(stream: [u8], limit: Int) {
  var rest = stream
  while not rest.is_empty() {
    :whole(_, after) = counted.read_frame(rest) else panic("the output is counted")
    expect rest.size - after.size <= limit
    rest = after
  }
}

test "either framing becomes a counted stream" with scenarios {
  with_tool(() => {
    expect run_command("normalize --framing newline lines") == printed("5 <13>a5 <13>b")
    expect run_command("normalize --framing counted counts") == printed("11 <13>c\n<13>d5 <13>e")
    expect run_command("normalize --framing counted", input: "5 <13>a\r\n6 <13>b\n\n")
      == printed("5 <13>a6 <13>b\n")
    expect run_command("normalize --framing counted", input: "") == printed("")
  })
}

test "the output can be a file, but not an input" with scenarios {
  with_tool(() => {
    expect run_command("normalize --framing newline lines -o out") == printed("")
    expect read_file("out") == "5 <13>a5 <13>b"
    expect run_command("normalize --framing newline lines -o ./lines")
      == refused("lines is both an input and the output")
    expect run_command("normalize --framing newline - -")
      == refused("standard input can only be read once")
    expect run_command("normalize --framing newline lines gone -o out")
      == refused("gone: no such file or folder")
    expect read_file("out") == "5 <13>a5 <13>b"
  })
}

test "whatever fails, the output file is the old one or the new one" with scenarios {
  with_tool(() => {
    write_file("out", "old")
    check_all_or_nothing("normalize --framing newline lines -o out")
  })
}

test "each stream's framing is worked out by itself" with scenarios {
  with_tool(() => {
    expect run_command("normalize lines counts") == printed("5 <13>a5 <13>b11 <13>c\n<13>d5 <13>e")
    expect run_command("normalize", input: "") == printed("")
  })
}

test "a message over the limit is divided" with scenarios {
  with_tool(() => {
    expect run_command("normalize --limit 64", input: "<13>{"a".repeat(70)}\n").stdout
      == "59 <13>[piece 1/3 e73d7536] {"a".repeat(34)}59 <13>[piece 2/3 e73d7536] {"a".repeat(34)}"
        + "27 <13>[piece 3/3 e73d7536] aa"
    expect run_command("normalize --limit 63 lines")
      == refused("--limit: must be at least 64, to leave room for a piece's marker (see --help)")
  })
}

test "rejoining gives what normalizing without a limit would" with scenarios {
  trace = "<11>Jan  6 07:14:29 web app: boom\n" + "\tat größe.€(😀.java:1)\n".repeat(30)
  with_tool(() => {
    whole = run_command("normalize --limit 100000 lines - counts", input: trace)
    divided = run_command("normalize --limit 80 lines - counts", input: trace)
    expect divided.stdout.contains("[piece 10/")
    expect run_command("rejoin", input: divided.stdout) == whole
  })
}

test "pieces are rejoined across files, and a missing one is reported" with scenarios {
  with_tool(() => {
    write_file("one", "26 <13>[piece 1/2 4d0a3204] a")
    write_file("two", "26 <13>[piece 2/2 4d0a3204] b")
    expect run_command("rejoin one two") == printed("6 <13>ab")
    expect run_command("rejoin two") == CommandResult {
      exit_code: 1,
      stdout: "26 <13>[piece 2/2 4d0a3204] b",
      stderr: "logframe: message 4d0a3204 has only 1 of its 2 pieces, so it was left in pieces\n",
    }

    expect run_command("rejoin lines").exit_code == 1
  })
}

test "inspect shows each stream's framing and messages" with scenarios {
  with_tool(() => {
    listed = """
      == -: newline framing
      user.err  time=Jan  6 07:14:29  host=web  app=app
        | boom
        |   at a
      == counts: counted framing
      user.notice
        | c
        | <13>d
      user.notice
        | e
      """

    expect run_command("inspect - counts", input: "<11>Jan  6 07:14:29 web app: boom\n  at a\n")
      == printed("{listed}\n")
    expect run_command("inspect", input: "5 a\nb\nc").exit_code == 3
  })
}

test "pieces that are normalized again aren't taken for continuation lines" with scenarios {
  with_tool(() => {
    once = run_command("normalize --limit 64 lines -", input: "no header ".repeat(10)).stdout
    twice = run_command("normalize", input: once).stdout
    expect run_command("rejoin", input: twice) == printed(once)
  })
}

test "no line is attached to a counted piece, or across one" with scenarios {
  piece = "<11>a: [piece 1/2 00000000] x"
  input = ["<11>a: boom", piece, "\tat b", "<11>a: \tat c"].flat_map(line => counted.frame(line))
  with_tool(() => {
    expect run_command("rejoin", input: run_command("normalize", input: input).stdout).stdout.bytes
      == input
  })
}

test "the limit is 1024 unless it's given" with scenarios {
  fitting = "<13>" + "a".repeat(1015)
  with_tool(() => {
    expect run_command("normalize", input: fitting) == printed("1019 {fitting}")
    expect run_command("normalize", input: fitting + "a").stdout.contains("[piece 2/2 ")
  })
}

test "counted messages fit the limit, and come back as they were sent" (
  texts: [List<Fragment>],
  extra: u8,
) with scenarios {
  limit = 64 + Int(extra)
  input = (texts + [[], []]).flat_map(text => counted.frame("<11>{spelled(text)}"))

  with_tool(() => {
    sent = run_command("normalize --limit {limit}", input: input)
    expect sent.exit_code == 0 and sent.stderr.is_empty()
    check_frames_fit(sent.stdout, limit)
    expect run_command("rejoin", input: sent.stdout) == printed(input.utf8_lossy())
  })
}

test "rejoin doesn't replace an input either" with scenarios {
  with_tool(() => {
    expect run_command("rejoin counts -o counts")
      == refused("counts is both an input and the output")
  })
}

test "inspect shows no header for a line that has no priority" with scenarios {
  input = "<11>Jan 6 07:14:29 web app: boom\n<11>Jan 6 07:14:29 web app: \tat x\n"
    + "Jan 6 07:14:29.25 db pg[7]: up\n"
  listed = """
    == -: newline framing
    user.err  time=Jan 6 07:14:29  host=web  app=app
      | boom
      | \tat x
    (no header)
      | Jan 6 07:14:29.25 db pg[7]: up
    """

  with_tool(() => {
    expect run_command("inspect", input: input) == printed("{listed}\n")
  })
}

test "a trace is put together, and then sent as one line" with scenarios {
  (web, db) = ("<11>Jan  6 07:14:29 web app: ", "<14>Jan  6 07:14:29 db pg: up")
  input = "{web}boom\r\n{db}\n{web}\tat Shop.pay(Shop.java:12)\n\n\tat Shop.main(Shop.java:3)\n"
  with_tool(() => {
    expect run_command("normalize --escape-newlines", input: input) == printed(
      "97 {web}boom#012\tat Shop.pay(Shop.java:12)#012#012\tat Shop.main(Shop.java:3)29 {db}"
    )
  })
}

test "an LF inside a count is escaped, even at the message's end" with scenarios {
  input = "18 <14>db: up\r\nagain\n\n13 <14>db: café\n"
  with_tool(() => {
    expect run_command("normalize --escape-newlines", input: input)
      == printed("24 <14>db: up\r#012again#01213 <14>db: café")
  })
}

test "rules see the text before it's escaped" with scenarios {
  input = "13 <11>app: boom20 <11>app: detail\nmore13 <11>app: next"
  with_tool(() => {
    write_file("rules", "* app continues \"detail\"\n")
    expect run_command("normalize --escape-newlines --rules rules", input: input)
      == printed("31 <11>app: boom#012detail#012more13 <11>app: next")
  })
}

const declined = "<11>app: payment was declined\n\tat Shop.pay\n\tat Shop.checkout"
const declined_start = "59 <11>app: [piece 1/2 b6f84ed4] payment was declined#012\tat S"
const declined_end = "58 <11>app: [piece 2/2 b6f84ed4] hop.pay#012\tat Shop.checkout"

test "a message that only fits until it's escaped is divided" with scenarios {
  with_tool(() => {
    expect run_command("normalize --limit 64", input: "{declined}\n") == printed("60 {declined}")
    expect run_command("normalize --escape-newlines --limit 64", input: "{declined}\n")
      == printed(declined_start + declined_end)
  })
}

test "newlines are restored in rejoined and whole messages, but only on request" with scenarios {
  whole = "23 <14>db: up#012again#012"
  input = declined_end + whole + declined_start
  with_tool(() => {
    expect run_command("rejoin --restore-newlines", input: input)
      == printed("17 <14>db: up\nagain\n60 {declined}")
    expect run_command("rejoin", input: input)
      == printed("{whole}66 <11>app: payment was declined#012\tat Shop.pay#012\tat Shop.checkout")
  })
}

test "a piece that's left over isn't restored" with scenarios {
  input = "{declined_end}19 <14>db: up#012again"
  with_tool(() => {
    expect run_command("rejoin --restore-newlines", input: input) == CommandResult {
      exit_code: 1,
      stdout: "16 <14>db: up\nagain{declined_end}",
      stderr: "logframe: message b6f84ed4 has only 1 of its 2 pieces, so it was left in pieces\n",
    }
  })
}

test "pieces that don't match their checksum aren't restored" with scenarios {
  input = declined_start + declined_end.replace("pay", "buy")
  with_tool(() => {
    expect run_command("rejoin --restore-newlines", input: input) == CommandResult {
      exit_code: 1,
      stdout: input,
      stderr: "logframe: message b6f84ed4 doesn't match its checksum, so it was left in pieces\n",
    }
  })
}

test "a #012 that was cut between two pieces is restored" with scenarios {
  input = "59 <11>app: [piece 1/2 a341229f] payment was declined by bank#"
    + "59 <11>app: [piece 2/2 a341229f] 012\tat Shop.pay(Shop.java:12)"
  with_tool(() => {
    expect run_command("rejoin --restore-newlines", input: input)
      == printed("64 <11>app: payment was declined by bank\n\tat Shop.pay(Shop.java:12)")
  })
}

test "a #012 that a sender wrote doesn't come back as a newline" with scenarios {
  (message, sent) = ("26 <14>db: order #0123\nfailed", "32 <14>db: order #0430123#012failed")
  with_tool(() => {
    expect run_command("normalize --escape-newlines", input: message) == printed(sent)
    expect run_command("rejoin --restore-newlines", input: sent) == printed(message)
  })
}

test "escaped messages fit the limit, hold no LF, and come back as they were sent" (
  texts: [List<Fragment>],
  extra: u8,
) with scenarios {
  limit = 64 + Int(extra)
  input = (texts + [[], []]).flat_map(text => counted.frame("<11>{spelled(text)}"))
  escaping = "normalize --escape-newlines --limit {limit}"
  with_tool(() => {
    sent = run_command(escaping, input: input)
    expect sent.exit_code == 0 and sent.stderr.is_empty() and not sent.stdout.has('\n')
    check_frames_fit(sent.stdout, limit)
    expect run_command("rejoin --restore-newlines", input: sent.stdout)
      == printed(input.utf8_lossy())

    twice = run_command(escaping, input: sent.stdout).stdout
    expect run_command("rejoin --restore-newlines", input: twice) == sent
  })
}

test "each newline option is a flag of just one command, and is in the help" with scenarios {
  (owner, option) = each(("normalize", "--escape-newlines"), ("rejoin", "--restore-newlines"))
  with_tool(() => {
    expect run_command("--help").stdout.contains("{owner} {option}")
    expect run_command("{owner} --help").stdout.contains("\n  {option}  ")
    expect run_command("{owner} {option}=true counts").exit_code == 2
    for command in ["normalize", "rejoin", "inspect"] {
      expect run_command("{command} {option} counts").exit_code
        == if command == owner { 0 } else { 2 }
    }
  })
}

// Each message's time, host and app, as inspect shows them.
fn senders_shown(stream: Str) -> List<Text> {
  listed = run_command("inspect", input: stream).stdout
  listed.lines()[1..].filter(line => not line.starts_with("  | ")).map(line => "{line}")
}

test "an escaped LF doesn't spoil the header before it" with scenarios {
  (first, second) = each(
    ("<11>1 2027-01-06T07:14:29Z web app 7 - -", "\tat x"),
    ("<11>Jan  6 07:14:29 app:", "ValueError: bad card"),
  )

  input = "{first}\n{second}\n"
  with_tool(() => {
    sent = run_command("normalize --escape-newlines", input: input).stdout
    expect senders_shown(sent) == senders_shown(input)
  })
}

test "messages whose header an LF touches come back exactly, and their pieces keep it"
    with scenarios {
  (web, db) = ("<11>1 2027-01-06T07:14:29Z web app 7 - -", "<14>1 2027-01-06T07:14:29Z db pg - - ")
  input = as_frames([
    "{web}\n\tat x",
    "{web} \n\tat x",
    "{web} #012\tat x",
    "<11>Jan  6 07:14:29 app:\nValueError: bad card",
    "<11>Jan  6 07:14:29 db pg:\n",
    "{db}[x a=\"b\"]\n{"detail ".repeat(12)}",
  ])

  with_tool(() => {
    expect run_command("normalize --escape-newlines --limit 128 -o sent", input: input)
      == printed("")
    expect run_command("rejoin --restore-newlines sent") == printed(input)

    shown = senders_shown(input)
    expect senders_shown(read_file("sent") else panic("it was written")) == shown + [shown[5]]
  })
}
