// These tests run the real main on a simulated machine. So do those in commands/, which has a file
// for each topic, and shares the helpers here.
import server/scenarios { CommandResult, check_all_or_nothing, read_file, run_command, write_file }
import ./counted

pub fn with_tool(scene: fn()) {
  files = [("lines", "<13>a\r\n<13>b"), ("counts", "11 <13>c\n<13>d5 <13>e")]
  scenarios.run(main, autostart: false, files: files.map(x => (x.0, x.1.bytes)), scene)
}

pub fn printed(stdout: Str) -> CommandResult { CommandResult { stdout } }

pub fn refused(message: Str) -> CommandResult {
  CommandResult { exit_code: 2, stderr: "logframe: {message}\n" }
}

pub const mark = "\u{feff}"

pub fn as_frames(messages: [Text]) -> Text { messages.map(one => "{one.size} {one}").join("") }

pub table Fragment | text: Str {
  newline          | "\n"
  line_ending      | "\r\n"
  indent           | "\t"
  count            | "5 "
  priority         | "<13>"
  marker           | "[piece 1/1 00000000] "
  escaped          | "#012"
  escaped_hash     | "#043012"
  wide             | "😀€é"
  filler           | "the quick brown fox jumps over the lazy dog"
}

pub fn spelled(text: [Fragment]) -> Text { text.map(fragment => fragment.text).join("") }

pub fn check_frames_fit(stream: [u8], limit: Int) {
  var rest = stream
  while not rest.is_empty() {
    :whole(_, after) = counted.read_frame(rest) else panic("the output is counted")
    expect rest.size - after.size <= limit
    rest = after
  }
}

test "either framing becomes a counted stream" with scenarios {
  with_tool(() => {
    expect run_command("normalize --framing newline lines") == printed("5 <13>a5 <13>b")
    expect run_command("normalize --framing counted counts") == printed("11 <13>c\n<13>d5 <13>e")
    expect run_command("normalize --framing counted", input: "5 <13>a\r\n6 <13>b\n\n")
      == printed("5 <13>a6 <13>b\n")
    expect run_command("normalize --framing counted", input: "") == printed("")
  })
}

test "the output can be a file, but not an input" with scenarios {
  with_tool(() => {
    expect run_command("normalize --framing newline lines -o out") == printed("")
    expect read_file("out") == "5 <13>a5 <13>b"
    expect run_command("normalize --framing newline lines -o ./lines")
      == refused("lines is both an input and the output")
    expect run_command("normalize --framing newline - -")
      == refused("standard input can only be read once")
    expect run_command("normalize --framing newline lines gone -o out")
      == refused("gone: no such file or folder")
    expect read_file("out") == "5 <13>a5 <13>b"
  })
}

test "whatever fails, the output file is the old one or the new one" with scenarios {
  with_tool(() => {
    write_file("out", "old")
    check_all_or_nothing("normalize --framing newline lines -o out")
  })
}

test "each stream's framing is worked out by itself" with scenarios {
  with_tool(() => {
    expect run_command("normalize lines counts") == printed("5 <13>a5 <13>b11 <13>c\n<13>d5 <13>e")
    expect run_command("normalize", input: "") == printed("")
  })
}

test "a message over the limit is divided" with scenarios {
  with_tool(() => {
    expect run_command("normalize --limit 64", input: "<13>{"a".repeat(70)}\n").stdout
      == "59 <13>[piece 1/3 e73d7536] {"a".repeat(34)}59 <13>[piece 2/3 e73d7536] {"a".repeat(34)}"
        + "27 <13>[piece 3/3 e73d7536] aa"
    expect run_command("normalize --limit 63 lines")
      == refused("--limit: must be at least 64, to leave room for a piece's marker (see --help)")
  })
}

test "rejoining gives what normalizing without a limit would" with scenarios {
  trace = "<11>Jan  6 07:14:29 web app: boom\n" + "\tat größe.€(😀.java:1)\n".repeat(30)
  with_tool(() => {
    whole = run_command("normalize --limit 100000 lines - counts", input: trace)
    divided = run_command("normalize --limit 80 lines - counts", input: trace)
    expect divided.stdout.contains("[piece 10/")
    expect run_command("rejoin", input: divided.stdout) == whole
  })
}

test "pieces are rejoined across files, and a missing one is reported" with scenarios {
  with_tool(() => {
    write_file("one", "26 <13>[piece 1/2 4d0a3204] a")
    write_file("two", "26 <13>[piece 2/2 4d0a3204] b")
    expect run_command("rejoin one two") == printed("6 <13>ab")
    expect run_command("rejoin two") == CommandResult {
      exit_code: 1,
      stdout: "26 <13>[piece 2/2 4d0a3204] b",
      stderr: "logframe: message 4d0a3204 has only 1 of its 2 pieces, so it was left in pieces\n",
    }

    expect run_command("rejoin lines").exit_code == 1
  })
}

test "inspect shows each stream's framing and messages" with scenarios {
  with_tool(() => {
    listed = """
      == -: newline framing
      user.err  time=Jan  6 07:14:29  host=web  app=app
        | boom
        |   at a
      == counts: counted framing
      user.notice
        | c
        | <13>d
      user.notice
        | e
      """

    expect run_command("inspect - counts", input: "<11>Jan  6 07:14:29 web app: boom\n  at a\n")
      == printed("{listed}\n")
    expect run_command("inspect", input: "5 a\nb\nc").exit_code == 3
  })
}

test "pieces that are normalized again aren't taken for continuation lines" with scenarios {
  with_tool(() => {
    once = run_command("normalize --limit 64 lines -", input: "no header ".repeat(10)).stdout
    twice = run_command("normalize", input: once).stdout
    expect run_command("rejoin", input: twice) == printed(once)
  })
}

test "no line is attached to a counted piece, or across one" with scenarios {
  piece = "<11>a: [piece 1/2 00000000] x"
  input = ["<11>a: boom", piece, "\tat b", "<11>a: \tat c"].flat_map(line => counted.frame(line))
  with_tool(() => {
    expect run_command("rejoin", input: run_command("normalize", input: input).stdout).stdout.bytes
      == input
  })
}

test "the limit is 1024 unless it's given" with scenarios {
  fitting = "<13>" + "a".repeat(1015)
  with_tool(() => {
    expect run_command("normalize", input: fitting) == printed("1019 {fitting}")
    expect run_command("normalize", input: fitting + "a").stdout.contains("[piece 2/2 ")
  })
}

test "counted messages fit the limit, and come back as they were sent" (
  texts: [List<Fragment>],
  extra: u8,
) with scenarios {
  limit = 64 + Int(extra)
  input = (texts + [[], []]).flat_map(text => counted.frame("<11>{spelled(text)}"))

  with_tool(() => {
    sent = run_command("normalize --limit {limit}", input: input)
    expect sent.exit_code == 0 and sent.stderr.is_empty()
    check_frames_fit(sent.stdout, limit)
    expect run_command("rejoin", input: sent.stdout) == printed(input.utf8_lossy())
  })
}

test "rejoin doesn't replace an input either" with scenarios {
  with_tool(() => {
    expect run_command("rejoin counts -o counts")
      == refused("counts is both an input and the output")
  })
}

test "inspect shows no header for a line that has no priority" with scenarios {
  input = "<11>Jan 6 07:14:29 web app: boom\n<11>Jan 6 07:14:29 web app: \tat x\n"
    + "Jan 6 07:14:29.25 db pg[7]: up\n"
  listed = """
    == -: newline framing
    user.err  time=Jan 6 07:14:29  host=web  app=app
      | boom
      | \tat x
    (no header)
      | Jan 6 07:14:29.25 db pg[7]: up
    """

  with_tool(() => {
    expect run_command("inspect", input: input) == printed("{listed}\n")
  })
}

const shop = "<11>Jan  6 07:14:29 web1 shop[7]: "

// Expects these rules to make just these messages of the lines, in either framing.
fn check_rules(file: Str, lines: [Text], messages: [Text]) {
  with_tool(() => {
    write_file("rules", file)
    expect run_command(
      "normalize --rules rules",
      input: each(lines.join("\n") + "\n", as_frames(lines)),
    ) == printed(as_frames(messages))
  })
}

const chained_traceback = """
  2027-01-06 pay failed
  Traceback (most recent call last):
    File "a.py", line 1
  KeyError: 'card'

  During handling of the above exception, another exception occurred:

  Traceback (most recent call last):
    File "a.py", line 3
  ValueError: 1 error
  card: missing
  """

test "rules keep one sender's chained traceback whole" with scenarios {
  trace = chained_traceback.lines().map(text => shop + text)
  others = ["one", "two"].map(text => "<11>Jan  6 07:14:29 db shop: {text}")
  later: List<Text> = ["{shop}2027-01-06 next", "<11>Jan  6 07:14:29 web1 shop[8]: other process"]
  check_rules(
    "# host app kind value\nweb* shop starts \"20[0-9][0-9]-*\"\nweb* shop continues \"*\"\n",
    trace[..4] + others + trace[4..] + later,
    [shop + chained_traceback] + others + later,
  )
}

test "a starts rule outranks indentation and a traceback's end" with scenarios {
  heading = "Traceback (most recent call last):"
  check_rules(
    "{mark}* shop starts \"  \\* *\"\r\n\r\n\t*\tshop\tstarts  \"say \"?\"\" \r\n",
    ["list", "  * item", "  more", heading, "  File x", `say "é"`].map(text => shop + text),
    ["{shop}list", "{shop}  * item\n  more", "{shop}{heading}\n  File x", "{shop}say \"é\""],
  )
}

test "no rule applies to a line with no priority, or whose header names no sender" with scenarios {
  others: List<Text> = [
    "<11>one",
    "<11>two",
    "Jan  6 07:14:29 web1 shop[7]: no priority",
    "<14>Jan  6 07:14:29 web1 shop[7]: info",
  ]

  check_rules(
    "* * starts \"bare*\"\n* * continues \"*\"\n",
    ["{shop}boom", "bare line"] + others + ["{shop}more"],
    ["{shop}boom\nbare line\nmore"] + others,
  )
}

test "a bad rule or an unreadable rules file stops everything" with scenarios {
  command = each("normalize", "normalize -o out", "inspect")
  (file, message) = each(
    ("rules", "rules: line 3: unclosed set"),
    ("gone", "gone: no such file or folder"),
    (
      "-",
      "--rules: - isn't accepted in place of a file. "
        + "For a file with that name, write ./- (see --help)",
    ),
  )

  with_tool(() => {
    write_file("rules", "# mine\n* * pause 3600\n* shop starts \"[0-9*\"\n* * pause 3601\n")
    expect run_command("{command} --rules {file}", input: each("{shop}boom\n", "11 apples sold"))
      == refused(message)
    expect read_file("out") is none
  })
}

test "the output can't be the rules file" with scenarios {
  with_tool(() => {
    write_file("my.rules", "* * pause 5\n")
    command = "normalize --rules my.rules -o {each("my.rules", "./my.rules")}"
    expect run_command(command, input: "{shop}boom\n")
      == refused("my.rules is both an input and the output")
    expect read_file("my.rules") == "* * pause 5\n"
  })
}

test "each sender has the first pause that applies to it" with scenarios {
  job = "<11>Jan  6 07:14:00 web1 batch: job"
  late_step = "<11>Jan  6 07:14:51 web1 batch: step 2"
  boom = "<11>Jan  6 07:14:51 web1 shop[7]: boom"
  late_frame = "<11>Jan  6 07:14:52 web1 shop[7]: \tat z"
  check_rules(
    "* batch pause 20\n* * pause 0\n* batch continues \"step *\"\n",
    [
      job,
      "<11>Jan  6 07:14:20 web1 batch: \tat x",
      "<11>Jan  6 07:14:30 web1 batch: step 1",
      late_step,
      boom,
      "<11>Jan  6 07:14:51 web1 shop[7]: \tat y",
      late_frame,
    ],
    ["{job}\n\tat x\nstep 1", late_step, "{boom}\n\tat y", late_frame],
  )
}

test "an ignored element doesn't keep lines apart, and the first line keeps its own"
    with scenarios {
  sender = "<11>1 2027-01-06T07:14:29Z web1 shop 7 - "
  first = sender + `[meta sequenceId="1"] boom`
  last = sender + `[meta sequenceId="4"][metadata k="v"] ` + "\tat c"
  check_rules(
    "* * ignore meta\n* * continues \"java.*Exception\"\n",
    [
      first,
      sender + `[meta sequenceId="2" x="a\]b"] ` + "java.io.IOException\n\tat a",
      sender + "- \tat b",
      last,
    ],
    ["{first}\njava.io.IOException\n\tat a\n\tat b", last],
  )
}

test "inspect counts the lines that each rule decided, over all streams" with scenarios {
  file = """
    # Go
    * api continues ""
    * api continues "goroutine [0-9]*"
    * api pause 5

    ?* api starts "*"
    """

  with_tool(() => {
    write_file("rules", "{file}\n")
    write_file("a.log", "<11>api: panic: x\n<11>api: \n<11>api: goroutine 1 [running]:\n")
    write_file("b.log", "<11>api: goroutine 2 [idle]:\n")
    expect run_command("inspect --rules rules a.log b.log") == printed(
      "== a.log: newline framing\nuser.err  app=api\n  | panic: x\n  | \n  | goroutine 1 [running]:\n"
        + "== b.log: newline framing\nuser.err  app=api\n  | goroutine 2 [idle]:\n"
        + "== rules line 2: matched 1\n== rules line 3: matched 2\n== rules line 6: matched 0\n"
    )
  })
}

test "no rule decides a counted piece, and the counts follow damage but not a question"
    with scenarios {
  input = as_frames(["<11>a: boom", "<11>a: [piece 1/2 00000000] x", "<11>a: more"]) + "oops"
  with_tool(() => {
    write_file("rules", "* * starts \"boom\"\n* * continues \"*\"")
    plain = run_command("inspect", input: input)
    stdout = "{plain.stdout}== rules line 1: matched 1\n== rules line 2: matched 1\n"
    expect run_command("inspect --rules rules", input: input)
      == CommandResult { ..plain, exit_code: 1, stdout }

    asked = run_command("inspect --rules rules", input: "11 apples sold")
    expect asked.exit_code == 3 and asked.stdout == ""
  })
}

const readme: [u8] = embed "../README.md"

const go_panic = """
  panic: runtime error: invalid memory address or nil pointer dereference
  [signal SIGSEGV: segmentation violation code=0x1 addr=0x0 pc=0x4a6654]

  goroutine 17 [running]:
  panic(\{0x4b68c0?, 0x58c330?})
  \truntime/panic.go:860 +0x13a
  main.(*Shop).pay(0x0?, \{0x0?, 0x0?})
  \tshop.go:5 +0x34
  ...12 frames elided...
  created by main.main in goroutine 1
  \tshop.go:6 +0x72
  exit status 2
  """

const java_frames = "\tat Shop.pay(Shop.java:12)\nCaused by: java.io.IOException\n\t... 8 more"

test "the rules in README.md keep each trace whole, and apart from the records around it"
    with scenarios {
  (_, some(after)) = readme.cut_bytes("```rules\n") else panic("it has rules")
  thrown = "java.lang.{each("IllegalStateException", "OutOfMemoryError")}{each("", ": no card")}"
  (app, trace) = each(
    ("shop", chained_traceback),
    ("api", go_panic),
    ("billing", "ERROR pay failed\n{thrown}\n{java_frames}"),
  )

  sender = "<11>Jan  6 07:14:29 web1 {app}[7]: "
  texts = ["2027-01-06 up", trace, trace, "2027-01-06 called shop.pay (twice)"]
  check_rules(
    after.cut_bytes("```").0.utf8_lossy(),
    texts.join("\n").lines().map(text => sender + text),
    texts.map(text => sender + text),
  )
}

test "a trace is put together, and then sent as one line" with scenarios {
  (web, db) = ("<11>Jan  6 07:14:29 web app: ", "<14>Jan  6 07:14:29 db pg: up")
  input = "{web}boom\r\n{db}\n{web}\tat Shop.pay(Shop.java:12)\n\n\tat Shop.main(Shop.java:3)\n"
  with_tool(() => {
    expect run_command("normalize --escape-newlines", input: input) == printed(
      "97 {web}boom#012\tat Shop.pay(Shop.java:12)#012#012\tat Shop.main(Shop.java:3)29 {db}"
    )
  })
}

test "an LF inside a count is escaped, even at the message's end" with scenarios {
  input = "18 <14>db: up\r\nagain\n\n13 <14>db: café\n"
  with_tool(() => {
    expect run_command("normalize --escape-newlines", input: input)
      == printed("24 <14>db: up\r#012again#01213 <14>db: café")
  })
}

test "rules see the text before it's escaped" with scenarios {
  input = "13 <11>app: boom20 <11>app: detail\nmore13 <11>app: next"
  with_tool(() => {
    write_file("rules", "* app continues \"detail\"\n")
    expect run_command("normalize --escape-newlines --rules rules", input: input)
      == printed("31 <11>app: boom#012detail#012more13 <11>app: next")
  })
}

const declined = "<11>app: payment was declined\n\tat Shop.pay\n\tat Shop.checkout"
const declined_start = "59 <11>app: [piece 1/2 b6f84ed4] payment was declined#012\tat S"
const declined_end = "58 <11>app: [piece 2/2 b6f84ed4] hop.pay#012\tat Shop.checkout"

test "a message that only fits until it's escaped is divided" with scenarios {
  with_tool(() => {
    expect run_command("normalize --limit 64", input: "{declined}\n") == printed("60 {declined}")
    expect run_command("normalize --escape-newlines --limit 64", input: "{declined}\n")
      == printed(declined_start + declined_end)
  })
}

test "newlines are restored in rejoined and whole messages, but only on request" with scenarios {
  whole = "23 <14>db: up#012again#012"
  input = declined_end + whole + declined_start
  with_tool(() => {
    expect run_command("rejoin --restore-newlines", input: input)
      == printed("17 <14>db: up\nagain\n60 {declined}")
    expect run_command("rejoin", input: input)
      == printed("{whole}66 <11>app: payment was declined#012\tat Shop.pay#012\tat Shop.checkout")
  })
}

test "a piece that's left over isn't restored" with scenarios {
  input = "{declined_end}19 <14>db: up#012again"
  with_tool(() => {
    expect run_command("rejoin --restore-newlines", input: input) == CommandResult {
      exit_code: 1,
      stdout: "16 <14>db: up\nagain{declined_end}",
      stderr: "logframe: message b6f84ed4 has only 1 of its 2 pieces, so it was left in pieces\n",
    }
  })
}

test "pieces that don't match their checksum aren't restored" with scenarios {
  input = declined_start + declined_end.replace("pay", "buy")
  with_tool(() => {
    expect run_command("rejoin --restore-newlines", input: input) == CommandResult {
      exit_code: 1,
      stdout: input,
      stderr: "logframe: message b6f84ed4 doesn't match its checksum, so it was left in pieces\n",
    }
  })
}

test "a #012 that was cut between two pieces is restored" with scenarios {
  input = "59 <11>app: [piece 1/2 a341229f] payment was declined by bank#"
    + "59 <11>app: [piece 2/2 a341229f] 012\tat Shop.pay(Shop.java:12)"
  with_tool(() => {
    expect run_command("rejoin --restore-newlines", input: input)
      == printed("64 <11>app: payment was declined by bank\n\tat Shop.pay(Shop.java:12)")
  })
}

test "a #012 that a sender wrote doesn't come back as a newline" with scenarios {
  (message, sent) = ("26 <14>db: order #0123\nfailed", "32 <14>db: order #0430123#012failed")
  with_tool(() => {
    expect run_command("normalize --escape-newlines", input: message) == printed(sent)
    expect run_command("rejoin --restore-newlines", input: sent) == printed(message)
  })
}

test "escaped messages fit the limit, hold no LF, and come back as they were sent" (
  texts: [List<Fragment>],
  extra: u8,
) with scenarios {
  limit = 64 + Int(extra)
  input = (texts + [[], []]).flat_map(text => counted.frame("<11>{spelled(text)}"))
  escaping = "normalize --escape-newlines --limit {limit}"
  with_tool(() => {
    sent = run_command(escaping, input: input)
    expect sent.exit_code == 0 and sent.stderr.is_empty() and not sent.stdout.has('\n')
    check_frames_fit(sent.stdout, limit)
    expect run_command("rejoin --restore-newlines", input: sent.stdout)
      == printed(input.utf8_lossy())

    twice = run_command(escaping, input: sent.stdout).stdout
    expect run_command("rejoin --restore-newlines", input: twice) == sent
  })
}

test "each newline option is a flag of just one command, and is in the help" with scenarios {
  (owner, option) = each(("normalize", "--escape-newlines"), ("rejoin", "--restore-newlines"))
  with_tool(() => {
    expect run_command("--help").stdout.contains("{owner} {option}")
    expect run_command("{owner} --help").stdout.contains("\n  {option}  ")
    expect run_command("{owner} {option}=true counts").exit_code == 2
    for command in ["normalize", "rejoin", "inspect"] {
      expect run_command("{command} {option} counts").exit_code
        == if command == owner { 0 } else { 2 }
    }
  })
}

test "a rule for a whole host keeps its apps apart, though no space follows their tags"
    with scenarios {
  web = "<11>Jan  6 07:14:29 web "
  check_rules(
    "web * continues \"*\"\n",
    ["{web}sshd:login", "{web}cron:job", "{web}sshd:logout"],
    ["{web}sshd:login\nlogout", "{web}cron:job"],
  )
}

// Each message's time, host and app, as inspect shows them.
fn senders_shown(stream: Str) -> List<Text> {
  listed = run_command("inspect", input: stream).stdout
  listed.lines()[1..].filter(line => not line.starts_with("  | ")).map(line => "{line}")
}

test "an escaped LF doesn't spoil the header before it" with scenarios {
  (first, second) = each(
    ("<11>1 2027-01-06T07:14:29Z web app 7 - -", "\tat x"),
    ("<11>Jan  6 07:14:29 app:", "ValueError: bad card"),
  )

  input = "{first}\n{second}\n"
  with_tool(() => {
    sent = run_command("normalize --escape-newlines", input: input).stdout
    expect senders_shown(sent) == senders_shown(input)
  })
}

test "messages whose header an LF touches come back exactly, and their pieces keep it"
    with scenarios {
  (web, db) = ("<11>1 2027-01-06T07:14:29Z web app 7 - -", "<14>1 2027-01-06T07:14:29Z db pg - - ")
  input = as_frames([
    "{web}\n\tat x",
    "{web} \n\tat x",
    "{web} #012\tat x",
    "<11>Jan  6 07:14:29 app:\nValueError: bad card",
    "<11>Jan  6 07:14:29 db pg:\n",
    "{db}[x a=\"b\"]\n{"detail ".repeat(12)}",
  ])

  with_tool(() => {
    expect run_command("normalize --escape-newlines --limit 128 -o sent", input: input)
      == printed("")
    expect run_command("rejoin --restore-newlines sent") == printed(input)

    shown = senders_shown(input)
    expect senders_shown(read_file("sent") else panic("it was written")) == shown + [shown[5]]
  })
}
