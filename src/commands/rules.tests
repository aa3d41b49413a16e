// The user's own continuation rules.
import server/scenarios { CommandResult, read_file, run_command, write_file }
import ../main { as_frames, bom, printed, refused, with_tool }

const readme: [u8] = embed "../../README.md"

const shop = "<11>Jan  6 07:14:29 web1 shop[7]: "

const chained_traceback = """
  2027-01-06 pay failed
  Traceback (most recent call last):
    File "a.py", line 1
  KeyError: 'card'

  During handling of the above exception, another exception occurred:

  Traceback (most recent call last):
    File "a.py", line 3
  ValueError: 1 error
  card: missing
  """

const go_panic = """
  panic: runtime error: invalid memory address or nil pointer dereference
  [signal SIGSEGV: segmentation violation code=0x1 addr=0x0 pc=0x4a6654]

  goroutine 17 [running]:
  panic(\{0x4b68c0?, 0x58c330?})
  \truntime/panic.go:860 +0x13a
  main.(*Shop).pay(0x0?, \{0x0?, 0x0?})
  \tshop.go:5 +0x34
  ...12 frames elided...
  created by main.main in goroutine 1
  \tshop.go:6 +0x72
  exit status 2
  """

const java_frames = "\tat Shop.pay(Shop.java:12)\nCaused by: java.io.IOException\n\t... 8 more"

// Expects these rules to make just these messages of the lines, in either framing.
fn check_rules(file: Str, lines: [Text], messages: [Text]) {
  with_tool(() => {
    write_file("rules", file)
    expect run_command(
      "normalize --rules rules",
      input: each(lines.join("\n") + "\n", as_frames(lines)),
    ) == printed(as_frames(messages))
  })
}

test "rules keep one sender's chained traceback whole" with scenarios {
  trace = chained_traceback.lines().map(text => shop + text)
  others = ["one", "two"].map(text => "<11>Jan  6 07:14:29 db shop: {text}")
  later: List<Text> = ["{shop}2027-01-06 next", "<11>Jan  6 07:14:29 web1 shop[8]: other process"]
  check_rules(
    "# host app kind value\nweb* shop starts \"20[0-9][0-9]-*\"\nweb* shop continues \"*\"\n",
    trace[..4] + others + trace[4..] + later,
    [shop + chained_traceback] + others + later,
  )
}

test "a starts rule outranks indentation and a traceback's end" with scenarios {
  heading = "Traceback (most recent call last):"
  check_rules(
    "{bom}* shop starts \"  \\* *\"\r\n\r\n\t*\tshop\tstarts  \"say \"?\"\" \r\n",
    ["list", "  * item", "  more", heading, "  File x", `say "é"`].map(text => shop + text),
    ["{shop}list", "{shop}  * item\n  more", "{shop}{heading}\n  File x", "{shop}say \"é\""],
  )
}

test "no rule applies to a line with no priority, or whose header names no sender" with scenarios {
  others: List<Text> = [
    "<11>one",
    "<11>two",
    "Jan  6 07:14:29 web1 shop[7]: no priority",
    "<14>Jan  6 07:14:29 web1 shop[7]: info",
  ]

  check_rules(
    "* * starts \"bare*\"\n* * continues \"*\"\n",
    ["{shop}boom", "bare line"] + others + ["{shop}more"],
    ["{shop}boom\nbare line\nmore"] + others,
  )
}

test "a rule for a whole host keeps its apps apart, though no space follows their tags"
    with scenarios {
  web = "<11>Jan  6 07:14:29 web "
  check_rules(
    "web * continues \"*\"\n",
    ["{web}sshd:login", "{web}cron:job", "{web}sshd:logout"],
    ["{web}sshd:login\nlogout", "{web}cron:job"],
  )
}

test "each sender has the first pause that applies to it" with scenarios {
  job = "<11>Jan  6 07:14:00 web1 batch: job"
  late_step = "<11>Jan  6 07:14:51 web1 batch: step 2"
  boom = "<11>Jan  6 07:14:51 web1 shop[7]: boom"
  late_frame = "<11>Jan  6 07:14:52 web1 shop[7]: \tat z"
  check_rules(
    "* batch pause 20\n* * pause 0\n* batch continues \"step *\"\n",
    [
      job,
      "<11>Jan  6 07:14:20 web1 batch: \tat x",
      "<11>Jan  6 07:14:30 web1 batch: step 1",
      late_step,
      boom,
      "<11>Jan  6 07:14:51 web1 shop[7]: \tat y",
      late_frame,
    ],
    ["{job}\n\tat x\nstep 1", late_step, "{boom}\n\tat y", late_frame],
  )
}

test "an ignored element doesn't keep lines apart, and the first line keeps its own"
    with scenarios {
  sender = "<11>1 2027-01-06T07:14:29Z web1 shop 7 - "
  first = sender + `[meta sequenceId="1"] boom`
  last = sender + `[meta sequenceId="4"][metadata k="v"] ` + "\tat c"
  check_rules(
    "* * ignore meta\n* * continues \"java.*Exception\"\n",
    [
      first,
      sender + `[meta sequenceId="2" x="a\]b"] ` + "java.io.IOException\n\tat a",
      sender + "- \tat b",
      last,
    ],
    ["{first}\njava.io.IOException\n\tat a\n\tat b", last],
  )
}

test "the rules in README.md keep each trace whole, and apart from the records around it"
    with scenarios {
  (_, some(after)) = readme.cut_bytes("```rules\n") else panic("it has rules")
  thrown = "java.lang.{each("IllegalStateException", "OutOfMemoryError")}{each("", ": no card")}"
  (app, trace) = each(
    ("shop", chained_traceback),
    ("api", go_panic),
    ("billing", "ERROR pay failed\n{thrown}\n{java_frames}"),
  )

  sender = "<11>Jan  6 07:14:29 web1 {app}[7]: "
  texts = ["2027-01-06 up", trace, trace, "2027-01-06 called shop.pay (twice)"]
  check_rules(
    after.cut_bytes("```").0.utf8_lossy(),
    texts.join("\n").lines().map(text => sender + text),
    texts.map(text => sender + text),
  )
}

test "inspect counts the lines that each rule decided, over all streams" with scenarios {
  file = """
    # Go
    * api continues ""
    * api continues "goroutine [0-9]*"
    * api pause 5

    ?* api starts "*"
    """

  with_tool(() => {
    write_file("rules", "{file}\n")
    write_file("a.log", "<11>api: panic: x\n<11>api: \n<11>api: goroutine 1 [running]:\n")
    write_file("b.log", "<11>api: goroutine 2 [idle]:\n")
    expect run_command("inspect --rules rules a.log b.log") == printed(
      "== a.log: newline framing\nuser.err  app=api\n  | panic: x\n  | \n  | goroutine 1 [running]:\n"
        + "== b.log: newline framing\nuser.err  app=api\n  | goroutine 2 [idle]:\n"
        + "== rules line 2: matched 1\n== rules line 3: matched 2\n== rules line 6: matched 0\n"
    )
  })
}

test "no rule decides a counted piece, and the counts follow damage but not a question"
    with scenarios {
  input = as_frames(["<11>a: boom", "<11>a: [piece 1/2 00000000] x", "<11>a: more"]) + "oops"
  with_tool(() => {
    write_file("rules", "* * starts \"boom\"\n* * continues \"*\"")
    plain = run_command("inspect", input: input)
    stdout = "{plain.stdout}== rules line 1: matched 1\n== rules line 2: matched 1\n"
    expect run_command("inspect --rules rules", input: input)
      == CommandResult { ..plain, exit_code: 1, stdout }

    asked = run_command("inspect --rules rules", input: "11 apples sold")
    expect asked.exit_code == 3 and asked.stdout == ""
  })
}

test "a bad rule or an unreadable rules file stops everything" with scenarios {
  command = each("normalize", "normalize -o out", "inspect")
  (file, message) = each(
    ("rules", "rules: line 3: unclosed set"),
    ("gone", "gone: no such file or folder"),
    (
      "-",
      "--rules: - isn't accepted in place of a file. "
        + "For a file with that name, write ./- (see --help)",
    ),
  )

  with_tool(() => {
    write_file("rules", "# mine\n* * pause 3600\n* shop starts \"[0-9*\"\n* * pause 3601\n")
    expect run_command("{command} --rules {file}", input: each("{shop}boom\n", "11 apples sold"))
      == refused(message)
    expect read_file("out") is none
  })
}

test "the output can't be the rules file" with scenarios {
  with_tool(() => {
    write_file("my.rules", "* * pause 5\n")
    command = "normalize --rules my.rules -o {each("my.rules", "./my.rules")}"
    expect run_command(command, input: "{shop}boom\n")
      == refused("my.rules is both an input and the output")
    expect read_file("my.rules") == "* * pause 5\n"
  })
}
