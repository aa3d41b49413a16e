// Dividing messages into pieces, and rejoining them.
import server/scenarios { CommandResult, run_command, write_file }
import ../counted
import ../main { Fragment, as_frames, printed, refused, spelled, with_tool }

fn check_frames_fit(stream: [u8], limit: Int) {
  var rest = stream
  while not rest.is_empty() {
    :whole(_, after) = counted.read_frame(rest) else panic("the output is counted")
    expect rest.size - after.size <= limit
    rest = after
  }
}

test "a message over the limit is divided" with scenarios {
  with_tool(() => {
    expect run_command("normalize --limit 64", input: "<13>{"a".repeat(70)}\n").stdout
      == "59 <13>[piece 1/3 e73d7536] {"a".repeat(34)}59 <13>[piece 2/3 e73d7536] {"a".repeat(34)}"
        + "27 <13>[piece 3/3 e73d7536] aa"
    expect run_command("normalize --limit 63 lines")
      == refused("--limit: must be at least 64, to leave room for a piece's marker (see --help)")
  })
}

test "each piece repeats the header, and holds whole characters" with scenarios {
  web = "<11>Jan  6 07:14:29 web app: "
  with_tool(() => {
    expect run_command("normalize --limit 72", input: "{web}prix: {"€".repeat(13)}\n") == printed(
      "65 {web}[piece 1/3 dfc89d2a] prix: €€€"
        + "65 {web}[piece 2/3 dfc89d2a] €€€€€"
        + "65 {web}[piece 3/3 dfc89d2a] €€€€€"
    )
  })
}

test "a message that quotes a marker is wrapped in a piece" with scenarios {
  with_tool(() => {
    expect run_command("normalize", input: "<13>app: saw [piece 1/2 00000000] x\n")
      == printed("56 <13>app: [piece 1/1 550e18f2] saw [piece 1/2 00000000] x")
  })
}

test "the limit is 1024 unless it's given" with scenarios {
  fitting = "<13>" + "a".repeat(1015)
  with_tool(() => {
    expect run_command("normalize", input: fitting) == printed("1019 {fitting}")
    expect run_command("normalize", input: fitting + "a").stdout.contains("[piece 2/2 ")
  })
}

test "messages fit the limit, escaped or not, and come back as they were sent" (
  texts: [List<Fragment>],
  extra: u8,
) with scenarios {
  (limit, escapes) = (64 + Int(extra), each(false, true))
  normalize = "normalize --limit {limit}{if escapes { " --escape-newlines" } else { "" }}"
  rejoin = if escapes { "rejoin --restore-newlines" } else { "rejoin" }
  input = as_frames((texts + [[], []]).map(text => "<11>{spelled(text)}"))
  with_tool(() => {
    sent = run_command(normalize, input: input)
    expect sent.exit_code == 0 and sent.stderr.is_empty()
    if escapes { expect not sent.stdout.has('\n') }
    check_frames_fit(sent.stdout, limit)
    expect run_command(rejoin, input: sent.stdout) == printed(input)

    twice = run_command(normalize, input: sent.stdout).stdout
    expect run_command(rejoin, input: twice) == sent
  })
}

test "rejoining gives what normalizing without a limit would" with scenarios {
  trace = "<11>Jan  6 07:14:29 web app: boom\n" + "\tat größe.€(😀.java:1)\n".repeat(30)
  with_tool(() => {
    whole = run_command("normalize --limit 100000 lines - counts", input: trace)
    divided = run_command("normalize --limit 80 lines - counts", input: trace)
    expect divided.stdout.contains("[piece 10/")
    expect run_command("rejoin", input: divided.stdout) == whole
  })
}

test "pieces are rejoined across files, and a missing one is reported" with scenarios {
  with_tool(() => {
    write_file("one", "26 <13>[piece 1/2 4d0a3204] a")
    write_file("two", "26 <13>[piece 2/2 4d0a3204] b")
    expect run_command("rejoin one two") == printed("6 <13>ab")
    expect run_command("rejoin two") == CommandResult {
      exit_code: 1,
      stdout: "26 <13>[piece 2/2 4d0a3204] b",
      stderr: "logframe: message 4d0a3204 has only 1 of its 2 pieces, so it was left in pieces\n",
    }

    expect run_command("rejoin lines").exit_code == 1
  })
}

test "pieces that fail their checksum are passed on when the last one arrives" with scenarios {
  (first, last) =
    ("35 <13>app: [piece 1/2 70a88dfc] paid ", "34 <13>app: [piece 2/2 70a88dfc] 9000")
  with_tool(() => {
    write_file("a", "{first}10 <14>db: up")
    write_file("b", last)
    expect run_command("rejoin a b") == CommandResult {
      exit_code: 1,
      stdout: "10 <14>db: up{first}{last}",
      stderr: "logframe: message 70a88dfc doesn't match its checksum, so it was left in pieces\n",
    }
  })
}

test "pieces that are normalized again aren't taken for continuation lines" with scenarios {
  with_tool(() => {
    once = run_command("normalize --limit 64 lines -", input: "no header ".repeat(10)).stdout
    twice = run_command("normalize", input: once).stdout
    expect run_command("rejoin", input: twice) == printed(once)
  })
}

test "no line is attached to a counted piece, or across one" with scenarios {
  piece = "<11>a: [piece 1/2 00000000] x"
  input = as_frames(["<11>a: boom", piece, "\tat b", "<11>a: \tat c"])
  with_tool(() => {
    expect run_command("rejoin", input: run_command("normalize", input: input).stdout).stdout
      == input
  })
}
