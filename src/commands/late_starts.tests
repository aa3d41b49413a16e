// Captures that start inside a frame.
import server/scenarios { CommandResult, run_command, start_command }
import ../main { Fragment, as_frames, printed, spelled, with_tool }

fn late_start_warning(at: Int) -> Text {
  "logframe: -: the first whole message is at byte {at}, so what came before it was left out\n"
}

// Finds the earliest byte that begins two frames by trying every count there, not by reading one.
fn earliest_frames(stream: [u8]) -> Int? {
  counts = List.filled_by(stream.size, at => "{at + 1} ")
  for start in 0..stream.size {
    if not stream[start].is_digit() { continue }
    for at, count in counts {
      rest = stream[start..].strip_prefix(count) else continue
      message = rest.slice(0, at + 1) else continue
      next = rest[message.size..].trim_start_chars(ascii_set("\r\n"))
      if message.starts_with("<13>") and counts.any(other => next.starts_with("{other}<13>")) {
        return start
      }
    }
  }

  none
}

test "a capture that starts inside a frame isn't split at its newlines unasked" with scenarios {
  frames = "16 <14>db: up\nagain".repeat(2)
  input = "status 200{frames}"
  with_tool(() => {
    expect run_command("normalize", input: input) == CommandResult {
      exit_code: 3,
      stderr: "logframe: - fits both framings: its opening is counted messages from byte 10, or 3 "
        + "lines\nlogframe: choose with --framing -=counted or --framing -=newline\n",
    }

    expect run_command("normalize --framing counted", input: input)
      == CommandResult { exit_code: 1, stdout: frames, stderr: late_start_warning(10) }
    expect run_command("normalize --framing newline", input: input)
      == printed("23 status 20016 <14>db: up18 again16 <14>db: up5 again")
    expect run_command("rejoin", input: input) == CommandResult {
      exit_code: 1,
      stderr: "logframe: -: expected a count at byte 0, so the rest of the stream was left out\n",
    }
  })
}

test "a stream that begins with a header is lines, though it quotes frames" with scenarios {
  input = each("", "\n", "\r\n\n") + "<13>tap: saw 5 <13>a5 <13>b\n<13>tap: done\n"
  with_tool(() => {
    expect run_command("normalize", input: input)
      == printed("27 <13>tap: saw 5 <13>a5 <13>b13 <13>tap: done")
    expect run_command("normalize --framing counted", input: input).stdout == ""
  })
}

test "whatever comes before a capture's first frame, I'm asked, and told what's left out" (
  tail: [Fragment],
  number: u16?,
  texts: [List<Fragment>; 3],
) with scenarios {
  gap = each("", "\n", "\r\n")
  frames = texts.map(text => as_frames(["<13>{spelled(text)}"]) + gap).join("")
  input = concat([gap, "x", spelled(tail), number.map(n => "{n}") else "", frames])
  start = earliest_frames(input) else panic("it has two frames")
  command = each("normalize", "inspect")
  with_tool(() => {
    asked = run_command(command, input: input)
    expect asked.exit_code == 3 and asked.stdout == ""

    // Line endings stand in for what's left out, so that any later damage keeps its offset.
    blanked = concat(["\n".repeat(start), input[start..]])
    rest = run_command("{command} --framing counted", input: blanked)
    expect run_command("{command} --framing counted", input: input)
      == CommandResult { ..rest, exit_code: 1, stderr: late_start_warning(start) + rest.stderr }
  })
}

test "a counted stream is never read as lines, wherever in its first frame it starts"
    with scenarios {
  first = "31 <13>GET 200 3 abcde\n\tat 2\r\n\n404"
  input = first[each(0..first.size)..] + "7 <13>a\nb7 <13>c\nd"
  with_tool(() => {
    listed = run_command("inspect", input: input).stdout

    // One that starts right at a priority can't be told from a line that quotes frames.
    expect listed.starts_with("== -: newline framing") == input.starts_with("<13>")
  })
}

test "a late start is looked for in the first 64 KiB, and no more" with scenarios {
  input = "1".repeat(65536 - 13) + "5 <13>a5 <13>bXX"
  with_tool(() => {
    expect run_command("normalize", input: input).exit_code == 3
    expect run_command("normalize --framing counted", input: input) == CommandResult {
      exit_code: 1,
      stdout: "5 <13>a5 <13>b",
      stderr: late_start_warning(65523)
        + "logframe: -: expected a count at byte 65537, so the rest of the stream was left out\n",
    }

    expect run_command("normalize", input: "1{input}").exit_code == 0
    expect run_command("normalize --framing counted", input: "1{input}").stdout == ""
  })
}

test "a pipe that starts cleanly isn't kept waiting for its opening once it's chosen"
    with scenarios {
  stream = each("5 <13>aX", "\n<13>")
  with_tool(() => {
    process = start_command("normalize --framing counted")
    for at in 0..stream.size {
      expect process.wait_for_exit(1s) is none
      process.type_text(stream[at..at + 1])
    }

    expect process.wait_for_exit(1s) == 1
  })
}
