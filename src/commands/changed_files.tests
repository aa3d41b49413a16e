// Files that change before their turn. test/changes.py also changes them while they're read.
import server/scenarios { CommandResult, start_command, write_file }
import ../main { bom, refused, with_tool }

table Log     | text: Str               | copies: Int {
  empty       | ""                      | 1
  lines       | "<13>a\n"               | 1
  more_lines  | "<13>a\n"               | 2
  other_lines | "<13>b\n"               | 1
  count       | "11"                    | 1
  counts      | "11 <13>c\n<13>d"       | 2
  long        | "17 <13>e\n<13>fghijkl" | 3500
  longer      | "17 <13>e\n<13>fghijkl" | 3600
}

// Runs a command on the file `log`, which is rewritten while the command waits for another stream.
fn run_during_change(
  command: Str,
  before: [u8],
  after: [u8],
  files: Str = "log -",
) -> CommandResult {
  write_file("log", before)
  process = start_command("{command} {files}")
  expect process.wait_for_exit(1s) is none
  write_file("log", after)
  process.close_input()
  exit_code = process.wait_for_exit(1s) else panic("it ends when its input does")
  CommandResult { exit_code, stdout: process.stdout(), stderr: process.stderr() }
}

test "a log that's rotated before its turn isn't read in the old one's framing" with scenarios {
  with_tool(() => {
    expect run_during_change("normalize", "<13>old\n", "11 <13>c\n<13>d5 <13>e")
      == refused("log: it has changed since it was read")
  })
}

test "rejoin doesn't skip a file that's rotated before its turn" with scenarios {
  with_tool(() => {
    expect run_during_change("rejoin", "12 <14>web: MID", "12 <14>web: NEW", files: "- log")
      == refused("log: it has changed since it was read")
  })
}

test "a file is read as it was when it was judged, or else that's reported" with scenarios {
  (was, now) = (each(Log.all), each(Log.all))
  (before, after) = (was.text.repeat(was.copies), now.text.repeat(now.copies))
  with_tool(() => {
    found = run_during_change("normalize", before, after)
    if after.starts_with(before) {
      expect found == run_during_change("normalize", before, before) and found.exit_code == 0
    } else {
      expect found == refused("log: it has changed since it was read")
    }
  })
}

test "a file that's named after a slow pipe may grow meanwhile, but not be replaced"
    with scenarios {
  (command, one) = (each("normalize", "inspect", "rejoin"), "5 <13>a")
  (before, after) = (each("", one, one + one), each("", one, one + one, "5 <13>b5 <13>c"))
  with_tool(() => {
    found = run_during_change(command, before, after, files: "- log")
    if after.starts_with(before) {
      // The other commands don't settle the file's framing until they've settled the pipe's.
      seen = if command == "rejoin" { before } else { after }
      expect found == run_during_change(command, seen, seen, files: "- log")
      expect found.exit_code == 0
    } else {
      expect found == refused("log: it has changed since it was read")
    }
  })
}

test "a file with a byte-order mark is checked up to the last byte that it was judged by"
    with scenarios {
  same = bom + "<13>".pad_end(65535, 'a')
  with_tool(() => {
    expect run_during_change("normalize", same + "b", same + "c")
      == refused("log: it has changed since it was read")
  })
}
