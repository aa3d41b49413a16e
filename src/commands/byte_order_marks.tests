// Byte-order marks, at the start of a stream and elsewhere.
import server/scenarios { CommandResult, run_command, start_command, write_file }
import ../main { Fragment, bom, printed, spelled, with_tool }

const commands = [
  "normalize",
  "normalize --framing counted",
  "normalize --framing newline",
  "inspect",
  "inspect --framing counted",
  "inspect --framing newline",
  "rejoin",
]

table Start | text: Str {
  anything  | ""
  frame     | "7 <13>a\nb"
  line      | "<13>a\nb"
  both      | "12 <13>f\n<13>g\n"
  late      | "x7 <13>a\nb5 <13>c"
}

// Expects a byte-order mark before the input to change nothing, except that reported offsets count
// it.
fn check_bom_is_skipped(command: Str, input: Str) {
  write_file("log", input)
  plain = run_command(command, input: input)
  var stderr = ""
  for at, part in plain.stderr.split_text(" byte ") {
    (digits, rest) = part.cut(',')
    stderr.add(match (digits.to_int(), rest) {
      (some(offset), some(after)) if at > 0 => " byte {offset + 3},{after}"
      else => part
    })
  }

  write_file("log", bom + input)
  expect run_command(command, input: bom + input) == CommandResult { ..plain, stderr }
}

test "a byte-order mark doesn't hide a stream's first count or header" with scenarios {
  frame = "16 <14>db: up\nagain"
  with_tool(() => {
    write_file("a.log", bom + frame)
    write_file("b.log", "{bom}<11>web: boom\ndetail\n")
    expect run_command("normalize a.log b.log") == printed("{frame}20 <11>web: boom\ndetail")
    expect run_command("rejoin", input: "{bom}{frame}oops") == CommandResult {
      exit_code: 1,
      stdout: frame,
      stderr: "logframe: -: expected a count at byte 22, so the rest of the stream was left out\n",
    }
  })
}

test "a byte-order mark at the start of any stream changes nothing but offsets" (
  start: Start,
  rest: [Fragment],
  is_file: Bool,
) with scenarios {
  operand = if is_file { "log" } else { "-" }
  with_tool(() => {
    for command in commands {
      check_bom_is_skipped("{command} {operand}", start.text + spelled(rest))
    }
  })
}

test "a byte-order mark takes nothing from the 64 KiB that a stream is judged by" with scenarios {
  size = each(65536, 65537)
  input = each("99999 <13>a\n".pad_end(size, 'b'), "5 <13>a5 <13>".pad_start(size, 'x'))
  with_tool(() => check_bom_is_skipped("{each(commands[..2])} {each("log", "-")}", input))
}

test "a byte-order mark is skipped though it arrives a byte at a time" with scenarios {
  (command, input) = (each(commands), "7 <13>a\nb")
  with_tool(() => {
    process = start_command(command)
    for byte in (bom + input).bytes {
      process.type_bytes([byte])
      expect process.wait_for_exit(1s) is none
    }

    process.close_input()
    expect process.wait_for_exit(1s) == 0
    expect process.stdout() == run_command(command, input: input).stdout
  })
}

test "NULs and byte-order marks hide no line's header, but stay inside a counted message"
    with scenarios {
  frame = "42 <14>web: one\0<14>db: two\n{bom}<14>pg: three\0"
  with_tool(() => {
    write_file("a.log", "\0\0<14>web: one\n\0<14>db: two\r\n{bom}<14>pg: three\n{bom}detail\n\0")
    write_file("b.log", frame)
    expect run_command("normalize a.log b.log")
      == printed("12 <14>web: one11 <14>db: two23 <14>pg: three\n{bom}detail{frame}")
  })
}

test "a byte-order mark anywhere else is kept, and so is part of one" with scenarios {
  with_tool(() => {
    expect run_command("normalize", input: "{each(bom, "\n")}{bom}a\n{bom}b")
      == printed("4 {bom}a4 {bom}b")
    expect run_command("rejoin", input: "4 {bom}a") == printed("4 {bom}a")
    for command in ["rejoin", "normalize --framing counted"] {
      expect run_command(command, input: "{bom}{bom}5 <13>a").stderr.contains("count at byte 3,")
    }

    expect run_command("inspect", input: bom.bytes[..2]).stdout.ends_with("| \\xef\\xbb\n")
  })
}

test "a NUL, a byte-order mark and then a priority don't begin a line" with scenarios {
  with_tool(() => {
    expect run_command("normalize", input: "<14>a: one\0{bom}<14>b: two\n<14>c: three\n")
      == printed("24 <14>a: one\0{bom}<14>b: two12 <14>c: three")
  })
}
