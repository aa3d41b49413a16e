// Reading frames and lines, from files and slow pipes, whole or damaged.
import server/scenarios { CommandResult, run_command, start_command, write_file }
import ../main { as_frames, printed, with_tool }

test "damage is reported, and other streams are still read" with scenarios {
  with_tool(() => {
    expect run_command("normalize --framing counted - counts", input: "5 <13>a9 <13>b")
      == CommandResult {
        exit_code: 1,
        stdout: "5 <13>a11 <13>c\n<13>d5 <13>e",
        stderr: "logframe: -: the stream ends inside the message at byte 7, so that one was left out\n",
      }

    expect run_command("normalize --framing counted", input: "5 <13>abc") == CommandResult {
      exit_code: 1,
      stdout: "5 <13>a",
      stderr: "logframe: -: expected a count at byte 7, so the rest of the stream was left out\n",
    }
  })
}

test "a file that's cut short is named, and the lines after it are still read" with scenarios {
  with_tool(() => {
    write_file("a.log", "10 <14>db: up40 <14>db: cut")
    write_file("b.log", "<14>web: ok\n")
    expect run_command("normalize a.log b.log") == CommandResult {
      exit_code: 1,
      stdout: "10 <14>db: up11 <14>web: ok",
      stderr: "logframe: a.log: the stream ends inside the message at byte 13, so that one was "
        + "left out\n",
    }
  })
}

test "a stream that ends anywhere keeps its whole messages, and says what's left out"
    with scenarios {
  (first, second) = ("10 <13>a\n\tb\nc", "12 <13>d\n5 <13>")
  size = each(1..second.size)
  command = each("normalize --framing counted", "rejoin", "inspect --framing counted")
  with_tool(() => {
    expect run_command(command, input: first + second[..size]) == CommandResult {
      exit_code: 1,
      stdout: run_command(command, input: first).stdout,
      stderr: "logframe: -: the stream ends inside the message at byte 13, so that one was left out\n",
    }
  })
}

test "frames that cross the reader's chunks are read whole" with scenarios {
  input = as_frames(List.filled_by(40, n => "<13>" + "x\n".repeat(n * n * 3)))
  with_tool(() => {
    write_file("long", input)
    expect run_command("normalize -l 10000 long").stdout == input
    expect run_command("normalize -l 10000", input: input).stdout == input
  })
}

test "a stream's last frame is read whole, however little of it is in the last chunk"
    with scenarios {
  input = as_frames(["<13>" + "x\n".repeat(each(2100, 3000, 7000, 40_000))])
  with_tool(() => {
    write_file("long", input)
    expect run_command("rejoin {each("long", "-")}", input: input) == printed(input)
  })
}

test "a message is passed on when its last byte arrives, though the pipe stays open"
    with scenarios {
  with_tool(() => {
    process = start_command("rejoin")
    process.type_text("9 <13>abcd")
    expect process.wait_for_exit(1s) is none
    process.type_text("e")
    expect process.wait_for_exit(1s) is none
    expect process.stdout() == "9 <13>abcde"
  })
}

test "however a pipe's bytes are cut up, just the frames that have arrived are out" with scenarios {
  frames = ["7 <13>a\nb", "14 <13>5 <13>c\n\td", "5 <13>e"]
  (stream, step) = (frames.join(""), each(1..=12))
  with_tool(() => {
    process = start_command("rejoin")
    for start in 0..stream.size by step {
      end = min(start + step, stream.size)
      process.type_text(stream[start..end])
      expect process.wait_for_exit(1s) is none

      arrived = List.filled_by(frames.size + 1, count => frames[..count].join(""))
      expect arrived.last_where(whole => whole.size <= end) == process.stdout()
    }
  })
}

test "a line loses only its ending, and an empty one is kept" with scenarios {
  with_tool(() => {
    expect run_command("normalize", input: "<13>a \t\n\n b\r\r\n \r\n\n")
      == printed("15 <13>a \t\n\n b\r\n \n")
  })
}

test "a NUL after each record ends it" with scenarios {
  input = "<12>shop: one\0<11>shop: boom\nKeyError: 'card'\0<14>db: a\0b\0<999>c\0"
  with_tool(() => {
    expect run_command("normalize", input: input)
      == printed("13 <12>shop: one31 <11>shop: boom\nKeyError: 'card'18 <14>db: a\0b\0<999>c")
  })
}
