// Judging each stream's framing, and asking when both fit.
import shlex
import server/scenarios { CommandResult, read_file, run_command, write_file }
import ../main { printed, refused, with_tool }

test "a stream that fits both framings needs a choice before anything is written" with scenarios {
  with_tool(() => {
    write_file("both", "12 <13>f\n<13>g\n")
    question = CommandResult {
      exit_code: 3,
      stderr: "logframe: both fits both framings: its opening is 1 counted message, or 2 lines\n"
        + "logframe: choose with --framing both=counted or --framing both=newline\n",
    }

    expect run_command("normalize lines both") == question
    expect run_command("normalize lines both -o out") == question
    expect read_file("out") is none
    expect run_command("normalize lines both --framing both=counted")
      == printed("5 <13>a5 <13>b12 <13>f\n<13>g\n")
    expect run_command("normalize both --framing both=newline") == printed("8 12 <13>f5 <13>g")
    expect run_command("normalize both --framing other=newline")
      == refused("--framing names other, which isn't one of the inputs")
  })
}

test "every stream in doubt is asked about at once, and inspect shows none" with scenarios {
  with_tool(() => {
    write_file("both", "12 <13>f\n<13>g\n")
    expect run_command("inspect lines both -", input: "1 <13>a\n2 <13>b\n") == CommandResult {
      exit_code: 3,
      stderr: "logframe: both fits both framings: its opening is 1 counted message, or 2 lines\n"
        + "logframe: choose with --framing both=counted or --framing both=newline\n"
        + "logframe: - fits both framings: its opening is 1 counted message, and then a count that "
        + "doesn't fit, or 2 lines\n"
        + "logframe: choose with --framing -=counted or --framing -=newline\n",
    }
  })
}

test "a choice for one stream beats a later one for all" with scenarios {
  both = "12 <13>a\n<13>b\n"
  with_tool(() => {
    write_file("a.log", both)
    write_file("b.log", both)
    expect run_command("normalize --framing a.log=counted --framing newline a.log b.log")
      == printed("{both}8 12 <13>a5 <13>b")
  })
}

test "the choice that's advised can be followed, whatever the stream is called" with scenarios {
  name = each("-", "both", "-x", "two words", "it's", "a=b")
  both = "12 <13>f\n<13>g\n"
  with_tool(() => {
    write_file(name, both)
    operand = "-- {shlex.quote(name)}"
    advice = run_command("normalize {operand}", input: both).stderr.lines()[1]
    (_, some(options)) = advice.cut_text("choose with ") else panic("it advises")
    (as_counted, some(as_lines)) = options.cut_text(" or ") else panic("it gives two choices")
    expect run_command("normalize {as_counted} {operand}", input: both) == printed(both)
    expect run_command("normalize {as_lines} {operand}", input: both)
      == printed("8 12 <13>f5 <13>g")
    expect run_command("inspect {as_counted} {operand}", input: both).exit_code == 0
  })
}

test "a choice that's misspelled or forgotten is refused" with scenarios {
  with_tool(() => {
    expect run_command("normalize lines --framing {each("lines", "-=", "-o out")}")
      == refused("--framing must be counted, newline, FILE=counted or FILE=newline (see --help)")
  })
}

test "a stream is judged by its first 64 KiB, and no more" with scenarios {
  // These end inside their only message, which is in doubt only if the opening shows that.
  cut_short = "99999 <13>a\n" + "b".repeat(65536 - 12)
  with_tool(() => {
    expect run_command("normalize", input: cut_short).exit_code == 3
    expect run_command("normalize", input: cut_short + "b").exit_code == 1
    expect run_command("normalize", input: cut_short + "\n<13>c").exit_code == 1
  })
}
