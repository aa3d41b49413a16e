// Escaping newlines, and restoring them.
import server/scenarios { CommandResult, read_file, run_command, write_file }
import ../main { as_frames, printed, with_tool }

const declined = "<11>app: payment was declined\n\tat Shop.pay\n\tat Shop.checkout"
const declined_start = "59 <11>app: [piece 1/2 b6f84ed4] payment was declined#012\tat S"
const declined_end = "58 <11>app: [piece 2/2 b6f84ed4] hop.pay#012\tat Shop.checkout"

// Each message's header, as inspect shows it.
fn headers_shown(stream: Str) -> List<Text> {
  listed = run_command("inspect", input: stream).stdout
  listed.lines()[1..].filter(line => not line.starts_with("  | ")).map(line => "{line}")
}

test "a trace is put together, and then sent as one line" with scenarios {
  (web, db) = ("<11>Jan  6 07:14:29 web app: ", "<14>Jan  6 07:14:29 db pg: up")
  input = "{web}boom\r\n{db}\n{web}\tat Shop.pay(Shop.java:12)\n\n\tat Shop.main(Shop.java:3)\n"
  with_tool(() => {
    expect run_command("normalize --escape-newlines", input: input) == printed(
      "97 {web}boom#012\tat Shop.pay(Shop.java:12)#012#012\tat Shop.main(Shop.java:3)29 {db}"
    )
  })
}

test "an LF inside a count is escaped, even at the message's end" with scenarios {
  input = "18 <14>db: up\r\nagain\n\n13 <14>db: café\n"
  with_tool(() => {
    expect run_command("normalize --escape-newlines", input: input)
      == printed("24 <14>db: up\r#012again#01213 <14>db: café")
  })
}

test "rules see the text before it's escaped" with scenarios {
  input = "13 <11>app: boom20 <11>app: detail\nmore13 <11>app: next"
  with_tool(() => {
    write_file("rules", "* app continues \"detail\"\n")
    expect run_command("normalize --escape-newlines --rules rules", input: input)
      == printed("31 <11>app: boom#012detail#012more13 <11>app: next")
  })
}

test "a message that only fits until it's escaped is divided" with scenarios {
  with_tool(() => {
    expect run_command("normalize --limit 64", input: "{declined}\n") == printed("60 {declined}")
    expect run_command("normalize --escape-newlines --limit 64", input: "{declined}\n")
      == printed(declined_start + declined_end)
  })
}

test "newlines are restored in rejoined and whole messages, but only on request" with scenarios {
  whole = "23 <14>db: up#012again#012"
  input = declined_end + whole + declined_start
  with_tool(() => {
    expect run_command("rejoin --restore-newlines", input: input)
      == printed("17 <14>db: up\nagain\n60 {declined}")
    expect run_command("rejoin", input: input)
      == printed("{whole}66 <11>app: payment was declined#012\tat Shop.pay#012\tat Shop.checkout")
  })
}

test "a piece that's left over isn't restored" with scenarios {
  input = "{declined_end}19 <14>db: up#012again"
  with_tool(() => {
    expect run_command("rejoin --restore-newlines", input: input) == CommandResult {
      exit_code: 1,
      stdout: "16 <14>db: up\nagain{declined_end}",
      stderr: "logframe: message b6f84ed4 has only 1 of its 2 pieces, so it was left in pieces\n",
    }
  })
}

test "pieces that don't match their checksum aren't restored" with scenarios {
  input = declined_start + declined_end.replace("pay", "buy")
  with_tool(() => {
    expect run_command("rejoin --restore-newlines", input: input) == CommandResult {
      exit_code: 1,
      stdout: input,
      stderr: "logframe: message b6f84ed4 doesn't match its checksum, so it was left in pieces\n",
    }
  })
}

test "a #012 that was cut between two pieces is restored" with scenarios {
  input = "59 <11>app: [piece 1/2 a341229f] payment was declined by bank#"
    + "59 <11>app: [piece 2/2 a341229f] 012\tat Shop.pay(Shop.java:12)"
  with_tool(() => {
    expect run_command("rejoin --restore-newlines", input: input)
      == printed("64 <11>app: payment was declined by bank\n\tat Shop.pay(Shop.java:12)")
  })
}

test "a #012 that a sender wrote doesn't come back as a newline" with scenarios {
  (message, sent) = ("26 <14>db: order #0123\nfailed", "32 <14>db: order #0430123#012failed")
  with_tool(() => {
    expect run_command("normalize --escape-newlines", input: message) == printed(sent)
    expect run_command("rejoin --restore-newlines", input: sent) == printed(message)
  })
}

test "a delimiter follows a header that escapes would change, or that seems to have one"
    with scenarios {
  input = "27 <11>1 - web app 7 - -\n\tat x18 <11>one\ntwo: three16 <11>app: #text:a"
  with_tool(() => {
    expect run_command("normalize --escape-newlines", input: input) == printed(
      "37 <11>1 - web app 7 - - #text:#012\tat x"
        + "28 <11> #text:one#012two: three"
        + "23 <11>app:  #text:#text:a"
    )
  })
}

test "messages whose header an LF touches come back exactly, and their pieces keep it"
    with scenarios {
  (web, db) = ("<11>1 2027-01-06T07:14:29Z web app 7 - -", "<14>1 2027-01-06T07:14:29Z db pg - - ")
  messages: List<Text> = [
    "{web}\n\tat x",
    "{web} \n\tat x",
    "{web} #012\tat x",
    "<11>Jan  6 07:14:29 app:\nValueError: bad card",
    "<11>Jan  6 07:14:29 db pg:\n",
    "{db}[x a=\"b\"]\n{"detail ".repeat(12)}",
  ]

  input = each(as_frames(messages), messages.join("\n") + "\n")
  with_tool(() => {
    expect run_command("normalize --escape-newlines --limit 128 -o sent", input: input)
      == printed("")
    expect run_command("rejoin --restore-newlines sent") == printed(as_frames(messages))

    shown = headers_shown(input)
    expect headers_shown(read_file("sent") else panic("it was written")) == shown + [shown[5]]
  })
}

test "each newline option is a flag of just one command, and is in the help" with scenarios {
  (owner, option) = each(("normalize", "--escape-newlines"), ("rejoin", "--restore-newlines"))
  with_tool(() => {
    expect run_command("--help").stdout.contains("{owner} {option}")
    expect run_command("{owner} --help").stdout.contains("\n  {option}  ")
    expect run_command("{owner} {option}=true counts").exit_code == 2
    for command in ["normalize", "rejoin", "inspect"] {
      expect run_command("{command} {option} counts").exit_code
        == if command == owner { 0 } else { 2 }
    }
  })
}
