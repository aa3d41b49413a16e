// Attaching lines to their messages, when there are no rules.
import server/scenarios { run_command }
import ../main { printed, with_tool }

test "continuation lines are attached, but never to another stream's message" with scenarios {
  with_tool(() => {
    expect run_command("normalize lines -", input: "\tat x\n<11>y\r\n\tat z\r\n")
      == printed("5 <13>a5 <13>b5 \tat x11 <11>y\n\tat z")
    expect run_command("normalize", input: "5 <11>y5 \tat z") == printed("11 <11>y\n\tat z")
  })
}

test "a Python traceback is put together around another sender's message" with scenarios {
  (web, db) = ("<11>Jan  6 07:14:29 web app: ", "<14>Jan  6 07:14:29 db pg: up")
  (heading, place) = ("Traceback (most recent call last):", `  File "a.py", line 1`)
  input = "{web}{heading}\n{db}\n{web}{place}\n{web}KeyError: 'card'\n{web}next\n"
  with_tool(() => {
    expect run_command("normalize", input: input)
      == printed("102 {web}{heading}\n{place}\nKeyError: 'card'29 {db}33 {web}next")
  })
}

test "a trace stays whole if its day isn't padded, or its seconds have a fraction" with scenarios {
  (first, last) = ("<11>Jan 6 07:14:29.5 web app: boom", "<11>Jan  6 07:14:33.501 web app: \tat y")
  input = "{first}\n<11>Jan  6 07:14:31.500 web app: \tat x\n{last}\n"
  with_tool(() => {
    expect run_command("normalize", input: input) == printed("40 {first}\n\tat x38 {last}")
  })
}

test "another sender's line isn't glued to a message for lack of a priority" with scenarios {
  (web, db) = ("<11>Jan  6 07:14:29 web app: boom", "Jan  6 07:14:29 db pg: up\ndetail")
  with_tool(() => {
    expect run_command("normalize", input: "{web}\n{db}\n<11>Jan  6 07:14:30 web app: \tat x\n")
      == printed("39 {web}\n\tat x32 {db}")
  })
}

test "each frame stays with its message, though no space follows the tag" with scenarios {
  web = "<11>Jan  6 07:14:29 web app:"
  input = "{web}first\n{web}\tat a\n{web} second\n{web}third\n{web}#011at b\n"
    + "Jan  6 07:14:29 db pg:up\n<11>job:one\n<11>job:\tat c\n"
  with_tool(() => {
    expect run_command("normalize", input: input) == printed(
      "39 {web}first\n\tat a35 {web} second42 {web}third\n#011at b"
        + "24 Jan  6 07:14:29 db pg:up17 <11>job:one\n\tat c"
    )
  })
}

test "a colon doesn't make a tag of a host, a time of day or JSON" with scenarios {
  input = "<11>Jan  6 07:14:29 fe80::1 app:up\n<11>Jan  6 07:14:29 web 12:30 lunch\n"
    + "<11>Jan  6 07:14:29 app:first\n<14>\{\"a\":1}\n"
  listed = """
    == -: newline framing
    user.err  time=Jan  6 07:14:29  host=fe80::1  app=app
      | up
    user.err  time=Jan  6 07:14:29  host=web
      | 12:30 lunch
    user.err  time=Jan  6 07:14:29
      | app:first
    user.info
      | \{"a":1}
    """

  with_tool(() => {
    expect run_command("inspect", input: input) == printed("{listed}\n")
  })
}
