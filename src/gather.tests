import time

fn gathered(lines: [Text], file: Str = "") -> List<Text> {
  rules = Rules.read(file)
  var gatherer = Gatherer(rules), tally = Tally(rules), messages = List<Text>()
  for line in lines {
    gatherer.add(line, edit tally, message => messages.push(message.utf8_lossy()))
  }

  gatherer.finish(message => messages.push(message.utf8_lossy()))
  messages
}

// A line with a priority, a timestamp and a tag. Only lines of other shapes are spelled out.
fn from(sender: Str, text: Str, stamp: Str = "Jan  6 07:14:00", priority: Int = 11) -> Text {
  "<{priority}>{stamp} {sender}: {text}"
}

test "a line with no header belongs to the message before it" {
  expect gathered(["<11>boom", "java.lang.Error", "\tat a", "", "<init>", "<13>next"])
    == ["<11>boom\njava.lang.Error\n\tat a\n\n<init>", "<13>next"]
}

test "a newline isn't doubled" {
  expect gathered(["<11>boom\n", "\tat a\n", "\tat b"]) == ["<11>boom\n\tat a\n\tat b"]
}

test "lines never run together, whichever of them end with a newline" {
  expect gathered(["<11>boom\n", "\tat a", "\tat b\n", "\tat c"])
    == ["<11>boom\n\tat a\n\tat b\n\tat c"]
}

test "lines before the first header are kept" {
  expect gathered(["", "\tat a", "\tat b", "stray", "Caused by: c", "<13>d"])
    == ["\tat a\n\tat b", "stray\nCaused by: c", "<13>d"]
}

test "a stream of lines loses nothing" (picks: [u8]) {
  kinds: List<Text> = ["<13>a", "text", "\tat b", ""]
  lines: List<Text> = ["first"] + picks.map(pick => kinds[Int(pick) % kinds.size])
  expect gathered(lines).join("\n") == lines.join("\n")
}

test "interleaved traces with a header on every line find their owners" {
  lines = [
    from("web app[1]", "boom"),
    from("db app[1]", "bang"),
    from("web app[1]", "\tat a", "Jan  6 07:14:02"),
    "\tat b",
    from("db app[1]", "#011at c"),
    from("web app[1]", "Caused by: d", "Jan  6 07:14:04"),
    from("web app[1]", "next", "Jan  6 07:14:04"),
    from("web app[1]", "  more", "Jan  6 07:14:04"),
  ]

  expect gathered(lines) == [
    from("web app[1]", "boom\n\tat a\n\tat b\nCaused by: d"),
    from("db app[1]", "bang\n#011at c"),
    from("web app[1]", "next\n  more", "Jan  6 07:14:04"),
  ]
}

test "a line stays apart if its header differs, or it isn't indented" {
  lines = [
    from("web app[1]", "boom"),
    each(
      from("db app[1]", "\tat a"),
      from("web other[1]", "\tat a"),
      from("web app[2]", "\tat a"),
      from("web app[1]", "\tat a", "Jan  6 07:14:03"),
      from("web app[1]", " one space"),
      from("web app[1]", "\tat a", priority: 12),
      from("web app[1]", "\tat a", "Jan  7 07:14:00"),
      from("web app[1]", "\tat a", "Jan  5 07:14:00"),
    ),
  ]

  expect gathered(lines) == lines
}

test "a line stays apart unless its timestamp is the same, or can be read and is close" {
  (first, second) =
    (from("web app", "boom", "Jan 32 07:14:00"), from("web app", "\tat a", "Jan 32 07:14:00"))
  expect gathered([first, second]).size == 1
  expect gathered([first, from("web app", "\tat a", "Jan 32 07:14:01")]).size == 2
  expect gathered(["<11>app: boom", from("app", "\tat a")]).size == 2
  expect gathered([from("app", "boom"), "<11>app: \tat a"]).size == 2
  expect gathered([from("app", "boom", "Jan  6 07:14:02"), from("app", "\tat a")]).size == 1
  expect gathered([from("app", "boom", "Jan  6 07:14:03"), from("app", "\tat a")]).size == 2
}

test "RFC 5424 lines are attached only if no field would be lost" {
  expect gathered(["<11>1 - h a - - [x] \u{feff}boom", "<11>1 - h a - - [x] \u{feff}\tat a"])
    == ["<11>1 - h a - - [x] \u{feff}boom\n\tat a"]
  expect gathered(["<11>1 - h a - - [x] boom", "<11>1 - h a - - [y] \tat a"]).size == 2
  expect gathered(["<11>1 - h a - m - boom", "<11>1 - h a - n - \tat a"]).size == 2
  expect gathered(["<11>no sender", "<11>\tat a"]).size == 2
}

test "a Python traceback keeps its last line, and no more" {
  trace = ["Traceback (most recent call last):", "  File \"a.py\"", "    f()", "KeyError: 1"]
  expect gathered((trace[..] + ["next"]).map(text => from("web py", text)))
    == [from("web py", trace.join("\n")), from("web py", "next")]

  whole = [from("web py", trace.join("\n")), from("web py", "next")]
  expect gathered(whole) == whole
}

test "a traceback may begin on a later line, and that may end with a newline" {
  trace = ["failed\n", "  Traceback (most recent call last):\n", "    f()\n", "KeyError: 1\n"]
  expect gathered(trace.map(text => from("web py", text))) == [from("web py", trace.join(""))]
}

test "an owner waits for 999 other messages, and not for 1,000" {
  others = each(999, 1000)
  lines = [from("web app", "boom")]
    + List.filled(others, from("db app", "busy"))
    + [from("web app", "\tat a"), from("db app", "\tat b")]

  messages = gathered(lines)
  expect messages[0] == from("web app", if others == 999 { "boom\n\tat a" } else { "boom" })
  expect messages.size == if others == 999 { 1000 } else { 1002 }
  expect messages[others] == from("db app", "busy\n\tat b")
}

type Host = web | db | mail
type App = shop | cron
type Shape = first_line | indented | bare | no_priority
type Sent { host: Host, app: App, shape: Shape, has_space: Bool }

test "matches a model that knows who sent each line" (sent: [Sent]) {
  var lines = [from("boot app", "up")].list()
  var model: List<(Text, Text)> = [("boot app", from("boot app", "up"))]
  var current = 0
  for n, one in sent {
    sender = "{one.host.name} {one.app.name}"
    text = if one.shape is :indented { "\tline {n}" } else { "line {n}" }
    tagged = "Jan  6 07:14:00 {sender}:{if one.has_space { " " } else { "" }}{text}"
    line = match one.shape {
      :first_line | :indented => "<11>{tagged}"
      :bare => text
      :no_priority => tagged
    }

    owner = match one.shape {
      :first_line | :no_priority => none
      :indented => model.find_last_where(((other, _)) => other == sender)
      :bare => some(current)
    }

    lines.push(line)
    if owner is some(at) {
      model[at].1.add("\n{text}")
    } else {
      model.push((if one.shape is :no_priority { "" } else { sender }, line))
    }

    current = owner else (model.size - 1)
  }

  expect gathered(lines) == model.map(((_, message)) => message)
}

test "the proof's stream is gathered as any other, and a lone message stays apart" {
  lines = ["", "<11>a: boom", "<11>b: bang", "<11>a: \tat a", "alone", "\tat b", "<11>a: \tat c"]
  (messages, _) =
    gather_all(lines.map(line => Line { bytes: line.bytes, is_alone: line == "alone" }), Rules())
  expect messages.map(message => message.utf8_lossy())
    == ["<11>a: boom\n\tat a", "<11>b: bang", "alone", "\tat b", "<11>a: \tat c"]
}

test "a trace stays whole at the end of the year, and of an ordinary February" {
  (last, first) = each(("Dec 31", "Jan  1"), ("Feb 28", "Mar  1"))
  lines = [
    from("web app", "boom", "{last} 23:59:59"),
    from("web app", "\tat a", "{first} 00:00:00"),
  ]
  expect gathered(lines) == ["{lines[0]}\n\tat a"]
}

const month_names = "JanFebMarAprMayJunJulAugSepOctNovDec"

fn bsd_timestamp(moment: Moment) -> Text {
  date = time.date(moment)
  month = month_names[3 * date.month - 3..3 * date.month]
  "{month} {"{date.day}".pad_start(2)} {time.format(moment)[11..19]}"
}

test "across any midnight, a line is attached just if it's within two seconds" {
  new_year = time.parse("2027-01-01T00:00:00Z") else panic("it's a timestamp")
  pause = each(-3s, -2s, 2s, 3s, 1h)
  for day in 0..=365 + 366 {
    first = new_year + 24h * day - pause / 2
    for (one, other) in [
      (bsd_timestamp(first), bsd_timestamp(first + pause)),
      (time.format(first), time.format(first + pause)),
    ] {
      found = gathered([from("web app", "boom", one), from("web app", "\tat a", other)])
      expect (found.size == 1) == (-2s <= pause <= 2s)
    }
  }
}

test "a message isn't swallowed by a Python traceback that's already over" {
  group = [
    "  + Exception Group Traceback (most recent call last):",
    "  |   File \"a.py\", line 2, in <module>",
    "  | ExceptionGroup: x (1 sub-exception)",
    "  +-+---------------- 1 ----------------",
    "    | KeyError: 1",
    "    +------------------------------------",
  ]

  in_two_writes = ["Traceback (most recent call last):", "  File \"a.py\"\n    f()\nKeyError: 1"]
  trace = each(group.list(), in_two_writes.list())
  expect gathered((trace + ["user 7 logged in"]).map(text => from("web py", text)))
    == [from("web py", trace.join("\n")), from("web py", "user 7 logged in")]
}

const heading = "Traceback (most recent call last):"

const nested_group = """
    + Exception Group {heading}
    |   File a
    | ExceptionGroup: x (1 sub-exception)
    +-+---------------- 1 ----------------
      | {heading}
      |   File b
      | KeyError: 1
      +------------------------------------
  """

table Report | text: Str {
  plain      | "{heading}\n  File a\n    f()\n    ^^^\nKeyError: 1"
  indented   | "  {heading}\n    File a\n      f()\n  KeyError: 1"
  escaped    | "{heading}\n#011File a\nKeyError: 1"
  group      | "  + Exception Group {heading}\n  |   File a\n  | ExceptionGroup: x\n  +--------"
  nested     | nested_group
  mention    | "searching for {heading}"
}

test "a traceback keeps all of its lines and no others, however they're shared between writes" {
  lines = each(Report.all).text.lines()
  (padding, ending) = (each("", " "), each("", "\n"))

  // The heading is written by itself, and each bit says whether a later line ends its write.
  cuts = 1 + 2 * each(0..64)
  var writes = List<Text>(), start = 0
  for at in 0..lines.size {
    if (cuts >> at) & 1 == 1 or at == lines.size - 1 {
      writes.push(padding + lines[start..at + 1].join("\n") + ending)
      start = at + 1
    }
  }

  prefix = each(from("web py", ""), "")
  next = "{prefix}{padding}user 7 logged in"
  expect gathered(writes.map(text => prefix + text) + [next])
    == [prefix + writes.join(if ending.is_empty() { "\n" } else { "" }), next]
}

test "a Python traceback keeps its last line in a stream that has no headers" {
  expect gathered([heading, "  File a", "KeyError: 1", "next"])
    == ["{heading}\n  File a\nKeyError: 1", "next"]
}

// Every way to write a time that's this many microseconds after 07:14 on January 6.
fn spellings(micros: Int) -> List<Text> {
  exact = "07:14:{(micros / 1_000_000).zero_pad(2)}.{(micros % 1_000_000).zero_pad(6)}"
  sizes = [8, 10, 11, 12, 13, 14, 15].filter(size => exact[size..].bytes.all(c => c is '.' | '0'))
  ["6", " 6", "06"].flat_map(day => sizes.map(size => "Jan {day} {exact[..size]}"))
}

test "a line is attached just if it's within two seconds, however the times are spelled" {
  first = 29_000_000 + each(0, 1, 50_000, 500_000, 999_999)
  pause = each(-1, 1) * each(0, 1_999_999, 2_000_000, 2_000_001, 2_100_000)
  for one in spellings(first) {
    for other in spellings(first + pause) {
      lines = [from("web app", "boom", one), from("web app", "\tat a", other)].list()
      whole = ["{lines[0]}\n\tat a"].list()
      expect gathered(lines) == if pause.abs() <= 2_000_000 { whole } else { lines }
    }
  }
}

test "a day's padding makes no difference, even in a timestamp that names no real time" {
  (one, other) = (each("6", " 6", "06"), each("6", " 6", "06", "7"))
  found = gathered([
    from("app", "boom", "Jan {one} 24:00:00"),
    from("app", "\tat a", "Jan {other} 24:00:00"),
  ])
  expect found.size == if other == "7" { 2 } else { 1 }
}

test "a line that names its time, host and app begins a message, whatever comes before it" {
  stamp = each("Jan  6 07:14:00", "Jan 6 07:14:00.25", "2027-01-06T07:14:00+01:00")
  tagged = each("app: up", "app:up", "app[7]:up", "app:", "app: \tat a")
  line = "{stamp} {each("web", "fe80::1")} {tagged}"
  prefix = each(from("web app", ""), "Jan  6 07:14:00 web app: ", "")
  before = each(["{prefix}boom"].list(), ["{prefix}{heading}", "  File a"].list())
  expect gathered(before + [line]) == [before.join("\n"), line]
}

test "a line that lacks its time, its host or its app is still a continuation" {
  line = each(
    "db pg: up",
    "Jan  6 07:14:29",
    "Jan  6 07:14:29 pg: up",
    "Jan  6 07:14:29 pg: state: up",
    "Jan  6 07:14:29 - pg: up",
    "Jan  6 07:14:29 db is up",
    "Jan  6 07:14:29 pg:up",
    "Jan  6 07:14:29 db 12:30",
    " Jan  6 07:14:29 db pg: up",
  )

  expect gathered(["<11>boom", line]) == ["<11>boom\n{line}"]
}

table Kind     | text: Str                    | is_alone: Bool {
  with_header  | "<11>boom"                   | false
  names_origin | "Jan  6 07:14:29 db pg: up"  | false
  plain        | "detail"                     | false
  indented     | "\tat a"                     | false
  piece        | "<11>[piece 1/2 00000000] a" | true
  bare_piece   | "[piece 1/2 00000000] a"     | true
}

test "matches a model of which message gets a line with no header" (kinds: [Kind]) {
  var model = List<Text>(), began = 0
  for at, kind in kinds {
    takes_plain = kinds[began] is :with_header | :names_origin
      and kinds[..began + 1].any(earlier => earlier is :with_header | :piece)
    joins = match kind {
      :plain => takes_plain
      :indented => at > 0 and not kinds[began].is_alone
      else => false
    }

    if joins {
      model[model.size - 1].add("\n{kind.text}")
    } else {
      model.push(kind.text)
      began = at
    }
  }

  lines = kinds.map(kind => Line { bytes: kind.text.bytes, is_alone: kind.is_alone })
  expect gather_all(lines, Rules()).0.map(message => message.utf8_lossy()) == model
}

test "a line that a starts rule decides begins a message, which gets the lines after it" {
  text = each("\tat a", "  a", "#011a", "Caused by: a", "KeyError: a")
  lines = [heading, "  File b", text, "\tat c"].map(line => from("web py", line))
  expect gathered(lines, `* * starts "*a"`)
    == [from("web py", "{heading}\n  File b"), from("web py", "{text}\n\tat c")]
}

test "a line that a continues rule decides still needs the same header, and a short pause" {
  (first, file) = (from("web app[1]", "boom"), `* * continues "*"`)
  expect gathered([first, from("web app[1]", "a", "Jan  6 07:14:02")], file) == ["{first}\na"]

  other = each(
    from("db app[1]", "a"),
    from("web other[1]", "a"),
    from("web app[2]", "a"),
    from("web app[1]", "a", "Jan  6 07:14:03"),
    from("web app[1]", "a", priority: 12),
  )

  expect gathered([first, other], file) == [first, other]
}

test "a pause rule replaces the two seconds, whichever way the clock moves and across midnight" {
  midnight = time.parse("{each("2027-01-01", "2027-03-01", "2028-02-29", "2028-03-01")}T00:00:00Z")
    else panic("it's a timestamp")
  (allowed, extra) = (each(0, 1, 30, 3600), each(0, 1))
  pause = 1s * (each(-1, 1) * (allowed + extra))
  moments = [midnight - pause / 2, midnight + pause / 2]
  stamps = each(moments.map(bsd_timestamp), moments.map(moment => time.format(moment)))
  lines = [from("web app", "boom", stamps[0]), from("web app", each("\tat a", "b"), stamps[1])]
  file = "db * pause 9\nweb app pause {allowed}\n* * pause 7\n* * continues \"b\""
  expect gathered(lines, file).size == 1 + extra
}

table Ruling      | source: Str {
  starts_indented | `starts "\t*"`
  starts_any      | `starts "*"`
  continues_plain | `continues "line *"`
  continues_any   | `continues "*"`
  no_pause        | "pause 0"
  long_pause      | "pause 4"
  ignores_meta    | "ignore meta"
}

type ModelRule { host: Host?, ruling: Ruling }
type Second = Int where 0 <= it <= 6
type Record { host: Host, second: Second, sequence: Bool?, has_origin: Bool, is_indented: Bool }

fn Record.header(self) -> Text {
  meta = @sequence.map(id => "[meta id=\"{id}\"]") else ""
  elements = if @has_origin { "{meta}[origin]" } else if meta.is_empty() { "-" } else { meta }
  "<11>1 2027-01-06T07:14:0{@second}Z {@host.name} app - - {elements} "
}

test "matches a model of what any rules do to lines, and of which decides each" (
  all_rules: [ModelRule],
  records: [Record],
) {
  rules = Rules.read(
    all_rules.map(rule => "{rule.host?.name else "*"} app {rule.ruling.source}").join("\n")
  )
  var gatherer = Gatherer(rules), tally = Tally(rules), messages = List<Text>()
  var model = List<(Record, Text)>(), deciders = List<Int>()
  for n, record in records {
    text = if record.is_indented { "\tline {n}" } else { "line {n}" }
    gatherer.add(record.header() + text, edit tally, message => messages.push(message.utf8_lossy()))

    rulings = all_rules.map(rule => if (rule.host else record.host) == record.host {
      some(rule.ruling)
    } else {
      none
    })

    decider = rulings.find_where(ruling => {
      ruling is some(:starts_any | :continues_any)
        or ruling
          == if record.is_indented { Ruling.starts_indented } else { Ruling.continues_plain }
    })

    var goes_on = record.is_indented
    if decider is some(at) {
      deciders.push(at + 1)
      goes_on = rulings[at] is some(:continues_plain | :continues_any)
    }

    pause = match rulings.first_where(ruling => ruling is some(:no_pause | :long_pause)) {
      some(some(:no_pause)) => 0
      some(_) => 4
      none => 2
    }

    latest = model.find_last_where(((last, _)) => {
      (last.host, last.has_origin) == (record.host, record.has_origin)
        and (last.sequence == record.sequence or rulings.has(:ignores_meta))
    })

    if goes_on and latest is some(at) and (model[at].0.second - record.second).abs() <= pause {
      model[at] = (record, "{model[at].1}\n{text}")
    } else {
      model.push((record, record.header() + text))
    }
  }

  gatherer.finish(message => messages.push(message.utf8_lossy()))
  expect messages == model.map(((_, message)) => message)
  expect tally.by_line_number.map((number, count) => List.filled(count, number)).flatten()
    == deciders.sorted()
}
