fn header_of(line: Str) -> Header { header.parse(line) else panic("it has a priority") }

// The verdict on a line, and the number of the rule that gave it.
fn decided(file: Str, line: Str) -> Text {
  decision = Rules.read(file).decision(header_of(line)) else return "undecided"
  "{decision.verdict.name} {decision.line_number}"
}

test "the first rule that applies and matches decides" {
  file = "web* shop starts \"20*\"\nweb* shop continues \"*\"\n* * starts \"x\""
  expect decided(file, "<11>Jan  6 07:14:29 web1 shop[7]: 2027") == "starts 1"
  expect decided(file, "<11>1 - web1 shop 7 - - x") == "continues 2"
  other = each("db shop", "web1 shops", "shop", "shop web1")
  expect decided(file, "<11>Jan  6 07:14:29 {other}: x") == "starts 3"
  expect decided(file, "<11>Jan  6 07:14:29 {other}: 2027") == "undecided"
}

test "a missing host or app is empty, and no rule applies if both are" {
  file = "- * starts \"*\"\n?* ?* starts \"*\"\n* * starts \"*\""
  expect decided(file, each("<11>app: a", "<11>1 - - app - - - a", "<11>Jan  6 07:14:29 web a"))
    == "starts 3"
  expect decided(file, each("<11>a", "<11>1 - - - 7 id [x] a")) == "undecided"
}

test "a text is matched up to its first line ending" {
  file = `* * starts "a"`
  expect decided(file, "<11>app: {each("a", "a\n", "a\r\n", "a\nb\r\n")}") == "starts 1"
  expect decided(file, "<11>app: {each("a\r", "a\r\r\n", "\na", " a")}") == "undecided"
}

test "blanks, comments and a byte-order mark are skipped, and their lines are numbered" {
  (bom, gap, ending) = (each("", "\u{feff}"), each(" ", "\t", " \t "), each("\n", "\r\n"))
  rule = ["", "*", "app", "starts", `" say "?"" "`, ""].join(gap)
  file = bom + ["#[", "", gap, "{gap}# a b", rule].join(ending) + each("", ending)
  expect decided(file, `<11>app:  say "é"" `) == "starts 5"
  expect Rules.read(bom) == Rules()
}

test "the first bad rule is reported, with what's wrong" {
  (rule, problem) = each(
    ("*", "missing field"),
    ("* * starts \t", "missing field"),
    (`* starts "a"`, "missing field"),
    ("\u{feff}", "missing field"),
    (`* * starts "a" # why`, "extra field"),
    (`* * continues "a"b`, "extra field"),
    (`* * Starts "a"`, "unknown kind"),
    ("* * pause", "missing field"),
    ("* * pause 5 s", "extra field"),
    ("* * pause 3601", "bad number"),
    ("* * pause -0", "bad number"),
    ("* * pause +1", "bad number"),
    ("* * pause 1.5", "bad number"),
    (`* * pause "1"`, "bad number"),
    ("* * pause 18446744073709551617", "bad number"),
    ("* * ignore", "missing field"),
    ("* * ignore meta\torigin", "extra field"),
    ("* * starts a", "missing quotes"),
    (`* * starts "`, "missing quotes"),
    (`* * starts "a`, "missing quotes"),
    (`* * starts a"b"`, "missing quotes"),
    (`[] * starts "a"`, "empty set"),
    (`* [a starts "]"`, "unclosed set"),
    (`* * starts "[9-0]"`, "backward range"),
    (`* * starts "a\"`, "dangling"),
    (`a\ * starts "a"`, "dangling"),
  )

  _ = Rules.read("# mine\n\n{rule}\nworse") catch bad {
    expect bad.line_number == 3 and bad.problem.starts_with(problem)
    return
  }

  panic("the rule was accepted")
}

test "any bytes are rules or a mistake" (file: [u8], value: [u8]) {
  _ = Rules.read(each(file.list(), concat(["* * starts \"", value, "\""]))) catch _ { return }
}

table Element | text: Str                    | is_ignored: Bool {
  bare        | "[meta]"                     | true
  tricky      | `[meta a="\"][x \]" b="\\"]` | true
  second      | `[origin@1 ip="::1"]`        | true
  longer      | `[metadata k="v"]`           | false
  shorter     | "[met a]"                    | false
  capital     | "[Meta]"                     | false
  quoting     | `[x meta="][meta ]"]`        | false
  nameless    | "[]"                         | false
}

test "every ignore rule that applies leaves out the elements with exactly its ID" (
  elements: [Element],
) {
  rules = Rules.read("* * ignore meta\ndb * ignore x\n* * ignore *\nweb app ignore origin@1")
  sent = if elements.is_empty() { "-" } else { elements.map(element => element.text).join("") }
  expect rules.compared_data(header_of("<11>1 - web app - - {sent} [text]"))
    == elements.filter(element => not element.is_ignored).flat_map(element => element.text.bytes)
}
