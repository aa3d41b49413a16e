// The user's own continuation rules: reading their file, and what they say about a line.
import ./encoding { byte_order_mark }
import ./header { Header }
import ./pattern { Pattern, PatternMistake }

const blanks = ascii_set(" \t")
const max_pause_seconds = 3600

// In the order of their file.
pub type Rules { list: List<Rule> = [] }

type Rule { line_number: Int, host: Pattern, app: Pattern, action: Action }
type Action = decide(Verdict, Pattern) | pause(Duration) | ignore(List<u8>)

pub type Verdict = starts | continues

// What a rule said of a line, and where that rule is in its file.
pub data Decision { verdict: Verdict, line_number: Int }

pub data BadRule { line_number: Int, problem: Text }

table Mistake    | message: Str {
  missing_field  | "missing field: a rule has a host, an app, a kind and a value"
  extra_field    | "extra field after the value"
  unknown_kind   | "unknown kind: expected starts, continues, pause or ignore"
  bad_number     | "bad number: a pause is whole seconds, from 0 to {max_pause_seconds}"
  missing_quotes | "missing quotes around the pattern"
}

pub fn Rules.new() -> Rules { Rules {} }

pub fn Rules.is_empty(self) -> Bool { @list.is_empty() }

// What the first `starts` or `continues` rule that applies to a line and matches it says.
pub inline fn Rules.decision(self, line: Header) -> Decision? {
  claim if @list.first_where(rule => rule.decides(line)) is some(first) {
    result is some(made)
      and first.action is :decide(verdict, _)
      and made.verdict == verdict
      and made.line_number == first.line_number
  } else {
    result is none
  }

  for rule in @list {
    :decide(verdict, pattern) = rule.action else continue
    if rule.applies_to(line) and pattern.matches(first_line(line.text)) {
      return Decision { verdict, line_number: rule.line_number }
    }
  }

  none
}

// What the first `pause` rule that applies to a line allows before it.
pub inline fn Rules.pause(self, line: Header) -> Duration? {
  for rule in @list {
    if rule.action is :pause(longest) and rule.applies_to(line) { return longest }
  }

  none
}

// A line's structured data, less the elements that the rules leave out when headers are compared.
pub fn Rules.compared_data(self, line: Header) -> List<u8> {
  claim result == @kept_data(line)

  var ignored = List<[u8]>()
  for rule in @list {
    if rule.action is :ignore(id) and rule.applies_to(line) { ignored.push(id) }
  }

  if ignored.is_empty() { return line.structured_data }
  header.without_elements(line.structured_data, ignored)
}

pub spec fn Rules.kept_data(self, line: Header) -> [u8] {
  claim if @is_empty() { result == line.structured_data }

  header.other_elements(line.structured_data, @list.filter_map(rule => rule.ignored_id(line)))
}

spec fn Rule.ignored_id(self, line: Header) -> [u8]? {
  if @action is :ignore(id) and @applies_to(line) { some(id[..]) } else { none }
}

spec fn Rule.decides(self, line: Header) -> Bool {
  @action is :decide(_, pattern) and @applies_to(line) and pattern.matches(first_line(line.text))
}

fn Rule.applies_to(self, line: Header) -> Bool {
  line.names_host_or_app() and @host.matches(line.host) and @app.matches(line.app)
}

fn first_line(text: [u8]) -> [u8] {
  (first, some(_)) = text.cut('\n') else return text
  first.strip_suffix("\r") else first
}

// How many lines each `starts` and `continues` rule has decided, in the order of their file.
pub type Tally { pub readonly by_line_number: Map<Int, Int> }

pub fn Tally.new(rules: Rules) -> Tally {
  deciding = rules.list.filter(rule => rule.action is :decide(_, _))
  Tally { by_line_number: Map.of(deciding, rule => (rule.line_number, 0)) }
}

pub fn Tally.count(edit self, decision: Decision) {
  @by_line_number.increment(decision.line_number)
}

// Fails with the first bad rule.
pub fn Rules.read(file: [u8]) -> Rules {
  var list = List<Rule>(), line_number = 0
  for line in (file.strip_prefix(byte_order_mark) else file).split('\n') {
    line_number += 1
    fields = (line.strip_suffix("\r") else line).trim_chars(blanks)
    if fields.is_empty() or fields.starts_with("#") { continue }

    rule = Rule.read(fields, line_number) catch e {
      problem = match e {
        Mistake(mistake) => mistake.message
        PatternMistake(mistake) => mistake.message
      }

      fail BadRule { line_number, problem }
    }

    list.push(rule)
  }

  Rules { list }
}

fn Rule.read(fields: [u8], line_number: Int) -> Rule {
  (host, after_host) = cut_field(fields)
  (app, after_app) = cut_field(after_host)
  (kind, value) = cut_field(after_app)
  if value.is_empty() { fail Mistake.missing_field }

  Rule {
    line_number,
    host: Pattern.read(host),
    app: Pattern.read(app),
    action: Action.read(kind, value),
  }
}

fn Action.read(kind: [u8], value: [u8]) -> Action {
  match kind {
    "starts" => :decide(:starts, read_quoted(value))
    "continues" => :decide(:continues, read_quoted(value))
    "pause" => :pause(read_pause(last_field(value)))
    "ignore" => :ignore(last_field(value))
    else => fail Mistake.unknown_kind
  }
}

fn read_quoted(value: [u8]) -> Pattern {
  opened = value.strip_prefix("\"") else fail Mistake.missing_quotes
  (source, some(rest)) = opened.cut_last('"') else fail Mistake.missing_quotes
  if not rest.is_empty() { fail Mistake.extra_field }
  Pattern.read(source)
}

fn read_pause(digits: [u8]) -> Duration {
  seconds = digits.parse_digits(10) else fail Mistake.bad_number
  if seconds > max_pause_seconds { fail Mistake.bad_number }
  Duration.from_seconds(seconds)
}

fn last_field(fields: [u8]) -> [u8] {
  (field, others) = cut_field(fields)
  if not others.is_empty() { fail Mistake.extra_field }
  field
}

// Returns the first field, and the others.
fn cut_field(fields: [u8]) -> ([u8], [u8]) {
  end = fields.find_in(blanks) else fields.size
  (fields[..end], fields[end..].trim_start_chars(blanks))
}
