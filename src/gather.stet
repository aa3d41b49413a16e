// Attaches continuation lines to the messages that own them, within one stream.
//
// Two lines have the same sender if their headers are the same, apart from their timestamps and the
// elements that the rules ignore.
part proofs/gather

import ./header { Header }
import ./rules { Rules, Tally, Verdict }
import ./traceback { Traceback }

// How many messages are held back in case more of their lines arrive. This bounds the memory used.
const max_waiting = 1000

// The longest pause between two lines of one message, if both have timestamps and no rule gives
// another.
const default_pause = 2s

// Messages are numbered from 0 in the order that they began, and leave in that order.
pub type Gatherer {
  rules: read Rules,
  waiting: Deque<Owner> = Deque(),
  emitted: Int = 0,                    // the number of the first waiting message
  current: Int? = none,                // the message that got the previous line
  latest: Map<List<u8>, Int> = Map(),  // each sender's latest waiting message
  has_had_header: Bool = false,
}
  claim every key, number in @latest {
    0 <= number - @emitted < @waiting.size and @waiting.items()[number - @emitted].sender == key
  }
  claim every owner in @waiting.items() { owner.is_keyed_by(@rules) }

pub fn Gatherer.new(rules: Rules) -> Gatherer { Gatherer { rules } }

spec fn Gatherer.messages(self) -> [List<u8>] { @waiting.items().map(owner => owner.message) }

// What follows a line's header, or all of it if it has none.
spec fn text_of(line: [u8]) -> [u8] {
  claim line.ends_with(result)

  if header.parse(line) is some(parsed) { parsed.text } else { line }
}

// Whether the only change is that a line began the message at `at`, or that its text was added
// there.
spec fn takes_in(was: [List<u8>], now: [List<u8>], line: [u8], at: Int) -> Bool {
  0 <= at <= was.size
    and now.size == max(was.size, at + 1)
    and (every other in 0..was.size { other == at or now[other] == was[other] })
    and if at == was.size {
      now[at] == line
    } else {
      now[at] == was[at] + text_of(line) or now[at] == was[at] + ['\n'] + text_of(line)
    }
}

type Owner {
  message: List<u8>,
  takes_bare_lines: Bool = false,  // whatever their shape
  sender: List<u8>? = none,
  timestamp: List<u8> = [],  // from the latest line that had a header
  // A counted sender may end each line with a newline, and then no other is needed after it.
  ends_its_line: Bool,
  traceback: Traceback,
  first_line: ProofOnly<List<u8>>,
}
  claim @first_line.is_prefix_of(@message)

spec fn Owner.is_keyed_by(self, rules: Rules) -> Bool {
  key = @sender else return true
  header.parse(@first_line) is some(first) and key == key_of(first, rules.kept_data(first))
}

// `text` is what follows the line's header.
fn Owner.new(line: [u8], text: [u8]) -> Owner {
  Owner {
    message: line,
    ends_its_line: line.ends_with("\n"),
    traceback: Traceback.outside.after(text),
    first_line: proof_only(line),
  }
}

fn Owner.attach(edit self, line: [u8]) {
  // Both the message and the line are kept whole.
  claim @message == old @message + line or @message == old @message + ['\n'] + line

  if not @ends_its_line { @message.push('\n') }
  @message.extend(line)
  @ends_its_line = line.ends_with("\n")
  @traceback = @traceback.after(line)
}

// Whether a line from this message's own sender is more of it.
fn Owner.is_continued_by(self, line: Header, verdict: Verdict?, max_pause: Duration) -> Bool {
  goes_on = if verdict is some(given) { given is :continues } else { @trace_goes_on(line.text) }
  goes_on and are_close(@timestamp, line.timestamp, max_pause)
}

// Whether this text has the shape or the place of a stack trace's next line.
fn Owner.trace_goes_on(self, text: [u8]) -> Bool {
  looks_continued(text) or @traceback.awaits_last_line()
}

// Takes a stream's next message or line, and passes any message that's now complete to `emit`.
pub fn Gatherer.add<E>(edit self, line: [u8], edit tally: Tally, emit: fn([u8]) fails E) {
  if header.parse(line) is some(parsed) {
    @add_with_header(line, parsed, edit tally)
  } else {
    @add_bare(line)
  }

  if @waiting.size > max_waiting { @emit_first(emit) }
}

// Passes on a message that mustn't be joined to any other, after all those before it.
pub fn Gatherer.add_alone<E>(edit self, message: [u8], emit: fn([u8]) fails E) {
  while not @waiting.is_empty() { @emit_first(emit) }
  @current = none
  if header.is_present(message) { @has_had_header = true }
  emit(message)
}

// Passes on the messages that are still held, at the end of the stream.
pub fn Gatherer.finish<E>(take self, emit: fn([u8]) fails E) {
  for owner in @waiting { emit(owner.message) }
}

fn Gatherer.add_bare(edit self, line: [u8]) {
  proved require header.parse(line) is none
  claim if @current is some(number) {
    takes_in((old self).messages(), @messages(), line, number - @emitted)
  } else {
    line.is_empty() and @messages() == (old self).messages()
  }

  claim @emitted == old @emitted

  // A line that names its own origin changes no other message.
  claim if header.names_its_origin(line) { @messages() == (old self).messages() + [line] }

  if header.names_its_origin(line) {
    @begin(Owner { ..Owner(line, line), takes_bare_lines: @has_had_header })
    return
  }

  if @current is some(number) {
    // Until a stream has had a header, only a stack trace's own shape shows what belongs together.
    edit owner = @waiting[number - @emitted]
    if owner.takes_bare_lines or line.is_empty() or owner.trace_goes_on(line) {
      owner.attach(line)
      return
    }
  }

  // An empty line that nothing owns has no text to keep, and a count can't be 0.
  if not line.is_empty() { @begin(Owner(line, line)) }
}

fn Gatherer.add_with_header(edit self, line: [u8], parsed: Header, edit tally: Tally) {
  proved require header.parse(line) == parsed
  claim @current is some(number)
    and takes_in((old self).messages(), @messages(), line, number - @emitted)
  claim @emitted == old @emitted

  // A line that a `starts` rule decides begins a message, and changes no other.
  claim if @rules.decision(parsed) is some(made) and made.verdict is :starts {
    @messages() == (old self).messages() + [line]
  }

  // The line only joins a message that began with the same header, apart from its timestamp and the
  // elements that the rules ignore.
  claim if @waiting.size == old @waiting.size {
    @current is some(number)
      and header.parse(@waiting.items()[number - @emitted].first_line) is some(first)
      and is_same_sender(first, parsed, @rules)
  }

  // With no rules, only the line's shape and the two seconds decide.
  claim if @rules.is_empty() {
    (@waiting.size == old @waiting.size) == (old self).joins_by_default(parsed)
  }

  @has_had_header = true
  decision = @rules.decision(parsed)
  if decision is some(made) { tally.count(made) }

  // With no rules, the data isn't worth copying.
  sender = if @rules.is_empty() {
    sender_key(parsed, parsed.structured_data)
  } else {
    sender_key(parsed, @rules.compared_data(parsed))
  }

  prove if @rules.is_empty() and sender is some(key) {
    key == key_of(parsed, parsed.structured_data)
  }

  if sender is some(key) and @latest.get(key) is some(number) {
    edit owner = @waiting[number - @emitted]
    if owner.is_continued_by(parsed, decision?.verdict, @rules.pause(parsed) else default_pause) {
      prove if header.parse(owner.first_line) is some(first) {
        is_same_sender(first, parsed, @rules)
      } by {
        if header.parse(owner.first_line) is some(first) { keys_differ(first, parsed, @rules) }
      }

      owner.attach(parsed.text)
      owner.timestamp = parsed.timestamp
      @current = number
      return
    }
  }

  @begin(Owner {
    ..Owner(line, parsed.text),
    takes_bare_lines: true,
    sender,
    timestamp: parsed.timestamp,
  })
}

spec fn Gatherer.joins_by_default(self, line: Header) -> Bool {
  if not line.names_host_or_app() { return false }

  number = @latest.get(key_of(line, line.structured_data)) else return false
  owner = @waiting.items()[number - @emitted]
  owner.trace_goes_on(line.text) and are_close(owner.timestamp, line.timestamp, 2s)
}

fn Gatherer.begin(edit self, take owner: Owner) {
  proved require owner.is_keyed_by(@rules)

  number = @emitted + @waiting.size
  if owner.sender is some(key) { @latest[key] = number }
  @current = number
  @waiting.push_back(owner)
}

fn Gatherer.emit_first<E>(edit self, emit: fn([u8]) fails E) {
  owner = @waiting.pop_front() else panic("a message is waiting")
  if owner.sender is some(key) and @latest.get(key) == @emitted { _ = @latest.swap_remove(key) }
  @emitted += 1
  emit(owner.message)
}

// All of a header but its timestamp and its ignored elements, since that's all that attaching a
// line may drop. Returns none if the header doesn't say who sent it.
inline fn sender_key(line: Header, compared_data: [u8]) -> List<u8>? {
  claim (result is not none) == line.names_host_or_app()
  claim if result is some(key) { key == key_of(line, compared_data) }

  if not line.names_host_or_app() { return none }

  var key: List<u8> = [u8(line.priority)]
  for field in [line.host, line.app, line.process, line.message_id, compared_data] {
    key.extend(field)
    key.push(' ')
  }

  key
}

spec fn key_of(line: Header, compared_data: [u8]) -> [u8] {
  rest = line.process + [' '] + (line.message_id + [' '] + (compared_data + [' ']))
  [u8(line.priority)] + (line.host + [' '] + (line.app + [' '] + rest))
}

spec fn is_same_sender(one: Header, other: Header, rules: Rules) -> Bool {
  one.priority == other.priority
    and one.host == other.host
    and one.app == other.app
    and one.process == other.process
    and one.message_id == other.message_id
    and rules.kept_data(one) == rules.kept_data(other)
}

fn are_close(earlier: [u8], later: [u8], max_pause: Duration) -> Bool {
  if earlier == later { return true }
  (firsts, seconds) = (header.moments(earlier), header.moments(later))
  firsts.any(first => seconds.any(second => -max_pause <= second - first <= max_pause))
    or header.is_same_bsd_time(earlier, later)
}

// One space isn't enough, since many senders begin every text with one. #011 is how rsyslog
// writes a tab.
fn looks_continued(text: [u8]) -> Bool {
  unpadded = text.strip_prefix(" ") else text
  ["\t", " ", "#011", "Caused by: "].any(start => unpadded.starts_with(start))
}
