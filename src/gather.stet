// Attaches continuation lines to the messages that own them, within one stream.
import ./header

// Holds a stream's latest message until no more lines can be attached to it.
pub type Gatherer { waiting: Deque<Owner> = Deque() }

pub fn Gatherer.new() -> Gatherer { Gatherer {} }

type Owner {
  message: List<u8>,
  has_header: Bool,
  // A counted sender may end each line with a newline, and then no other is needed after it.
  ends_its_line: Bool,
}

fn Owner.attach(edit self, line: [u8]) {
  // Both the message and the line are kept whole.
  claim @message == old @message + line or @message == old @message + ['\n'] + line

  if not @ends_its_line { @message.push('\n') }
  @message.extend(line)
  @ends_its_line = line.ends_with("\n")
}

// Takes a stream's next message or line, and passes any message that's now complete to `emit`.
pub fn Gatherer.add<E>(edit self, line: [u8], emit: fn([u8]) fails E) {
  has_header = header.is_present(line)
  if not has_header {
    // Until a stream has had a header, only a stack trace's own shape shows what belongs together.
    if edit @waiting.last() is some(owner)
        and (owner.has_header or line.is_empty() or looks_continued(line)) {
      owner.attach(line)
      return
    }

    // An empty line that nothing owns has no text to keep, and a count can't be 0.
    if line.is_empty() { return }
  }

  @finish(emit)
  @waiting.push_back(Owner { message: line, has_header, ends_its_line: line.ends_with("\n") })
}

// Passes on the messages that are still held, at the end of the stream.
pub fn Gatherer.finish<E>(edit self, emit: fn([u8]) fails E) {
  while @waiting.pop_front() is some(owner) { emit(owner.message) }
}

// One space isn't enough, since many senders begin every text with one. #011 is how rsyslog
// writes a tab.
fn looks_continued(text: [u8]) -> Bool {
  unpadded = text.strip_prefix(" ") else text
  ["\t", " ", "#011", "Caused by: "].any(start => unpadded.starts_with(start))
}
