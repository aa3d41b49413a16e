// Follows a Python traceback, whose last line is no further in than its heading. Only that line's
// place shows that it belongs to the trace.

const blanks = ascii_set(" \t")

// Where a message has got to. The cases hold the heading's indentation.
pub type Traceback = outside | at_heading(Int) | in_frames(Int)

// Where the message is once it has this text too, which may be several lines. A heading only counts
// on the last of them, since a sender that writes a trace all at once has finished it.
pub fn Traceback.after(self, text: [u8]) -> Traceback {
  trimmed = text.trim_end()
  if trimmed.ends_with("Traceback (most recent call last):") {
    line_start = if trimmed.find_last('\n') is some(at) { at + 1 } else { 0 }
    return :at_heading(indentation(trimmed[line_start..]))
  }

  match self {
    :at_heading(depth) | :in_frames(depth) if are_deeper(text, depth) => :in_frames(depth)
    else => :outside
  }
}

// Whether the next line is part of the trace, even if it isn't indented.
pub fn Traceback.awaits_last_line(self) -> Bool { self is :in_frames(_) }

fn are_deeper(text: [u8], depth: Int) -> Bool {
  (text.strip_suffix("\n") else text).split('\n').all(line => indentation(line) > depth)
}

// Counts steps of two spaces or a tab, so the space that some senders begin each write with is left
// out. #011 is how rsyslog writes a tab.
fn indentation(line: [u8]) -> Int {
  end = line.skip(0, blanks)
  tabs = line[..end].count(byte => byte == '\t')
  (end - tabs) / 2 + tabs + (if line[end..].starts_with("#011") { 1 } else { 0 })
}
