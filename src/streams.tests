import system { FakeDisk, FakeStdin }
import ./inputs { Input }

with Fs, Disk, FileInfo, FileControl = FakeDisk.new()

table Fragment   | text: Str {
  priority       | "<191>"
  short_priority | "<1>"
  no_priority    | "<192>"
  open           | "<1"
  word           | "a"
  nul            | "\0"
  bom            | "\u{feff}"
  cr             | "\r"
  lf             | "\n"
}

fn is_priority(fragment: Fragment?) -> Bool { fragment is some(:priority | :short_priority) }

// The lines that a sender meant, worked out from the fragments and not from their bytes.
fn meant(fragments: [Fragment]) -> List<Text> {
  var lines = List<Text>(), start = 0
  for at in 0..=fragments.size {
    next = fragments[at..].first_where(fragment => fragment is not :nul)
    is_lf = fragments.get(at) == :lf
    is_nul = fragments.get(at) == :nul and (next is none or is_priority(next))
    is_unended = at == fragments.size and start < at
    if not (is_lf or is_nul or is_unended) { continue }

    var line = fragments[start..at]
    if line.last() == :cr { line = line[..line.size - 1] }
    if line.first() == :bom and is_priority(line.get(1)) { line = line[1..] }
    if not (is_nul and line.is_empty()) { lines.push(spelled(line)) }
    start = at + 1
  }

  lines
}

fn spelled(fragments: [Fragment]) -> Text { fragments.map(fragment => fragment.text).join("") }

// A pipe that gives this many bytes each second.
fn slow_pipe(stream: [u8], step: Size) -> FakeStdin {
  var pipe = FakeStdin.new([])
  for at, chunk in stream.chunks(step) { pipe.after(1s * (at + 1), chunk) }
  pipe
}

fn lines_read(stream: [u8], step: Size) -> List<Text> {
  var lines = List<Text>()
  with Stdin = slow_pipe(stream, step) {
    var source = Input("-", none).open()
    each_line(edit source, line => lines.push(line.utf8_lossy()))
  }

  lines
}

test "any stream's lines are those that were meant, however its bytes arrive" (
  fragments: [Fragment],
) {
  expect lines_read(spelled(fragments), step: each(1, 2, 5, 4096)) == meant(fragments)
}

test "the same goes for every stream of four fragments" {
  (first, second) = (each(Fragment.all), each(Fragment.all))
  for third in Fragment.all {
    for fourth in Fragment.all {
      fragments = [first, second, third, fourth]
      expect lines_read(spelled(fragments), step: 3) == meant(fragments)
    }
  }
}
