// The files and pipes that a command reads. Every stream is read through here, so every command
// notices a file that's replaced or overwritten.
//
// All streams are opened before anything is written, and then each has its turn:
//
// 1. When the command starts, each name becomes an `Input`, and its file is fingerprinted.
// 2. Opening that gives a `Source`, whose first bytes can be examined to settle its framing. The
//    file has to fit its first fingerprint. It gets a second, which fixes how much of it is read.
// 3. The source is `Queued` while the streams before it are read. For the commands that attach
//    lines, a `streams.Stream` keeps its framing with it.
// 4. At its turn it's resumed as a `Source`, and has to fit its fingerprint after every read.
import io
import ./fingerprint { Fingerprint, checked_size }

// A stream or a rules file that was named on the command line. Standard input has no path. Inputs
// are compared by `stat`, since one file has many names.
pub type Input {
  pub readonly name: Text,
  path: Path?,
  pub readonly stat: io.Stat?,
  at_start: Fingerprint? = none,
}

fn stdin_path() -> Path { "/dev/stdin" }

// Fingerprints a file at once, since it may be rotated while the command waits for a pipe.
pub fn Input.new(name: Str, path: Path?) -> Input {
  place = path else stdin_path()
  stat = io.stat(place)
  input = Input { name, path, stat }
  if not (stat is some(found) and found.kind is :file and found.size > 0) { return input }

  // If the file can't be opened, that's reported once it's needed.
  file = io.open(place) catch io.Error { reason: :denied, .. } { return input }
  var reader = file.reader()
  at_start = input.take_fingerprint(edit reader)
  Input { ..input, at_start }
}

pub fn Input.is_same_file(self, other: io.Stat) -> Bool {
  @stat is some(own) and own.is_same_file(other)
}

// Whether reading stops where the input ended when it was opened. It doesn't for a pipe, or for a
// standard input that's partly read already or open for writing too.
pub fn Input.has_fixed_end(self) -> Bool {
  if @path is none { return Stdin.stat_file() is :ok(_) }
  @stat is some(found) and found.kind is :file
}

// Fails if the file has done more than grow since the command began.
pub fn Input.open(self) -> Source {
  opened = if @path is some(path) { some(io.open(path)) } else { io.open_stdin() }
  file = take opened else {
    backing: Backing = if @at_start is none {
      :stdin
    } else {
      :watched_stdin(io.open(stdin_path()))
    }

    return Source { input: self, reader: io.stdin(), backing }
  }

  var reader = file.reader()
  at_opening = @take_fingerprint(edit reader)

  // The old fingerprint is checked after the new one is taken, so no change can slip between them.
  @check(file, @at_start)
  Source { input: self, reader, backing: :opened(file, at_opening) }
}

// Takes a new reader, and leaves it all to be read. Only a file that knows its size has one.
fn Input.take_fingerprint(self, edit reader: io.Reader) -> Fingerprint? {
  size = try reader.size()
  _ = reader.fill(checked_size) catch e { fail @explained(e) }
  Fingerprint.of(size, reader.buffered())
}

fn Input.check(self, file: io.File, fingerprint: Fingerprint?) {
  if fingerprint is some(earlier) and not earlier.fits(file) { fail @changed() }
}

// A Reader fails with `busy` when its file has become shorter.
fn Input.explained(self, error: io.Error) -> io.Error {
  if error.reason is :busy { @changed() } else { error }
}

fn Input.changed(self) -> io.Error { io.Error { path: @name, reason: :changed } }

// An input that's open, and is read in order.
pub type Source { input: Input, reader: io.Reader, backing: Backing }

// Where a source's reader gets its bytes, which decides how they're checked.
type Backing =
  // From this file or pipe, which has to stay open while they're read.
  | opened(file: io.File, at_opening: Fingerprint?)
  // From a standard input that's a file, but can only be read in order. So it's checked through a
  // second handle, against the fingerprint from the command's start.
  | watched_stdin(second_handle: io.File)
  // From any other standard input, such as a pipe, which can't be checked.
  | stdin

// Reads until this many bytes are buffered or the input ends, and returns how many are. A file is
// checked after each read, so the bytes of one that has changed are never used.
pub inline fn Source.fill(edit self, size: Int) -> Int {
  if @buffered().size < size { @read(size) }
  @buffered().size
}

fn Source.read(edit self, size: Int) {
  had = @buffered().size
  has = @reader.fill(size) catch e {
    fail if @backing is :stdin { e } else { @input.explained(e) }
  }

  // Once a file has been read to its fixed end, nothing that happens to it matters.
  if has == had and @reader.size() is not none { return }

  match @backing {
    :opened(file, at_opening) => @input.check(file, at_opening)
    :watched_stdin(second_handle) => @input.check(second_handle, @input.at_start)
    :stdin => {}
  }
}

pub inline fn Source.buffered(self) -> [u8] { @reader.buffered() }
pub inline fn Source.skip(edit self, size: Int) { @reader.skip(size) }
pub fn Source.position(self) -> Int { @reader.position() }

// An input that's waiting for its turn. Once it has had that, it has no `wait`.
pub type Queued { pub readonly input: Input, wait: Wait? }

// A named file isn't held open, since there may be more of them than the system lets one program
// open. Anything else is, since it couldn't be read from its start again.
type Wait = closed(path: Path, at_opening: Fingerprint) | held(Source)

// Takes a source that nothing has been skipped in.
pub fn Queued.new(take source: Source) -> Queued {
  if source.input.path is some(path) and source.backing is :opened(_, some(at_opening)) {
    return Queued { input: source.input, wait: :closed(path, at_opening) }
  }

  Queued { input: source.input, wait: :held(source) }
}

// What has been added to a file since it was first opened isn't read.
pub fn Queued.resume(edit self) -> Source {
  match take (@wait.take() else panic("an input has only one turn")) {
    :held(source) => source
    :closed(path, at_opening) => {
      file = io.open(path)
      reader = file.reader(max_bytes: at_opening.size)
      @input.check(file, at_opening)
      Source { input: @input, reader, backing: :opened(file, at_opening) }
    }
  }
}
