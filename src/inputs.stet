// The files and pipes that a command reads. Every stream is read through here, so every command
// notices a file that's replaced or overwritten.
import io
import ./bookmark { Bookmark, checked_size }

// A stream or a rules file that was named on the command line. Standard input has no path. Inputs
// are compared by `stat`, since one file has many names.
pub type Input {
  pub readonly name: Text,
  path: Path?,
  pub readonly stat: io.Stat?,
  bookmark: Bookmark?,
}

fn stdin_path() -> Path { "/dev/stdin" }

// Bookmarks a file at once, since it may be rotated while the command waits for a pipe.
pub fn Input.new(name: Str, path: Path?) -> Input {
  place = path else stdin_path()
  stat = io.stat(place)
  input = Input { name, path, stat, bookmark: none }
  if not (stat is some(found) and found.kind is :file and found.size > 0) { return input }

  // If the file can't be opened, that's reported once it's needed.
  file = io.open(place) catch io.Error { reason: :denied, .. } { return input }
  Source.of(input, file).input
}

pub fn Input.is_same_file(self, other: io.Stat) -> Bool {
  @stat is some(own) and own.is_same_file(other)
}

// Whether reading stops where the input ended when it was opened. It doesn't for a pipe, or for a
// standard input that's partly read already or open for writing too.
pub fn Input.has_fixed_end(self) -> Bool {
  if @path is none { return Stdin.stat_file() is :ok(_) }
  @stat is some(found) and found.kind is :file
}

// Fails if the file has done more than grow since the command began.
pub fn Input.open(self) -> Source {
  opened = if @path is some(path) { some(io.open(path)) } else { io.open_stdin() }
  file = take opened else {
    // If standard input is a file that can only be read in order, it's opened again for the checks.
    watched = if @bookmark is none { none } else { some(io.open(stdin_path())) }
    return Source { input: self, reader: io.stdin(), file: watched }
  }

  source = Source.of(self, file)

  // The old bookmark is checked after the new one is taken, so no change can slip between them.
  source.check(@bookmark)
  source
}

// An input that's open, and is read in order. Its bookmark is a new one, from `Input.open`.
pub type Source { input: Input, reader: io.Reader, file: io.File? = none }

fn Source.of(input: Input, take file: io.File) -> Source {
  var source = Source { input: Input { ..input, bookmark: none }, reader: file.reader(), file }
  if source.reader.size() is some(size) {
    _ = source.fill(checked_size)
    source.input.bookmark = Bookmark.of(size, source.buffered())
  }

  source
}

// Reads until this many bytes are buffered or the input ends, and returns how many are. A file is
// checked after each read, so the bytes of one that has changed are never used.
pub inline fn Source.fill(edit self, size: Int) -> Int {
  if @buffered().size < size { @read(size) }
  @buffered().size
}

fn Source.read(edit self, size: Int) {
  had = @buffered().size
  has = @reader.fill(size) catch e {
    // This is how a Reader says that its file has become shorter.
    fail if e.reason is :busy and @file is not none { @changed() } else { e }
  }

  // Once a file has been read to its fixed end, nothing that happens to it matters.
  if has > had or @reader.size() is none { @check(@input.bookmark) }
}

pub inline fn Source.buffered(self) -> [u8] { @reader.buffered() }
pub inline fn Source.skip(edit self, size: Int) { @reader.skip(size) }
pub fn Source.position(self) -> Int { @reader.position() }

fn Source.check(self, bookmark: Bookmark?) {
  if bookmark is some(earlier) and @file is some(file) and not earlier.fits(file) {
    fail @changed()
  }
}

fn Source.changed(self) -> io.Error { io.Error { path: @input.name, reason: :changed } }

// An input that's waiting for its turn. A named file isn't held open, since there may be more of
// them than the system lets one program open.
pub type Queued { pub readonly input: Input, held: Source? }

// Takes a source that nothing has been skipped in.
pub fn Queued.new(take source: Source) -> Queued {
  can_reopen = source.input.path is not none and source.input.bookmark is not none
  Queued { input: source.input, held: if can_reopen { none } else { some(source) } }
}

// What has been added to a file since it was first opened isn't read.
pub fn Queued.resume(edit self) -> Source {
  if @held.take() is some(source) { return source }

  (some(path), some(bookmark)) = (@input.path, @input.bookmark) else panic("a pipe is read once")
  file = io.open(path)
  source = Source { input: @input, reader: file.reader(max_bytes: bookmark.size), file }
  source.check(bookmark)
  source
}
