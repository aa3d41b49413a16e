// Lets a file be closed once its framing is settled, and read later as it was then. Logs grow and
// are rotated, and other bytes may have another framing.
import crc
import io
import ./framing { opening_size }
import ./streams

pub type Bookmark { path: Path, size: Size, opening: Opening }

// Enough about a file's first bytes to tell whether they've changed.
type Opening { size: Size, checksum: u32 }

fn opening_end(edit reader: io.Reader) -> Size { streams.mark_size(edit reader) + opening_size }

fn Opening.of(edit reader: io.Reader) -> Opening {
  end = opening_end(edit reader)
  _ = reader.fill(end)
  bytes = reader.buffered().first_items(end)
  Opening { size: bytes.size, checksum: crc.crc32(0, bytes) }
}

// Returns none if opening the path again wouldn't give the same bytes, as with a pipe.
pub fn Bookmark.of(path: Path, edit reader: io.Reader) -> Bookmark? {
  size = try reader.size()
  opening = Opening.of(edit reader)

  // A file that's made up as it's read, as those in /proc are, doesn't have the size that it gives.
  if opening.size != min(size, opening_end(edit reader)) { return none }
  Bookmark { path, size, opening }
}

// Fails if the file is shorter now, or begins differently. What has been added to it isn't read.
pub fn Bookmark.reopen(self) -> io.Reader {
  var reader = io.open(@path).into_reader(max_bytes: @size)
  is_long_enough = reader.size() is some(size) and size >= @size
  if not is_long_enough or Opening.of(edit reader) != @opening { fail io.error(@path, :changed) }
  reader
}
