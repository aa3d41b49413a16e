// Remembers enough about a file to tell whether it has only grown since. Logs are rotated and
// overwritten, and other bytes are other messages, perhaps in another framing.
import crc
import io
import ./encoding { byte_order_mark }
import ./framing { opening_size }

// The opening that a stream is judged by may follow a byte-order mark.
pub const checked_size = opening_size + byte_order_mark.size

// The checksum is of the file's first `checked_size` bytes, or all of them if it's shorter.
pub type Fingerprint { pub readonly size: Size, checksum: u32 }

// Takes a file's size, and its first bytes. Returns none if it's made up as it's read, as those in
// /proc are, since then it doesn't have the size that it gives.
pub fn Fingerprint.of(size: Size, start: [u8]) -> Fingerprint? {
  checked = start.first_items(checked_size)
  if checked.size != min(size, checked_size) { return none }
  Fingerprint { size, checksum: crc.crc32(0, checked) }
}

// Whether a file is no shorter than it was, and begins as it did.
pub fn Fingerprint.fits(self, file: io.File) -> Bool {
  file.stat().size >= @size
    and file.read_exact(0, min(@size, checked_size)) is some(start)
    and crc.crc32(0, start) == @checksum
}
