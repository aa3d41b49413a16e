// Counted framing, as in RFC 6587: each message follows its size in bytes and a space.

const digits = ascii_set("0123456789")
const line_ends = ascii_set("\r\n")

// What some bytes begin with.
pub type Front =
  | whole(message: [u8], rest: [u8])
  | cut_short(arrived: [u8])  // The bytes end inside the frame, after this much of its message.
  | no_count

pub spec fn with_count(message: [u8]) -> [u8] { decimal(message.size) + [' '] + message }

pub fn frame(message: [u8]) -> List<u8> {
  claim result == with_count(message)

  var framed = List<u8>()
  framed.extend_number(message.size, 10)
  framed.push(' ')
  framed.extend(message)
  framed
}

// Reads the frame that `bytes` begin with.
pub fn read_frame(bytes: [u8]) -> Front {
  claim if result is :whole(message, rest) { message.size > 0 and rest.size < bytes.size }

  count_end = bytes.skip(0, digits)
  if count_end == 0 or bytes[0] == '0' { return :no_count }
  size = bytes[..count_end].parse_digits(10) else return :no_count
  proof valued_on(bytes[..count_end], 10, 1)
  if count_end == bytes.size { return :cut_short(bytes[count_end..]) }
  if bytes[count_end] != ' ' { return :no_count }

  after = bytes[count_end + 1..]
  if after.size < size { :cut_short(after) } else { :whole(after[..size], after[size..]) }
}

// Some senders put a line ending after each frame, and leave it out of the count. Returns the size
// of the line endings that `bytes` begin with.
pub fn gap_size(bytes: [u8]) -> Size {
  claim result <= bytes.size

  bytes.skip(0, line_ends)
}

// A counted message is read whole, whatever it holds and whatever follows it.
pub proof fn is_read_whole(bytes: [u8], message: [u8], rest: [u8]) {
  require message.size > 0, bytes == with_count(message) + rest

  claim read_frame(bytes) is :whole(found, after) and found == message and after == rest
}

// A frame that has only partly arrived is never taken for a whole one, or for damage.
pub proof fn is_cut_short(bytes: [u8], message: [u8]) {
  require 0 < message.size <= Int.max_value(), bytes.is_prefix_of(with_count(message))
  require 0 < bytes.size < with_count(message).size, bytes.size <= Size.max_items()
  claim read_frame(bytes) is :cut_short(_)

  count = decimal(message.size)
  if bytes.size <= count.size { valued_on(count, 10, bytes.size) }
}

pub proof fn count_is_utf8(message: [u8]) {
  claim if is_utf8(message) { is_utf8(with_count(message)) }
}
