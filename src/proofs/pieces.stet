// Proves what a piece's spelling holds, and that it's read back as it was written.
part of pieces

// A piece is read as it was written, whatever its text holds.
pub proof fn reads_back(message: [u8], piece: Piece) {
  require is_well_formed(piece), message == spelling(piece)
  claim read(message) == piece

  start = piece.lead.size
  prove appears_at(message, marker_start, start)

  // The lead holds no marker's start, and none can straddle its end, as `[` only comes first in
  // one.
  prove message.find_bytes(marker_start) == start

  tail = piece.checksum + "] ".bytes + piece.text
  from_total = decimal(piece.total) + [' '] + tail
  from_number = message[start + marker_start.size..]
  reads_number(from_number, piece.number, '/', from_total)
  reads_number(from_number[decimal(piece.number).size + 1..], piece.total, ' ', tail)
}

proof fn reads_number(bytes: [u8], number: Int, separator: u8, rest: [u8]) {
  require 0 <= number <= Int.max_value(), separator == '/' or separator == ' '
  require bytes == decimal(number) + [separator] + rest
  claim read_number(bytes, separator) is some((found, after)) and found == number and after == rest
}

proof fn has_fewer_digits(smaller: Int, larger: Int) {
  require 0 <= smaller <= larger
  decreases larger
  claim decimal(smaller).size <= decimal(larger).size

  if smaller >= 10 { has_fewer_digits(smaller / 10, larger / 10) }
}

proof fn spelling_is_utf8(piece: Piece) {
  claim if is_utf8(piece.lead) and is_utf8(piece.checksum) and is_utf8(piece.text) {
    is_utf8(spelling(piece))
  }
}

proof fn adds_no_newline(divided: [Piece], message: [u8], checksum: [u8], at: Int) {
  require is_division(divided, message, checksum), 0 <= at < divided.size, not checksum.has('\n')
  claim if not message.has('\n') { not spelling(divided[at]).has('\n') }
}
