// Divides a message that's too large into numbered pieces, such as
//
//     <11>Jan  6 07:14:29 web app: [piece 2/5 1a2b3c4d] some of the text
//
// Every piece repeats a lead, which is normally the header, so that the receiver files it under the
// right sender. The message is the lead, followed by each piece's text.
part proofs/pieces

import codec
import crc
import ./counted
import ./cuts
import ./header { Header }

const digits = ascii_set("0123456789")
const marker_start = "[piece "
const checksum_size = 8

// The size of a marker, apart from its two numbers.
const marker_size = "[piece / 1a2b3c4d] ".size

// The most bytes that a frame may take, with its count. The smallest limit leaves room for a count,
// a marker and a character, however large the message is.
pub type Limit = Int where it >= 64, "must be at least 64, to leave room for a piece's marker"

pub data Piece {
  lead: [u8],
  number: Int,  // from 1
  total: Int,
  checksum: [u8],  // of the whole message, which tells its pieces from another's
  text: [u8],
}

pub fn checksum_of(message: [u8]) -> List<u8> {
  claim result.size == checksum_size and is_utf8(result) and not result.has('\n')

  codec.hex(crc.crc32(0, message).be_bytes()).into_bytes()
}

// Returns the frames that carry a message to the receiver.
pub fn frames(message: [u8], limit: Limit) -> List<List<u8>> {
  claim every frame in result { frame.size <= limit }

  // The frames are exactly the message, if that can go whole, and otherwise exactly its pieces.
  claim if counted.with_count(message).size <= limit and read(message) is none {
    result.size == 1 and result[0] == counted.with_count(message)
  } else {
    divided = divide(message, checksum_of(message), limit)
    is_division(divided, message, checksum_of(message))
      and keeps_characters(divided, message)
      and are_frames_of(result, divided)
  }

  // A receiver that decodes each frame by itself never finds a broken character.
  claim if is_utf8(message) {
    every frame in result { is_utf8(frame) }
  }

  claim if not message.has('\n') {
    every frame in result { not frame.has('\n') }
  }

  // A message that would be mistaken for a piece is wrapped in one, so that it comes back as it is.
  if message.size + digit_count(message.size) < limit and read(message) is none {
    proof counted.count_is_utf8(message)
    return [counted.frame(message)]
  }

  checksum = checksum_of(message)
  divided = divide(message, checksum, limit)
  var framed = List<List<u8>>()
  for at, piece in divided {
    invariant are_frames_of(framed, divided[..at])

    bytes = piece.bytes()
    proof has_fewer_digits(bytes.size, limit)
    proof spelling_is_utf8(piece)
    proof counted.count_is_utf8(bytes)
    proof adds_no_newline(divided, message, checksum, at)
    framed.push(counted.frame(bytes))
  }

  framed
}

pub fn divide(message: [u8], checksum: [u8], limit: Limit) -> List<Piece> {
  require checksum.size == checksum_size
  claim is_division(result, message, checksum)
  claim keeps_characters(result, message)
  claim every piece in result { decimal(limit).size + 1 + spelling(piece).size <= limit }
  claim if is_utf8(message) {
    every piece in result { is_utf8(piece.lead) and is_utf8(piece.text) }
  }

  // No count is longer than the limit is, and there are no more pieces than bytes.
  space = limit - digit_count(limit) - 1 - marker_size - 2 * digit_count(max(message.size, 1))
  lead = message[..lead_size(message, space)]
  proof cuts.stays_utf8(message, lead.size)
  texts = cuts.parts(message[lead.size..], space - lead.size)
  divided = List.filled_by(texts.size, at => {
    Piece { lead, number: at + 1, total: texts.size, checksum, text: texts[at] }
  })

  proof flat_map_same(divided, piece => piece.text, texts, text => text)
  prove every number in 1..=texts.size {
    decimal(number).size <= decimal(max(message.size, 1)).size
  } by {
    has_fewer_digits(number, max(message.size, 1))
  }

  divided
}

// The lead is the header, or failing that just the priority. If no space ends the header, a marker
// would be read as more of it, so the lead goes on to whatever ends it in the message.
fn lead_size(message: [u8], space: Int) -> Size {
  claim result <= message.size and (result == 0 or result + cuts.widest_character <= space)
  claim not message[..result].contains(marker_start)
  claim not cuts.cuts_character(message, result)

  own = header.parse(message) else return 0
  header_size = message.size - own.text.size
  for size in [header_size, cuts.after_character(message, header.word_end(message, header_size))] {
    if can_lead(message[..size], space) and keeps_header(message[..size], own) { return size }
  }

  (_, rest) = header.read_priority(message) else return 0
  priority_size = message.size - rest.size
  if can_lead(message[..priority_size], space) { priority_size } else { 0 }
}

// A lead has to leave an eighth of the space for text, or a long header would be repeated for every
// few bytes. It can't hold a marker's start, since the first of those is the one that's read.
fn can_lead(lead: [u8], space: Int) -> Bool {
  space - lead.size >= max(space / 8, cuts.widest_character) and not lead.contains(marker_start)
}

// Whether a piece with this lead is read as having the message's own header.
fn keeps_header(lead: [u8], own: Header) -> Bool {
  opening = concat([lead, marker_start])
  header.parse(opening) is some(found) and Header { ..found, text: own.text } == own
}

fn digit_count(number: Int) -> Int {
  require number >= 0
  claim result == decimal(number).size

  "{number}".size
}

pub spec fn spelling(piece: Piece) -> [u8] {
  piece.lead
    + marker_start.bytes
    + signed_decimal(piece.number)
    + ['/']
    + signed_decimal(piece.total)
    + [' ']
    + piece.checksum
    + "] ".bytes
    + piece.text
}

// Whether these are all of a message's pieces, in order.
pub spec fn is_division(divided: [Piece], message: [u8], checksum: [u8]) -> Bool {
  divided.size >= 1
    and divided[0].lead + divided.flat_map(piece => piece.text) == message
    and every at, piece in divided {
      is_well_formed(piece)
        and piece.number == at + 1
        and piece.total == divided.size
        and piece.lead == divided[0].lead
        and piece.checksum == checksum
    }
}

pub spec fn are_frames_of(framed: [List<u8>], divided: [Piece]) -> Bool {
  framed.size == divided.size
    and every at, piece in divided { framed[at] == counted.with_count(spelling(piece)) }
}

// Whether the lead, and each piece's text, end between two of the message's characters.
pub spec fn keeps_characters(divided: [Piece], message: [u8]) -> Bool {
  every at, piece in divided {
    not cuts.cuts_character(message, piece.lead.size + divided[..at].sum(each => each.text.size))
  }
}

pub spec fn is_well_formed(piece: Piece) -> Bool {
  not piece.lead.contains(marker_start)
    and 1 <= piece.number <= piece.total
    and piece.checksum.size == checksum_size
}

fn Piece.bytes(self) -> List<u8> {
  claim result == spelling(self)

  concat([@lead, "[piece {@number}/{@total} ", @checksum, "] ", @text])
}

// Returns none if the message isn't a piece.
pub fn read(message: [u8]) -> Piece? {
  claim if result is some(piece) { 1 <= piece.number <= piece.total }

  start = try message.find_bytes(marker_start)
  (number, after_number) = try read_number(message[start + marker_start.size..], '/')
  (total, rest) = try read_number(after_number, ' ')
  checksum = try rest.slice(0, checksum_size)
  text = try rest[checksum_size..].strip_prefix("] ")
  if not 1 <= number <= total { return none }
  Piece { lead: message[..start], number, total, checksum, text }
}

// Returns a number, and what follows the separator after it.
fn read_number(bytes: [u8], separator: u8) -> (Int, [u8])? {
  end = bytes.skip(0, digits)
  if bytes.get(end) != separator { return none }
  (try bytes[..end].parse_digits(10), bytes[end + 1..])
}
