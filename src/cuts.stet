// Cuts text into parts without cutting a UTF-8 character. Bytes that aren't UTF-8 are kept too.

// The most bytes that a character takes.
pub const widest_character = 4

// Whether a well-formed character begins before `at` and ends after it.
pub spec fn cuts_character(text: [u8], at: Int) -> Bool {
  any start in 0..text.size {
    utf8_whole(text, start) and start < at < start + utf8_width(text[start])
  }
}

// Returns the place after the character at `at`, or after the byte there if it isn't UTF-8.
pub fn after_character(text: [u8], at: Size) -> Size {
  claim result <= text.size
  claim if not cuts_character(text, at) { not cuts_character(text, result) }

  if text.decode_char(at) is some((_, size)) { at + size } else { min(at + 1, text.size) }
}

// Returns the last place, up to `end`, where the text can be cut.
fn last_cut(text: [u8], end: Size) -> Size {
  require widest_character <= end < text.size
  claim end - widest_character < result <= end
  claim not cuts_character(text, result)
  claim if is_utf8(text) { not is_continuation_byte(text, result) }

  for back in 0..widest_character {
    if text[end - back] is not 0x80..=0xbf { return end - back }
  }

  prove not is_utf8(text) by { has_no_long_run(text, end) }
  end  // No character has this many continuation bytes.
}

// Valid UTF-8 never has four continuation bytes in a row.
proof fn has_no_long_run(text: [u8], end: Int) {
  decreases text.size
  claim if is_utf8(text) {
    any at in end - 3..=end { not is_continuation_byte(text, at) }
  }

  if is_utf8(text) and 3 <= end < text.size {
    width = utf8_width(text[0])
    has_no_long_run(text[width..], end - width)
  }
}

// Valid UTF-8 that's cut between two characters is valid on both sides.
pub proof fn stays_utf8(text: [u8], at: Int) {
  require 0 <= at <= text.size, not cuts_character(text, at)
  decreases text.size
  claim if is_utf8(text) { is_utf8(text[..at]) and is_utf8(text[at..]) }

  if is_utf8(text) and 0 < at < text.size {
    width = utf8_width(text[0])
    stays_utf8(text[width..], at - width)
  }
}

// Returns parts of at most `room` bytes. An empty text has one, which is empty.
pub fn parts(text: [u8], room: Int) -> List<[u8]> {
  require room >= widest_character
  claim result.flat_map(part => part) == text
  claim 1 <= result.size <= max(text.size, 1)
  claim every part in result { part.size <= room }
  claim every count in 0..result.size {
    not cuts_character(text, result[..count].sum(part => part.size))
  }

  claim if is_utf8(text) {
    every part in result { is_utf8(part) }
  }

  var found = List<[u8]>(), start = 0
  while text.size - start > room {
    invariant start == found.sum(part => part.size) and not cuts_character(text, start)
    invariant every count in 0..found.size {
      not cuts_character(text, found[..count].sum(part => part.size))
    }

    end = last_cut(text, start + room)
    found.push(text[start..end])
    start = end
  }

  found.push(text[start..])
  found
}
