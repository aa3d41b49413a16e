// Proves that decoding undoes encoding, and that encoding keeps UTF-8 valid.
part of escapes

// Any text comes back exactly, even one that already holds escapes.
pub proof fn is_undone(text: [u8]) {
  decreases text.size
  claim decoded(encoded(text)) == text

  if text.size > 0 {
    is_undone(text[1..])
    keeps_code(text[1..])
  }
}

pub proof fn stays_utf8(text: [u8]) {
  decreases text.size
  claim if is_utf8(text) { is_utf8(encoded(text)) }

  if is_utf8(text) and text.size > 0 {
    width = utf8_width(text[0])
    stays_utf8(text[width..])
    if text[0] is not '\n' | '#' { encodes_plainly(text, width) }
  }
}

// Encoding what follows a # doesn't change how that # is read.
proof fn keeps_code(text: [u8]) {
  decreases text.size
  claim is_code(encoded(text)) == is_code(text)

  if text.starts_with("043") { keeps_code(text[3..]) }
}

proof fn encodes_plainly(text: [u8], size: Int) {
  require 0 <= size <= text.size, every at in 0..size { text[at] is not '\n' | '#' }
  decreases size
  claim encoded(text) == text[..size] + encoded(text[size..])

  if size > 0 { encodes_plainly(text[1..], size - 1) }
}

proof fn decodes_plainly(text: [u8], size: Int) {
  require 0 <= size <= text.size, every at in 0..size { text[at] != '#' }
  decreases size
  claim decoded(text) == text[..size] + decoded(text[size..])

  if size > 0 { decodes_plainly(text[1..], size - 1) }
}
