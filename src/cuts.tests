test "each part is as long as whole characters allow" {
  expect parts("abcdefghi", 4) == ["abcd".bytes, "efgh".bytes, "i".bytes]
  expect parts("a😀é€", 4) == ["a".bytes, "😀".bytes, "é".bytes, "€".bytes]
  expect parts("abcd", 4) == ["abcd".bytes]
  expect parts("", 4) == ["".bytes]
}

test "bytes that aren't UTF-8 are cut anywhere" {
  expect parts(List.filled(9, u8(0x80)), 4).map(part => part.size) == [4, 4, 1]
}

test "any text comes back from its parts" (text: Text, extra: u8) {
  found = parts(text, widest_character + extra % 8)
  expect found.all(part => part.utf8() is not none)
  expect found.flat_map(part => part) == text.bytes
}

test "a character is stepped over whole, and any other byte by itself" {
  expect [0, 1, 5].map(at => after_character("a😀", at)) == [1, 5, 5]
  expect after_character([0xf0, 0x9f, 'a'], 0) == 1
}
