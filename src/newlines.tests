test "each LF is escaped, but no other control character" {
  expect escape("\na\r\n\t\n\n") == "#012a\r#012\t#012#012".bytes
}

test "text that would be restored as something else has its # escaped" {
  expect escape("order #0123\n") == "order #0430123#012".bytes
  expect escape("##043012 #043043012") == "##043043012 #043043043012".bytes
}

test "any other # is left alone" {
  text = each("#", "##", "#01", "#011", "#015", "#043", "#04301", "#043 012", "#0012", "012")
  expect escape(text) == text.bytes
  expect escape("{text}\n2") == "{text}#0122".bytes
}

test "only what escaping writes is restored" {
  expect restore("#012a##012#0123#043012#043043012") == "\na#\n\n3#012#043012".bytes

  text = each("#", "#01", "#011", "#043", "#043043", "#04301", "012", "a\nb")
  expect restore(text) == text.bytes
}

test "text that's nearly an escape comes back exactly" {
  parts = ["", "\n", "#", "012", "043", "01", "2"]
  message = each(parts) + each(parts) + each(parts) + each(parts)
  line = escape(message)
  expect not line.has('\n') and restore(line) == message.bytes
}
