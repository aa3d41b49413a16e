fn gathered(lines: [Str]) -> List<Text> {
  var gatherer = Gatherer(), messages = List<Text>()
  for line in lines {
    gatherer.add(line, message => messages.push(message.utf8_lossy()))
  }

  gatherer.finish(message => messages.push(message.utf8_lossy()))
  messages
}

test "a line with no header belongs to the message before it" {
  expect gathered(["<11>boom", "java.lang.Error", "\tat a", "", "<init>", "<13>next"])
    == ["<11>boom\njava.lang.Error\n\tat a\n\n<init>", "<13>next"]
}

test "a newline isn't doubled" {
  expect gathered(["<11>boom\n", "\tat a\n", "\tat b"]) == ["<11>boom\n\tat a\n\tat b"]
}

test "lines before the first header are kept" {
  expect gathered(["", "\tat a", "\tat b", "stray", "Caused by: c", "<13>d"])
    == ["\tat a\n\tat b", "stray\nCaused by: c", "<13>d"]
}

test "a stream of lines loses nothing" (picks: [u8]) {
  kinds = ["<13>a", "text", "\tat b", ""]
  lines = ["first"] + picks.map(pick => kinds[Int(pick) % kinds.size])
  expect gathered(lines).join("\n") == lines.join("\n")
}
