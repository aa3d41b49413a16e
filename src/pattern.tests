fn fits(source: [u8], text: [u8]) -> Bool { Pattern.read(source).matches(text) }

// Those of these characters that the pattern matches.
fn picked(source: Str, characters: Str) -> Text {
  characters.char_list().map(char => "{char}").filter(one => fits(source, one)).join("")
}

test "a pattern matches the whole text, and case matters" {
  expect fits("web", "web") and fits("", "") and fits("**", "") and fits("w*b", "w/e\nb")
  expect not fits("web", each("Web", "web1", "aweb", "we", "")) and not fits("", "a")
}

test "a set matches one of its members, or with ! one of the others" {
  (members, inside, outside) = each(
    ("a-z_", "_atz", "\t!-A\\]^é"),
    ("-a", "-a", "\t!A\\]^_tzé"),
    ("a-", "-a", "\t!A\\]^_tzé"),
    ("a-a-z", "-az", "\t!A\\]^_té"),
    (`a\-z`, "-az", "\t!A\\]^_té"),
    (`\t-\!`, "\t!", "-A\\]^_atzé"),
    (`\]\\`, "\\]", "\t!-A^_atzé"),
    ("^!", "!^", "\t-A\\]_atzé"),
    ("à-€", "é", "\t!-A\\]^_atz"),
  )

  characters = "\t!-A\\]^_atzé"
  expect picked("[{members}]", characters) == inside
  expect picked("[!{members}]", characters) == outside
}

test "a backslash makes a tab of t, and any other character literal" {
  expect fits(`\t\n\*\?\[\\\é]"`, "\tn*?[\\é]\"")
  expect fits(`\\t`, `\t`) and not fits(each(`\*`, `\?`, `\t`), "t")
}

test "a byte that isn't UTF-8 is one character, and isn't the code point with its number" {
  (stray, cut_off) = ([u8(0xe9)], "€".bytes[..2])
  expect fits("?", stray) and fits("[!é]", stray) and fits(stray, stray) and fits("??", cut_off)
  expect not fits(each("é", "[à-ÿ]"), stray) and not fits(stray, "é") and not fits("?", cut_off)
  expect fits(concat(["[", [u8(0x80)], "-", [u8(0xff)], "]"]), stray)
}

test "a run never ends inside a character" {
  expect not fits(each("*??", "*[!€]"), "€")
  expect not fits(concat(["*", "€".bytes[2..]]), "€")
}

test "mistakes" {
  expect Pattern.read(each("[]", "[!]", "[]a]")) fails :empty_set
  expect Pattern.read(each("[", "[!", "[0-9*", "[a-", `[a\]`)) fails :unclosed_set
  expect Pattern.read(each("[b-a]", `[!a-\t]`)) fails :backward_range
  expect Pattern.read(each(`\`, `a\\\`, `[a-\`)) fails :dangling_backslash
}

table Symbol | source: Str | letters: Str {
  run        | "*"         | "ab€"
  one        | "?"         | "ab€"
  narrow     | "a"         | "a"
  wide       | "€"         | "€"
  outside    | "[!a]"      | "b€"
}

// Tries every length for every run.
fn slowly_fits(symbols: [Symbol], letters: [Str]) -> Bool {
  first = symbols.first() else return letters.is_empty()
  if first is :run and slowly_fits(symbols[1..], letters) { return true }
  letters.first() is some(letter)
    and first.letters.contains(letter)
    and slowly_fits(if first is :run { symbols } else { symbols[1..] }, letters[1..])
}

// Every list of these items, up to a size.
fn sequences<T: Copy>(items: [T], size: Int) -> List<List<T>> {
  var found: List<List<T>> = [[]]
  if size == 0 { return found }
  for shorter in sequences(items, size - 1) {
    for item in items { found.push(shorter + [item]) }
  }

  found
}

test "every short pattern matches the short texts that a slow model does" {
  texts = sequences(["a", "b", "€"], 5)
  for symbols in sequences(Symbol.all, 5) {
    pattern = Pattern.read(symbols.map(symbol => symbol.source).join(""))
    for letters in texts {
      expect pattern.matches(letters.join("")) == slowly_fits(symbols, letters)
    }
  }
}

test "any bytes are a pattern or a mistake, and can be matched" (source: [u8], text: [u8]) {
  pattern = Pattern.read(source) catch _ { return }
  _ = pattern.matches(text)
}
