import random

// The messages that a receiver gets, without their counts.
fn received(message: [u8], limit: pieces.Limit = 64) -> List<List<u8>> {
  pieces.frames(message, limit).map(frame => {
    (_, body) = frame.cut(' ')
    copy (body else panic("a frame has a count"))
  })
}

fn rejoined(arrivals: [List<u8>]) -> (List<List<u8>>, List<Text>) {
  var rejoiner = Rejoiner(), messages = List<List<u8>>()
  for arrival in arrivals { rejoiner.add(arrival, message => messages.push(message)) }
  problems = rejoiner.finish(message => messages.push(message))
  (messages, problems)
}

const long: List<u8> = concat(["<13>", "0123456789".repeat(8)])
const label = "message {pieces.checksum_of(long).utf8_lossy()}"

table Fragment | text: Str {
  priority     | "<13>"
  bsd          | "<11>Jan  6 07:14:29 web app[1]: "
  structured   | "<11>1 - web app - - "
  marker       | "[piece 1/1 00000000] "
  marker_start | "[piece "
  bracket      | "] "
  wide         | "😀€é"
  newline      | "\n"
  filler       | "the quick brown fox jumps over the lazy dog"
}

type Part = known(Fragment) | byte(u8)

fn spelled(parts: [Part]) -> List<u8> {
  var message = List<u8>()
  for part in parts {
    match part {
      :known(fragment) => message.extend(fragment.text)
      :byte(byte) => message.push(byte)
    }
  }

  message
}

test "any messages come back exactly, and in order" (drafts: [List<Part>], extra: u8) {
  messages = drafts.map(draft => spelled(draft)).filter(message => not message.is_empty())
  arrivals = messages.flat_map(message => received(message, 64 + Int(extra)))
  expect rejoined(arrivals) == (messages, [])
}

test "shuffled pieces come back, even of repeated messages" (drafts: [List<Part>], seed: u64) {
  distinct = drafts.map(draft => spelled(draft) + long)
  messages = distinct + distinct
  var arrivals = messages.flat_map(message => received(message)), rng = random.new(seed)
  rng.shuffle(edit arrivals)
  (found, problems) = rejoined(arrivals)
  expect found.sorted() == messages.sorted() and problems.is_empty()
}

test "if a piece is missing, the others are passed on and it's reported" {
  var arrivals = received(long)
  _ = arrivals.remove(each(0..3))
  expect rejoined(arrivals) == (arrivals, ["{label} has only 2 of its 3 pieces"])
}

test "a piece that comes twice is left over" {
  arrivals = received(long)
  expect rejoined([arrivals[1]] + arrivals)
    == ([long, arrivals[1]], ["{label} has only 1 of its 3 pieces"])
}

test "every copy of a leftover piece is passed on" {
  twice = List.filled(2, received(long)[0])
  expect rejoined(twice) == (twice, ["{label} has only 1 of its 3 pieces"])
}

test "a piece that was changed is noticed" {
  var arrivals = received(long)
  _ = arrivals[each(0..3)].pop()
  expect rejoined(arrivals) == (arrivals, ["{label} doesn't match its checksum"])
}

test "forged pieces do no harm" {
  piece = copy each("[piece 1/9223372036854775807 00000000] a", "[piece 1/1 00000000] ").bytes
  (messages, problems) = rejoined([piece])
  expect messages == [piece] and problems.size == 1
}

test "the proofs' conditions hold of real pieces" {
  is_escaped = each(false, true)
  messages = [long, copy "a".bytes, copy "\n#012".bytes, long]
  expect round_trip(messages, 64, is_escaped) == (messages, [])

  (own, others) = (received(long), received(long + long))
  arrivals = [own[2], others[0], own[0], copy "plain".bytes, own[1]]
  checksum = pieces.checksum_of(long)
  expect among_others(arrivals, long, pieces.divide(long, checksum, 64), [2, 4, 0], is_escaped)
    == [long]
}
