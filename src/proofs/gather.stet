// Proves that attaching lines loses no text. The program never calls these functions. They drive
// the real code as streams.stet does, so that a claim can say what comes out.
part of gather

// A line, and whether it mustn't be joined to any other.
pub data Line { bytes: List<u8>, is_alone: Bool }

// Where a line's text went: which message has it, and where in that message it ends.
pub data Place { message: Int, end: Int }

// Gathers a whole stream, under any rules. Returns its messages, and each line's place.
pub fn gather_all(lines: [Line], rules: Rules) -> (List<List<u8>>, List<Place?>) {
  // Every line's text is in a message, in a place of its own, after that message's earlier lines.
  claim has_every_text(result.0, lines, result.1) and are_apart(lines, result.1)

  var gatherer = Gatherer(rules), output = List<List<u8>>(), places = List<Place?>()
  for at, line in lines {
    invariant has_every_text(output + gatherer.messages(), lines[..at], places)

    place = feed(edit gatherer, edit output, line)
    places.push(place)
  }

  output.append(left_in(gatherer))
  (output, places)
}

fn feed(edit gatherer: Gatherer, edit output: List<List<u8>>, line: Line) -> Place? {
  claim is_placed(
    old output + (old gatherer).messages(),
    output + gatherer.messages(),
    line,
    result,
  )

  if line.is_alone {
    output.append(output_alone(edit gatherer, line.bytes))
    return Place { message: output.size - 1, end: line.bytes.size }
  }

  first = gatherer.emitted
  passed_on = output_for(edit gatherer, line.bytes)
  earlier = output.size
  output.append(passed_on)
  at = (try gatherer.current) - first
  end = if at < passed_on.size {
    passed_on[at].size
  } else {
    gatherer.waiting[at - passed_on.size].message.size
  }

  Place { message: earlier + at, end }
}

fn output_for(edit gatherer: Gatherer, line: [u8]) -> List<List<u8>> {
  claim if gatherer.current is some(number) {
    takes_in(
      (old gatherer).messages(),
      result + gatherer.messages(),
      line,
      number - old gatherer.emitted,
    )
  } else {
    line.is_empty() and result + gatherer.messages() == (old gatherer).messages()
  }

  var output = List<List<u8>>(), tally = Tally(gatherer.rules)
  gatherer.add(line, edit tally, message => output.push(message))
  output
}

fn output_alone(edit gatherer: Gatherer, line: [u8]) -> List<List<u8>> {
  claim result == (old gatherer).messages() + [line] and gatherer.waiting.is_empty()

  var output = List<List<u8>>()
  gatherer.add_alone(line, message => output.push(message))
  output
}

fn left_in(take gatherer: Gatherer) -> List<List<u8>> {
  claim result == (old gatherer).messages()

  var output = List<List<u8>>()
  gatherer.finish(message => output.push(message))
  output
}

// Only an empty line may have no place.
spec fn has_every_text(messages: [List<u8>], lines: [Line], places: [Place?]) -> Bool {
  places.size == lines.size and every at, line in lines { has_text(messages, line, places[at]) }
}

spec fn has_text(messages: [List<u8>], line: Line, found: Place?) -> Bool {
  place = found else return line.bytes.is_empty()
  text = text_of(line.bytes)
  0 <= place.message < messages.size
    and appears_at(messages[place.message], text, place.end - text.size)
}

spec fn are_apart(lines: [Line], places: [Place?]) -> Bool {
  places.size == lines.size and every j in 0..lines.size {
    every i in 0..j {
      is_before(places[i], places[j], text_of(lines[j].bytes).size)
    }
  }
}

spec fn is_before(first: Place?, second: Place?, second_size: Int) -> Bool {
  (some(one), some(other)) = (first, second) else return true
  one.message != other.message or one.end + second_size <= other.end
}

spec fn is_placed(was: [List<u8>], now: [List<u8>], line: Line, found: Place?) -> Bool {
  place = found else return line.bytes.is_empty() and now == was
  takes_in(was, now, line.bytes, place.message) and place.end == now[place.message].size
}

// Two senders never share a key, since a space ends each word in it.
proof fn keys_differ(one: Header, other: Header, rules: Rules) {
  require header.has_single_words(one), header.has_single_words(other)
  require key_of(one, rules.kept_data(one)) == key_of(other, rules.kept_data(other))
  claim is_same_sender(one, other, rules)
}
