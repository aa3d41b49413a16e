// Proves that rejoining undoes dividing. The program never calls these functions. They drive the
// real code as main does, so that a claim can say what comes out.
part of rejoin

// Makes each message's frames, reads them and rejoins them. Returns the messages and the problems.
// With `escapes_newlines`, each message is escaped on its way out and restored on its way back.
pub fn round_trip(
  messages: [List<u8>],
  limit: pieces.Limit,
  escapes_newlines: Bool,
) -> (List<List<u8>>, List<Text>) {
  proved require every message in messages { not message.is_empty() }

  // Exactly the same messages come back, even if they repeat or their checksums collide.
  claim result.0 == messages and result.1.is_empty()

  var rejoiner = Rejoiner(restores_newlines: escapes_newlines), output = List<List<u8>>()
  for at, message in messages {
    // Each message is back before the next one is sent.
    invariant output == messages[..at]

    // Each message leaves nothing behind, so the next one's pieces can't be mixed with it.
    invariant rejoiner.waiting.is_empty() and rejoiner.problems.is_empty()

    sent = if escapes_newlines { newlines.escape(message) } else { copy message }
    output.append(carry(edit rejoiner, sent, limit))
  }

  problems = rejoiner.finish(left => output.push(left))
  (output, problems)
}

// Rejoins any arrivals, among which a message's piece `i` is at `places[i]`. Returns what comes out
// as those pieces arrive.
pub fn among_others(
  arrivals: [List<u8>],
  message: [u8],
  divided: [Piece],
  places: [Size],
  restores_newlines: Bool,
) -> List<List<u8>> {
  proved require not message.is_empty() and places.size == divided.size
  proved require pieces.is_division(divided, message, pieces.checksum_of(message))
  proved require every i, at in places {
    at < arrivals.size and arrivals[at] == pieces.spelling(divided[i])
  }

  // Nothing else has the same lead, total and checksum.
  proved require every at, arrival in arrivals {
    if pieces.read(arrival) is some(piece) and are_alike(piece, divided[0]) { places.has(at) }
  }

  // Just that message comes out, whatever the order of its pieces and whatever is between them.
  claim result.size == 1 and result[0] == written(message, restores_newlines)

  identity = identity_of(divided[0])
  var rejoiner = Rejoiner(restores_newlines), output = List<List<u8>>()
  var has_come = List.filled(places.size, false)
  prove every i, at in places { pieces.read(arrivals[at]) == divided[i] } by {
    pieces.reads_back(arrivals[at], divided[i])
  }

  for at, arrival in arrivals {
    invariant has_come.size == places.size and every i, has in has_come { has == (places[i] < at) }
    invariant if has_come.has(false) {
      output.is_empty() and holds_just(rejoiner, identity, divided, has_come)
    } else {
      output.size == 1 and output[0] == written(message, restores_newlines)
    }

    if places.find(at) is some(i) {
      output.append(receive(edit rejoiner, arrival, message, identity, divided, edit has_come, i))
    } else {
      receive_other(edit rejoiner, arrival, identity)
    }
  }

  output
}

// Gives a rejoiner any arrival at all, even a damaged or forged one. Returns what comes out.
pub fn after_any(edit rejoiner: Rejoiner, arrival: [u8]) -> List<List<u8>> {
  claim if pieces.read(arrival) is none {
    result.size == 1 and result[0] == written(arrival, rejoiner.restores_newlines)
  }

  // A piece waits, which `finish` reports, or it ends a message whose checksum is right, or there's
  // a new problem.
  claim if pieces.read(arrival) is some(piece) {
    was = (old rejoiner).held(identity_of(piece), piece.number)
    now = rejoiner.held(identity_of(piece), piece.number)
    (result.is_empty() and now.size == was.size + 1 and now[was.size].message == arrival)
      or (result.size == 1 and any whole: List<u8> {
        pieces.checksum_of(whole) == piece.checksum
          and result[0] == written(whole, rejoiner.restores_newlines)
      })
      or rejoiner.problems.size > old rejoiner.problems.size
  }

  claim rejoiner.problems.size >= old rejoiner.problems.size

  output_for(edit rejoiner, arrival)
}

fn carry(edit rejoiner: Rejoiner, message: [u8], limit: pieces.Limit) -> List<List<u8>> {
  proved require not message.is_empty() and rejoiner.waiting.is_empty()
  claim result.size == 1 and result[0] == written(message, rejoiner.restores_newlines)
  claim rejoiner.waiting.is_empty() and rejoiner.problems == old rejoiner.problems

  frames = pieces.frames(message, limit)
  if counted.frame(message).size <= limit and pieces.read(message) is none {
    return output_for(edit rejoiner, contents(frames[0], proof_only(message)))
  }

  checksum = pieces.checksum_of(message)
  divided = pieces.divide(message, checksum, limit)
  identity = identity_of(divided[0])
  var output = List<List<u8>>(), has_come = List.filled(divided.size, false)
  for at, frame in frames {
    invariant has_come.size == divided.size and every i, has in has_come { has == (i < at) }
    invariant if at < frames.size {
      output.is_empty() and holds_just(rejoiner, identity, divided, has_come)
    } else {
      output.size == 1
        and output[0] == written(message, rejoiner.restores_newlines)
        and not rejoiner.waiting.has(identity)
    }

    arrival = contents(frame, proof_only(pieces.spelling(divided[at])))
    output.append(receive(edit rejoiner, arrival, message, identity, divided, edit has_come, at))
  }

  output
}

// Reads a frame as `rejoin` does.
fn contents(frame: [u8], sent: ProofOnly<List<u8>>) -> [u8] {
  proved require sent.size > 0 and frame == counted.with_count(sent)
  claim result == sent

  proof counted.is_read_whole(frame, frame[frame.size - sent.size..], [])
  if counted.read_frame(frame) is :whole(message, _) { message } else { frame[..0] }
}

// Gives a rejoiner the piece at `at`, which it hasn't had yet.
fn receive(
  edit rejoiner: Rejoiner,
  arrival: [u8],
  message: [u8],
  identity: Identity,
  divided: [Piece],
  edit has_come: List<Bool>,
  at: Size,
) -> List<List<u8>> {
  proved require not message.is_empty() and identity.checksum == pieces.checksum_of(message)
  proved require pieces.is_division(divided, message, identity.checksum)
  proved require identity.is_of(divided[0]) and holds_just(rejoiner, identity, divided, has_come)
  proved require at < divided.size and not has_come[at] and arrival == pieces.spelling(divided[at])
  claim has_come == (old has_come).with_item_at(at, true)

  // Nothing comes out until the last piece has arrived, and then just the message does.
  claim if has_come.has(false) {
    result.is_empty() and holds_just(rejoiner, identity, divided, has_come)
  } else {
    result.size == 1
      and result[0] == written(message, rejoiner.restores_newlines)
      and not rejoiner.waiting.has(identity)
  }

  claim leaves_others(old rejoiner, rejoiner, identity)

  proof pieces.reads_back(arrival, divided[at])
  has_come[at] = true
  if has_come.has(false) {
    return receive_early(edit rejoiner, arrival, divided[at], identity)
  }

  receive_last(edit rejoiner, arrival, divided[at], identity, divided, message)
}

fn receive_early(
  edit rejoiner: Rejoiner,
  arrival: [u8],
  piece: Piece,
  identity: Identity,
) -> List<List<u8>> {
  proved require pieces.read(arrival) == piece and identity.is_of(piece)
  proved require rejoiner.held(identity, piece.number).is_empty()
  proved require any n in 1..=identity.total {
    n != piece.number and rejoiner.held(identity, n).is_empty()
  }

  claim result.is_empty() and leaves_others(old rejoiner, rejoiner, identity)
  claim is_just(rejoiner.held(identity, piece.number), piece.text)
  claim every n in 1..=identity.total {
    n == piece.number or rejoiner.held(identity, n) == (old rejoiner).held(identity, n)
  }

  output_for(edit rejoiner, arrival)
}

fn receive_last(
  edit rejoiner: Rejoiner,
  arrival: [u8],
  piece: Piece,
  identity: Identity,
  divided: [Piece],
  message: [u8],
) -> List<List<u8>> {
  proved require pieces.read(arrival) == piece and identity.is_of(piece)
  proved require divided.size == identity.total and divided[piece.number - 1].text == piece.text
  proved require not message.is_empty() and identity.checksum == pieces.checksum_of(message)
  proved require identity.lead + divided.flat_map(each => each.text) == message
  proved require every n in 1..=identity.total {
    copies = rejoiner.held(identity, n)
    if n == piece.number { copies.is_empty() } else { is_just(copies, divided[n - 1].text) }
  }

  claim result.size == 1 and result[0] == written(message, rejoiner.restores_newlines)
  claim not rejoiner.waiting.has(identity) and leaves_others(old rejoiner, rejoiner, identity)

  prove every complete: List<Held> {
    if complete.size == divided.size
        and every i, held in complete { held.text() == divided[i].text } {
      identity.lead + complete.flat_map(held => held.text()) == message
    }
  } by {
    flat_map_same(complete, held => held.text(), divided, each => each.text)
  }

  output = output_for(edit rejoiner, arrival)
  prove every n in 1..=identity.total { rejoiner.held(identity, n).is_empty() }
  proof is_forgotten(rejoiner, identity)
  output
}

// Gives a rejoiner anything but a piece with this identity.
fn receive_other(edit rejoiner: Rejoiner, arrival: [u8], identity: Identity) {
  proved require not (pieces.read(arrival) is some(piece) and identity.is_of(piece))
  claim identical(rejoiner.waiting.get(identity), (old rejoiner.waiting).get(identity))

  rejoiner.add(arrival, _ => {})
}

fn output_for(edit rejoiner: Rejoiner, arrival: [u8]) -> List<List<u8>> {
  var output = List<List<u8>>()
  rejoiner.add(arrival, message => output.push(message))
  output
}

// What comes out for a whole message.
spec fn written(message: [u8], restores_newlines: Bool) -> [u8] {
  if restores_newlines { newlines.restored(message) } else { message }
}

spec fn Identity.is_of(self, piece: Piece) -> Bool {
  @lead == piece.lead and @total == piece.total and @checksum == piece.checksum
}

spec fn are_alike(one: Piece, other: Piece) -> Bool {
  one.lead == other.lead and one.total == other.total and one.checksum == other.checksum
}

spec fn is_just(copies: [Held], text: [u8]) -> Bool {
  copies.size == 1 and copies[0].text() == text
}

// Whether a rejoiner has the text of each of these pieces that has come, and no others like them.
spec fn holds_just(
  rejoiner: Rejoiner,
  identity: Identity,
  divided: [Piece],
  has_come: [Bool],
) -> Bool {
  has_come.size == divided.size and every at, piece in divided {
    copies = rejoiner.held(identity, at + 1)
    if has_come[at] { is_just(copies, piece.text) } else { copies.is_empty() }
  }
}

// Whether there's no new problem, and other messages' pieces are as they were.
spec fn leaves_others(was: Rejoiner, now: Rejoiner, identity: Identity) -> Bool {
  now.problems == was.problems and every other: Identity {
    other == identity or identical(now.waiting.get(other), was.waiting.get(other))
  }
}

proof fn is_forgotten(rejoiner: Rejoiner, identity: Identity) {
  require every n in 1..=identity.total { rejoiner.held(identity, n).is_empty() }
  claim not rejoiner.waiting.has(identity)
}

proof fn holds_range(numbers: [Int], total: Int) {
  require total >= 0, every number in 1..=total { numbers.has(number) }
  claim numbers.size >= total

  all = range_list(1, total + 1)
  pigeonhole(all, number => number, numbers)
}
