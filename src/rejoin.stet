// Puts divided messages back together. Their pieces may come in any order, among other messages.
part proofs/rejoin

import ./counted
import ./newlines
import ./pieces { Piece }

// What the pieces of one message share.
type Identity { lead: List<u8>, total: Int, checksum: List<u8> }

fn identity_of(piece: Piece) -> Identity {
  Identity { lead: piece.lead, total: piece.total, checksum: piece.checksum }
}

// A piece that's waiting for the others. It's kept as it came, in case they never do.
type Held { message: List<u8>, text_size: Size }

// The pieces of one message, by their numbers. A message that's sent twice has two of each.
type Arrived = Map<Int, Deque<Held>>

spec fn copies_of(arrived: Arrived, number: Int) -> [Held] {
  if arrived.get(number) is some(copies) { copies.items() } else { [] }
}

// With only such entries, the number of them says whether every piece has come.
spec fn is_tidy(arrived: Arrived, total: Int) -> Bool {
  every number, copies in arrived { 1 <= number <= total and not copies.is_empty() }
}

pub type Rejoiner {
  restores_newlines: Bool,
  waiting: Map<Identity, Arrived> = Map(),
  problems: List<Text> = [],
}
  claim every identity, arrived in @waiting {
    not arrived.is_empty() and is_tidy(arrived, identity.total)
  }

spec fn Rejoiner.held(self, identity: Identity, number: Int) -> [Held] {
  if @waiting.get(identity) is some(arrived) { copies_of(arrived, number) } else { [] }
}

pub fn Rejoiner.new(restores_newlines: Bool = false) -> Rejoiner { Rejoiner { restores_newlines } }

// Takes the next message or piece, and passes any message that's now whole to `emit`.
pub fn Rejoiner.add<E>(edit self, message: [u8], emit: fn([u8]) fails E) {
  piece = pieces.read(message) else {
    @emit_whole(message, emit)
    return
  }

  identity = identity_of(piece)
  arrival = Held { message, text_size: piece.text.size }
  complete = @collect(identity, piece.number, arrival) else return
  if assemble(identity, complete) is some(whole) {
    @emit_whole(whole, emit)
  } else {
    @problems.push("{identity.label()} doesn't match its checksum")
    for held in complete { emit(held.message) }
  }
}

// Only a whole message is restored. A piece that's passed on has to keep to its checksum.
fn Rejoiner.emit_whole<E>(self, message: [u8], emit: fn([u8]) fails E) {
  if @restores_newlines { emit(newlines.restore(message)) } else { emit(message) }
}

// Keeps a piece. Once there's one of each number, it gives up the earliest of each, in order.
fn Rejoiner.collect(edit self, identity: Identity, number: Int, take piece: Held) -> List<Held>? {
  proved require 1 <= number <= identity.total
  claim (result is not none)
    == every n in 1..=identity.total { n == number or (old self).held(identity, n).size > 0 }

  // No piece is lost, repeated or filed under another number or message.
  claim if result is some(complete) { complete.size == identity.total }
  claim every n in 1..=identity.total {
    given_up = if result is some(complete) { [complete[n - 1]] } else { [] }
    given_up + @held(identity, n)
      == (old self).held(identity, n) + (if n == number { [old piece] } else { [] })
  }

  claim every other: Identity {
    other == identity or identical(@waiting.get(other), (old @waiting).get(other))
  }

  claim @problems == old @problems

  edit arrived = @waiting.get_or_insert(identity, Map())
  arrived.get_or_insert(number, Deque()).push_back(piece)
  if not has_every_number(arrived, identity.total) { return none }

  complete = take_one_of_each(edit arrived, identity.total)
  if arrived.is_empty() { _ = @waiting.swap_remove(identity) }
  complete
}

// Passes on the pieces that are left over, and describes each message that couldn't be rejoined.
pub fn Rejoiner.finish<E>(take self, emit: fn([u8]) fails E) -> List<Text> {
  claim if succeeds { result.size == old @problems.size + old @waiting.size }

  var problems = take @problems
  for identity, arrived in @waiting {
    problems.push("{identity.label()} has only {arrived.size} of its {identity.total} pieces")
    for _, copies in arrived {
      for held in copies { emit(held.message) }
    }
  }

  problems
}

fn has_every_number(arrived: Arrived, total: Int) -> Bool {
  proved require total >= 1 and is_tidy(arrived, total)
  claim result == every number in 1..=total { arrived.has(number) }

  proof pigeonhole_in_range(arrived.keys(), number => number, 1, total + 1)
  prove if every number in 1..=total { arrived.has(number) } { arrived.size >= total } by {
    holds_range(arrived.keys(), total)
  }

  arrived.size >= total
}

fn take_one_of_each(edit arrived: Arrived, total: Int) -> List<Held> {
  proved require total >= 1 and is_tidy(arrived, total)
  claim is_tidy(arrived, total) and result.size == total
  claim every number in 1..=total {
    [result[number - 1]] + copies_of(arrived, number) == copies_of(old arrived, number)
  }

  var taken = List<Held>()
  for number in 1..=total {
    invariant taken.size == number - 1
    invariant every n, _ in arrived { 1 <= n <= total }
    invariant every n in 1..number {
      [taken[n - 1]] + copies_of(arrived, n) == copies_of(old arrived, n)
    }

    invariant every n in number..=total { copies_of(arrived, n) == copies_of(old arrived, n) }

    edit copies = arrived.get(number) else panic("every number up to the total has arrived")
    taken.push(copies.pop_front() else panic("a number is removed with its last piece"))
  }

  arrived.retain((_, copies) => not copies.is_empty())
  taken
}

// Returns none if the pieces were changed on their way.
fn assemble(identity: Identity, complete: [Held]) -> List<u8>? {
  claim if result is some(whole) {
    whole == identity.lead + complete.flat_map(held => held.text())
      and pieces.checksum_of(whole) == identity.checksum
  }

  claim every message: List<u8> {
    if message == identity.lead + complete.flat_map(held => held.text())
        and message.size > 0
        and pieces.checksum_of(message) == identity.checksum {
      result is not none
    }
  }

  var whole = copy identity.lead
  for held in complete { whole.extend(held.text()) }
  if whole.is_empty() or pieces.checksum_of(whole) != identity.checksum { return none }
  whole
}

fn Held.text(self) -> [u8] { @message.last_items(@text_size) }

fn Identity.label(self) -> Text { "message {@checksum.utf8_lossy()}" }
