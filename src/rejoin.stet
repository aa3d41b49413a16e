// Puts divided messages back together. Their pieces may come in any order, among other messages.
import ./pieces { Piece }

// What the pieces of one message share.
type Identity { lead: List<u8>, total: Int, checksum: List<u8> }

// A piece that's waiting for the others. It's kept as it came, in case they never do.
type Held { message: List<u8>, text_size: Size }

pub type Rejoiner {
  // The pieces by their numbers. A message that's sent twice has two of each.
  waiting: Map<Identity, Map<Int, Deque<Held>>> = Map(),
  problems: List<Text> = [],
}

pub fn Rejoiner.new() -> Rejoiner { Rejoiner {} }

// Takes the next message or piece, and passes any message that's now whole to `emit`.
pub fn Rejoiner.add<E>(edit self, message: [u8], emit: fn([u8]) fails E) {
  piece = pieces.read(message) else {
    emit(message)
    return
  }

  identity = Identity { lead: piece.lead, total: piece.total, checksum: piece.checksum }
  edit arrived = @waiting.get_or_insert(identity, Map())
  arrived.get_or_insert(piece.number, Deque())
    .push_back(Held { message, text_size: piece.text.size })
  if arrived.size < piece.total { return }

  complete = take_one_of_each(edit arrived, piece.total)
  if arrived.is_empty() { _ = @waiting.swap_remove(identity) }
  if assemble(identity, complete) is some(whole) {
    emit(whole)
  } else {
    @problems.push("{identity.label()} doesn't match its checksum")
    for held in complete { emit(held.message) }
  }
}

// Passes on the pieces that are left over, and describes each message that couldn't be rejoined.
pub fn Rejoiner.finish<E>(take self, emit: fn([u8]) fails E) -> List<Text> {
  var problems = take @problems
  for identity, arrived in @waiting {
    problems.push("{identity.label()} has only {arrived.size} of its {identity.total} pieces")
    for _, copies in arrived {
      for held in copies { emit(held.message) }
    }
  }

  problems
}

fn take_one_of_each(edit arrived: Map<Int, Deque<Held>>, total: Int) -> List<Held> {
  var taken = List<Held>()
  for number in 1..=total {
    edit copies = arrived.get(number) else panic("every number up to the total has arrived")
    taken.push(copies.pop_front() else panic("a number is removed with its last piece"))
  }

  arrived.retain((_, copies) => not copies.is_empty())
  taken
}

// Returns none if the pieces were changed on their way.
fn assemble(identity: Identity, complete: [Held]) -> List<u8>? {
  var whole = copy identity.lead
  for held in complete { whole.extend(held.message.last_items(held.text_size)) }
  if whole.is_empty() or pieces.checksum_of(whole) != identity.checksum { return none }
  whole
}

fn Identity.label(self) -> Text { "message {@checksum.utf8_lossy()}" }
