// Proves that a counted stream's opening is read frame by frame.
part of framing

// Whether a frame was read up to where these messages begin, or the opening ended inside it.
spec fn reads_on(front: counted.Front, is_all: Bool, later: [List<u8>]) -> Bool {
  match front {
    :whole(_, after) => opens(after, is_all, later) and counted.gap_size(after) == 0
    :cut_short(_) => not is_all
    :no_count => false
  }
}

proof fn reads_first(opening: [u8], is_all: Bool, messages: [List<u8>]) {
  require not opening.is_empty(), opens(opening, is_all, messages)
  claim not messages.is_empty() and reads_on(counted.read_frame(opening), is_all, messages[1..])

  frame = counted.with_count(messages[0])
  if opening.size < frame.size {
    counted.is_cut_short(opening, messages[0])
  } else {
    // The first frame is all there, so what follows it opens the other messages.
    prove opens(opening[frame.size..], is_all, messages[1..])
  }
}
