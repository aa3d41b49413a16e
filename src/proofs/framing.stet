// Proves that a counted stream's opening is read frame by frame.
part of framing

// Whether a frame was read up to where these messages begin, or the opening ended inside it.
spec fn reads_on(front: counted.Front, is_all: Bool, later: [List<u8>]) -> Bool {
  match front {
    :whole(_, after) => opens(after, is_all, later) and counted.gap_size(after) == 0
    :cut_short(_) => not is_all
    :no_count => false
  }
}

proof fn has_no_gap(opening: [u8], is_all: Bool, messages: [List<u8>]) {
  require opens(opening, is_all, messages)
  claim counted.gap_size(opening) == 0
}

proof fn reads_first(opening: [u8], is_all: Bool, messages: [List<u8>]) {
  require not opening.is_empty(), opens(opening, is_all, messages)
  claim not messages.is_empty() and reads_on(counted.read_frame(opening), is_all, messages[1..])

  frame = counted.with_count(messages[0])
  prove counted_stream(messages) == frame + counted_stream(messages[1..])
  if opening.size < frame.size {
    counted.is_cut_short(opening, messages[0])
  } else {
    after = opening[frame.size..]
    counted.is_read_whole(opening, opening[frame.size - messages[0].size..frame.size], after)
    prove opens(after, is_all, messages[1..])
    has_no_gap(after, is_all, messages[1..])
  }
}
