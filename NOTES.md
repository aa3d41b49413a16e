# Notes

## Open questions about the spec
- **Does the limit include a frame's count?** Here it does, along with the space after it, so the
  output suits a receiver that measures either way.
- **What is a character?** Here it's one UTF-8 code point. A letter and its combining accent, or the
  parts of a compound emoji, may land in different pieces.
- **Can a line that has a header of its own be a continuation?** Here it can, since many senders put
  a header on every line of a stack trace. Its timestamp is then dropped, and nothing else.
- **How does the command ask for a choice?** It shows both readings, writes nothing, and exits. The
  choice is an option on the next run, so it works the same in a script and at a terminal.

## Rules that must always hold
1. Nothing that my receiver is sent exceeds its limit.
2. No piece begins or ends in the middle of a character.
3. Rejoining gives me back each message exactly, or tells me that it can't.
4. A newline inside a counted message never splits it.
5. When a stream fits both framings, I'm asked, and nothing is written until I've chosen.
6. A line is never attached to another stream's message, or against what its header says.
7. No log text is lost unless I'm told.
