# Notes

## Rules that must always hold
1. Nothing that my receiver is sent exceeds its limit.
2. No piece begins or ends in the middle of a character.
3. A piece's header reads as its message's own, or if that can't be repeated, as just its priority.
4. Rejoining gives me back each message exactly, or tells me that it can't.
5. A newline inside a counted message never splits it.
6. When a stream fits both framings, as one does that's recognized as starting inside a frame, I'm asked,
   and nothing is written until I've chosen.
7. No log text is lost unless I'm told. Whatever my rules say, each line's text comes out once, after its
   message's earlier lines.
8. Whatever my rules say, a line is never attached to another stream's message, or against what it says
   about its sender. That's its header, apart from the elements that my rules ignore, or the time, host and
   app that it names without a priority. It makes no difference whether a space follows its tag.
9. A line that a `starts` rule decides always begins a message.
10. A byte-order mark at a stream's start changes none of its messages.
11. With `--escape-newlines`, no frame that's written holds an LF. Escaping never changes a message's time,
    host or app, and restoring gives it back exactly.
12. If a file is rotated or overwritten under any command, I get its messages once each, or I'm told,
    within README.md's limit. No command reads its own output.

## Other rules
- Streams are written one after another, as they were named, and each one's messages in the order
  that they began.
- `normalize` and `inspect` read a file as far as it went when its framing was settled, and `rejoin` as
  far as it went when the command began. All three open every stream before they write anything.
- Standard output may be an input, and isn't read back. But that's refused for a pipe, and for a standard
  input that's partly read already or open for writing too, since there's no telling where those end.
- When a changed file stops a command, the messages that were held aren't written.
- A stream also counts as fitting both framings if it begins like a counted one, has newlines, and
  its counts go wrong before any has led to a second header.
- A lone frame with no header, such as `11 apples sold`, fits both framings, with or without a newline.
- To show that a stream starts inside a frame, the second frame needs only its count and priority in
  the first 64 KiB. It may be cut short, or its count wrong, and that's then reported too.
- With `counted` chosen, a pipe that begins with neither a header nor a count and a header isn't read
  until it ends or 64 KiB have arrived, since it may start inside a frame.
- In a newline stream, CR LF ends a line as LF does, and the last line needs neither. Lines are joined
  with LF. A CR is also dropped before NULs that end a line.
- While a stream's framing is judged, only an LF ends a line, and no byte-order mark but its first is
  skipped.
- A newline at a counted message's end is kept. Line endings between frames are skipped.
- Before a stream's first header, each line is a message of its own, with no header added, unless it's
  empty or looks like part of a trace. Empty lines at the very start are dropped.
- A line with no priority may give its time in RFC 3339, as a BSD header may. A host of `-` is no host.
- Two BSD timestamps are within the pause if they could be in some year, so March 1 always follows
  February 28. Two lines that both lack a timestamp count as close.
- A pause is measured from the message's latest line that had a header, forward or back. Fractions of a
  second count.
- A Python traceback ends with the first line after its frames that's no further in than its heading.
  So one that has lost its last line takes the sender's next, unless a `starts` rule decides that.
- A line whose header names neither a host nor an app is never attached to another message.
- After a wrong count, the rest of that stream is left out, since a guess could split a message. So is
  a last message that's cut short. Both are reported with their byte offset, counted from 0.
- Bytes that aren't UTF-8 pass through unchanged. `inspect` shows them, and control characters, in hex.
- If a marker right after the header would change how that's read, each piece also repeats the text
  up to and including its first character that isn't visible ASCII. That's usually just a newline.
- If what's repeated would leave a piece less than an eighth of its space, or holds `[piece `, only the
  priority is repeated, and the rest of the header is divided with the text.
- A message that already looks like a piece is wrapped in another, so it comes back as it was. A
  stream that's normalized twice has to be rejoined twice.
- `rejoin` attaches no lines. It writes a message when its last piece arrives, and leftover pieces at
  the end.
- Newlines are escaped in the whole of a message, even in its header or in a piece from an earlier run.
  A stream that's escaped twice has to be restored twice. But in a message that gets ` #text:`, the header
  is left as it is up to its app, and in a BSD one up to its text.
- A line with no priority also gets ` #text:` if escaping would change the time, host and app that it
  names, or make it seem to name them.
- `-o` replaces its file all at once, and refuses a file that's an input, even as standard input.
- A pipe can only be named once, by whatever name, whether as a stream or as the rules file.
- The rules are read before any stream, so a bad rule is reported in place of a question about framing.
- In a set, a `-` that's first, last or right after a range is literal. A `]` always needs its `\`.
- A pattern may hold bytes that aren't UTF-8. Each matches only itself, and in a range they come after
  every real character.
- A space or a tab ends a rule's host or app even after a `\`, and quotes there are literal.
- Anything after a rule's value is an extra field, even if it begins with `#`.
- If `--rules` is given twice, only the last file is read.
