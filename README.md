# logframe

Rewrites syslog streams for a receiver with a strict size limit. It works out whether each stream is
counted (`5 <13>a`) or ends its messages with newlines, puts shredded stack traces back together, and
writes one counted stream. A message that's too large becomes numbered pieces, which it can rejoin.

Build it with `stet build -o logframe`.

    logframe normalize [--limit BYTES] [--framing [FILE=]KIND] [-o FILE] [FILE...]
    logframe rejoin [-o FILE] [FILE...]
    logframe inspect [--framing [FILE=]KIND] [FILE...]

With no FILE, or `-`, it reads standard input. The limit is 1024 unless you give one, and at least 64.
It includes a frame's count, and the space after that.

```console
$ printf '<11>Jan  6 07:14:29 web app: boom\n  at Shop.pay(Shop.java:12)\n  at Shop.main(Shop.java:3)\n' > web.log
$ printf '16 <14>db: up\nagain' > db.log
$ ./logframe normalize --limit 85 web.log db.log -o sent
$ cat sent; echo
80 <11>Jan  6 07:14:29 web app: [piece 1/2 4c8f1b9c] boom
  at Shop.pay(Shop.java:180 <11>Jan  6 07:14:29 web app: [piece 2/2 4c8f1b9c] 2)
  at Shop.main(Shop.java:3)16 <14>db: up
again
$ ./logframe rejoin sent | ./logframe inspect
== -: counted framing
user.err  time=Jan  6 07:14:29  host=web  app=app
  | boom
  |   at Shop.pay(Shop.java:12)
  |   at Shop.main(Shop.java:3)
user.info  app=db
  | up
  | again
```

| Exit code | Meaning |
|-|-|
| 0 | Everything was written. |
| 1 | A stream was damaged, or a message couldn't be rejoined. The rest was written. |
| 2 | The command line was wrong, or a file couldn't be read or written, or was replaced before its turn. |
| 3 | A stream fits both framings. Nothing was written. |

## Framing
Each stream is judged by its first 64 KiB. If those fit both framings, it asks:

```console
$ printf '12 <13>a\n<13>b\n' > odd.log
$ ./logframe inspect odd.log
logframe: odd.log fits both framings: its opening is 1 counted message, or 2 lines
logframe: choose with --framing odd.log=counted or --framing odd.log=newline
```

Either option can be pasted into a shell as it's printed, and standard input's is `--framing -=KIND`.
`--framing counted` or `--framing newline` chooses for every stream that isn't named.

Choose `newline` for lines that each begin with a large number and a header, such as `1736147669 <13>a`.
Over 64 KiB of those is taken for a counted stream without asking, and reported as damaged.

All three commands skip one byte-order mark at the very start of each stream, without a warning. It's
counted in the offsets that they report, but not in the 64 KiB.

### A capture that starts inside a frame
If a stream would otherwise be lines, and its first non-empty line has no priority, its first 64 KiB are
searched for the earliest byte that begins a whole frame with a header, followed by another count and
header. Line endings may come between the two. If there's such a byte, the stream fits both framings.
With `counted` it's read from there, the offset is reported, and the exit code is 1, since what came
before is left out. `rejoin` doesn't search, and reports the stream as damaged.

These captures can't be recognized. They're read as lines without a warning, and with `counted` they're
reported as damaged:
- One that starts right at a priority, or with only empty lines before one.
- One whose first 64 KiB don't hold such a pair, because only one frame follows, or the frames are too
  large, or no two in a row have headers.

The search can't tell real frames from those that a message quotes, or a count from digits before it
that happen to fit too. And if a capture's first bytes pass for a count, so that it wouldn't have been
lines, `counted` reads it from its start.

## Continuation lines
A header is a priority such as `<13>`, with any RFC 5424 or BSD fields after it. A BSD timestamp's day
needn't be padded, and its seconds may have up to six decimal places, as in `Jan 6 07:14:29.123`.

Within one stream:
- A line with no header joins the message that got the line before it.
- But one that begins with a timestamp, a host and a tag, as in `Jan  6 07:14:29 db pg[7]: up`, always
  begins a message of its own. No priority is added, and `inspect` shows `(no header)`. Once the stream
  has had a header, the other lines with no header that follow it join it.
- A line with a header joins the latest message that has the same header, timestamp aside, if it's
  within two seconds and its text begins with a tab, `#011`, two spaces or `Caused by: `, or ends a
  Python traceback. Other senders' messages may come in between. Its timestamp is dropped.

With a header on every line, these traces stay in shreds, though no text is lost:
- those whose structured data changes, as with `sequenceId`, since attaching would drop that
- Python's chained exceptions, and the later lines of an exception's own text
- those interrupted by a counted message that holds a piece's marker, even as a quotation

A message is held until 1,000 more have begun or its stream ends, so the output of a slow pipe lags.
**A signal loses the messages that are held,** and only the exit code says so. So don't feed it a pipe
that never ends, such as `tail -f`.

## Pieces
Each piece repeats the message's header, or just its priority if there's no room for that, and then has
`[piece NUMBER/TOTAL CRC-32] ` and some of the text. No piece cuts a character, which is one UTF-8
code point, so a letter and its combining accent may land in different pieces.
`rejoin` takes pieces in any order. Those that it can't rejoin are reported, and passed on.

## What's proved
Each proof covers the calls that return, so none rules out a panic or running out of memory.

**Dividing**
- No frame made from a message exceeds the limit, count included.
- The frames are exactly the message, if it fits and doesn't look like a piece. Otherwise they're
  exactly its pieces, numbered in order, which add up to it.
- No UTF-8 character is cut, between two pieces or after the repeated header. If a message is valid
  UTF-8, so is each of its frames.

**Rejoining**
- Framing any non-empty messages, reading those frames and rejoining them gives back exactly those
  messages, in order, with no problem found. That holds even if they repeat or share a checksum.
- A message also comes back exactly if its pieces each arrive once, in any order and among anything
  else, unless something else has the same repeated header, total and checksum. Shuffling the pieces of
  a message that was sent twice is only tested.
- Whatever arrives, what isn't a piece is passed on unchanged. A piece waits, or completes a message,
  or a problem is recorded, and so is one for each message that's still waiting at the end. That
  those pieces are passed on, and the problems printed with exit code 1, is only tested.

**Attaching lines**
- The text of every line comes out in a message, in a place of its own, after that message's earlier
  lines. A line's text is what follows its header. Which bytes are the header is only tested.
- A line with a header only joins a message that began with the same header, timestamp aside. The two
  seconds, what looks like a continuation, and which message gets a line with no header are only tested.
- A line with no priority that's found to name its time, host and app begins a message, and changes no
  other. Recognizing such a line is only tested.

**Framing**
- A complete counted frame is read whole, whatever newlines it holds, and one that has only partly
  arrived is recognized as that.
- A stream that's nothing but counted frames is never judged to be newline framed, wherever its
  opening ends. Line endings between frames, damaged streams, newline streams and when to ask are only
  tested.
- A stream is only judged to be counted if a header was found after a count, or two whole frames were.
  Finding those is only tested.
- An opening is never judged to be lines if a frame and then a count, both with headers, begin at any of
  its bytes, unless its first non-empty line has a priority. The search returns the earliest such byte.
  Recognizing that pair and that line, and reading on from the byte, are only tested.
- If it asks for a choice, `normalize` and `inspect` write no output. If a counted stream is found to
  be damaged, `normalize` and `rejoin` don't exit with 0. Nor does `normalize` if it reports skipping
  to a stream's first whole frame.

**Where the proofs stop.** The functions in src/proofs/ drive the same code as the commands do, but on
lists in memory. Reading files and pipes, passing each stage's results to the next, keeping streams
apart and writing the output are only tested, as are byte-order marks, the command line, its advice
and `inspect`'s listing.

**Checked as it runs.** Before a header is repeated in pieces, it's parsed with the start of a marker
after it, to see that it reads the same. That each whole piece then does is only tested. `rejoin` checks
each message against its CRC-32, which catches accidents but not forgery. When a file's turn comes, its
size and the CRC-32 of its first 64 KiB are checked against those that its framing was settled on.
