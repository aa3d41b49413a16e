# logframe

When several machines send syslog to one collector, stack traces arrive in shreds, and a receiver with a
strict size limit can't take the ones that arrive whole. logframe is a command that mends both. It reads
syslog streams, puts each trace back together, and writes one stream in which nothing exceeds the limit.
A message that's too large becomes numbered pieces, which logframe can later rejoin exactly.

It reads both of syslog's framings, and works out which each stream uses. In a *newline* stream, each
message ends with a newline. In a *counted* stream, each message follows its size in bytes and a space,
as in `5 <13>a`, and that's called a *frame*. What logframe writes is always counted.

## Running it
Build the program with `stet build -o logframe`. Its main job is `normalize`. Here that takes one log in
each framing, attaches two lines of a trace to their message, and divides it to fit in 85 bytes. Then
`rejoin` puts the pieces back together, and `inspect` shows the messages.

```console
$ printf '<11>Jan  6 07:14:29 web app: boom\n  at Shop.pay(Shop.java:12)\n  at Shop.main(Shop.java:3)\n' > web.log
$ printf '16 <14>db: up\nagain' > db.log
$ ./logframe normalize --limit 85 web.log db.log -o sent
$ cat sent; echo
80 <11>Jan  6 07:14:29 web app: [piece 1/2 4c8f1b9c] boom
  at Shop.pay(Shop.java:180 <11>Jan  6 07:14:29 web app: [piece 2/2 4c8f1b9c] 2)
  at Shop.main(Shop.java:3)16 <14>db: up
again
$ ./logframe rejoin sent | ./logframe inspect
== -: counted framing
user.err  time=Jan  6 07:14:29  host=web  app=app
  | boom
  |   at Shop.pay(Shop.java:12)
  |   at Shop.main(Shop.java:3)
user.info  app=db
  | up
  | again
```

These are the three commands, with their options:

    logframe normalize [--limit BYTES] [--framing [FILE=]KIND] [--rules FILE] [--escape-newlines]
                       [-o FILE] [FILE...]
    logframe rejoin [--restore-newlines] [-o FILE] [FILE...]
    logframe inspect [--framing [FILE=]KIND] [--rules FILE] [FILE...]

With no FILE, or `-`, a command reads standard input, and without `-o` it writes to standard output. The
limit is 1024 unless you give one, and at least 64. It includes a frame's count, and the space after that.

| Exit code | Meaning |
|-|-|
| 0 | Everything was written. |
| 1 | A stream was damaged, or a message couldn't be rejoined. The rest was written. |
| 2 | The command line or a rule was wrong, or a file couldn't be read or written, or [changed too soon](#files-that-change). |
| 3 | A stream fits both framings. Nothing was written. |

Before you trust it with a log, read its [limits](#limits) and [what's proved](#whats-proved).

## Framing
Each stream is judged by its first 64 KiB. If those fit both framings, logframe asks you to choose:

```console
$ printf '12 <13>a\n<13>b\n' > odd.log
$ ./logframe inspect odd.log
logframe: odd.log fits both framings: its opening is 1 counted message, or 2 lines
logframe: choose with --framing odd.log=counted or --framing odd.log=newline
```

Either option can be pasted into a shell as it's printed, and standard input's is `--framing -=KIND`.
`--framing counted` or `--framing newline` chooses for every stream that isn't named.

### A capture that starts inside a frame
If a stream would otherwise be lines, and its first non-empty line has no priority, its first 64 KiB are
searched for the earliest byte that begins a whole frame with a header, followed by another count and
header. Line endings may come between the two. If there's such a byte, the stream fits both framings.
With `counted` it's read from there, the offset is reported, and the exit code is 1, since what came
before is left out. `rejoin` doesn't search, and reports the stream as damaged.

### Byte-order marks and NULs
All three commands skip one byte-order mark at the very start of each stream, without a warning. It's
counted in the offsets that they report, but not in the 64 KiB.

In a newline stream, NULs right before a priority, or at the stream's very end, end the line as an LF
does, but never make an empty line. One byte-order mark at a line's start, right before a priority, is
skipped. There's no warning for either. Other NULs and byte-order marks stay, as does everything inside a
counted message.

## Pieces
Each piece repeats the message's header, or just its priority if there's no room for that, and then has
the marker `[piece NUMBER/TOTAL CRC-32] ` and some of the text. No piece cuts a character.
`rejoin` takes pieces in any order. Those that it can't rejoin are reported, and passed on.

## Continuation lines
A header is a priority such as `<13>`, with any RFC 5424 or BSD fields after it. A BSD timestamp's day
needn't be padded, and its seconds may have up to six decimal places, as in `Jan 6 07:14:29.123`.

After a host, or right after the priority, a name that begins with an ASCII letter and has a colon after
it is a tag, whatever follows, as in `web app:first`. **The word right after a timestamp isn't read that
way,** since it may be a host such as `fe80::1`, so `07:14:29 app:first` names no app. There, and for a
name that begins with anything else, a tag needs a process number, or no visible ASCII after its colon.

Within one stream, unless [your rules](#your-own-rules) say otherwise:
- A line with no header joins the message that got the line before it.
- But one that begins with a timestamp, a host and a tag, as in `Jan  6 07:14:29 db pg[7]: up`, always
  begins a message of its own. No priority is added, and `inspect` shows `(no header)`. Once the stream
  has had a header, the other lines with no header that follow it join it.
- A line with a header joins the latest message that has the same header, timestamp aside, if it's
  within two seconds and its text begins with a tab, `#011`, two spaces or `Caused by: `, or ends a
  Python traceback. Other senders' messages may come in between. Its timestamp is dropped.

## Your own rules
`--rules FILE` gives each sender its own continuation rules. Each line is a rule, with a host, an app, a
kind and a value between spaces or tabs. Blank lines, lines whose first field begins with `#`, and an
opening byte-order mark are skipped, and CR LF is fine.

```rules
# Python, with chained tracebacks. Each log record begins with its date, and no other line does.
web* shop starts "20[0-9][0-9]-*"
web* shop continues "*"

# A Go panic.
* api starts "panic: *"
* api continues ""
* api continues "\[signal *"
* api continues "goroutine [0-9]*:"
* api continues "[a-z]*.*(*)"
* api continues "panic(*)"
* api continues "...* frames elided..."
* api continues "created by *"
* api continues "exit status [0-9]*"

# A Java exception, with the log line before it. Its frames and causes need no rule.
* billing continues "[a-z]*.*Exception"
* billing continues "[a-z]*.*Exception: *"
* billing continues "[a-z]*.*Error"
* billing continues "[a-z]*.*Error: *"

# A slow sender, and a sequenceId that changes on every line.
* batch pause 30
* * ignore meta
```

A rule applies, in either framing, to a line whose header's host and app match its first two fields,
which are unquoted patterns. The app excludes the process number, and a missing host or app is empty. No
rule applies to a line with no priority, a header that names neither, or a counted piece.

| Kind and value | What it does |
|-|-|
| `starts "PATTERN"` | The line begins a message, even if it's indented or would end a Python traceback. |
| `continues "PATTERN"` | The line joins the latest message with the same header, as an indented one does. If there's none, or the pause was too long, it begins one. |
| `pause SECONDS` | The first that applies replaces the two seconds. It's a whole number from 0 to 3600. |
| `ignore ID` | Each that applies leaves out the structured-data elements with exactly this ID when headers are compared. With none left, the data compares as `-`. A message keeps its first line's header whole, and **its other lines' ignored elements are dropped.** |

A quoted pattern ends at the rule's last quote, and is matched against the text after the header, up to
any LF or CR LF. The first `starts` or `continues` rule that applies and matches decides. If none does,
the line is judged as it is without rules, though `pause` and `ignore` still count.

**Patterns** match the whole text, and case matters. `*` is any run of characters, `?` is one, `[a-z_]`
is one of a set, and `[!a-z_]` is one outside it. `\t` is a tab, and `\` makes any other character
literal, in sets too. A byte that isn't UTF-8 is one character. At worst, the time that a match takes
grows as the text's size times the pattern's.

**To check your rules,** run `inspect`. After its last stream it prints a line such as
`== rules line 2: matched 3` for each `starts` and `continues` rule. That counts the lines that the rule
decided, over all streams, even those that found nothing to join.

**The first bad rule is reported** with its line number and what's wrong. Then nothing is
written and the exit code is 2, as it is if the rules file can't be read, is `-`, or is the output.

## One line for each message
If your receiver stores each message as a line, `normalize --escape-newlines` writes every LF in a
message as `#012`, as rsyslog does. Tabs and CRs stay as they are. `rejoin --restore-newlines` turns
that back, in the messages that it rejoins and those that came whole, but not in pieces that it passes on.

```console
$ ./logframe normalize --escape-newlines web.log -o sent
$ cat sent; echo
95 <11>Jan  6 07:14:29 web app: boom#012  at Shop.pay(Shop.java:12)#012  at Shop.main(Shop.java:3)
$ ./logframe rejoin --restore-newlines sent; echo
89 <11>Jan  6 07:14:29 web app: boom
  at Shop.pay(Shop.java:12)
  at Shop.main(Shop.java:3)
```

Escaping comes after framing is judged and lines are attached, so your rules see the text as it arrived.
The count, the limit and the checksum go by the escaped message, and a `#012` may be cut between two pieces.

**A `#012` that's already in a message is written as `#043012`,** or it would come back as a newline.
`#043` is the same kind of escape for the `#`. In turn `#043012` is written as `#043043012`, and so on,
and restoring takes one `043` away again. Any other `#`, as in `#011` or `#043`, is left alone.

**Escaping never changes a message's time, host or app.** Where a plain `#012` would, as it does right
after some headers, the delimiter ` #text:` is put between the header and the text. Restoring takes that
away again.

| The message | How it's written |
|-|-|
| `<11>1 - web app 7 - -`, an LF and `at x` | `<11>1 - web app 7 - - #text:#012at x` |
| `<11>Jan 6 07:14:29 app:`, an LF and `Error: a` | `<11>Jan 6 07:14:29 app: #text:#012Error: a` |
| `<11>one`, an LF and `two: three` | `<11> #text:one#012two: three` |
| `<11>a#012:b#012`, whose app is left as it is | `<11>a#012: #text:b#043012` |
| `<11>app: #text:a`, which seems to have the delimiter | `<11>app:  #text:#text:a`, with two spaces |

## Files that change
A file may grow, or be renamed while it's read. If it's rotated or overwritten between the command's start
and its last byte being read, you get its old messages, or the command names it and stops with 2. That
goes for all three commands, and for a file that's given as standard input.

## Limits
### Framing and damage
- **Numbered lines can be taken for frames** without asking, even in a short stream, and are then reported
  as damaged. Choose `--framing newline` for lines that each begin with a number and a header, such as
  `1736147669 <13>a`. Over 64 KiB of lines with such large numbers is taken for a counted stream.
- **A capture that starts at a number can be lost whole.** If its first bytes pass for a count, so that it
  wouldn't have been lines, it isn't searched for a first frame, and `counted` reads it from its start.
- Some other captures that start inside a frame can't be recognized. They're read as lines without a
  warning, and with `counted` they're reported as damaged. One kind starts right at a priority, or with
  only empty lines before one. The other has no two frames in a row with headers in its first 64 KiB,
  perhaps because only one frame follows, or the frames are too large.
- The search for a first frame can't tell real frames from those that a message quotes, or a count from
  digits before it that happen to fit too.
- **An empty frame, or a sender that changes its framing, spoils the rest of its stream.** In a counted
  stream, the rest is left out and that's reported. In a newline stream, frames are read as text.
- A half-written last line is sent as if it were whole, without a warning.
- A NUL, a byte-order mark and then a priority don't begin a line. Both stay, and that record is read as
  more of the line before it. `cat` gives this if one file ends with a NUL and the next begins with a
  byte-order mark.

### Headers and continuation lines
- A tag with a space or a letter outside ASCII, such as `Google Chrome[12]:` or `café[1]:`, isn't
  recognized. So if its line has no priority, it can join another sender's message.
- A counted RFC 5424 header that ends in CR LF isn't recognized, apart from its priority.
- With a header on every line, some traces stay in shreds, though no text is lost. That happens if their
  structured data changes, as with `sequenceId`, unless an `ignore` rule lets it be dropped. It also happens
  to Python's chained exceptions, and the later lines of an exception's own text, unless a `continues`
  rule matches them.
- A counted message that holds a piece's marker, even as a quotation, interrupts any trace, since no line
  is attached to it or across it. After it, lines with no header may stay apart from each other too.
- Rules see the space that some senders begin each text with, so a pattern has to allow for it.
- The rules for Go above take in some ordinary lines, such as `listening on 0.0.0.0 (tcp)`.
- Times are compared to the microsecond, so `pause 0` joins lines whose times differ only beyond that.

### Pieces and second runs
- A character is one UTF-8 code point, so a letter and its combining accent may land in different pieces.
- A line with no priority has its time and host in its first piece only.
- A second `normalize`, or `inspect`, can join what the first kept apart, such as one file's last message
  and a line with no header from the next. So `inspect` may not show the very messages that were sent.
- A second `--restore-newlines` changes a sender's own `#012` into an LF, without a warning.
- `rejoin` reads only counted streams, so it can't read a file in which the receiver stored them as lines.

### Files, pipes and signals
- **A changed file is only noticed if it has become shorter, or its first 64 KiB have changed.** A change
  further in that leaves it as long is read without a warning. A standard input that's partly read already,
  or open for writing too, is only checked if it wasn't empty at first and the program may open its file.
- A message is held until 1,000 more have begun or its stream ends, so the output of a slow pipe lags.
- **A signal loses the messages that are held,** and only the exit code says so. So don't feed it a pipe
  that never ends, such as `tail -f`.
- A signal also leaves `-o`'s unfinished output behind in a hidden file, though the old file is kept.
- Two named pipes can hang if one writer fills them in turn.

## What's proved
The proofs are about messages in memory, and none rules out a panic or running out of memory.
These are only tested, and the rules below rely on them:
- Reading a header: where it ends, and its time, host, app and other fields. A line whose app isn't
  recognized counts as having none.
- Reading files and pipes, NULs and byte-order marks, keeping streams apart, passing each stage's results
  to the next, and writing the output without reading it back.
- The command line, its advice, and what `inspect` shows.

**Dividing**
- No frame exceeds the limit, count included.
- A message that fits, and doesn't look like a piece, is sent whole. Any other is sent as pieces,
  numbered in order, which add up to exactly that message.
- No UTF-8 character is cut, between two pieces or after the repeated header. If a message is valid
  UTF-8, so is each of its frames.

**Rejoining**
- Dividing any non-empty messages and then rejoining them gives back exactly those messages, in order,
  with no problem reported. That holds even if they repeat or share a checksum.
- A message also comes back exactly if its pieces each arrive once, in any order and among anything
  else, unless something else has the same repeated header, total and checksum. Shuffling the pieces of
  a message that was sent twice is only tested.
- A message that isn't a piece is passed on unchanged.
- A piece that's still waiting at the end, or whose message fails its checksum, is recorded as a problem.
  Passing those pieces on, printing the problems and exiting with 1 are only tested.

**Escaping newlines**
- With `--escape-newlines`, no frame holds an LF or exceeds the limit, and if a message is valid UTF-8,
  so is each of its frames.
- Unless a message needs the delimiter ` #text:`, escaping changes only the LFs, and the `#` of a `#012`,
  `#043012`, `#043043012` and so on. Finding a delimiter, and where one is put, are only tested.
- Escaping, dividing, rejoining and restoring any non-empty messages gives back exactly those messages,
  even if they already held `#012`. For a message with a delimiter, that rests on a check as it runs.
- With `--restore-newlines`, the rules for rejoining still hold, except that each whole message comes
  out restored. That the pieces which are passed on aren't restored is only tested.

**Attaching lines, whatever your rules say**
- Each line's text, which is what follows its header, comes out once, after its message's earlier lines.
- A line with a header only joins a message whose header reads the same, apart from its timestamp and
  the elements that your rules ignore. So lines that are read as different hosts' or apps' stay apart.
- The first `starts` or `continues` rule that applies to a line and matches it decides. If that's
  `starts`, the line begins a message, and changes no other.
- With no rules, no element is ignored. A line with a header then joins its sender's latest message if
  it looks like a continuation and is within two seconds, and otherwise begins one.
- A line with no priority that's read as naming its time, host and app begins a message, and changes
  no other.

These are only tested: reading your rules, which of them apply and match, what `continues` and `pause` do,
finding the ignored elements, what looks like a continuation, comparing times, keeping track of a sender's
latest message, and which message gets any other line with no header.

**Framing**
- A complete counted frame is read whole, whatever newlines it holds. One that has only partly arrived
  is never taken for a whole one.
- A stream that's nothing but counted frames is never judged to be lines.
- A stream is only judged to be counted if a header was found after a count, or two whole frames were.
- A stream is never judged to be lines if the search finds that it
  [starts inside a frame](#a-capture-that-starts-inside-a-frame). The search tries every byte of the first
  64 KiB, and gives the earliest that fits.
- If they ask for a choice, `normalize` and `inspect` write no output.
- If a counted stream is found to be damaged, `normalize` and `rejoin` don't exit with 0. Nor does
  `normalize` if it skips to a stream's first whole frame.

These are only tested: counting the frames and headers in a stream's opening, when to ask, line endings
between frames, newline streams, finding damage, whether a capture's frames begin at a given byte, and
reading on from there.

**Checked as it runs**
- Before a header is repeated in pieces, it's parsed with the start of a marker after it, to see that it
  reads the same. That each whole piece then does is only tested.
- Each message that escaping changes is parsed again, to see that its time, host and app read the same.
  If they don't, it gets the delimiter, and then it's checked again, and restored to see that it comes
  back exactly. It's proved that no message gets past those checks. That one with a delimiter never fails
  them, which would stop the program, is only tested.
- `rejoin` checks each message that it rejoins against its CRC-32, which catches accidents but not forgery.
- When a file is opened, and after each read, it's checked to be no shorter, and to have the same CRC-32
  of its first 64 KiB. That this happens under every command is only tested.
