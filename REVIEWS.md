# Reviews

## 2027-01-07, at 211a52c
Three bugs, each with exit code 0 and nothing said. None is in escaping or restoring newlines.

**Tried, and found right.** 2,500 random streams went through `normalize` and `rejoin`, in both framings,
at nine limits, with and without escaping, in order, shuffled and with a piece missing. They held `#012`,
`#043`, markers, counts and bytes that aren't UTF-8. Also real Python tracebacks, and Go and Java traces,
with README.md's rules; leap seconds and time zones; wrong counts; links, pipes and a full disk; and files
that grow, shrink or are renamed while they're read. Messages of 50 MB, 2 million senders, 500,000 stray
pieces and 1,000 rules each took under 2 s.

### 1. With no space after a tag's colon, lines go to the wrong message

    H='<11>Jan  6 07:14:29 web'
    printf "$H app:first\n$H app:\tat a\n$H app:second\n$H app:\tat b\n" | logframe normalize

The right answer is `first` with `at a`, and `second` with `at b`, since an indented line joins its sender's
latest message. That's what `app[7]:` in place of `app:` gives, and RFC 3164 needs no space there.
The program wrote `first` alone, then `at a` and `at b` as one trace, and then `second` alone. If the input is
`app: first`, `app:second` and `app:\tat b`, then `second`'s frame is added to `first`.

Such tags also break two rules in NOTES.md:
- **Rule 11.** After `<11>Jan  6 07:14:29 web app: boom`, the line `Jan  6 07:14:29 db pg:up` should begin a
  message, as `pg: up` and `pg[7]:up` do. It became part of web's error.
- **Rule 12.** With the rule `web * continues "*"`, the lines `$H sshd:login` and `$H cron:job` are from two
  apps, and should stay apart, as they do with the spaces. They came out as one message.

### 2. A file that's overwritten while it's read loses messages, and gains one that nobody sent

    gen() { seq -f "<14>web: $1 %06g" 200000; }
    gen old > t.log
    logframe normalize t.log | { sleep 1; gen newer > t.log; cat > out; }

This is a log that's copied over while the receiver is slow. The right answer is the 200,000 old messages,
or a report and exit code 2, by rule 7. It does report a file that's left shorter, or is overwritten before
its turn. Here it wrote 4,300 old messages, then `<14>web: old 004910`, which is spliced from a line of each
file, and then 177,908 of the new ones.

A file that's given as standard input does the same even if it's overwritten before its turn:

    gen old > t.log
    logframe normalize - <(sleep 1; gen newer > t.log; echo '<1>x') < t.log

With `t.log` in place of `-`, that stops with 2, as it should.

### 3. `rejoin` repeats messages if its standard output is one of its inputs

    gen old | logframe normalize > a.log
    logframe rejoin a.log z.log > z.log

That's what a second run of `logframe rejoin *.log > z.log` does. The right answer is each message once, as
`normalize` gives, or a refusal, as `-o z.log` and `cat` give. It wrote 399,950 messages for the 200,000, and
177 for a stream of 100.

### For the owner to decide
README.md or NOTES.md names most of these. Each was seen, and could hurt.
- **An escaped LF right after a header spoils that header.** `<11>1 2027-01-06T07:14:29Z web app 7 - -` and
  then `\tat x` go out as `… 7 - -#012\tat x`, which isn't RFC 5424. `inspect` then finds no time, host or
  app, and pieces repeat only `<11>`, though the option is there to keep lines with their host and time. A
  blank line after a message with no text does it too. In BSD, `… 07:14:29 app:` and then
  `ValueError: bad card` get the host `app:#012ValueError:`.
- **Text that an upstream rsyslog has escaped is escaped again.** `boom#012#011at x` is sent as
  `boom#043012#011at x`, and `order #0123` as `order #0430123`, so a search of the receiver's file for either
  misses it. The ticket doesn't ask for that, but getting the text back exactly needs it.
- **Restoring a stream twice changes its text, with nothing said.** `order #0123` becomes `order `, an LF and
  `3`. That would happen to someone who passes `rejoin --restore-newlines` its own output, along with a piece
  that came late.
- **`rejoin` can't read the file of lines that the ticket's receiver stores.** It reports damage at byte 0.
- **Some real tags aren't recognized,** so their lines with no priority join another sender's message:
  `Google Chrome[12]:`, `launchd[1] (com.x[2]):` and `café[1]:`.
- **README.md's rules for Go take in ordinary lines.** `listening on 0.0.0.0 (tcp)` joined the panic before it.
- **A capture that starts inside a frame, with only one frame after that, is split at its newlines,** with
  exit code 0: `ain16 <14>db: up\nagain`. If a stream turns from lines to counts, its frames all join its
  last line.
- **A signal loses the messages that are held.** Five had been sent down an open pipe, and none came out.
- **Two named pipes hang if one writer fills them in turn,** and the first has more than the buffers hold.

## 2027-01-07, at 3455e00
A second look at the same code, where the first didn't look. Two more bugs, each with exit code 0 and nothing
said, and the second is small. Nothing above is repeated here.

**Tried, and found right.** `-o` to links, named pipes, `/dev/stdout` and files with their own owner and mode;
input from a terminal, a socket, a non-blocking pipe, a deleted file and `/proc`; closed standard streams; odd file
names and limits; years from 1 to 2400; and control characters in a marker. 2,500 random patterns, on 200 texts each,
matched as Python's regular expressions do. 20,000 files, 400,000 structured-data elements, 30 MB of digits or of
empty lines, a trace of 2 million lines and a million clashing pieces each took under 2 s. Also 2,392 captures, cut at
each of their first 299 bytes, and 1,499 streams of numbered lines, which gave the first two points for the owner.

### 1. `rejoin` skips a file that's rotated before its turn

    seq -f '<14>web: old %g' 200000 | logframe normalize > s.1
    printf '12 <14>web: MID' > s
    logframe rejoin s.1 s | { sleep 1; mv s.1 s.2; mv s s.1; printf '12 <14>web: NEW' > s; cat > out; }

These are a receiver's files, which are rotated while the older is read. The right answer has `MID`, or else is a
report and exit code 2, by rule 7 and README.md's table ("was replaced before its turn"). `normalize` stops with 2
here. `rejoin` wrote the old messages and then `NEW`, so all that was in `s` is missing from the middle. README.md's
last lines name only the other two commands as checking this, but the table makes no exception.

### 2. After a counted message that holds a marker, lines with no header don't join each other

    f() { for m; do printf '%d %s' ${#m} "$m"; done; }
    f '<11>app: saw [piece 1/2 4c8f1b9c] x' 'java.io.IOException: bad' 'detail one' 'detail two' | logframe inspect

The right answer is two messages. Nothing joins the first, but the stream has had a header, so each `detail` "joins
the message that got the line before it". Neither is attached to a piece or across one, and README.md's exception is
for traces with a header on every line. The program gave four messages. With `Jan  6 07:14:29 db pg: up` in place of
the exception, it gives two.

### For the owner to decide
Each was seen, and could hurt.
- **A capture that starts at a number can be lost whole, and no choice gets its frames back.** About 1 cut in 20 did
  that, with exit code 1, in messages that held many numbers. A BSD day is enough: `6 07:14:29 web app: up` and then 100
  good frames gave two scraps with `--framing counted`, and none of the 100. `3650560 rows` and then 5,000 frames gave
  nothing. In another 36 cuts, digits such as those of `GET / 200 4224` were read as part of the next count, so frames
  were joined into one message, and only the late start was reported.
- **Numbered lines are often taken for frames without asking, even in a short stream.** 246 of the 1,499 were, with
  exit code 1. `for i in $(seq 19 218); do echo "$i <14>web: request $((i-19))"; done` gives two garbled frames for
  its 200 lines. README.md warns only of large numbers and over 64 KiB.
- **A NUL or a byte-order mark before a priority hides the header,** so the line joins the message before it. Python's
  `SysLogHandler` ends each record with a NUL over TCP, so its whole stream becomes one message, even if each record
  also has a newline. The mark comes from `cat` of two files.
- **Rules don't allow for the one space that many senders begin each text with,** though the built-in checks do. With
  `… shop 7 - -  2027-01-06 one`, README.md's `starts` rule for Python never matches, and its `continues` rule made
  one message of three separate records.
- **A second run joins what the first kept apart.** If `a.log` is `<11>web: boom` and `b.log` is `db password reset`,
  `normalize a.log b.log | logframe normalize` gives one message. `inspect` attaches lines too, so README.md's
  `rejoin sent | inspect` may not show the messages that were sent.
- **A half-written last line is sent as if it were whole,** with exit code 0. A log that's read while its writer is
  partway through `paid 1000` gives `paid 10`.
- **An empty frame ends a counted stream.** In `5 <13>a0 5 <13>b`, all after the first message is left out, with exit
  code 1, though the next count is where it should be.
- **A counted RFC 5424 message with no text loses its header if it ends in CR LF.** With `… app 7 - [x a="b"]\r\n`,
  `inspect` finds no time, host or app, and the sender's next indented line stays apart. With `\n` alone, both work.
- **A line with a time, host and app but no priority has them in its first piece only,** so a search of the
  receiver's file finds its other pieces without them.
- **A signal leaves `-o`'s unfinished output behind,** in a hidden `.NAME.….saving~` file. The old file is kept.
- **`pause 0` joins lines that are under a microsecond apart,** such as `29.0000001Z` and `29.0000009Z`, though
  NOTES.md says "the very same time". RFC 5424 allows only six places.
