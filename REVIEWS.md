# Reviews

## 2027-01-07, at 211a52c
Three bugs, each with exit code 0 and nothing said. None is in escaping or restoring newlines.

**Tried, and found right.** 2,500 random streams went through `normalize` and `rejoin`, in both framings,
at nine limits, with and without escaping, in order, shuffled and with a piece missing. They held `#012`,
`#043`, markers, counts and bytes that aren't UTF-8. Also real Python tracebacks, and Go and Java traces,
with README.md's rules; leap seconds and time zones; wrong counts; links, pipes and a full disk; and files
that grow, shrink or are renamed while they're read. Messages of 50 MB, 2 million senders, 500,000 stray
pieces and 1,000 rules each took under 2 s.

### 1. With no space after a tag's colon, lines go to the wrong message

    H='<11>Jan  6 07:14:29 web'
    printf "$H app:first\n$H app:\tat a\n$H app:second\n$H app:\tat b\n" | logframe normalize

The right answer is `first` with `at a`, and `second` with `at b`, since an indented line joins its sender's
latest message. That's what `app[7]:` in place of `app:` gives, and RFC 3164 needs no space there.
The program wrote `first` alone, then `at a` and `at b` as one trace, and then `second` alone. If the input is
`app: first`, `app:second` and `app:\tat b`, then `second`'s frame is added to `first`.

Such tags also break two rules in NOTES.md:
- **Rule 11.** After `<11>Jan  6 07:14:29 web app: boom`, the line `Jan  6 07:14:29 db pg:up` should begin a
  message, as `pg: up` and `pg[7]:up` do. It became part of web's error.
- **Rule 12.** With the rule `web * continues "*"`, the lines `$H sshd:login` and `$H cron:job` are from two
  apps, and should stay apart, as they do with the spaces. They came out as one message.

### 2. A file that's overwritten while it's read loses messages, and gains one that nobody sent

    gen() { seq -f "<14>web: $1 %06g" 200000; }
    gen old > t.log
    logframe normalize t.log | { sleep 1; gen newer > t.log; cat > out; }

This is a log that's copied over while the receiver is slow. The right answer is the 200,000 old messages,
or a report and exit code 2, by rule 7. It does report a file that's left shorter, or is overwritten before
its turn. Here it wrote 4,300 old messages, then `<14>web: old 004910`, which is spliced from a line of each
file, and then 177,908 of the new ones.

A file that's given as standard input does the same even if it's overwritten before its turn:

    gen old > t.log
    logframe normalize - <(sleep 1; gen newer > t.log; echo '<1>x') < t.log

With `t.log` in place of `-`, that stops with 2, as it should.

### 3. `rejoin` repeats messages if its standard output is one of its inputs

    gen old | logframe normalize > a.log
    logframe rejoin a.log z.log > z.log

That's what a second run of `logframe rejoin *.log > z.log` does. The right answer is each message once, as
`normalize` gives, or a refusal, as `-o z.log` and `cat` give. It wrote 399,950 messages for the 200,000, and
177 for a stream of 100.

### For the owner to decide
README.md or NOTES.md names most of these. Each was seen, and could hurt.
- **An escaped LF right after a header spoils that header.** `<11>1 2027-01-06T07:14:29Z web app 7 - -` and
  then `\tat x` go out as `… 7 - -#012\tat x`, which isn't RFC 5424. `inspect` then finds no time, host or
  app, and pieces repeat only `<11>`, though the option is there to keep lines with their host and time. A
  blank line after a message with no text does it too. In BSD, `… 07:14:29 app:` and then
  `ValueError: bad card` get the host `app:#012ValueError:`.
- **Text that an upstream rsyslog has escaped is escaped again.** `boom#012#011at x` is sent as
  `boom#043012#011at x`, and `order #0123` as `order #0430123`, so a search of the receiver's file for either
  misses it. The ticket doesn't ask for that, but getting the text back exactly needs it.
- **Restoring a stream twice changes its text, with nothing said.** `order #0123` becomes `order `, an LF and
  `3`. That would happen to someone who passes `rejoin --restore-newlines` its own output, along with a piece
  that came late.
- **`rejoin` can't read the file of lines that the ticket's receiver stores.** It reports damage at byte 0.
- **Some real tags aren't recognized,** so their lines with no priority join another sender's message:
  `Google Chrome[12]:`, `launchd[1] (com.x[2]):` and `café[1]:`.
- **README.md's rules for Go take in ordinary lines.** `listening on 0.0.0.0 (tcp)` joined the panic before it.
- **A capture that starts inside a frame, with only one frame after that, is split at its newlines,** with
  exit code 0: `ain16 <14>db: up\nagain`. If a stream turns from lines to counts, its frames all join its
  last line.
- **A signal loses the messages that are held.** Five had been sent down an open pipe, and none came out.
- **Two named pipes hang if one writer fills them in turn,** and the first has more than the buffers hold.
