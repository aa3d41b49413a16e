# logframe

Rewrites syslog streams for a receiver with a strict size limit. It works out whether each stream is
counted (`5 <13>a`) or ends its messages with newlines, puts shredded stack traces back together, and
writes one counted stream. A message that's too large becomes numbered pieces, which it can rejoin.

Build it with `stet build -o logframe`.

    logframe normalize [--limit BYTES] [--framing [FILE=]KIND] [-o FILE] [FILE...]
    logframe rejoin [-o FILE] [FILE...]
    logframe inspect [--framing [FILE=]KIND] [FILE...]

With no FILE, or `-`, it reads standard input. The limit is 1024 unless you give one, and at least 64.

```console
$ printf '<11>Jan  6 07:14:29 web app: boom\n  at Shop.pay(Shop.java:12)\n  at Shop.main(Shop.java:3)\n' > web.log
$ printf '16 <14>db: up\nagain' > db.log
$ ./logframe normalize --limit 85 web.log db.log -o sent
$ cat sent; echo
80 <11>Jan  6 07:14:29 web app: [piece 1/2 4c8f1b9c] boom
  at Shop.pay(Shop.java:180 <11>Jan  6 07:14:29 web app: [piece 2/2 4c8f1b9c] 2)
  at Shop.main(Shop.java:3)16 <14>db: up
again
$ ./logframe rejoin sent | ./logframe inspect
== -: counted framing
user.err  time=Jan  6 07:14:29  host=web  app=app
  | boom
  |   at Shop.pay(Shop.java:12)
  |   at Shop.main(Shop.java:3)
user.info  app=db
  | up
  | again
```

| Exit code | Meaning |
|-|-|
| 0 | Everything was written. |
| 1 | A stream was damaged, or a message couldn't be rejoined. The rest was written. |
| 2 | The command line was wrong, or a file couldn't be read or written. |
| 3 | A stream fits both framings. Nothing was written. |

## Framing
Each stream is judged by its first 64 KiB. If those fit both framings, it asks:

```console
$ printf '12 <13>a\n<13>b\n' > odd.log
$ ./logframe inspect odd.log
logframe: odd.log fits both framings: its opening is 1 counted message, or 2 lines
logframe: choose with --framing odd.log=counted or --framing odd.log=newline
```

`--framing counted` or `--framing newline` chooses for every stream that isn't named.

## Continuation lines
A header is a priority such as `<13>`, with any RFC 5424 or BSD fields after it. Within one stream:
- A line with no header joins the message that got the line before it.
- A line with a header joins the latest message that has the same header, timestamp aside, if it's
  within two seconds and its text begins with a tab, `#011`, two spaces or `Caused by: `, or ends a
  Python traceback. Other senders' messages may come in between.

A message is held until 1,000 more have begun or its stream ends, so the output of a slow pipe lags.

## Pieces
Each piece repeats the message's header, and then has `[piece NUMBER/TOTAL CRC-32] ` and some of the
text. `rejoin` takes pieces in any order. Those that it can't rejoin are reported, and passed on.

## What's proved
- No frame made from a message exceeds the limit, count included.
- Cutting a message's text never cuts a UTF-8 character. That the header ends between two characters
  is only tested.
- A divided message's pieces are numbered in order, add up to exactly that message, and are each read
  back as they were written. Sending them all and collecting them again is only tested.
- A complete counted frame is read whole, whatever newlines it holds. Feeding it from a file or a pipe
  is only tested.
- If a stream's counts are found to add up, or its first count is found to have a header after it, it's
  never judged to be newline framed. Finding those, and when to ask, are only tested.

Header parsing, which message a line joins, `inspect`, and the handling of files and damage are only
tested. `rejoin` checks each message against its CRC-32 as it runs, which catches accidents but not
forgery.
