// Shows a message to a person: its header's fields on one line, and its text indented below.
import ./header { Header }

const facilities = [
  "kern", "user", "mail", "daemon", "auth", "syslog", "lpr", "news",
  "uucp", "cron", "authpriv", "ftp", "ntp", "audit", "alert", "clock",
  "local0", "local1", "local2", "local3", "local4", "local5", "local6", "local7",
]

const severities = ["emerg", "alert", "crit", "err", "warning", "notice", "info", "debug"]

pub fn entry(message: [u8]) -> Text {
  parsed = header.parse(message)
  var shown = if parsed is some(found) { "{summary(found)}\n" } else { "(no header)\n" }
  for line in (parsed?.text else message).split('\n') { shown.add("  | {printable(line)}\n") }
  shown
}

fn summary(parsed: Header) -> Text {
  var shown = "{facilities[parsed.priority / 8]}.{severities[parsed.priority % 8]}"
  fields = [
    ("time", parsed.timestamp),
    ("host", parsed.host),
    ("app", parsed.app),
    ("process", parsed.process),
    ("id", parsed.message_id),
    ("data", parsed.structured_data),
  ]

  for (name, value) in fields {
    if not value.is_empty() { shown.add("  {name}={printable(value)}") }
  }

  shown
}

// Logs come from other machines, so whatever a terminal would act on is shown in hex, as are bytes
// that aren't UTF-8.
pub fn printable(bytes: [u8]) -> Text {
  var shown = "", at = 0
  while at < bytes.size {
    if bytes.decode_char(at) is some((char, size))
        and (char == '\t' or not char.is_unsafe_to_print()) {
      shown.push_char(char)
      at += size
    } else {
      shown.add("\\x{Int(bytes[at]).hex(2)}")
      at += 1
    }
  }

  shown
}
