// Reads a line of a syslog, such as "Jan  8 03:12:44 web api[71]: up", whose time may also be ISO.
import ./headings
import ./layouts
import ./lines { Line, is_number }
import ./logs
import ./times

const host_bytes =
  ascii_set_where(c => c is 'a'..='z' | 'A'..='Z' | '0'..='9' | '_' | '-' | '.' | ':')

pub data Entry {
  // This is "web api[71]", or "web kernel", which has no process number.
  sender: Str,
  message: Str,
  has_number: Bool = false,
  has_iso_time: Bool = false,
  has_escapes: Bool = true,
}

pub fn read(line: Str) -> Entry? {
  if times.after_older(line) is some(rest) { return read_numbered(rest) else read_unnumbered(rest) }
  rest = try times.after_iso(line)
  if not begins_with_sender(rest) { return none }
  entry = read_numbered(rest) else try read_unnumbered(rest)
  Entry { ..entry, has_iso_time: true }
}

pub fn Entry.host(self) -> Str { @sender.cut(' ').0 }

// Whether the line can only be a syslog's. Other logs put an ISO time before words such as
// "request failed: no route". One that puts it before frames may even have "bad items[1]: no".
pub fn Entry.is_certain(self, has_timed_frames: Bool) -> Bool {
  if not @has_iso_time or (@has_number and not has_timed_frames) { return true }
  @printed() != @message
    or layouts.is_frame(Line.of(0, @message))
    or (@message.contains(`\n`) and logs.read_lines(@message).any(layouts.is_frame))
}

// Returns the message as its program printed it. If that's several lines, blank ones set it apart,
// since no message runs on from one such entry to another.
pub fn Entry.printed(self) -> Text {
  if not @has_escapes or not @message.has('#') { return @message }
  parts = @message.split_text("#012").map(part => unescaped(part))
  if parts[1..].any(part => is_indented_frame(part)) {
    "\n" + parts.join("\n") + "\n"
  } else {
    unescaped(@message)
  }
}

// A syslog file has "#011" for a tab, and "#015" for a carriage return.
fn unescaped(line: Str) -> Text {
  text = line.trim_end().strip_suffix("#015") else line
  var words = text
  while words.trim_start().strip_prefix("#011") is some(rest) { words = rest }
  text.first_bytes(text.size - words.size).replace("#011", "\t") + words
}

fn is_indented_frame(text: Str) -> Bool {
  // In a group of errors, Python's frames are behind a bar.
  line = Line.of(0, text.trim_start().strip_prefix("|") else text)
  line.indent > 0 and layouts.is_frame(line)
}

fn read_numbered(text: Str) -> Entry? {
  (tag, some(message)) = text.cut_text("]:") else return none
  (program, process) = tag.cut('[')

  // The number is the message's in "web java: a.Bad: items[1]", but not in "web relay: api[71]".
  is_in_message = program.cut_text(": ").1 is some(words) and words.has(' ')
  if not is_number(try process) or is_in_message { return none }
  sender = text.first_bytes(tag.size + 1)
  entry = Entry { sender, message: message.trim_prefix(" "), has_number: true }
  if not lines.is_level(entry.host()) { return entry }

  // This logger only writes the older time as syslog does, but its processes are still kept apart.
  Entry { ..entry, sender: try sender.cut(' ').1, has_escapes: false }
}

fn read_unnumbered(text: Str) -> Entry? {
  (sender, some(message)) = text.cut(':') else return none
  if sender.count(" ") != 1 or sender is "Caused by" | "caused by" { return none }

  // Other loggers follow their time with "ERROR a.Declined: no" or "Uncaught TypeError: no".
  words = Line.of(0, "{sender}:")
  if words.has_level() or headings.mentions_error(words) { return none }
  Entry { sender, message: message.trim_prefix(" ") }
}

// Whether the first word could be a host, and the second a program with its colon.
fn begins_with_sender(text: Str) -> Bool {
  (host, some(rest)) = text.cut(' ') else return false
  is_host =
    not host.is_empty() and not host.ends_with(":") and host.bytes.all(byte => host_bytes.has(byte))
  is_host and not lines.is_level(host) and not rest.starts_with("[") and rest.cut(' ').0.has(':')
}
