// Takes off what a terminal or a log has added to one line: its colors, and its preamble.
//
// A preamble is the time, with any stream or thread, that some logs put before what was printed.
// It's known by its shape alone, so that even one with a broken date comes off. A stamp is a date
// and time that's whole and possible (times.is_stamped), whether or not it comes off.
import ./lines { Stamp }
import ./times

const color_bytes = ascii_set("0123456789;")

// Takes out a terminal's colors, and a web page's hard spaces.
pub fn without_styling(line: Str) -> Text {
  parts = line.trim_suffix("\u{1b}").split_text("\u{1b}[")
  var plain: Text = parts[0]
  for part in parts[1..] {
    plain.add(part.trim_start_chars(color_bytes).trim_prefix("m"))
  }

  plain.replace("\u{a0}", " ")
}

// Kubernetes writes "2027-01-08T03:12:44Z stderr F ", and some loggers "Jan 08 03:12:44 [main]: ".
pub fn without_preamble(line: Str) -> Str {
  if times.after_older(line) is not none and line.cut_text("]:").1 is some(entry) {
    return entry.trim_prefix(" ")
  }

  if line.bytes is not [_, _, _, _, '-', _, _, '-', _, _, 'T', ..] { return line }
  rest = line.cut_in(ascii_set(" \t")).1 else ""
  logged = rest.strip_prefix("stdout F") else rest.strip_prefix("stderr F") else return rest
  logged.trim_prefix(" ")
}

pub fn has_preamble(line: Str) -> Bool { without_preamble(line).size < line.size }

// Returns the stamps that come off this line with its service's label and its preamble.
pub fn lost_stamps(line: Str, has_timed_label: Bool) -> List<Stamp> {
  var stamps = List<Stamp>()
  if has_timed_label { stamps.push(:in_label) }
  if has_preamble(line) and times.is_stamped(line) {
    stamps.push(if line[0].is_digit() { :iso } else { :older })
  }

  stamps
}
