// The times that logs put in their lines. In a pattern, any digit stands for any other.
import ../log_time { LogTime, month_names }

const iso_pattern = "2027-01-08T03:12:44"
const zone_patterns: List<Text> = ["Z", "+01:00", "-05:00", "+0100", "-0500"]
const time_starts: List<Text> = ["2027-01-08", "2027/01/08", "03:12"]
const digits = ascii_set("0123456789")
const blanks = ascii_set(" \t")

// Returns what follows a time such as "2027-01-08T03:12:44.12+01:00", and its space.
pub fn after_iso(line: Str) -> Str? {
  if not begins_like(line, iso_pattern) { return none }
  (time, rest) = line.cut(' ')
  var zone = time.last_bytes(time.size - iso_pattern.size)
  if zone.strip_prefix(".") is some(fraction) { zone = fraction.trim_start_chars(digits) }
  is_zone = zone_patterns.any(pattern => pattern.size == zone.size and begins_like(zone, pattern))
  if is_zone { some(rest else "") } else { none }
}

// Returns what follows syslog's older time, such as "Jan  8 03:12:44", and its space.
pub fn after_older(line: Str) -> Str? {
  if line.bytes is not [_, _, _, ' ', _, _, ' ', _, _, ':', _, _, ':', ..] { return none }
  (try line.cut(':').1).cut(' ').1
}

// Whether the line begins with what looks like a date or a time of day, which may be in brackets.
// That's a weaker sign than a stamp, which has both, and has to be possible.
pub fn begins_like_time(line: Str) -> Bool {
  after_older(line) is not none
    or time_starts.any(pattern => begins_like(line.trim_prefix("["), pattern))
}

// Whether the line begins with a date and time, perhaps after a bracket, or is an access log's, as
// in `10.0.0.1 - ann [08/Jan/2027:03:12:44 +0000] "GET /"`.
pub fn is_stamped(line: Str) -> Bool {
  if begins_with_stamp(line) { return true }
  var rest: [u8] = line.bytes
  for _ in 0..3 {
    word_end = rest.find_in(blanks) else return false
    rest = rest[rest.skip(word_end, blanks)..]
  }

  rest.strip_prefix("[") is some(inside) and begins_with_access_time(inside)
}

// This leaves out an access log's line, whose stamp comes after three words.
pub fn begins_with_stamp(line: Str) -> Bool {
  start = line.trim_prefix("[").bytes
  begins_with_log_time(start) or begins_with_access_time(start)
}

fn begins_with_log_time(text: [u8]) -> Bool {
  colon = text.first_items(iso_pattern.size).find(':') else return false
  found = around(text, colon) else return false
  is_first = if found.year is none {
    text.starts_with(month_names[found.month - 1]) and colon <= "Jan  8 03".size
  } else {
    colon == "2027-01-08 03".size
  }

  is_first and found.is_possible()
}

fn begins_with_access_time(text: [u8]) -> Bool {
  access_time(text) is some(found) and found.is_possible()
}

// Reads the "08/Jan/2027 03:12:44" or "08/Jan/2027:03:12:44" that the text begins with.
fn access_time(text: [u8]) -> LogTime? {
  if text is not [_, _, '/', _, _, _, '/', _, _, _, _, ' ' | ':', ..] { return none }
  (hour, minute, second) = try clock_at(text, "08/Jan/2027 03".size)
  year = u16.of(try text[7..11].parse_digits(10))
  month = try month_names.find_where(name => text[3..].starts_with(name))
  LogTime { year, month: u8(month + 1), day: try small_number(text[..2]), hour, minute, second }
}

// Finds the first time such as "2027-01-08 03:12:44", the same with a T, or "Jan  8 03:12:44".
pub fn first_in(text: Str) -> LogTime? {
  var from = 0
  while text.bytes[from..].find(':') is some(offset) {
    if around(text.bytes, from + offset) is some(found) and found.is_possible() { return found }
    from += offset + 1
  }

  none
}

// Reads the date and time whose hour ends at this colon.
fn around(text: [u8], colon: Int) -> LogTime? {
  separator = try text.get(colon - 3)
  (hour, minute, second) = try clock_at(text, colon)
  (year, month, day) = try date_ending(text[..colon - 3])
  if separator != ' ' and (separator != 'T' or year is none) { return none }
  LogTime { year, month, day, hour, minute, second }
}

// Reads the time of day whose hour ends at this colon.
fn clock_at(text: [u8], colon: Int) -> (u8, u8, u8)? {
  clock = try text.slice(colon - 2, colon + 6)
  if clock is not [_, _, ':', _, _, ':', _, _] or has_digit_at(text, colon + 6) { return none }
  (try small_number(clock[..2]), try small_number(clock[3..5]), try small_number(clock[6..]))
}

// Returns the year, month and day of the date that the text ends in.
fn date_ending(text: [u8]) -> (u16?, u8, u8)? {
  iso = text.last_items(10)
  if iso is [_, _, _, _, '-', _, _, '-', _, _] and not has_digit_at(text, text.size - 11) {
    year = u16.of(try iso[..4].parse_digits(10))
    return (year, try small_number(iso[5..7]), try small_number(iso[8..]))
  }

  // A day of one digit may be padded with a space or a zero.
  (before, some(day)) = text.last_items("Jan  8".size).cut_last(' ') else return none
  word = before.strip_suffix(" ") else before
  month = try month_names.find_where(name => word.ends_with(name))
  (none, u8(month + 1), try small_number(day))
}

fn small_number(text: [u8]) -> u8? { u8.of(try text.parse_digits(10)) }

fn has_digit_at(text: [u8], at: Int) -> Bool { text.get(at) is some('0'..='9') }

// Whether the text starts with the pattern, but for which digits they have.
pub fn begins_like(text: Str, pattern: Str) -> Bool {
  if text.size < pattern.size { return false }
  for at, byte in pattern.bytes {
    if text[at] != byte and not (byte.is_digit() and text[at].is_digit()) { return false }
  }

  true
}

expect after_iso("2027-01-08T03:12:44.123456789Z \tat f") == "\tat f"
expect after_iso("2027-01-08T03:12:44-08:00") == ""
expect after_iso("2027-01-08T03:12:44{each("", ".1", "+01", "Z:", "é")} web") is none
