// The times that logs put in their lines. In a pattern, any digit stands for any other.
import ../log_time { LogTime, month_names }

const iso_pattern = "2027-01-08T03:12:44"
const zone_patterns: List<Text> = ["Z", "+01:00", "-05:00", "+0100", "-0500"]
const time_starts: List<Text> = ["2027-01-08", "2027/01/08", "03:12"]
const digits = ascii_set("0123456789")

// Returns what follows a time such as "2027-01-08T03:12:44.12+01:00", and its space.
pub fn after_iso(line: Str) -> Str? {
  if not begins_like(line, iso_pattern) { return none }
  (time, rest) = line.cut(' ')
  var zone = time.last_bytes(time.size - iso_pattern.size)
  if zone.strip_prefix(".") is some(fraction) { zone = fraction.trim_start_chars(digits) }
  is_zone = zone_patterns.any(pattern => pattern.size == zone.size and begins_like(zone, pattern))
  if is_zone { some(rest else "") } else { none }
}

// Returns what follows syslog's older time, such as "Jan  8 03:12:44", and its space.
pub fn after_older(line: Str) -> Str? {
  if line.bytes is not [_, _, _, ' ', _, _, ' ', _, _, ':', _, _, ':', ..] { return none }
  (try line.cut(':').1).cut(' ').1
}

// Whether the line begins with a date or a time of day, which may be in brackets.
pub fn begins(line: Str) -> Bool {
  after_older(line) is not none
    or time_starts.any(pattern => begins_like(line.trim_prefix("["), pattern))
}

// Finds the first time such as "2027-01-08 03:12:44", the same with a T, or "Jan  8 03:12:44".
pub fn first_in(text: Str) -> LogTime? {
  var from = 0
  while text.bytes[from..].find(':') is some(offset) {
    if around(text.bytes, from + offset) is some(found) and found.is_possible() { return found }
    from += offset + 1
  }

  none
}

// Reads the date and time whose hour ends at this colon.
fn around(text: [u8], colon: Int) -> LogTime? {
  [separator, _, _, _, _, _, ':', _, _] = (try text.slice(colon - 3, colon + 6)) else return none
  if has_digit_at(text, colon + 6) { return none }
  (year, month, day) = try date_ending(text[..colon - 3])
  if separator != ' ' and (separator != 'T' or year is none) { return none }
  hour = try small_number(text[colon - 2..colon])
  minute = try small_number(text[colon + 1..colon + 3])
  LogTime { year, month, day, hour, minute, second: try small_number(text[colon + 4..colon + 6]) }
}

// Returns the year, month and day of the date that the text ends in.
fn date_ending(text: [u8]) -> (u16?, u8, u8)? {
  iso = text.last_items(10)
  if iso is [_, _, _, _, '-', _, _, '-', _, _] and not has_digit_at(text, text.size - 11) {
    year = u16.of(try iso[..4].parse_digits(10))
    return (year, try small_number(iso[5..7]), try small_number(iso[8..]))
  }

  // A day of one digit may be padded with a space or a zero.
  (before, some(day)) = text.last_items("Jan  8".size).cut_last(' ') else return none
  word = before.strip_suffix(" ") else before
  month = try month_names.find_where(name => word.ends_with(name))
  (none, u8(month + 1), try small_number(day))
}

fn small_number(text: [u8]) -> u8? { u8.of(try text.parse_digits(10)) }

fn has_digit_at(text: [u8], at: Int) -> Bool { text.get(at) is some('0'..='9') }

// Whether the text starts with the pattern, but for which digits they have.
pub fn begins_like(text: Str, pattern: Str) -> Bool {
  if text.size < pattern.size { return false }
  for at, byte in pattern.bytes {
    if text[at] != byte and not (byte.is_digit() and text[at].is_digit()) { return false }
  }

  true
}

expect after_iso("2027-01-08T03:12:44.123456789Z \tat f") == "\tat f"
expect after_iso("2027-01-08T03:12:44-08:00") == ""
expect after_iso("2027-01-08T03:12:44{each("", ".1", "+01", "Z:", "é")} web") is none
