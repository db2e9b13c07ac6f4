// The times that logs put at the start of a line. In a pattern, any digit stands for any other.

const iso_pattern = "2027-01-08T03:12:44"
const zone_patterns: List<Text> = ["Z", "+01:00", "-05:00", "+0100", "-0500"]
const time_starts: List<Text> = ["2027-01-08", "2027/01/08", "03:12"]
const digits = ascii_set("0123456789")

// Returns what follows a time such as "2027-01-08T03:12:44.12+01:00", and its space.
pub fn after_iso(line: Str) -> Str? {
  if not begins_like(line, iso_pattern) { return none }
  (time, rest) = line.cut(' ')
  var zone = time.last_bytes(time.size - iso_pattern.size)
  if zone.strip_prefix(".") is some(fraction) { zone = fraction.trim_start_chars(digits) }
  is_zone = zone_patterns.any(pattern => pattern.size == zone.size and begins_like(zone, pattern))
  if is_zone { some(rest else "") } else { none }
}

// Returns what follows syslog's older time, such as "Jan  8 03:12:44", and its space.
pub fn after_older(line: Str) -> Str? {
  if line.bytes is not [_, _, _, ' ', _, _, ' ', _, _, ':', _, _, ':', ..] { return none }
  (try line.cut(':').1).cut(' ').1
}

// Whether the line begins with a date or a time of day, which may be in brackets.
pub fn begins(line: Str) -> Bool {
  after_older(line) is not none
    or time_starts.any(pattern => begins_like(line.trim_prefix("["), pattern))
}

// Whether the text starts with the pattern, but for which digits they have.
pub fn begins_like(text: Str, pattern: Str) -> Bool {
  if text.size < pattern.size { return false }
  for at, byte in pattern.bytes {
    if text[at] != byte and not (byte.is_digit() and text[at].is_digit()) { return false }
  }

  true
}

expect after_iso("2027-01-08T03:12:44.123456789Z \tat f") == "\tat f"
expect after_iso("2027-01-08T03:12:44-08:00") == ""
expect after_iso("2027-01-08T03:12:44{each("", ".1", "+01", "Z:", "é")} web") is none
