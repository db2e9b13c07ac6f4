// Pasted text as the readers see it, with no blank lines.

const tab_width = 4

pub const blanks = ascii_set(" \t")

const log_levels: List<Text> = [
  "TRACE", "DEBUG", "INFO", "WARN", "WARNING", "ERROR", "SEVERE", "FATAL", "CRITICAL",
]

const cut_lines: List<Text> = ["...", "…", "[...]", "[…]", "(...)", "truncated"]

// The bare word won't do, since a message may say "Data truncated for column".
const cut_phrases: List<Text> = [
  "[truncated", "(truncated", "<truncated", "...truncated", "... truncated", "…truncated",
  "truncated]", "truncated)", "truncated>", "truncated...", "truncated ...", "truncated --",
  "<snip>", "[snip]",
]

const escaped_frames: List<Text> = [`\n\tat `, `\n    at `, `\n   at `, `\n  File `]

// Where a date and time was, before it was taken off the start of a line.
pub type Stamp =
  // It was in a pod's or a syslog's label.
  | in_label
  // It was in the line's preamble, in one of these two forms.
  | iso
  | older
  // It was before the string in which this is the first line.
  | before_string

// A quoted string that has a trace in it, known by its line and its position there.
pub data LogString { number: Int, position: Int, is_closed: Bool }

// `number` counts the lines of the pasted text from 1, and `text` is trimmed.
pub data Line {
  number: Int,
  indent: Int,
  text: Text,
  is_in_group: Bool = false,
  // Whether a blank line is above it, or the edge of an entry that has a whole trace in it.
  follows_break: Bool = false,
  // Whether a preamble was taken off it, in a log that puts none before its frames.
  has_own_preamble: Bool = false,
  lost_stamps: List<Stamp> = [],
  // Whether it has a whole escaped trace in it, or is the first line that was taken out of one.
  holds_trace: Bool = false,
  // The string that it was taken out of.
  string: LogString? = none,
  // If the text ends in a parser's quotation, these are its size and how many lines it runs on for.
  quoted_size: Int = 0,
  more_lines: Int = 0,
  // What the quotation has joined to this line: one Line for each later line of `text`.
  joined: List<Line> = [],
}

pub fn Line.of(number: Int, raw: Str) -> Line {
  margin = raw.bytes[..raw.size - raw.trim_start().size]
  Line {
    number,
    indent: margin.sum(byte => if byte == '\t' { tab_width } else { 1 }),
    text: raw.trim(),
  }
}

pub fn Line.last_number(self) -> Int { @number + @more_lines }

// Whether a stamp was taken off this line that wasn't taken off the other.
pub fn Line.has_stamp_beyond(self, other: Line) -> Bool {
  @lost_stamps.any(stamp => not other.lost_stamps.has(stamp))
}

// Whether an earlier line is in a string that closes before this one.
pub fn Line.is_past_quote(self, earlier: Line) -> Bool {
  earlier.is_in_closed_string() and @string != earlier.string
}

pub fn Line.is_in_closed_string(self) -> Bool { @string?.is_closed == true }

// The text before any quotation.
pub fn Line.own_words(self) -> Str { @text.first_bytes(@text.size - @quoted_size) }

// Whether a logger or a person has marked that text was removed here.
pub fn Line.marks_cut(self) -> Bool {
  if @quotes_input() { return false }
  lower = @own_words().lower_ascii()
  if cut_lines.has(lower) { return true }
  has_cut_word(lower) and cut_phrases.any(phrase => lower.contains(phrase))
}

// Every line of a trace is asked about, and this spares most of them the search for each phrase.
fn has_cut_word(lower: Str) -> Bool { lower.contains("truncated") or lower.contains("snip") }

// A parser's message goes on with "at [Source: …]". That quotes its input, which may be anything.
// But "at [truncated]" is a frame that was cut.
pub fn Line.quotes_input(self) -> Bool {
  @text.starts_with("at [")
    and not cut_phrases.any(
      phrase => @text.first_bytes(20).lower_ascii().starts_with("at {phrase}")
    )
}

// Whether a level such as ERROR is near the start. That's only a sign that the line is the log's,
// which log_entries.stet weighs.
pub fn Line.has_level(self) -> Bool {
  if @text.get(0) is not some('0'..='9' | 'A'..='Z' | 'a'..='z' | '[') { return false }
  if @quotes_input() { return false }
  @own_words().first_bytes(60).split_in(ascii_set(" \t[]:|")).any(word => log_levels.has(word))
}

// A line of a message may begin with "FATAL:" or "ERROR |", just as some logs begin an entry. But
// "ERROR:root:" is always Python's logger.
pub fn Line.begins_with_level(self) -> Bool {
  if @first_cell() is some(cell) and log_levels.has(cell) { return true }
  (level, some(rest)) = @text.cut_in(blanks).0.cut(':') else return false
  log_levels.has(level) and not rest.has(':')
}

// If the line could be a row of a table, returns what's before its first bar.
fn Line.first_cell(self) -> Str? {
  (cell, some(_)) = @text.cut_text(" |") else return none
  cell.trim_end()
}

pub fn Line.starts_with_any(self, starts: [Text]) -> Bool {
  starts.any(start => @text.starts_with(start))
}

// Whether the line is a fixed phrase with its end missing.
pub fn Line.breaks_off(self, phrase: Str) -> Bool {
  @text.size < phrase.size and phrase.starts_with(@text)
}

pub fn Line.begins_like_frame(self) -> Bool {
  if @first_cell() == "at" { return false }
  ["at ", "..."].any(start => @text.starts_with(start) or @breaks_off(start))
}

// Reads the count from a line such as "... 12 more".
pub fn Line.count_between(self, before: Str, after: Str) -> Size? {
  digits = try (try @text.strip_prefix(before)).strip_suffix(after)
  Size.of(try digits.parse_digits(10))
}

pub fn has_escaped_frame(text: Str) -> Bool {
  text.has('\\') and escaped_frames.any(frame => text.contains(frame))
}

pub fn is_level(word: Str) -> Bool { log_levels.has(word) }

pub fn is_number(text: Str) -> Bool {
  not text.is_empty() and text.bytes.all(byte => byte.is_digit())
}
