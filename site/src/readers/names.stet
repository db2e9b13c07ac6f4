// Chooses among the headings above a stack, since a line of a message may begin with another
// error's name. The text can't always settle it, so the first heading since the log's last entry
// wins.
import ../errors { Thrown }
import ./dotnet
import ./headings { names_error }
import ./lines { Line, has_escaped_frame }
import ./log_entries
import ./times

const runtime_words: List<Text> = ["Uncaught ", "Unhandled "]

// A heading's text, from its name on.
type Heading { text: Text, has_colon: Bool }

fn Heading.of(text: Str) -> Heading {
  Heading { text, has_colon: text.has(':') and not headings.read(text, 0).kind.is_empty() }
}

// Whether the heading's message, having come this far, may go on to this line.
fn Heading.takes(self, line: Line) -> Bool {
  if line.follows_break or line.has_own_preamble { return false }
  if names_error(line.text) { return @has_colon and line.text != @text }
  not headings.is_heading(line) and not log_entries.looks_logged(line)
}

// Returns the lines between a heading and its stack, if they're its message and name another error.
pub fn message_under(heading: Str, below: [Line], is_stack: fn(Line) -> Bool) -> [Line]? {
  owner = Heading.of(heading)
  nearby = below.first_items(headings.longest_message)
  end = try nearby.find_where(line => is_stack(line) or not owner.takes(line))
  if not is_stack(below[end]) or below[end].follows_break { return none }
  if below[..end].any(line => names_error(line.text)) { below[..end] } else { none }
}

// Finds the heading of the frames that begin at `first_frame`, looking back as far as `from`.
pub fn heading_above(lines: [Line], from: Int, first_frame: Int) -> Thrown? {
  claim if result is some(error) { headings.stands_alone(error) }

  frame = lines[first_frame]
  top = furthest_heading(lines[..first_frame], from, frame)
  winner = winner_in(lines[top..first_frame], frame)
  at = top + (winner else return headings.above(lines, top, first_frame))

  // If the winner is one of .NET's inner errors, the outermost is further up.
  var error = try (headings.find_in(lines[at])
    else headings.above(lines, furthest_heading(lines[..=at], from, frame), at + 1))
  for line in lines[at + 1..first_frame] { add_to_message(edit error, lines[at].indent, line) }
  error
}

// Returns how far up these lines a heading may be, if its message runs to their end.
fn furthest_heading(lines: [Line], from: Int, frame: Line) -> Int {
  top = max(from, lines.size - headings.longest_message)
  top + (entry_of(lines[top..], frame) else 0)
}

// Whether the next stack in these lines belongs to one of the log's entries among them.
pub fn has_entry_with_stack(lines: [Line], is_stack: fn(Line) -> Bool) -> Bool {
  end = lines.first_items(headings.longest_message).find_where(is_stack) else return false
  entry_of(lines[..end], lines[end]) is not none
}

// Finds the last entry that could head the frame under these lines, itself or by a line below it.
fn entry_of(lines: [Line], frame: Line) -> Int? {
  lines[..=try headings.last_possible(lines)].find_last_where(
    line => log_entries.is_entry(line, frame)
  )
}

// Adds a line to the message of an error whose heading has this indentation.
pub fn add_to_message(edit error: Thrown, heading_indent: Int, line: Line) {
  if line.indent <= heading_indent and names_error(line.text) { error.is_name_guessed = true }
  headings.add_to_message(edit error, line)
}

// Finds the heading whose message names another error, and runs on to the frame under these lines.
fn winner_in(lines: [Line], frame: Line) -> Int? {
  if frame.follows_break { return none }

  // After one of .NET's arrows, the message goes on as that inner error's.
  has_arrows = dotnet.recognizes(frame)
  var start = 0, outer: Heading? = none, inner: Heading? = none, has_name = false
  for at, line in lines {
    if (inner else outer) is some(owner) and owner.takes(line) and line.text != outer?.text {
      if names_error(line.text) { has_name = true }
    } else {
      (start, outer, inner, has_name) = (at, heading_in(line), none, false)
    }

    if has_arrows and (outer is not none or line.text.starts_with(dotnet.arrow)) {
      if dotnet.inner_heading(line) is some(text) { inner = Heading.of(text) }
    }
  }

  if has_name { start } else { none }
}

// Returns the line's heading, unless it has no message or is only the log's mention of an error.
fn heading_in(line: Line) -> Heading? {
  if not line.text.has(':') or line.has_own_preamble or times.begins_like_time(line.text) {
    return none
  }

  text = try headings.past_tags(line)
  if headings.is_heading(line) { return Heading.of(text) }

  if has_escaped_frame(line.own_words()) { return none }
  words = Line.of(0, line.text.trim_suffix(text))
  if words.has_level() or log_entries.looks_logged(words) or words.text.has('"') { return none }
  is_tag = words.text.ends_with(":") or line.starts_with_any(runtime_words)
  if is_tag { Heading.of(text) } else { none }
}
