// Chooses which of the lines above a stack is its heading. The text can't always settle that, so:
//
// 1. The search stops at the log's last entry that could head the stack (`furthest_heading`).
// 2. A heading whose message has a rival in it, and runs on to the stack, wins
//    (`first_with_rival`).
// 3. Otherwise the last heading does, or failing that the last mention (`last_heading`).
import ../errors { Thrown }
import ./dotnet
import ./headings { is_heading, mentions_error, names_error, read_any_name, stands_alone }
import ./lines { Line, has_escaped_frame }
import ./log_entries
import ./messages { Opening, longest_message }
import ./times

const runtime_words: List<Text> = ["Uncaught ", "Unhandled "]

// Logback's "Wrapped by:" comes after its cause, and the others after the error that encloses them.
const link_starts: List<Text> = [
  "Caused by:", "caused by:", "[cause]:", "cause:", "Suppressed:", "Wrapped by:",
]

// Finds the heading of the frames that begin at `first_frame`, looking back as far as `from`.
pub fn for_stack(lines: [Line], from: Int, first_frame: Int) -> Thrown? {
  claim if result is some(error) { stands_alone(error) }

  frame = lines[first_frame]
  top = furthest_heading(lines[..first_frame], from, frame)
  winner = first_with_rival(lines[top..first_frame], frame)
  at = top + (winner else return last_heading(lines[top..first_frame]))

  // If the winner is one of .NET's inner errors, the outermost is further up.
  var error = try (headings.read_anywhere(lines[at])
    else last_heading(lines[furthest_heading(lines[..=at], from, frame)..=at]))
  for line in lines[at + 1..first_frame] {
    messages.add_line_noting_guess(edit error, lines[at].indent, line)
  }

  error
}

// Finds the heading of a Python error that has no traceback, above its link. Only the third step
// applies. Python begins a line with its heading, so no name there is a logger's tag.
pub fn for_link(lines: [Line], from: Int, link: Int) -> Thrown? {
  claim if result is some(error) { stands_alone(error) }

  last_heading(lines[from..link].last_items(longest_message), has_tags: false)
}

// Whether the heading that was found in these lines is missing, or follows on from another error.
pub fn lacks_start(opening: Thrown?, lines: [Line]) -> Bool {
  number = opening?.line else return true
  lines.any(line => line.number == number and line.starts_with_any(link_starts))
}

// Whether the next stack in these lines belongs to one of the log's entries among them.
pub fn has_entry_with_stack(lines: [Line], is_stack: fn(Line) -> Bool) -> Bool {
  end = lines.first_items(longest_message).find_where(is_stack) else return false
  entry_with_stack(lines[..end], lines[end]) is not none
}

// Returns how far up these lines a heading may be, if its message runs to their end.
fn furthest_heading(lines: [Line], from: Int, frame: Line) -> Int {
  top = max(from, lines.size - longest_message)
  top + (entry_with_stack(lines[top..], frame) else 0)
}

// Finds the last entry that could head the frame under these lines, itself or by a line below it.
fn entry_with_stack(lines: [Line], frame: Line) -> Int? {
  lines[..=try last_able_to_head(lines)].find_last_where(line => log_entries.is_entry(line, frame))
}

fn last_able_to_head(lines: [Line]) -> Int? {
  if read_any_name(try lines.last()) is not none { return lines.size - 1 }
  lines.find_last_where(mentions_error)
}

// Finds the heading whose message has a rival in it, and runs on to the frame under these lines.
fn first_with_rival(lines: [Line], frame: Line) -> Int? {
  if frame.follows_break { return none }

  // After one of .NET's arrows, the message goes on as that inner error's.
  has_arrows = dotnet.recognizes(frame)
  var start = 0, outer: Opening? = none, inner: Opening? = none, has_rival = false
  for at, line in lines {
    if (inner else outer) is some(owner) and owner.takes(line) and line.text != outer?.text {
      if names_error(line.text) { has_rival = true }
    } else {
      (start, outer, inner, has_rival) = (at, opening_above_rival(line), none, false)
    }

    if has_arrows and (outer is not none or line.text.starts_with(dotnet.arrow)) {
      if dotnet.inner_heading(line) is some(text) { inner = Opening.of(text) }
    }
  }

  if has_rival { start } else { none }
}

// Returns the line's heading if it's sure enough to win over a rival. It isn't if it has no
// message, or is only the log's mention of an error.
fn opening_above_rival(line: Line) -> Opening? {
  if not line.text.has(':') or line.has_own_preamble { return none }
  if times.begins_like_time(line.text) { return none }
  text = try headings.from_name_after_tags(line)
  if is_heading(line) { return Opening.of(text) }

  if has_escaped_frame(line.own_words()) { return none }
  words = Line.of(0, line.text.trim_suffix(text))
  if words.has_level() or log_entries.looks_logged(words) or words.text.has('"') { return none }
  follows_tag = words.text.ends_with(":") or line.starts_with_any(runtime_words)
  if follows_tag { Opening.of(text) } else { none }
}

// Finds the heading whose message ends with these lines. It looks from their last level on first.
fn last_heading(lines: [Line], has_tags: Bool = true) -> Thrown? {
  claim if result is some(error) { stands_alone(error) }

  last = try lines.last()
  entry = lines[(lines.find_last_where(line => line.has_level()) else 0)..]
  if last_named(entry, has_tags) is some(error) { return error }

  // What looked like an entry may be a message's "ERROR: …", with an indented "Detail: …" under it.
  longer = lines[(lines.find_last_where(log_entries.ends_message) else 0)..]
  earlier = if longer[0].begins_with_level() { none } else { last_named(longer, has_tags) }
  if last.indent > entry[0].indent {
    earlier else read_any_name(last)
  } else {
    read_any_name(last) else earlier
  }
}

// Reads the last error that these lines name, with all the lines below it as its message.
fn last_named(lines: [Line], has_tags: Bool) -> Thrown? {
  claim if result is some(found) { stands_alone(found) }

  // A message may quote other errors, so a line that begins with one is the better guess.
  at = try (lines.find_last_where(is_heading) else lines.find_last_where(mentions_error))
  named = lines[at]
  text = if has_tags {
    headings.from_name_after_tags(named)
  } else {
    headings.from_first_name(named)
  }

  var error = headings.read(try text, named.number)
  for line in lines[at + 1..] { messages.add_line(edit error, line) }
  error
}
