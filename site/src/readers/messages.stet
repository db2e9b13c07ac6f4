// The later lines of an error's message. One that begins with another error's name is a rival,
// since it could as well be the heading of the stack below.
import ../errors { Thrown }
import ./headings { is_heading, names_error }
import ./lines { Line }
import ./log_entries

// A message may run to this many lines before its frames begin.
pub const longest_message = 200

// The heading that opens a message, from its name on.
pub type Opening { pub readonly text: Text, has_colon: Bool }

pub fn Opening.of(text: Str) -> Opening {
  Opening { text, has_colon: text.has(':') and not headings.read(text, 0).kind.is_empty() }
}

// Whether its message, having come this far, may go on to this line, even if that's a rival.
pub fn Opening.takes(self, line: Line) -> Bool {
  if line.follows_break or line.has_own_preamble { return false }
  if names_error(line.text) { return @has_colon and line.text != @text }
  not is_heading(line) and not log_entries.looks_logged(line)
}

// Returns the lines between a heading and its stack, if they're its message and have a rival in
// them.
pub fn with_rival(heading: Str, below: [Line], is_stack: fn(Line) -> Bool) -> [Line]? {
  opening = Opening.of(heading)
  nearby = below.first_items(longest_message)
  end = try nearby.find_where(line => is_stack(line) or not opening.takes(line))
  if not is_stack(below[end]) or below[end].follows_break { return none }
  if below[..end].any(line => names_error(line.text)) { below[..end] } else { none }
}

// Whether these lines are the rest of a message that has no rival: a stack follows them before
// anything else begins.
pub fn runs_to_stack(lines: [Line], is_stack: fn(Line) -> Bool) -> Bool {
  for line in lines[..min(lines.size, longest_message)] {
    if is_stack(line) { return true }
    if is_heading(line) or log_entries.ends_message(line) { break }
  }

  false
}

pub fn add_line(edit error: Thrown, line: Line) {
  if not error.message.is_empty() { error.message.add("\n") }
  error.message.add(line.text)
}

// Adds a line that may be a rival. If it's no further in than the heading, the name is only a
// guess.
pub fn add_line_noting_guess(edit error: Thrown, heading_indent: Int, line: Line) {
  if line.indent <= heading_indent and names_error(line.text) { error.is_name_guessed = true }
  add_line(edit error, line)
}
