// Reads a Python traceback, which has the deepest cause first and the innermost call last.
import ../errors { Link, Thrown }
import ../frames { Entry, Frame }
import ../traces { Doubt, Reading }
import ./choosing
import ./headings
import ./lines { Line, is_number }
import ./log_entries
import ./messages { longest_message }
import ./paths

// A count of repeats that would make a stack deeper than this is left as a note.
const deepest_stack = 100_000

pub const banner = "Traceback (most recent call last):"
pub const log_stack_banner = "Stack (most recent call last):"

// The frames of one error, as they're printed. `top` and `end` are the positions of their first
// line and of the one after them. `last` is that of the traceback's latest banner, frame or link so
// far, whose string, if it's in one, says what may come next.
type Stack { entries: List<Entry>, top: Int, last: Int, end: Int }

// One error of a chain. `end` is the position of the link under it, or of whatever else follows.
type Section { error: Thrown, link: Link?, end: Int }

pub fn recognizes(line: Line) -> Bool { is_banner(line) or is_link(line) or is_frame(line) }

pub fn is_frame(line: Line) -> Bool { read_frame(line.text) is not none }

pub fn read(lines: [Line], from: Int, first: Int) -> Reading {
  var section = read_section(lines, first, first, "")
  if is_link(lines[first]) and choosing.for_link(lines, from, first) is some(above) {
    section.error = above
  }

  var errors = List<Thrown>()
  while section.link is some(link) {
    errors.push(Thrown { ..section.error, link })
    section = read_section(lines, section.end + 1, section.end, section.error.message)
  }

  end = section.end
  errors.push(take section.error)
  errors.reverse()
  for at in 1..errors.size { errors[at].enclosing = at - 1 }

  var doubts = List<Doubt>()
  if not is_banner(lines[first]) { doubts.push(:no_start) }
  if errors.any(error => error.kind.is_empty()) { doubts.push(:no_end) }
  if has_mark(lines[first..end]) { doubts.push(:cut) }
  past_log_stack(Reading { layout: :python, errors, doubts, start: first, end }, lines)
}

// Takes in any stack that says where the log was written, so that it isn't read as a trace. Its
// source may look like the mark of a cut, as in `log.error("[truncated]")`, which counts against
// neither this trace nor the next.
fn past_log_stack(take reading: Reading, lines: [Line]) -> Reading {
  if reading.errors[0].kind.is_empty() { return reading }
  end = reading.end + log_stack_size(lines[reading.end..])
  if end == reading.end { reading } else { Reading { ..reading, end, marks_count_from: end } }
}

// Reads the error that begins at `top`. `opening` is the link above it, or the trace's first line.
fn read_section(lines: [Line], top: Int, opening: Int, cause_message: Str) -> Section {
  stack = read_stack(lines, top, opening)
  quote = stack.end_at_quote(lines)
  is_past_quote = quote < stack.end
  section = read_under(lines, stack, cause_message)
  if not is_past_quote or section.link is not none { return section }

  // The stack ran on beyond its closing quote, in case a later string carried it on. None has, so
  // those lines are the log's. Without them, what looked like source may be the heading after all.
  quoted = lines[..quote]
  read_under(quoted, read_stack(quoted, top, opening), cause_message)
}

// Returns where the stack ends, or where the string of its last frame closes if that's sooner.
fn Stack.end_at_quote(self, lines: [Line]) -> Int { @last + size_to_quote(lines[@last..@end]) }

// Reads the heading, the message and the link that are under a stack. Any of them may be missing.
fn read_under(lines: [Line], take stack: Stack, cause_message: Str) -> Section {
  // The message could run as far as `reach`, so that's where a link would be.
  last = lines[stack.last]
  reach = if has_heading(lines, stack) {
    message_end(lines, stack.end, cause_message)
  } else {
    stack.end
  }

  link = link_at(lines, reach, last)
  own = own_message(lines[stack.end..reach], last, link)
  var error = error_in(own)
    else Thrown { line: lines[max(stack.end_at_quote(lines) - 1, 0)].number }

  // Any of the log's lines that are above a link are passed over.
  end = if link is none { stack.end + own.size } else { reach }
  error.printed = take stack.entries
  error.printed.reverse()
  Section { error, link: if link is some(line) { read_link(line.text) } else { none }, end }
}

fn error_in(message: [Line]) -> Thrown? {
  heading = try message.first()
  var error = headings.read(heading.text, heading.number)
  for line in message[1..] { messages.add_line(edit error, line) }
  error
}

fn has_heading(lines: [Line], stack: Stack) -> Bool {
  lines.get(stack.end) is some(line)
    and is_last_line(line, stack.entries)
    and not has_new_time(lines, stack)
}

// Returns those of the lines that are the error's heading and its message. The others are the
// log's, since they're beyond a closing quote, or since one is stamped and no link follows.
fn own_message(lines: [Line], last: Line, link: read Line?) -> List<Line> {
  heading = lines.first() else return []

  // Beyond its closing quote, only the string that has the link can name an error.
  is_with_link = link is some(line) and line.string == heading.string
  if heading.is_past_quote(last) and not is_with_link { return [] }

  until(lines, line => {
    (last.is_in_closed_string() and line.is_past_quote(heading))
      or (link is none and log_entries.has_own_stamp(line, heading))
  })
}

// Once a traceback's string has closed, only a string can carry it on.
fn may_follow(line: Line, earlier: Line) -> Bool {
  line.string is not none or not earlier.is_in_closed_string()
}

fn link_at(lines: [Line], at: Int, last: Line) -> read Line? {
  line = try lines.get(at)
  if is_link(line) and may_follow(line, last) { line } else { none }
}

// How many of these lines come before any quote that closes the first one's string.
fn size_to_quote(lines: [Line]) -> Int {
  lines.find_where(line => line.is_past_quote(lines[0])) else lines.size
}

// Whether a traceback's lines have the mark of a cut. Of the log's lines between two of its
// strings, only the first counts.
fn has_mark(lines: [Line]) -> Bool {
  var is_quoted = false
  for at, line in lines {
    if line.string is not none and recognizes(line) { is_quoted = line.is_in_closed_string() }
    is_logs = is_quoted and line.string is none and lines[at - 1].string is none
    if not is_logs and line.marks_cut() { return true }
  }

  false
}

// Whether a stamp was taken off the line under the stack that the traceback doesn't have.
fn has_new_time(lines: [Line], stack: Stack) -> Bool {
  frame = lines[stack.top..stack.end].find_last_where(is_frame).map(offset => stack.top + offset)

  // The paste may begin after its first frame's time.
  frame != 0 and lines[stack.end].has_stamp_beyond(lines[frame else max(stack.end - 1, 0)])
}

// Returns the heading, and the lines of its message that are above any that ends it.
fn until(message: [Line], ends: fn(Line) -> Bool) -> List<Line> {
  var own = List<Line>()
  for at, line in message {
    if at > 0 and ends(line) { break }
    if line.joined.find_where(ends) is some(last) {
      own.push(Line.of(line.number, line.text.split_text("\n")[..=last].join("\n")))
      break
    }

    own.push(line)
  }

  own
}

fn read_stack(lines: [Line], top: Int, opening: Int) -> Stack {
  var at = top, last = opening
  if at < lines.size and is_banner(lines[at]) and may_follow(lines[at], lines[last]) {
    last = at
    at += 1
  }

  var entries = List<Entry>()
  while lines.get(at) is some(line) {
    if read_frame(line.text) is some(frame) {
      if not may_follow(line, lines[last]) { break }
      source = source_under(line, lines[at + 1..])
      code = source.first_where(under => may_follow(under, line))?.text else ""
      entries.push(:call(Frame { ..frame, code }))
      last = at
      at += source.size
    } else if repeat_count(line) is some(count) {
      repeat_last(edit entries, count, line)
    } else if line.marks_cut() and not is_last_line(line, entries)
        or line.text.starts_with("File \"")
        or is_shortened(line, lines[last]) {
      entries.push(:gap(:cut(line.text)))
    } else {
      break
    }

    at += 1
  }

  Stack { entries, top, last, end: at }
}

// A logger may shorten a string and still close it. The start of "File" or "Traceback" is no name.
fn is_shortened(line: Line, last: Line) -> Bool {
  if not last.is_in_closed_string() { return false }
  if is_link(last) {
    line.breaks_off(banner)
  } else {
    line.indent > 0 and line.breaks_off("File \"")
  }
}

// Reads `File "shop.py", line 12, in buy`. A syntax error's place has no function.
fn read_frame(text: Str) -> Frame? {
  (path, rest) = (try text.strip_prefix("File \"")).cut_text("\", line ")
  (number, name) = (try rest).cut_text(", in ")
  if not is_number(number) { return none }
  place = "{path}:{number}"
  Frame { name: name else "<source>", place, file: path, address: paths.address_of(path) }
}

// Returns the lines of source under a frame, and the carets that point into them.
fn source_under(frame: Line, below: [Line]) -> [Line] {
  for at, line in below {
    // Where the indentation is lost, only the look of a line tells it from the error's heading.
    looks_like_source = if at == 0 { not begins_with_heading(below) } else { is_carets(line) }
    is_under = line.indent > frame.indent or (line.indent == frame.indent and looks_like_source)
    if not is_under or recognizes(line) or repeat_count(line) is not none { return below[..at] }
  }

  below
}

// Source may begin with "error:" too, but then the traceback goes on under it.
fn begins_with_heading(lines: [Line]) -> Bool {
  if not has_lower_case_name(lines[0]) { return headings.is_heading(lines[0]) }
  next = lines.get(1) else return true
  not (is_frame(next) or is_carets(next) or headings.is_heading(next))
}

fn repeat_count(line: Line) -> Size? {
  before = "[Previous line repeated "
  line.count_between(before, " more times]") else line.count_between(before, " more time]")
}

// Python has folded this recursion itself. It's written out, to be folded like any other.
fn repeat_last(edit stack: List<Entry>, count: Size, line: Line) {
  last = copy stack.last()
  if last is some(:call(frame)) and count <= deepest_stack - stack.size {
    stack.grow_by(count, :call(frame))
  } else {
    stack.push(:gap(:filtered(line.text)))
  }
}

// Whether this is where a traceback names its error: under its frames, or above a link.
pub fn ends_traceback(lines: [Line], at: Int) -> Bool {
  top = lines[..at].find_last_where(line => line.indent <= lines[at].indent) else -1
  if lines[top + 1..at].any(is_frame) { return true }

  // Where the indentation is lost, only a line of source and its carets may come between.
  for frame in max(at - 3, 0)..at {
    if not is_frame(lines[frame]) { continue }
    if frame + 1 + source_under(lines[frame], lines[frame + 1..]).size == at { return true }
  }

  lines.get(at + 1) is some(next) and is_link(next)
}

// A traceback's last line names the error. `stack` has the frames above it.
fn is_last_line(line: Line, stack: [Entry]) -> Bool {
  if not stack.is_empty() and has_lower_case_name(line) { return true }
  has_name = line.text.get(0) != '.' and not headings.read(line.text, 0).kind.is_empty()
  headings.is_heading(line) or (has_name and not line.has_level())
}

// Straight under a traceback's frames, a line such as "struct.error: …" is its heading.
pub fn has_lower_case_name(line: Line) -> Bool {
  if line.follows_break or line.has_own_preamble { return false }
  line.text.has(':') and headings.read(line.text, 0).kind.ends_with("error")
}

// Returns how far the message under this heading could run, whatever quotes or stamps are in it.
fn message_end(lines: [Line], heading: Int, cause_message: Str) -> Int {
  var end = heading + 1
  while end < lines.size and continues_message(lines, end, cause_message) { end += 1 }
  end
}

// Nothing marks the end of the last message, so a blank line is taken to end it.
fn continues_message(lines: [Line], at: Int, cause_message: Str) -> Bool {
  line = lines[at]
  if recognizes(line) or headings.is_heading(line) { return false }
  if log_stack_size(lines[at..]) > 0 { return false }
  is_logged = log_entries.ends_python_message(line, cause_message)
  is_next = line.number <= lines[at - 1].last_number() + 1
  (is_next and not is_logged) or link_ahead(lines[at..]) is not none
}

// With stack_info=True, a logger adds its own stack straight under the last message. Returns how
// many of these lines that takes, up to any cut.
fn log_stack_size(lines: [Line]) -> Int {
  first = lines.first() else return 0
  if first.text != log_stack_banner or first.follows_break { return 0 }
  var size = 1
  while lines.get(size) is some(line) and (is_frame(line) or repeat_count(line) is not none) {
    if not may_follow(line, first) { break }
    source = source_under(line, lines[size + 1..])
    size += size_to_quote(lines[size..=size + source.size])
  }

  if link_ahead(lines[size..]) is some(link) and may_follow(link, first) { return 0 }
  lines[..size].find_where(cuts_log_stack) else size
}

pub fn cuts_log_stack(line: Line) -> Bool { line.marks_cut() and not is_call(line) }

// Whether this is a whole line of source, such as `log.error("[truncated]")`.
fn is_call(line: Line) -> Bool { line.text.bytes is ['a'..='z' | 'A'..='Z' | '_', .., ')'] }

// Finds a link that follows before anything else begins, which makes these lines a message's.
fn link_ahead(lines: [Line]) -> read Line? {
  for line in lines.first_items(longest_message) {
    if is_link(line) { return line }
    if recognizes(line) or headings.is_heading(line) { break }
    if log_entries.parts_from_link(line) { break }
  }

  none
}

pub fn is_banner(line: Line) -> Bool { line.text.ends_with(banner) }

fn is_carets(line: Line) -> Bool { line.text.bytes.all(byte => byte is '^' | '~') }

fn is_link(line: Line) -> Bool { read_link(line.text) is not none }

table read_link(text: Str) -> Link? {
  "The above exception was the direct cause of the following exception:" => some(:cause)
  "During handling of the above exception, another exception occurred:" => some(:context)
  else => none
}
