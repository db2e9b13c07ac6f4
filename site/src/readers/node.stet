// Reads an error as Node prints it, where a cause is one of the properties in braces after a stack.
import ../errors { Link, Thrown }
import ../frames { Frame }
import ../traces { Reading }
import ./choosing
import ./headings
import ./layouts
import ./lines { Line }
import ./log_entries
import ./messages { longest_message }
import ./node_frames { cut_words, is_emitted, read_entry, read_frame }

// By default, V8 keeps no more frames than this.
const frame_limit = 10

// How much further in than its heading an outermost error's frames are.
const frame_indent = 4

const cause_starts: List<Text> = ["[cause]: ", "cause: "]

// Loggers such as pino print a cause after the stack, with no braces.
const flat_cause_starts: List<Text> = ["Caused by: ", "caused by: "]

// An open bracket, in the error at this position. It's that error's own, or a property's value.
type Bracket { error: Size, is_own: Bool }

type Reader { errors: List<Thrown>, open: List<Bracket> = [], at: Int, margin: Int }

pub fn recognizes(line: Line) -> Bool { is_whole(line) or has_frame_and_words(line) }

// Whether a stack begins at the first of the lines. A frame with words after it is only a message's
// line if the real frames come next.
pub fn begins_stack(lines: [Line]) -> Bool {
  is_whole(lines[0])
    or last_frame(lines) is not none
    or (lines.size > 1 and lines[..2].all(has_frame_and_words))
}

// Whether the line has the mark of a cut, which may be all of the words after an error.
fn marks_cut(line: Line) -> Bool {
  line.marks_cut() or (cut_words(line) is some((_, words)) and words.marks_cut())
}

pub fn read(lines: [Line], from: Int, first: Int) -> Reading {
  opening = choosing.for_stack(lines, from, first) else heading_in_words(lines, from, first)
  margin = max(lines[first].indent - frame_indent, 0)
  var reader = Reader {
    errors: [opening else Thrown { line: lines[first].number }],
    at: first,
    margin,
  }

  reader.read_stack(lines, 0)
  while reader.at < lines.size and reader.goes_on_to(lines[reader.at]) {
    reader.read_property(lines)
  }

  var reading = Reading { layout: :node, errors: reader.errors, start: first, end: reader.at }
  deepest = reader.errors[reader.deepest()]
  has_braces = lines[reader.at - 1].text.starts_with("}")
  if choosing.lacks_start(opening, lines[from..first]) { reading.doubts.push(:no_start) }
  if not reader.open.is_empty() or not (has_braces or is_complete(deepest)) {
    reading.doubts.push(:no_end)
  }

  if deepest.printed.is_empty() { reading.doubts.push(:unprinted_cause) }
  if lines[first..reader.at].any(marks_cut) { reading.doubts.push(:cut) }
  reading
}

// console.error(one, other) prints the other's heading on the last line of the first.
fn heading_in_words(lines: [Line], from: Int, first: Int) -> Thrown? {
  if first - from >= longest_message { return none }
  (_, words) = try cut_words(try lines.get(from - 1))
  if not headings.mentions_error(words) { return none }
  choosing.for_stack([words] + lines[from..=first], 0, first - from + 1)
}

// Reads the first of the lines, if it has a stack's last frame and then the log's words.
fn last_frame(lines: [Line]) -> Frame? {
  (own, words) = try cut_words(lines[0])
  goes_on = lines.get(1) is some(next)
    and not next.is_past_quote(lines[0])
    and (layouts.is_frame(next) or (read_entry(next) is some(entry) and not entry.is_cut()))
  if goes_on and not headings.mentions_error(words) { none } else { read_frame(own) }
}

fn is_whole(line: Line) -> Bool { read_frame(line.text) is not none or is_emitted(line) }

fn has_frame_and_words(line: Line) -> Bool { cut_words(line) is some((own, _)) and own != "}" }

// Adds the entries that come next to the error at this position.
fn Reader.read_stack(edit self, lines: [Line], position: Size) {
  var error = position
  while @at < lines.size {
    if @open.is_empty() and last_frame(lines[@at..]) is some(frame) {
      @errors[error].printed.push(:call(frame))
      @at += 1
      return
    }

    entry = read_entry(lines[@at]) else break

    // It's the outermost error that was emitted, even if a flat cause was printed first.
    if entry is :emitted(_) and @open.is_empty() { error = 0 }
    @errors[error].printed.push(entry)
    @at += 1
  }

  if opens(lines[@at - 1]) { @open.push(Bracket { error, is_own: true }) }
}

fn Reader.goes_on_to(self, line: Line) -> Bool {
  if @open.is_empty() { return line.starts_with_any(flat_cause_starts) }
  line.indent > @margin or not (log_entries.ends_properties(line) or headings.is_heading(line))
}

fn Reader.read_property(edit self, lines: [Line]) {
  line = lines[@at]
  bracket = copy (@open.last() else Bracket { error: @deepest(), is_own: true })
  if @open.is_empty() or (bracket.is_own and is_cause(line)) {
    @read_inner(lines, :cause, bracket.error)
  } else if @open.size == 1 and cut_words(line) is some(("}", _)) {
    // The rest of the line is the log's, even if it opens a bracket.
    @open.clear()
    @at += 1
  } else if begins_member(lines[@at..]) {
    @read_inner(lines, :member, bracket.error)
  } else {
    if closes(line) or (bracket.is_own and line.text.starts_with("}")) { _ = @open.pop() }
    if opens(line) { @open.push(Bracket { ..bracket, is_own: false }) }
    @at += 1
  }
}

fn Reader.read_inner(edit self, lines: [Line], link: Link, enclosing: Size) {
  is_aside = link == :member or @errors[enclosing].is_aside
  var error = Thrown { ..read_heading(lines[@at]), link, enclosing, is_aside }

  // In braces, it takes a closing one to get back to the log.
  is_overtaken = @open.is_empty() and choosing.has_entry_with_stack(lines[@at + 1..], recognizes)
  message: [Line] = if is_overtaken { [] } else { inner_message(lines[@at..]) }
  for line in message {
    messages.add_line_noting_guess(edit error, lines[@at].indent, line)
  }

  @at += 1 + message.size
  @errors.push(error)
  @read_stack(lines, @errors.size - 1)
}

fn Reader.deepest(self) -> Size {
  @errors.find_last_where(error => not error.is_aside) else panic("the first error is in the chain")
}

// Returns what follows a property's name. Node puts "<ref *1>" before one that refers to itself.
fn value_in(line: Line) -> Str {
  named = if headings.is_heading(line) {
    headings.from_name_after_tags(line)
  } else {
    line.text.cut_text(": ").1
  }

  var value: Str = named else line.text
  if value.starts_with("<ref *") { value = value.cut_text("> ").1 else value }
  value
}

// Node puts an error that has no stack in square brackets.
fn read_heading(line: Line) -> Thrown {
  var value = value_in(line)
  if value.strip_prefix("[") is some(inside) { value = inside.cut_last(']').0 }
  headings.read(value, line.number)
}

// Whether the first of the lines is the heading of an error that has a stack.
fn begins_member(lines: [Line]) -> Bool {
  if lines.get(1) is some(next) and is_whole(next) { return true }

  // A property may have a name such as "lastError", and any value.
  line = lines[0]
  is_value = opens(line) or line.text.ends_with(",") or line.text.ends_with(" +")
  not is_value and headings.names_error(value_in(line)) and not inner_message(lines).is_empty()
}

// Returns the rest of a cause's or a member's message, whose heading is the first of the lines.
fn inner_message(lines: [Line]) -> [Line] {
  (heading, below) = (lines[0], lines[1..])
  if messages.with_rival(value_in(heading), below, recognizes) is some(message) {
    if not message.any(line => has_left(line, heading)) { return message }
  }

  for at, line in below.first_items(longest_message) {
    if recognizes(line) { return below[..at] }
    if log_entries.ends_message(line) or has_left(line, heading) { break }
    if headings.mentions_error(line) { break }
  }

  []
}

// Whether the line is beyond the error that has this heading.
fn has_left(line: Line, heading: Line) -> Bool {
  is_cause(line) or (line.indent < heading.indent and (closes(line) or line.text.starts_with("}")))
}

fn is_cause(line: Line) -> Bool {
  value = (line.text.cut_text(": ").1 else "").trim_suffix(",")
  line.starts_with_any(cause_starts)
    and value is not "undefined" | "null"
    and not value.starts_with("[Circular")
}

fn opens(line: Line) -> Bool { line.text.ends_with("\{") or line.text.ends_with("[") }

// A Map's key ends on the line where its value begins.
fn closes(line: Line) -> Bool { line.text.cut_text(" => ").0 is "}" | "}," | "]" | "]," }

// With no brace to close it, a whole stack ends at V8's limit, in Node itself, or at an await.
fn is_complete(error: Thrown) -> Bool {
  if error.printed.any(entry => entry is :gap(:shared_with_cause(_))) { return false }
  some(:call(last)) = error.printed.last() else return false
  start = (error.printed.find_last_where(entry => entry is :emitted(_)) else -1) + 1
  error.printed.size - start == frame_limit
    or last.place.starts_with("node:")
    or last.name.starts_with("async ")
}
