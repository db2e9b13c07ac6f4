// Decides which lines keep a trace that they quote. One that names an error holds it back at first,
// since it may be that error's message. If the readers then find the line to be no part of any
// error, it's a stray, and is released, so that its trace isn't lost.
import ../traces { Reading }
import ./decoration { without_preamble }
import ./dotnet
import ./headings
import ./jvm
import ./layouts
import ./lines { Line, has_escaped_frame }
import ./node_frames
import ./python
import ./strings { Excerpt }

// What becomes of the traces that a line quotes.
pub type Quoting =
  | nothing_to_read
  | held
  // The line itself is only kept if it also ends one of Node's errors.
  | taken_out(excerpts: List<Excerpt>, keeps_line: Bool)

// `raw` is this line as it was written, and `released` has the numbers of the strays found so far.
pub fn quoting_of(lines: [Line], at: Int, raw: Str, released: Set<Int>) -> Quoting {
  // A trace that's only in the later lines of a parser's quotation is left there.
  if not has_escaped_frame(raw) { return :nothing_to_read }

  line = lines[at]
  entry: Str = if line.more_lines > 0 { line.text } else { raw }
  words = if has_escaped_frame(entry) { words_after_error(line) } else { none }
  excerpts = strings.traces_in(words else entry, line.number) else return :nothing_to_read
  is_held = not released.has(line.number)
    and (names_before_quote(words else entry) or heads_stack(lines, at))
  if not is_held { return :taken_out(excerpts, words is not none) }
  if excerpts.is_empty() { :nothing_to_read } else { :held }
}

// If the line may end one of Node's errors, returns the part of it that's the log's.
fn words_after_error(line: Line) -> Text? {
  (own, words) = try node_frames.cut_words(line)
  if has_escaped_frame(own) { none } else { words.text }
}

// An error's message may quote another service's trace, and is still just a message.
fn names_before_quote(line: Str) -> Bool {
  before = strings.before_first(line)
  not has_escaped_frame(before) and names_any_error(before)
}

// Whether the line names an error whose stack is on lines of its own. Then any trace that's escaped
// in it, even with no quotes, is only part of its message.
fn heads_stack(lines: [Line], at: Int) -> Bool {
  if python.has_lower_case_name(lines[at]) and python.ends_traceback(lines, at) { return true }
  has_stack_below =
    lines.get(at + 1) is some(next) and (layouts.is_frame(next) or dotnet.begins_inner(next))
  (has_stack_below or python.ends_traceback(lines, at))
    and names_any_error(lines[at].text.cut('"').0)
}

// Whether the text mentions an error, or begins a JVM's cause or one of .NET's inner errors.
fn names_any_error(text: Str) -> Bool {
  line = Line.of(0, without_preamble(text))
  headings.mentions_error(line) or jvm.is_java_link(line) or dotnet.begins_inner(line)
}

// Runs the readers, and returns those of the held lines' numbers that are no part of any error.
pub fn strays_among(held: Set<Int>, lines: [Line]) -> List<Int> {
  if held.is_empty() { return [] }
  var kept = Set<Int>(), from = 0
  while layouts.read_next(lines, from) is some(reading) {
    // A stack in another entry's string isn't such a line's own.
    if lines[reading.start].string is none {
      first = layouts.first_number(reading, lines)
      own = lines[lines.partition_point(line => line.number < first)..reading.end]
      if own.any(line => held.has(line.number)) {
        for number in kept_by(reading, own) { kept.add(number) }
      }
    }

    from = reading.end
  }

  lines.map(line => line.number).filter(number => held.has(number) and not kept.has(number))
}

// Returns the numbers of the trace's lines that may keep what they quote.
fn kept_by(reading: Reading, own: [Line]) -> List<Int> {
  // Nothing marks the end of Python's last message, so its later lines may be the log's.
  ended = if reading.layout == :python { reading.errors[1..] } else { reading.errors[..] }
  said = Set.of(ended.flat_map(error => error.message.lines()))
  quoting = reading.errors.filter(error => has_escaped_frame(error.message))
  others = own.filter(line => said.has(line.text.cut('\n').0) or is_detail(line, own[0].indent))
  quoting.map(error => error.line) + others.map(line => line.number)
}

// Whether it's a line such as a property or Python's source, which no log begins an entry with.
fn is_detail(line: Line, margin: Int) -> Bool {
  jvm.has_reference(line) or (line.indent > margin and node_frames.cut_words(line) is none)
}
