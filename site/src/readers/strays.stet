// A line that names an error keeps the traces that it quotes, since they may be its message. Only
// the readers can tell whether they are, so this asks them.
import ../traces { Reading }
import ./jvm
import ./layouts
import ./lines { Line, has_escaped_frame }
import ./node_frames

// `held` has the numbers of such lines. Returns those that turn out to be no part of any error.
pub fn among(held: Set<Int>, lines: [Line]) -> List<Int> {
  if held.is_empty() { return [] }
  var kept = Set<Int>(), from = 0
  while layouts.read_next(lines, from) is some(reading) {
    // A stack in another entry's string isn't such a line's own.
    if lines[reading.start].string is none {
      first = layouts.first_number(reading, lines)
      own = lines[lines.partition_point(line => line.number < first)..reading.end]
      if own.any(line => held.has(line.number)) {
        for number in kept_by(reading, own) { kept.add(number) }
      }
    }

    from = reading.end
  }

  lines.map(line => line.number).filter(number => held.has(number) and not kept.has(number))
}

// Returns the numbers of the trace's lines that may keep what they quote.
fn kept_by(reading: Reading, own: [Line]) -> List<Int> {
  // Nothing marks the end of Python's last message, so its later lines may be the log's.
  ended = if reading.layout == :python { reading.errors[1..] } else { reading.errors[..] }
  said = Set.of(ended.flat_map(error => error.message.lines()))
  quoting = reading.errors.filter(error => has_escaped_frame(error.message))
  others = own.filter(line => said.has(line.text.cut('\n').0) or is_detail(line, own[0].indent))
  quoting.map(error => error.line) + others.map(line => line.number)
}

// Whether it's a line such as a property or Python's source, which no log begins an entry with.
fn is_detail(line: Line, margin: Int) -> Bool {
  jvm.has_reference(line) or (line.indent > margin and node_frames.cut_words(line) is none)
}
