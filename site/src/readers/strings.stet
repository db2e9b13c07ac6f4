// Parts a line into the traces that its strings have, as in a JSON entry, and the log's own words.
import ./decoration { without_preamble }
import ./escapes { unescaped }
import ./lines { Line, LogString, has_escaped_frame }
import ./python_strings

// The readers only learn of a cut from a line that marks one. A string that's left open has no such
// line, so it's given this one, and its trace is then doubted like any other that's marked.
const cut_mark = "[truncated]"

// Lines that were taken out of a pasted one, as they were printed, and the string that had them.
pub data Excerpt { text: Text, string: LogString? }

// What's between two of a line's quotes, or beyond its first or its last. The text is still masked.
type Piece { text: Str, position: Int, is_string: Bool, is_last: Bool }

// Returns the line with a double quote at each end of each string, and nowhere else.
fn with_real_quotes(line: Str) -> Text { python_strings.with_double_quotes(escapes.masked(line)) }

fn split_at_quotes(masked: Str) -> List<Piece> {
  parts = masked.split_text("\"")

  // If a quote lacks its partner, any piece may be a string, as when the paste begins in one.
  has_lone_quote = parts.size % 2 == 0
  List.filled_by(parts.size, at => Piece {
    text: parts[at],
    position: at,
    is_string: at % 2 == 1 or has_lone_quote,
    is_last: at == parts.size - 1,
  })
}

// `number` is that of the piece's line.
fn Piece.string(self, number: Int) -> LogString? {
  if not @is_string { return none }
  LogString { number, position: @position, is_closed: not @is_last }
}

// Returns the traces that are escaped in the line, or none if it's to be read as it's written.
pub fn traces_in(line: Str, number: Int) -> List<Excerpt>? {
  if not has_escaped_frame(line) or Line.of(0, without_preamble(line)).quotes_input() {
    return none
  }

  masked = with_real_quotes(line)
  var traces = List<Excerpt>(), follows_traceback = false
  for piece in split_at_quotes(masked) {
    if not has_escaped_frame(piece.text) { continue }
    string = piece.string(number)

    // A log's stack is no trace, but a cut in it counts against its traceback, as in a bare one.
    is_left_out = follows_traceback and python_strings.is_log_stack(piece.text)
    if not is_left_out { traces.push(Excerpt { text: piece.printed(), string }) }
    is_cut = if is_left_out { piece.is_cut_log_stack() } else { piece.is_string and piece.is_last }
    if is_cut { traces.push(Excerpt { text: cut_mark, string }) }
    follows_traceback = follows_traceback or python_strings.is_traceback(piece.text)
  }

  traces
}

fn Piece.printed(self) -> Text {
  plain = unescaped(@text)
  if @is_string { plain } else { python_strings.with_path_quote(plain) }
}

fn Piece.is_cut_log_stack(self) -> Bool {
  @is_last or python_strings.has_cut_in_log_stack(unescaped(@text))
}

// Returns what's before the line's first string, with its escapes masked.
pub fn before_first(line: Str) -> Text { with_real_quotes(line).cut('"').0 }

// Returns what the log itself wrote on a pasted line. `traces` is what was read from it as traces.
pub fn without_traces(line: Str, traces: Str) -> Text {
  own = traces.lines()
  if line.trim_end().strip_suffix(own[0]) is some(before) and not has_escaped_frame(before) {
    return before
  }

  // Otherwise the line was split, at a syslog's breaks or at those in its strings.
  var passed = 0
  if not has_escaped_frame(line) { return without_lines(line, own, edit passed) }
  masked = with_real_quotes(line)
  var words = ""
  for piece in split_at_quotes(masked) {
    outside: Text = if has_escaped_frame(piece.text) {
      without_lines(unescaped(piece.text), own, edit passed)
    } else {
      piece.text
    }

    if not python_strings.is_log_stack(piece.text) { words.add("{outside}\n") }
  }

  words
}

// Takes as many of the lines as it has out of the text, in order. `passed` counts those found so
// far.
fn without_lines(text: Str, lines: [Str], edit passed: Int) -> Text {
  var rest = text, outside = ""
  while passed < lines.size and rest.cut_text(lines[passed]) is (before, some(after)) {
    outside.add("{before}\n")
    rest = after
    passed += 1
  }

  outside + rest
}
