// Takes off what a log has put around a trace, so that the readers see it as it was printed.
import json
import ./decoration { has_preamble, without_preamble, without_styling }
import ./dotnet
import ./groups
import ./headings
import ./jvm
import ./layouts
import ./lines { Line, LogString, has_escaped_frame }
import ./node_frames
import ./python
import ./quotations
import ./strays
import ./times

const cut_mark = "[truncated]"

const short_escapes: List<(Text, Text)> = [(`\n`, "\n"), (`\r`, ""), (`\t`, "\t"), (`\/`, "/")]

// These stand for escaped backslashes and quotes, so that the quotes that remain are the real ones.
const backslash_mark = "\u{1}"
const quote_mark = "\u{2}"

// A part of a line that has a trace in it, with its escapes read.
type Piece { text: Text, string: LogString? }

// A trace in a quoted string gives several lines that have the same number. `timed` says which
// lines had a time in the label that has been taken off them, and `opening` which begin a trace
// that was escaped in one entry.
pub fn read_lines(text: Str, timed: [Bool] = [], opening: [Bool] = []) -> List<Line> {
  raws = text.lines()
  plain = plain_lines(raws, opening, timed: timed)
  var released = Set<Int>()
  loop {
    (lines, held) = with_traces_out(plain, raws, released)
    stray = strays.among(held, lines)
    if stray.is_empty() { return lines }
    for number in stray { released.add(number) }
  }
}

// Puts the traces that a line quotes in its place, unless it may be a heading and hasn't been
// released. Also returns the numbers of the lines that were held back for that.
fn with_traces_out(plain: [Line], raws: [Str], released: Set<Int>) -> (List<Line>, Set<Int>) {
  var lines = List<Line>(), held = Set<Int>(), follows_entry = false
  for at, line in plain {
    // A trace that's only in the later lines of a quotation is left there.
    raw = raws[line.number - 1]
    entry: Str = if line.more_lines > 0 and has_escaped_frame(raw) { line.text } else { raw }
    words = if has_escaped_frame(entry) { words_after_error(line) } else { none }
    quoted = unquoted(words else entry, line.number)
    is_held = quoted is not none
      and not released.has(line.number)
      and (names_before_quote(words else entry) or heads_stack(plain, at))
    if quoted is some(pieces) and not is_held {
      if words is not none { lines.push(line) }
      var parts = lines_of(pieces)
      if edit parts.get(0) is some(first) {
        first.lost_stamps.extend(line.lost_stamps)
        if times.is_stamped(line.own_words()) { first.lost_stamps.push(:before_string) }
      }

      for part in take parts {
        lines.push(Line { ..part, number: line.number, more_lines: line.more_lines })
      }

      follows_entry = true
    } else {
      if quoted is some([_, ..]) { held.add(line.number) }
      has_trace = has_escaped_frame(line.own_words()) and not line.quotes_input()
      lines.push(Line {
        ..line,
        follows_break: line.follows_break or follows_entry,
        holds_trace: line.holds_trace or has_trace,
      })

      follows_entry = false
    }
  }

  groups.mark_and_unbox(edit lines)

  // A quotation in a box can only be found now that the box is gone.
  (quotations.join(lines), held)
}

// If the line may end one of Node's errors, returns the part of it that's the log's.
fn words_after_error(line: Line) -> Text? {
  (own, words) = try node_frames.cut_words(line)
  if has_escaped_frame(own) { none } else { words.text }
}

// A blank line sets each piece apart from the next.
fn lines_of(pieces: [Piece]) -> List<Line> {
  var strings = List<LogString?>(), opening = List<Bool>()
  for piece in pieces {
    size = piece.text.count("\n") + 2
    strings.grow_by(size, piece.string)
    opening.append(List.filled_by(size, at => at == 0))
  }

  plain_lines(pieces.map(piece => piece.text).join("\n\n").lines(), opening, strings: strings)
}

fn plain_lines(
  raws: [Str],
  opening: [Bool],
  timed: [Bool] = [],
  strings: [LogString?] = [],
) -> List<Line> {
  frames_have_preambles =
    raws.any(raw => has_preamble(raw) and layouts.is_frame(Line.of(0, without_preamble(raw))))
  var lines = List<Line>(), is_opening = false
  for index, raw in raws {
    is_opening = is_opening or opening.get(index) == true
    line = Line {
      ..Line.of(index + 1, without_preamble(raw)),
      follows_break: lines.last()?.number != index,
      has_own_preamble: not frames_have_preambles and has_preamble(raw),
      lost_stamps: decoration.lost_stamps(raw, has_timed_label: timed.get(index) == true),
      holds_trace: is_opening,
      string: strings.get(index) else none,
    }

    if line.text.is_empty() { continue }
    lines.push(line)
    is_opening = false
  }

  quotations.join(lines)
}

// Returns any traces that are in the line's strings, as in a JSON log.
fn unquoted(line: Str, number: Int) -> List<Piece>? {
  if not has_escaped_frame(line) or Line.of(0, without_preamble(line)).quotes_input() {
    return none
  }

  marked = with_marks(line)
  pieces = marked.split_text("\"")
  var traces = List<Piece>(), has_traceback = false
  for position, piece in pieces {
    if not has_escaped_frame(piece) { continue }

    // If a quote lacks its partner, any piece may be a string, as when the paste begins in one.
    is_string = position % 2 == 1 or pieces.size % 2 == 0
    is_closed = position < pieces.size - 1
    string = if is_string { some(LogString { number, position, is_closed }) } else { none }
    var text = unescaped(piece)
    if not is_log_stack(piece) {
      has_traceback = has_traceback or piece.contains(`\n  File `)
    } else if has_traceback {
      is_cut = not is_closed or text.lines().any(one => python.cuts_log_stack(Line.of(0, one)))
      if is_cut { traces.push(Piece { text: cut_mark, string }) }
      continue
    }

    // Outside a string, it's a frame's own quote that has ended this piece. So File is no name.
    if not is_string and text.trim_end().ends_with("\n  File") { text = "{text.trim_end()} \"" }
    traces.push(Piece { text, string })
    if is_string and not is_closed { traces.push(Piece { text: cut_mark, string }) }
  }

  traces
}

// With stack_info=True, a logger adds a string that only says where the entry was written.
fn is_log_stack(string: Str) -> Bool { string.starts_with(python.log_stack_banner) }

fn with_marks(line: Str) -> Text {
  with_double_quotes(line.replace(`\\`, backslash_mark).replace(`\"`, quote_mark))
}

// Rewrites each traceback that's in single quotes, as in a logged dictionary, to be in double ones.
fn with_double_quotes(marked: Str) -> Text {
  var written = "", rest = marked, quotes = 0
  while rest.cut('\'') is (before, some(after)) {
    written.add(before)
    quotes += before.count("\"")
    size = if before.ends_with("\\") { none } else { traceback_size(after, quotes % 2 == 1) }
    if size is some(end) {
      written.add("\"" + after.first_bytes(end).replace("\"", quote_mark).replace(`\'`, "'"))
      if end == after.size { return written }
      written.add("\"")
      rest = after.last_bytes(after.size - end - 1)
    } else {
      written.add("'")
      rest = after
    }
  }

  written + rest
}

// If a traceback follows a single quote, returns how far its string runs.
fn traceback_size(text: Str, follows_open_quote: Bool) -> Int? {
  if not text.starts_with(python.banner) and not is_log_stack(text) { return none }
  var size = 0
  while size < text.size and (text[size] != '\'' or text[size - 1] == '\\') { size += 1 }
  inside = text.first_bytes(size)

  // In a double-quoted string, the quotes around a frame's path would be escaped.
  is_own_string = not follows_open_quote or inside.contains(`\n  File "`)
  if is_own_string and has_escaped_frame(inside) { size } else { none }
}

// Returns what the log itself wrote on a pasted line. `traces` is what was read from it as traces.
pub fn without_traces(line: Str, traces: Str) -> Text {
  own = traces.lines()
  if line.trim_end().strip_suffix(own[0]) is some(before) and not has_escaped_frame(before) {
    return before
  }

  // Otherwise the line was split, at a syslog's breaks or at those in its strings.
  is_escaped = has_escaped_frame(line)
  marked = with_marks(line)
  pieces: List<Str> = if is_escaped { marked.split_text("\"") } else { [line] }
  var words = "", passed = 0
  for piece in pieces {
    holds_trace = not is_escaped or has_escaped_frame(piece)
    plain: Text = if is_escaped and holds_trace { unescaped(piece) } else { piece }
    var rest: Str = plain, outside = ""
    while holds_trace
        and passed < own.size
        and rest.cut_text(own[passed]) is (before, some(after)) {
      outside.add("{before}\n")
      rest = after
      passed += 1
    }

    if not is_log_stack(piece) { words.add("{outside}{rest}\n") }
  }

  words
}

// An error's message may quote another service's trace, and is still just a message.
fn names_before_quote(line: Str) -> Bool {
  marked = with_marks(line)
  before = marked.cut('"').0
  not has_escaped_frame(before) and has_heading(before)
}

// Whether the line names an error whose stack is on lines of its own. Then any trace that's escaped
// in it, even with no quotes, is only part of its message.
fn heads_stack(lines: [Line], at: Int) -> Bool {
  if python.has_lower_case_name(lines[at]) and python.ends_traceback(lines, at) { return true }
  has_stack_below =
    lines.get(at + 1) is some(next) and (layouts.is_frame(next) or dotnet.begins_inner(next))
  (has_stack_below or python.ends_traceback(lines, at)) and has_heading(lines[at].text.cut('"').0)
}

fn has_heading(text: Str) -> Bool {
  line = Line.of(0, without_preamble(text))
  headings.find_in(line) is not none or jvm.is_java_link(line) or dotnet.begins_inner(line)
}

fn unescaped(text: Str) -> Text {
  var plain = text.replace(quote_mark, "\"")
  for (escape, meaning) in short_escapes { plain = plain.replace(escape, meaning) }
  without_styling(plain.split_text(backslash_mark).map(part => with_characters(part)).join("\\"))
}

// Reads each escape such as "\u00e9". An emoji takes two of them, and a broken one stays as it is.
fn with_characters(text: Str) -> Text {
  var plain = "", rest = text
  while rest.cut_text(`\u`) is (before, some(after)) {
    is_pair = after.first_bytes(4).parse_digits(16) is some(0xd800..=0xdbff)
    digits = after.first_bytes(if is_pair { 10 } else { 4 })
    escape = "\\u{digits}"
    plain.add(before + (json.try_decode<Text>("\"{escape}\"") else escape))
    rest = after.trim_prefix(digits)
  }

  plain + rest
}
