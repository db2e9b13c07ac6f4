// Takes off what a log has put around a trace, so that the readers see it as it was printed.
import ./decoration { has_preamble, without_preamble }
import ./dotnet
import ./groups
import ./headings
import ./jvm
import ./layouts
import ./lines { Line, LogString, has_escaped_frame }
import ./node_frames
import ./python
import ./quotations
import ./strays
import ./strings { Excerpt }
import ./times

// A trace in a quoted string gives several lines that have the same number. `timed` says which
// lines had a time in the label that has been taken off them, and `opening` which begin a trace
// that was escaped in one entry.
pub fn read_lines(text: Str, timed: [Bool] = [], opening: [Bool] = []) -> List<Line> {
  raws = text.lines()
  plain = plain_lines(raws, opening, timed: timed)
  var released = Set<Int>()
  loop {
    (lines, held) = with_traces_out(plain, raws, released)
    stray = strays.among(held, lines)
    if stray.is_empty() { return lines }
    for number in stray { released.add(number) }
  }
}

// Puts the traces that a line quotes in its place, unless it may be a heading and hasn't been
// released. Also returns the numbers of the lines that were held back for that.
fn with_traces_out(plain: [Line], raws: [Str], released: Set<Int>) -> (List<Line>, Set<Int>) {
  var lines = List<Line>(), held = Set<Int>(), follows_entry = false
  for at, line in plain {
    // A trace that's only in the later lines of a quotation is left there.
    raw = raws[line.number - 1]
    entry: Str = if line.more_lines > 0 and has_escaped_frame(raw) { line.text } else { raw }
    words = if has_escaped_frame(entry) { words_after_error(line) } else { none }
    quoted = strings.traces_in(words else entry, line.number)
    is_held = quoted is not none
      and not released.has(line.number)
      and (names_before_quote(words else entry) or heads_stack(plain, at))
    if quoted is some(excerpts) and not is_held {
      if words is not none { lines.push(line) }
      var parts = lines_of(excerpts)
      if edit parts.get(0) is some(first) {
        first.lost_stamps.extend(line.lost_stamps)
        if times.is_stamped(line.own_words()) { first.lost_stamps.push(:before_string) }
      }

      for part in take parts {
        lines.push(Line { ..part, number: line.number, more_lines: line.more_lines })
      }

      follows_entry = true
    } else {
      if quoted is some([_, ..]) { held.add(line.number) }
      has_trace = has_escaped_frame(line.own_words()) and not line.quotes_input()
      lines.push(Line {
        ..line,
        follows_break: line.follows_break or follows_entry,
        holds_trace: line.holds_trace or has_trace,
      })

      follows_entry = false
    }
  }

  groups.mark_and_unbox(edit lines)

  // A quotation in a box can only be found now that the box is gone.
  (quotations.join(lines), held)
}

// If the line may end one of Node's errors, returns the part of it that's the log's.
fn words_after_error(line: Line) -> Text? {
  (own, words) = try node_frames.cut_words(line)
  if has_escaped_frame(own) { none } else { words.text }
}

// A blank line sets each excerpt apart from the next.
fn lines_of(excerpts: [Excerpt]) -> List<Line> {
  var homes = List<LogString?>(), opening = List<Bool>()
  for excerpt in excerpts {
    size = excerpt.text.count("\n") + 2
    homes.grow_by(size, excerpt.string)
    opening.append(List.filled_by(size, at => at == 0))
  }

  plain_lines(excerpts.map(excerpt => excerpt.text).join("\n\n").lines(), opening, homes: homes)
}

fn plain_lines(
  raws: [Str],
  opening: [Bool],
  timed: [Bool] = [],
  homes: [LogString?] = [],
) -> List<Line> {
  frames_have_preambles =
    raws.any(raw => has_preamble(raw) and layouts.is_frame(Line.of(0, without_preamble(raw))))
  var lines = List<Line>(), is_opening = false
  for index, raw in raws {
    is_opening = is_opening or opening.get(index) == true
    line = Line {
      ..Line.of(index + 1, without_preamble(raw)),
      follows_break: lines.last()?.number != index,
      has_own_preamble: not frames_have_preambles and has_preamble(raw),
      lost_stamps: decoration.lost_stamps(raw, has_timed_label: timed.get(index) == true),
      holds_trace: is_opening,
      string: homes.get(index) else none,
    }

    if line.text.is_empty() { continue }
    lines.push(line)
    is_opening = false
  }

  quotations.join(lines)
}

// An error's message may quote another service's trace, and is still just a message.
fn names_before_quote(line: Str) -> Bool {
  before = strings.before_first(line)
  not has_escaped_frame(before) and has_heading(before)
}

// Whether the line names an error whose stack is on lines of its own. Then any trace that's escaped
// in it, even with no quotes, is only part of its message.
fn heads_stack(lines: [Line], at: Int) -> Bool {
  if python.has_lower_case_name(lines[at]) and python.ends_traceback(lines, at) { return true }
  has_stack_below =
    lines.get(at + 1) is some(next) and (layouts.is_frame(next) or dotnet.begins_inner(next))
  (has_stack_below or python.ends_traceback(lines, at)) and has_heading(lines[at].text.cut('"').0)
}

fn has_heading(text: Str) -> Bool {
  line = Line.of(0, without_preamble(text))
  headings.find_in(line) is not none or jvm.is_java_link(line) or dotnet.begins_inner(line)
}
