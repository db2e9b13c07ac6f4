// Makes the readers' Lines of one service's text, so that they see each trace as it was printed.
// The readers have a say in that, since only they can tell whether a line is part of an error.
import ./decoration { has_preamble, without_preamble }
import ./groups
import ./layouts
import ./lines { Line, LogString, has_escaped_frame }
import ./quotations
import ./quoted_traces
import ./strings { Excerpt }
import ./times

// A trace in a quoted string gives several lines that have the same number. `timed` says which
// lines had a time in the label that has been taken off them, and `opening` which begin a trace
// that was escaped in one entry.
pub fn read_lines(text: Str, timed: [Bool] = [], opening: [Bool] = []) -> List<Line> {
  raws = text.lines()
  plain = plain_lines(raws, opening, timed: timed)

  // Taking out one line's traces changes how the lines around it are read, and may make a stray of
  // another. So this goes on until there are none. It ends because each round releases at least one
  // more line, and a line that's been released is never held again.
  var released = Set<Int>()
  loop {
    (lines, held) = with_traces_out(plain, raws, released)
    strays = quoted_traces.strays_among(held, lines)
    if strays.is_empty() { return lines }
    for number in strays { released.add(number) }
  }
}

// Puts the traces that each line quotes in its place. Also returns the numbers of the lines that
// hold theirs back for now.
fn with_traces_out(plain: [Line], raws: [Str], released: Set<Int>) -> (List<Line>, Set<Int>) {
  var lines = List<Line>(), held = Set<Int>(), follows_entry = false
  for at, line in plain {
    quoting = quoted_traces.quoting_of(plain, at, raws[line.number - 1], released)
    if quoting is :taken_out(excerpts, keeps_line) {
      if keeps_line { lines.push(line) }
      add_excerpts(edit lines, excerpts, line)
      follows_entry = true
    } else {
      if quoting is :held { held.add(line.number) }
      has_trace = has_escaped_frame(line.own_words()) and not line.quotes_input()
      lines.push(Line {
        ..line,
        follows_break: line.follows_break or follows_entry,
        holds_trace: line.holds_trace or has_trace,
      })

      follows_entry = false
    }
  }

  groups.mark_and_unbox(edit lines)

  // A quotation in a box can only be found now that the box is gone.
  (quotations.join(lines), held)
}

// The new lines all have their entry's number, and the first has its stamps.
fn add_excerpts(edit lines: List<Line>, excerpts: [Excerpt], entry: Line) {
  var parts = lines_of(excerpts)
  if edit parts.get(0) is some(first) {
    first.lost_stamps.extend(entry.lost_stamps)
    if times.is_stamped(entry.own_words()) { first.lost_stamps.push(:before_string) }
  }

  for part in take parts {
    lines.push(Line { ..part, number: entry.number, more_lines: entry.more_lines })
  }
}

// A blank line sets each excerpt apart from the next.
fn lines_of(excerpts: [Excerpt]) -> List<Line> {
  var homes = List<LogString?>(), opening = List<Bool>()
  for excerpt in excerpts {
    size = excerpt.text.count("\n") + 2
    homes.grow_by(size, excerpt.string)
    opening.append(List.filled_by(size, at => at == 0))
  }

  plain_lines(excerpts.map(excerpt => excerpt.text).join("\n\n").lines(), opening, homes: homes)
}

// Reads each line that isn't blank, with its strings still in it. `homes` has the string that each
// was itself taken out of.
fn plain_lines(
  raws: [Str],
  opening: [Bool],
  timed: [Bool] = [],
  homes: [LogString?] = [],
) -> List<Line> {
  frames_have_preambles =
    raws.any(raw => has_preamble(raw) and layouts.is_frame(Line.of(0, without_preamble(raw))))
  var lines = List<Line>(), is_opening = false
  for index, raw in raws {
    is_opening = is_opening or opening.get(index) == true
    line = Line {
      ..Line.of(index + 1, without_preamble(raw)),
      follows_break: lines.last()?.number != index,
      has_own_preamble: not frames_have_preambles and has_preamble(raw),
      lost_stamps: decoration.lost_stamps(raw, has_timed_label: timed.get(index) == true),
      holds_trace: is_opening,
      string: homes.get(index) else none,
    }

    if line.text.is_empty() { continue }
    lines.push(line)
    is_opening = false
  }

  quotations.join(lines)
}
