// Guesses when each of a service's traces was logged.
import ../log_time { LogTime }
import ../traces { Reading }
import ./decoration { without_styling }
import ./headings
import ./labels { Row }
import ./layouts
import ./lines { Line }
import ./python
import ./strings
import ./times

// Where a trace is. `first` and `last` are the numbers of pasted lines.
type Extent {
  first: Int,
  last: Int,
  rows_above: Int,
  // The trace's own text on its first line, which is all of its lines if that's an escaped entry.
  own: Text,
}

// Returns a time for each reading. Their line numbers count `rows`, whose own count `pasted`.
pub fn times_of(readings: [Reading], lines: [Line], rows: [Row], pasted: [Str]) -> List<LogTime?> {
  extents = List.filled_by(readings.size, at => {
    extent_of(readings[at], lines, rows, from: if at > 0 { readings[at - 1].end } else { 0 })
  })

  var found = List<LogTime?>(), previous_end = 0

  // One line may hold thousands of traces, so it's searched just once for them all.
  for together in extents.chunks_by(extent => extent.first) {
    line = without_styling(pasted[together[0].first - 1])
    on_line = times.first_in(strings.without_traces(line, together.map(one => one.own).join("\n")))
    for extent in together {
      found.push(on_line else time_above(extent, previous_end, rows, pasted))
      previous_end = extent.last
    }
  }

  found
}

fn time_above(extent: Extent, previous_end: Int, rows: [Row], pasted: [Str]) -> LogTime? {
  var searched = extent.first
  for row in reverse rows[..extent.rows_above] {
    if row.number <= previous_end { break }
    if row.number == searched { continue }
    searched = row.number
    if times.first_in(without_styling(pasted[searched - 1])) is some(time) { return time }
  }

  none
}

fn extent_of(reading: Reading, lines: [Line], rows: [Row], from: Int) -> Extent {
  (head, opening) = opening_of(reading, lines, from)
  rows_above = lines[head].number - 1
  first = rows[rows_above].number
  var own: Text = opening
  for line in lines[head + 1..reading.end] {
    if rows[line.number - 1].number != first { break }
    own.add("\n{line.text}")
  }

  Extent { first, last: rows[lines[reading.end - 1].last_number() - 1].number, rows_above, own }
}

// Returns the position of the trace's first Line, and its text without the log's words before it.
fn opening_of(reading: Reading, lines: [Line], from: Int) -> (Int, Text) {
  if python.is_banner(lines[reading.start]) { return (reading.start, python.banner) }

  // All the lines of an escaped entry have one number, so that isn't enough to find the heading.
  number = layouts.first_number(reading, lines)
  top = from + lines[from..reading.start].partition_point(line => line.number < number)
  end = from + lines[from..reading.start].partition_point(line => line.number <= number)
  for at in top..end {
    if headings.is_heading(lines[at]) { return (at, lines[at].text) }
    if headings.from_first_name(lines[at]) is some(heading) { return (at, heading) }
  }

  // A name such as "AccessDenied", or one after .NET's arrow, is only known from the reading.
  if reading.errors.first_where(one => one.line == number and one.kind != "") is some(error) {
    for at in top..end {
      if lines[at].text.cut_text(error.kind).1 is some(rest) { return (at, error.kind + rest) }
    }
  }

  (reading.start, lines[reading.start].text)
}
