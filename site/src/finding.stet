// Finds the traces in pasted text.
import ./readers/dating
import ./readers/labels { Row, has_one_service, lines_in, read_rows, service_of }
import ./readers/layouts
import ./readers/lines { Line }
import ./readers/services
import ./sightings { Sighting, align_years }
import ./traces { Doubt, Reading, Trace }

const group_kinds: List<Text> = ["ExceptionGroup", "AggregateError", "AggregateException"]

pub fn find_traces(text: Str) -> List<Trace> { find_sightings(text).map(one => one.trace) }

// Returns the traces in the order in which they begin, each with its time and its service.
pub fn find_sightings(text: Str) -> List<Sighting> {
  var found = read_apart(services.separate(read_rows(text)), text.lines())
  align_years(edit found)
  found
}

fn read_apart(parts: [List<Row>], pasted: [Str]) -> List<Sighting> {
  proved require every rows in parts { has_one_service(rows) }

  // The traces are just those that the services give when each is read by itself.
  claim is_permutation(result, parts.flat_map(rows => read_service(rows, pasted)).map(one => one.1))

  var found = parts.flat_map(rows => read_service(rows, pasted))
  found.sort_by(((beginning, _)) => beginning)
  found.map(one => one.1)
}

// Returns one service's traces, each with the number of the pasted line where it begins.
fn read_service(rows: [Row], pasted: [Str]) -> List<(Int, Sighting)> {
  proved require has_one_service(rows)

  // The readers count just this service's lines, so the pasted numbers are put back afterward.
  lines = lines_in(rows)
  readings = read_all(lines)
  times = dating.times_of(readings, lines, rows, pasted)
  service = service_of(rows)
  var found = List<(Int, Sighting)>()
  for at, unnumbered in take readings {
    var reading = unnumbered
    beginning = rows[layouts.first_number(reading, lines) - 1].number
    for edit error in reading.errors { error.line = rows[error.line - 1].number }
    if Trace.of(reading) is some(made) {
      found.push((beginning, Sighting { trace: made, time: times[at], service }))
    }
  }

  found
}

fn read_all(lines: [Line]) -> List<Reading> {
  var readings = List<Reading>(), from = 0
  while layouts.read_next(lines, from) is some(reading) {
    if readings.size > 0 and may_continue(reading, readings[readings.size - 1]) {
      readings[readings.size - 1].doubts.push(:interrupted)
    }

    top = readings.last()?.marks_count_from else 0
    doubts = reading.doubts + common_doubts(reading, lines, top)
    readings.push(Reading { ..reading, doubts })
    from = reading.end
  }

  readings
}

// A trace that has no start may be the rest of the one before it.
fn may_continue(reading: Reading, previous: Reading) -> Bool {
  reading.layout == previous.layout and reading.doubts.has(:no_start)
}

// Returns the reasons for doubt that are the same in every layout. The reader has looked for marks
// of a cut in the trace's own lines, so this looks around them, as far up as `top`.
fn common_doubts(reading: Reading, lines: [Line], top: Int) -> List<Doubt> {
  var doubts = List<Doubt>()
  heading = lines.partition_point(line => line.number < reading.errors[0].line)
  above = lines[max(min(heading, reading.start) - 1, top)..reading.start]
  is_cut_above = above.any(line => line.marks_cut())
  is_cut_after = lines.get(reading.end) is some(next) and next.marks_cut()
  if (is_cut_above or is_cut_after) and not reading.doubts.has(:cut) { doubts.push(:cut) }
  if involves_group(reading, lines) { doubts.push(:grouped) }
  if reading.errors.any(error => error.is_name_guessed) { doubts.push(:guessed_name) }
  doubts
}

fn involves_group(reading: Reading, lines: [Line]) -> Bool {
  // Python's trace may start outside the box, if it follows on from a member that has no traceback.
  cause = reading.errors.last_where(error => not error.is_aside) else return false
  heading = lines.partition_point(line => line.number < cause.line)
  lines[reading.start].is_in_group
    or lines[heading].is_in_group
    or reading.errors.any(error => group_kinds.any(kind => error.kind.ends_with(kind)))
}
