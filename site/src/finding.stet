// Finds the traces in pasted text, and hands each to the reader for its layout.
import ./readers/dotnet
import ./readers/jvm
import ./readers/lines { Line }
import ./readers/logs
import ./readers/node
import ./readers/python
import ./traces { Doubt, Reading, Trace }

const group_kinds: List<Text> = ["ExceptionGroup", "AggregateError", "AggregateException"]

pub fn find_traces(text: Str) -> List<Trace> {
  lines = logs.read_lines(text)
  var readings = List<Reading>(), from = 0
  while read_next(lines, from) is some(reading) {
    if readings.size > 0 and may_continue(reading, readings[readings.size - 1]) {
      readings[readings.size - 1].doubts.push(:interrupted)
    }

    readings.push(Reading { ..reading, doubts: reading.doubts + common_doubts(reading, lines) })
    from = reading.end
  }

  readings.filter_map(reading => Trace.of(reading))
}

fn read_next(lines: [Line], from: Int) -> Reading? {
  for at in from..lines.size {
    if jvm.recognizes(lines[at]) { return jvm.read(lines, from, at) }
    if node.recognizes(lines[at]) { return node.read(lines, from, at) }
    if dotnet.recognizes(lines[at]) { return dotnet.read(lines, from, at) }
    if python.recognizes(lines[at]) { return python.read(lines, from, at) }
  }

  none
}

// A trace that has no start may be the rest of the one before it.
fn may_continue(reading: Reading, previous: Reading) -> Bool {
  reading.layout == previous.layout and reading.doubts.has(:no_start)
}

// Returns the reasons for doubt that are the same in every layout.
fn common_doubts(reading: Reading, lines: [Line]) -> List<Doubt> {
  var doubts = List<Doubt>()
  heading = lines.partition_point(line => line.number < reading.errors[0].line)
  with_neighbors = lines[max(min(heading, reading.start) - 1, 0)..min(reading.end + 1, lines.size)]
  if with_neighbors.any(line => line.marks_cut()) { doubts.push(:cut) }
  if reading.errors.any(error => group_kinds.any(kind => error.kind.ends_with(kind))) {
    doubts.push(:grouped)
  }

  doubts
}
