// Finds the traces in pasted text, and hands each to the reader for its layout.
import ./readers/dotnet
import ./readers/jvm
import ./readers/lines { Line, split }
import ./readers/node
import ./readers/python
import ./traces { Reading, Trace }

pub fn find_traces(text: Str) -> List<Trace> {
  all = split(text)
  var readings = List<Reading>(), from = 0
  while read_next(all, from) is some(reading) {
    from = reading.end
    readings.push(reading)
  }

  readings.filter_map(reading => Trace.of(reading))
}

fn read_next(all: [Line], from: Int) -> Reading? {
  for at in from..all.size {
    if jvm.recognizes(all[at]) { return jvm.read(all, from, at) }
    if node.recognizes(all[at]) { return node.read(all, from, at) }
    if dotnet.recognizes(all[at]) { return dotnet.read(all, from, at) }
    if python.recognizes(all[at]) { return python.read(all, from, at) }
  }

  none
}
