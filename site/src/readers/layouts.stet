// Hands a trace to the reader for its layout.
import ../traces { Reading }
import ./dotnet
import ./jvm
import ./lines { Line }
import ./node
import ./python

const frame_starts: List<Text> = ["at ", "File ", "... "]

pub fn recognizes(line: Line) -> Bool {
  jvm.recognizes(line)
    or node.recognizes(line)
    or dotnet.recognizes(line)
    or python.recognizes(line)
}

// Whether the line is a frame in any layout, or a count that stands for frames.
pub fn is_frame(line: Line) -> Bool { line.starts_with_any(frame_starts) and recognizes(line) }

pub fn read_next(lines: [Line], from: Int) -> Reading? {
  for at in from..lines.size {
    if jvm.recognizes(lines[at]) and not dotnet.owns_stack(lines[at..]) {
      return jvm.read(lines, from, at)
    }

    if node.begins_stack(lines[at..]) { return node.read(lines, from, at) }
    if dotnet.recognizes(lines[at]) { return dotnet.read(lines, from, at) }
    if python.recognizes(lines[at]) { return python.read(lines, from, at) }
  }

  none
}

// The number of the line where the trace begins, which in Python isn't that of a heading.
pub fn first_number(reading: Reading, lines: [Line]) -> Int {
  (reading.errors.map(error => error.line) + [lines[reading.start].number]).sorted()[0]
}
