import ./logs { read_lines }

// The questions, in the order of the columns below.
fn answers(line: Line, bare: Line) -> List<Bool> {
  [
    parts_from_link(line),
    ends_message(line),
    looks_logged(line),
    is_entry(line, bare),
    ends_python_message(line, ""),
    has_own_stamp(line, bare),
    ends_properties(line),
    ends_group(line),
  ]
}

// Each column is one question, with an x where it takes the line for the log's.
const differences = """
  link message logged entry python stamp properties group
  .    .       .      .     .      .     .          .     | worker ready
  x    x       x      x     x      .     x          x     | WARN cache is cold
  .    x       x      x     x      .     x          x     | INFO: tick
  .    x       x      x     x      .     x          x     | ERROR: got TypeError: x
  .    .       .      .     x      .     x          x     | ERROR: deadlock
  .    .       .      .     .      .     x          x     | FATAL:  no entry
  x    x       x      .     x      .     x          .     | a.SqlError: ERROR: duplicate
  .    .       x      x     .      .     .          .     | warn: cache is cold
  .    .       x      x     .      .     .          .     | \{"level":"info"}
  .    .       x      x     .      .     .          .     | 03:12:44 job started
  .    .       x      x     .      x     .          .     | 2027-01-08 03:12:44 job started
  .    .       .      x     .      x     .          .     | 2027-01-08T03:12:44Z job started
  .    .       .      x     .      .     .          .     | 2027-02-30T03:12:44Z job started
  .    .       .      x     .      x     .          .     | [08/Jan/2027 03:12:44] GET /
  .    .       .      .     .      x     .          .     | ::1 - - [08/Jan/2027 03:12:44] GET /
  .    .       .      x     .      .     x          .     | "E\\n\\tat f"
  """

test "each question takes its own kinds of line for the log's" {
  (marks, text) = each(differences.lines()[1..]).cut_text(" | ")
  line = read_lines(text else panic("each row has a line"))[0]
  expect answers(line, Line.of(0, "at f")) == marks.words().list().map(mark => mark == "x")
}
