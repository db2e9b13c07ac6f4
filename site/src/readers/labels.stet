// Reads the labels by which Compose, kubectl or a syslog says which service wrote each line.
import ./decoration { without_preamble, without_styling }
import ./layouts
import ./lines { Line, is_number }
import ./logs
import ./pods
import ./syslog
import ./times

const service_bytes = ascii_set_where(c => c is 'a'..='z' | 'A'..='Z' | '0'..='9' | '_' | '-' | '.')

// A line of the pasted text, without its colors or its labels. `number` counts from 1.
// A syslog's line that has breaks in it gives several rows with the same number.
pub data Row {
  number: Int,
  text: Text,
  service: Text? = none,
  // What's left of the label, if the paste begins inside it.
  label_end: Text = "",
  // Whether a time was taken off with the label.
  is_timed: Bool = false,
}

// Every row that has a label has the same one.
pub spec fn has_one_service(rows: [Row]) -> Bool {
  every row in rows {
    every other in rows {
      row.service is none or other.service is none or row.service == other.service
    }
  }
}

// The service that wrote these rows, as its label writes it but without a pod's brackets.
pub fn service_of(rows: [Row]) -> Text? {
  label = try rows.first_where(row => row.service is not none)?.service
  if label.starts_with("[") and label.trim_prefix("[").cut(']') is (pod, some(sender)) {
    return pod + sender
  }

  label.trim()
}

pub fn lines_in(rows: [Row]) -> List<Line> {
  // This is how rows reach the readers, so no reader ever sees two services at once.
  proved require has_one_service(rows)

  logs.read_lines(
    rows.map(row => row.text).join("\n"),
    timed: rows.map(row => row.is_timed),
    opening: List.filled_by(rows.size, at => opens_split_line(rows, at)),
  )
}

// Whether this is the first of the rows that a syslog's line was split into.
fn opens_split_line(rows: [Row], at: Int) -> Bool {
  rows.get(at + 1)?.number == rows[at].number and rows.get(at - 1)?.number != rows[at].number
}

pub fn read_rows(text: Str) -> List<Row> {
  var pasted = text.trim_end().lines().map(line => without_styling(line))
  if ends_inside_label(pasted) { _ = pasted.pop() }
  var rows = read_senders(read_containers(pasted))
  first = pasted.find_where(line => not line.is_blank()) else return rows
  if pods.cut_broken_label(pasted[first..]) is some((label_end, entry)) {
    rows[first] = Row { number: first + 1, text: entry, label_end }
  } else if broken_compose_label(pasted[first..]) is some(label_end) {
    for edit row in rows {
      if row.number == first + 1 { row = Row { ..row, service: none, label_end } }
    }
  }

  rows
}

fn read_containers(pasted: [Text]) -> List<Row> {
  has_bars = pasted.any(line => cut_compose(line) is not none)
  tracing = if has_bars { labels_of_traces(pasted) } else { Set<Text>() }
  var rows = List<Row>()
  for block in pasted.chunks_by(
    line => has_bars and (line.is_blank() or cut_label(line) is not none)
  ) {
    // A table in a message, with lines such as "id | name", has no trace under any of its "labels".
    is_log =
      has_bars and block.any(line => cut_label(line) is some((label, _)) and tracing.has(label))
    for line in block { rows.push(read_row(rows.size + 1, line, is_log)) }
  }

  rows
}

fn read_row(number: Int, line: Str, is_log: Bool) -> Row {
  parts = if is_log { cut_container(line) } else { pods.cut_label(line) }
  (label, text) = parts else return Row { number, text: line }

  // A number before the bar is only a viewer's count of the lines.
  service = if is_number(label) { none } else { some(label) }
  Row { number, text, service, is_timed: pods.has_time(line) }
}

// Takes off a syslog's labels, which may be inside a container's.
fn read_senders(rows: [Row]) -> List<Row> {
  entries = rows.map(row => syslog.read(row.text))
  has_timed_frames = rows.any(row => entries[row.number - 1] is none and is_timed_frame(row.text))
  var hosts = Set<Text>()
  for found in entries {
    entry = found else continue
    if not hosts.has(entry.host()) and entry.is_certain(has_timed_frames) {
      hosts.add(entry.host())
    }
  }

  var read = List<Row>()
  for block in rows.chunks_by(row => (row.service, entries[row.number - 1] is none)) {
    is_syslog = block.any(row => entries[row.number - 1] is some(entry) and hosts.has(entry.host()))
    for row in block {
      if is_syslog and entries[row.number - 1] is some(entry) {
        service = "{row.service else ""} {entry.sender}"
        printed = entry.printed()
        is_timed = times.is_stamped(row.text)
        for text in printed.split('\n') {
          read.push(Row { number: row.number, text, service, is_timed })
        }
      } else {
        read.push(row)
      }
    }
  }

  read
}

fn is_timed_frame(line: Str) -> Bool {
  times.after_iso(line) is not none and layouts.is_frame(Line.of(0, without_preamble(line)))
}

fn labels_of_traces(pasted: [Text]) -> Set<Text> {
  var labels = Set<Text>()
  for line in pasted {
    (label, text) = cut_label(line) else continue
    if not labels.has(label) and logs.read_lines(text).any(layouts.recognizes) { labels.add(label) }
  }

  labels
}

// Whether the last line has only the start of a label, such as "Jan", which isn't an error's name.
fn ends_inside_label(pasted: [Text]) -> Bool {
  last = pasted.last() else return false
  pasted.any(line => times.begins_like(line, last) and last.size < labels_size(line))
}

fn labels_size(line: Str) -> Int {
  (_, text) = cut_container(line) else ("", line)
  line.size - (syslog.read(text)?.message else text).size
}

// Returns what's left of the first line's label, if that's only the end of one, such as "pi-1  | ".
fn broken_compose_label(pasted: [Text]) -> Str? {
  (first, _) = try cut_compose(pasted[0])
  var is_ending = false
  for line in pasted[1..] {
    (label, _) = cut_compose(line) else continue
    if label == first { return none }
    if line.cut('|').0.ends_with(pasted[0].cut('|').0) { is_ending = true }
  }

  if is_ending { first } else { none }
}

// Returns the line's first label, of any kind, and what the program printed.
fn cut_label(line: Str) -> (Str, Text)? {
  if cut_container(line) is some((label, text)) {
    return (label, syslog.read(text).map(entry => entry.printed()) else text)
  }

  entry = try syslog.read(line)
  (entry.sender, entry.printed())
}

fn cut_container(line: Str) -> (Str, Str)? { pods.cut_label(line) else cut_compose(line) }

// Returns the label and the entry. Compose writes "api-1  | ", or "api-1 exited with code 1".
fn cut_compose(line: Str) -> (Str, Str)? {
  (before, entry) = line.cut_text(" |")
  (padded, code) = before.cut_text(" exited with code ")
  if entry is none and code is none { return none }
  label = padded.trim_end()
  if label.is_empty() or not label.bytes.all(byte => service_bytes.has(byte)) { return none }
  (label, (entry else line).trim_prefix(" "))
}
