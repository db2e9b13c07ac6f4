// Reads the labels by which a Compose log or a syslog says which service wrote each line.
import ./layouts
import ./lines { Line, is_number }
import ./logs

const service_bytes = ascii_set_where(c => c is 'a'..='z' | 'A'..='Z' | '0'..='9' | '_' | '-' | '.')

// A line of the pasted text, without its colors or Compose's label. `number` counts from 1.
pub data Row { number: Int, text: Text, service: Text? = none }

pub fn lines_in(rows: [Row]) -> List<Line> { logs.read_lines(rows.map(row => row.text).join("\n")) }

pub fn read_rows(text: Str) -> List<Row> {
  pasted = text.lines().map(line => logs.without_styling(line))
  tracing = labels_of_traces(pasted)
  var rows = List<Row>()
  for block in pasted.chunks_by(line => line.is_blank() or looks_labeled(line)) {
    // A table in a message, with lines such as "id | name", has no trace under any of its "labels".
    is_log = block.any(
      line => syslog_sender(line) is not none
        or (cut_compose(line) is some((label, _)) and tracing.has(label))
    )
    for line in block {
      number = rows.size + 1
      rows.push(if is_log { read_row(number, line) } else { Row { number, text: line } })
    }
  }

  if pasted.find_where(line => not line.is_blank()) is some(first)
      and begins_inside_label(pasted[first..]) {
    rows[first].service = none
  }

  rows
}

fn read_row(number: Int, line: Str) -> Row {
  (label, text) = cut_compose(line) else ("", line)

  // A number before the bar is only a viewer's count of the lines.
  container = if is_number(label) { "" } else { label }
  service = "{container} {syslog_sender(text) else ""}"
  Row { number, text, service: if service.is_blank() { none } else { some(service) } }
}

fn looks_labeled(line: Str) -> Bool {
  cut_compose(line) is not none or syslog_sender(line) is not none
}

fn labels_of_traces(pasted: [Text]) -> Set<Text> {
  var labels = Set<Text>()
  for line in pasted {
    (label, text) = cut_compose(line) else continue
    if not labels.has(label) and logs.read_lines(text).any(layouts.recognizes) { labels.add(label) }
  }

  labels
}

// Whether the first line has only the end of a label, such as "pi-1  | ".
fn begins_inside_label(pasted: [Text]) -> Bool {
  (first, _) = cut_compose(pasted[0]) else return false
  var is_ending = false
  for line in pasted[1..] {
    (label, _) = cut_compose(line) else continue
    if label == first { return false }
    if line.cut('|').0.ends_with(pasted[0].cut('|').0) { is_ending = true }
  }

  is_ending
}

// Returns the label and the entry. Compose writes "api-1  | ", or "api-1 exited with code 1".
fn cut_compose(line: Str) -> (Str, Str)? {
  (before, entry) = line.cut_text(" |")
  (padded, code) = before.cut_text(" exited with code ")
  if entry is none and code is none { return none }
  label = padded.trim_end()
  if label.is_empty() or not label.bytes.all(byte => service_bytes.has(byte)) { return none }
  (label, (entry else line).trim_prefix(" "))
}

// Returns "web api[71]", or "web kernel", which has no process number.
fn syslog_sender(line: Str) -> Text? {
  if not logs.is_syslog(line) { return none }
  after_time = try (try line.cut(':').1).cut(' ').1
  (program, process) = after_time.cut_text("]:").0.cut('[')
  if process is some(number) and is_number(number) { return "{program}[{number}]" }

  // Other loggers write the time this way too, and go on with "ERROR a.Declined: no".
  (sender, some(_)) = after_time.cut(':') else return none
  if sender.count(" ") == 1 and not Line.of(0, sender).is_log_entry() { sender } else { none }
}
