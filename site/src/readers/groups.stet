// Marks the lines that are inside a group of errors, whose members are read as separate traces.
import ./lines { Line }
import ./log_entries
import ./python

const rule = "+----------------"

// Marks them, and then takes away Python's box, which only the marking needs.
pub fn mark_and_unbox(edit lines: List<Line>) {
  mark_boxes(edit lines)
  mark_lists(edit lines)
  mark_numbered(edit lines)
  remove_gutters(edit lines)
  lines.retain(line => not line.text.is_empty())
}

// Python draws a box around a group, and a rule around each member. Other text may have a bar down
// its side too, so it takes a rule to make a box.
fn mark_boxes(edit lines: List<Line>) {
  var start = 0
  while start < lines.size {
    size = lines[start..].find_where(line => not is_drawn(line)) else (lines.size - start)
    if lines[start..start + size].any(is_rule) {
      for at in start..start + size { lines[at].is_in_group = true }
    }

    start += size + 1
  }
}

fn is_drawn(line: Line) -> Bool { line.text.get(0) is some('|' | '+') }

fn is_rule(line: Line) -> Bool {
  (line.text.starts_with(rule) or line.text.starts_with("+-{rule}")) and line.text.ends_with("-")
}

// Node lists the members in brackets. If it was cut short, the list ends with its indentation.
fn mark_lists(edit lines: List<Line>) {
  var depth = 0, margin = 0
  for edit line in lines {
    if depth > 0 and is_outside(line, margin) { depth = 0 }
    if depth > 0 {
      line.is_in_group = true
      if line.text is "]" | "]," { depth -= 1 }
      if line.text == "[" or line.text.ends_with(" [") { depth += 1 }
    } else if line.text == "[errors]: [" {
      depth = 1
      margin = line.indent
    }
  }
}

fn is_outside(line: Line, margin: Int) -> Bool {
  line.indent < margin or (line.indent == margin and log_entries.ends_group(line))
}

// .NET numbers each member, and ends it with an arrow. Only the lines to its first frame are
// marked.
fn mark_numbered(edit lines: List<Line>) {
  var is_member = false
  for edit line in lines {
    if line.text.starts_with("---> (Inner Exception #") { is_member = true }
    if is_member { line.is_in_group = true }
    if line.text.starts_with("at ") or line.text.ends_with("<---") { is_member = false }
  }
}

// What's indented under a frame of Python's is its source, even if it begins with a bar.
fn remove_gutters(edit lines: List<Line>) {
  var frame_indent: Int? = none, follows_blank = false
  for edit line in lines {
    if follows_blank { line.follows_break = true }
    follows_blank = line.text == "|"
    if frame_indent is some(indent) and line.indent > indent { continue }
    frame_indent = if python.is_frame(line) { line.indent } else { none }
    remove_gutter(edit line)
  }
}

// Python draws a box around a group of errors, and a rule between its members.
fn remove_gutter(edit line: Line) {
  if line.text.starts_with("+-") {
    line.text = ""
  } else if line.text.strip_prefix("|") is some(inside) {
    line = Line {
      ..Line.of(line.number, inside),
      is_in_group: line.is_in_group,
      follows_break: line.follows_break,
      lost_stamps: line.lost_stamps,
      holds_trace: line.holds_trace,
      string: line.string,
    }
  }
}
