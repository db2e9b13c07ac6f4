// Finds the input that a JSON parser quotes, from "at [Source:" to "line: 1, column: 2]".
import ./jvm
import ./layouts
import ./lines { Line, is_number }

const opening = "at [Source:"

// Makes one Line of each quotation, so that no reader can take a part of it for anything else.
pub fn join(take lines: List<Line>) -> List<Line> {
  if not lines.any(line => line.text.contains(opening)) { return lines }
  var joined = List<Line>(), at = 0
  while at < lines.size {
    var line = copy lines[at]
    if end_of(lines, at) is some(end) {
      line.text = lines[at..=end].map(one => one.text).join("\n")
      line.quoted_size = line.text.size - line.text.cut_text(opening).0.size
      line.more_lines = lines[end].last_number() - line.number
      for later in lines[at + 1..=end] {
        line.joined.push(Line { ..later, joined: [] })
        line.joined.extend(later.joined)
      }

      at = end
    }

    joined.push(line)
    at += 1
  }

  joined
}

// Whether the text has "line: N, column: N]".
pub fn closes(text: Str) -> Bool {
  for part in text.split_text("line: ")[1..] {
    (position, some(_)) = part.cut(']') else continue
    (row, some(column)) = position.cut_text(", column: ") else continue
    if is_number(row) and is_number(column) { return true }
  }

  false
}

// The line that closes one quotation may open another.
fn end_of(lines: [Line], start: Int) -> Int? {
  var end = try closing_of(lines, start)
  while closing_of(lines, end) is some(later) and later > end { end = later }
  end
}

fn closing_of(lines: [Line], start: Int) -> Int? {
  (before, some(quoted)) = lines[start].text.cut_last_text(opening) else return none
  is_among_frames = before.is_empty() and start > 0 and layouts.is_frame(lines[start - 1])
  is_boxed = before.starts_with("|")
  if is_among_frames or is_boxed { return none }
  if closes(quoted) { return start }
  var has_frames = false
  for at in start + 1..lines.size {
    if layouts.is_frame(lines[at]) {
      if jvm.recognizes(lines[at]) { return none }
      has_frames = true
    }

    (inside, next) = lines[at].text.cut_text(opening)

    // An error page may show another runtime's frames, which can't be a JVM error's own.
    if closes(inside) {
      return if not has_frames or leads_to_jvm(lines[at + 1..]) { at } else { none }
    }

    // This one broke off, and the next one's ending mustn't hide that.
    if next is not none { return none }
  }

  none
}

fn leads_to_jvm(lines: [Line]) -> Bool {
  lines.first_where(layouts.is_frame) is some(frame) and jvm.recognizes(frame)
}
