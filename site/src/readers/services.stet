// Sorts a paste's lines by the service that wrote them, so that no reader sees two at once.
import ./headings
import ./labels { Row, lines_in, read_rows }
import ./layouts
import ./lines { Line }
import ./quotations

// Returns the rows of each service, and those that belong to none.
pub fn separate(text: Str) -> List<List<Row>> {
  rows = read_rows(text)
  if rows.all(row => row.service is none) { return [rows] }

  var by_service = Map<Text, List<Row>>()
  var plain = List<Row>(), cuts = List<Row>(), opening = List<Row>()
  var passed = 0
  for stretch in rows.chunks_by(row => row.service) {
    above = rows[..passed].last_items(1)
    passed += stretch.size
    if stretch[0].service is some(service) {
      by_service.get_or_insert(service, []).extend(stretch)
      continue
    }

    lines = lines_in(stretch)
    if begins_plain_trace(lines) {
      plain.extend(stretch)
    } else if only_marks_cut(lines) {
      cuts.append(stretch.filter(row => not row.text.is_blank()))
    } else if above.first()?.service is some(service) {
      // Some logs label only the first line of an entry.
      goes_on = plain.is_empty() or lines.is_empty() or has_start(lines_in(above + stretch))
      if goes_on {
        by_service.get_or_insert(service, []).extend(stretch)
      } else {
        plain.extend(stretch)
      }
    } else {
      opening = stretch
    }
  }

  var labeled = by_service.values().map(own => with_cuts(own, cuts))
  if owner_of(opening, labeled) is some(owner) { opening.append(labeled.remove(owner)) }
  labeled + [opening, plain]
}

fn begins_plain_trace(lines: [Line]) -> Bool {
  lines.size > 1 and lines[0].indent == 0 and has_start(lines)
}

fn has_start(lines: [Line]) -> Bool {
  layouts.read_next(lines, 0) is some(reading) and not reading.doubts.has(:no_start)
}

fn only_marks_cut(lines: [Line]) -> Bool {
  not lines.is_empty()
    and not quotations.closes(lines[lines.size - 1].text)
    and lines.all(
      line => line.marks_cut() and headings.find_in(line) is none and not layouts.recognizes(line)
    )
}

// A cut that has no label may have taken any service's lines. One mark between two rows is enough.
fn with_cuts(rows: [Row], cuts: [Row]) -> List<Row> {
  var marked = List<Row>(), later = cuts
  for row in rows {
    passed = later.partition_point(cut => cut.number < row.number)
    marked.extend(later[..passed].first_items(1))
    marked.push(row)
    later = later[passed..]
  }

  marked + later.first_items(1)
}

// The paste's opening has lost its label, so it goes to the service whose trace carries on from it.
// If that could be either of two, a guess might blame the wrong team.
fn owner_of(opening: [Row], services: [List<Row>]) -> Int? {
  first = try opening.first_where(row => not row.text.is_blank())
  above = opening.last_items(headings.longest_message)
  var able = List<Int>(), in_need = List<Int>()
  for at, rows in services {
    if not rows.any(row => row.service is some(name) and name.contains(first.label_end)) {
      continue
    }

    below = rows.first_items(headings.longest_message)
    alone = lines_in(below)
    if not alone.any(layouts.recognizes) or not is_one_trace(above, below) { continue }
    able.push(at)
    if not has_start(alone) { in_need.push(at) }
  }

  owners = if in_need.is_empty() { able } else { in_need }
  if owners is [owner] { owner } else { none }
}

fn is_one_trace(above: [Row], below: [Row]) -> Bool {
  lines = lines_in(above + below)
  reading = layouts.read_next(lines, 0) else return false
  layouts.first_number(reading, lines) <= above.size < lines[reading.end - 1].number
}
