// Sorts a paste's lines by the service that wrote them, so that no reader sees two at once.
import ./headings
import ./labels { Row, has_one_service, lines_in }
import ./layouts
import ./lines { Line }
import ./messages { longest_message }
import ./quotations

part proofs/services

// Each service's rows, and the unlabeled ones that don't go with the row above them.
type Sorted {
  by_service: Map<Text, List<Row>>,
  opening: List<Row>,
  plain: List<Row>,
  cuts: List<Row>,
}
  claim has_no_label(@opening) and has_no_label(@plain) and has_no_label(@cuts)

// Returns the rows of each service, and those that belong to none.
pub fn separate(rows: [Row]) -> List<List<Row>> {
  // Every labeled row is in some part, and in only one.
  claim every row in rows {
    row.service is none or any part in result { part.has(row) }
  }

  claim share_no_labeled_row(result)

  // A part that has one of a service's rows has them all, once and in order, and no other
  // service's.
  claim every part in result { has_one_service(part) and has_whole_service(part, rows) }

  if rows.all(row => row.service is none) { return [rows] }

  Sorted { by_service, opening, plain, cuts } = take sort_rows(rows)
  var labeled = by_service.values().map(own => with_cuts(own, cuts))
  prove every at, part in labeled { labeled_in(part) == written_by(by_service.keys()[at], rows) }
  proof are_separate(labeled, by_service.keys(), rows)
  var first = opening
  if owner_of(first, labeled) is some(owner) { first.append(labeled.remove(owner)) }
  labeled + [first, plain]
}

fn sort_rows(rows: [Row]) -> Sorted {
  claim is_sorted(result.by_service, rows)

  var by_service = Map<Text, List<Row>>()
  var plain = List<Row>(), cuts = List<Row>(), opening = List<Row>()
  var passed = 0
  stretches = rows.chunks_by(row => row.service)
  for at, stretch in stretches {
    invariant 0 <= passed <= rows.size and rows[passed..] == stretches[at..].flat_map(one => one)
    invariant is_sorted(by_service, rows[..passed])
    invariant has_no_label(opening) and has_no_label(plain) and has_no_label(cuts)

    proof is_one_services(stretch, stretch[0].service)
    spec done = rows[..passed]
    prove rows[..passed + stretch.size] == done + stretch
    prove every name: Text {
      written_by(name, rows[..passed + stretch.size])
        == written_by(name, done) + written_by(name, stretch)
    }

    above = rows[..passed].last_items(1)
    passed += stretch.size
    if stretch[0].service is some(service) {
      prove by_service.has(service) or written_by(service, done).is_empty()
      by_service.get_or_insert(service, []).extend(stretch)
      continue
    }

    lines = lines_in(stretch)
    if begins_plain_trace(lines) {
      plain.extend(stretch)
    } else if only_marks_cut(lines) {
      cuts.append(stretch.filter(row => not row.text.is_blank()))
    } else if above.first()?.service is some(service) {
      // Some logs label only the first line of an entry.
      goes_on = plain.is_empty() or lines.is_empty() or has_start(lines_in(above + stretch))
      if goes_on {
        by_service.get_or_insert(service, []).extend(stretch)
      } else {
        plain.extend(stretch)
      }
    } else {
      opening = stretch
    }
  }

  Sorted { by_service, opening, plain, cuts }
}

spec fn has_no_label(rows: [Row]) -> Bool {
  every row in rows { row.service is none }
}

spec fn is_sorted(by_service: Map<Text, List<Row>>, rows: [Row]) -> Bool {
  has_all = every row in rows {
    if row.service is some(service) { by_service.has(service) }
  }

  has_all and every service, own in by_service { labeled_in(own) == written_by(service, rows) }
}

spec fn share_no_labeled_row(parts: [List<Row>]) -> Bool {
  every at, part in parts {
    every other in 0..parts.size {
      at == other or every row in part { row.service is none or not parts[other].has(row) }
    }
  }
}

spec fn written_by(service: Str, rows: [Row]) -> [Row] {
  rows.filter(row => row.service == service)
}

spec fn labeled_in(rows: [Row]) -> [Row] { rows.filter(row => row.service is not none) }

spec fn has_whole_service(part: [Row], rows: [Row]) -> Bool {
  every row in part {
    if row.service is some(service) { labeled_in(part) == written_by(service, rows) }
  }
}

fn begins_plain_trace(lines: [Line]) -> Bool {
  lines.size > 1 and lines[0].indent == 0 and has_start(lines)
}

fn has_start(lines: [Line]) -> Bool {
  layouts.read_next(lines, 0) is some(reading) and not reading.doubts.has(:no_start)
}

fn only_marks_cut(lines: [Line]) -> Bool {
  not lines.is_empty()
    and not quotations.closes(lines[lines.size - 1].text)
    and lines.all(
      line => line.marks_cut()
        and not headings.mentions_error(line)
        and not layouts.recognizes(line)
    )
}

// A cut that has no label may have taken any service's lines. One mark between two rows is enough.
fn with_cuts(rows: [Row], cuts: [Row]) -> List<Row> {
  proved require has_no_label(cuts)
  claim labeled_in(result) == labeled_in(rows)

  var marked = List<Row>(), later = cuts
  for at, row in rows {
    invariant has_no_label(later) and labeled_in(marked) == labeled_in(rows[..at])

    passed = later.partition_point(cut => cut.number < row.number)
    marked.extend(later[..passed].first_items(1))
    marked.push(row)
    later = later[passed..]
  }

  marked + later.first_items(1)
}

// The paste's opening has lost its label, so it goes to the service whose trace carries on from it.
// If that could be either of two, a guess might blame the wrong team.
fn owner_of(opening: [Row], services: [List<Row>]) -> Int? {
  proved require has_no_label(opening) and every rows in services { has_one_service(rows) }
  claim if result is some(owner) { 0 <= owner < services.size }

  first = try opening.first_where(row => not row.text.is_blank())
  above = opening.last_items(longest_message)
  var able = List<Int>(), in_need = List<Int>()
  for at, rows in services {
    if not rows.any(row => row.service is some(name) and name.contains(first.label_end)) {
      continue
    }

    below = rows.first_items(longest_message)
    alone = lines_in(below)
    if not alone.any(layouts.recognizes) or not is_one_trace(above, below) { continue }
    able.push(at)
    if not has_start(alone) { in_need.push(at) }
  }

  owners = if in_need.is_empty() { able } else { in_need }
  if owners is [owner] { owner } else { none }
}

fn is_one_trace(above: [Row], below: [Row]) -> Bool {
  proved require has_no_label(above) and has_one_service(below)

  lines = lines_in(above + below)
  reading = layouts.read_next(lines, 0) else return false
  layouts.first_number(reading, lines) <= above.size < lines[reading.end - 1].number
}
