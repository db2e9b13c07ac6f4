// The steps by which each service's rows are shown to stay together, and apart from the others'.
part of services

proof fn are_separate(parts: [List<Row>], services: [Text], rows: [Row]) {
  require parts.size == services.size
  require every at, part in parts { labeled_in(part) == written_by(services[at], rows) }
  require every at, service in services { not services[..at].has(service) }
  require every row in rows {
    if row.service is some(service) { services.has(service) }
  }

  claim every row in rows {
    row.service is none or any part in parts { part.has(row) }
  }

  claim share_no_labeled_row(parts)
  claim every part in parts { has_one_service(part) and has_whole_service(part, rows) }
}

// A stretch adds to the rows of its own service, and to no other's.
proof fn is_one_services(stretch: [Row], label: Text?) {
  require every row in stretch { row.service == label }
  claim labeled_in(stretch) == if label is none { [] } else { stretch }
  claim every service: Text {
    written_by(service, stretch) == if label == service { stretch } else { [] }
  }
}
