// How often, where and when each failure was seen, and the orders that they're listed in.
import ./grouping
import ./log_time { LogTime }
import ./sightings { Sighting }
import ./traces { Trace }

pub table Order | label: Str {
  most_frequent | "Most frequent"
  earliest      | "Earliest"
}

// How many of a failure's traces are one service's, or have no label.
pub data Share { service: Text?, traces: Int }

pub data Failure {
  // Where its traces are among those of the text. The first stands for them all.
  positions: List<Int> where it.size > 0,
  // How many different messages its deepest errors have.
  messages: Int,
  earliest: LogTime?,
  latest: LogTime?,
  shares: List<Share>,
}

pub fn Failure.first(self) -> Int { @positions[0] }

pub fn failures_in(sightings: [Sighting], prefixes: [Text]) -> List<Failure> {
  claim grouping.is_grouping(result.map(failure => failure.positions), sightings, prefixes)
  claim every failure in result { has_true_figures(failure, sightings) }

  // A failure is called what its first trace is, so that's never likely if another is doubted.
  claim every failure in result {
    every at in failure.positions {
      (sightings[at].trace.verdict() is :likely)
        == (sightings[failure.first()].trace.verdict() is :likely)
    }
  }

  groups = grouping.group(sightings, prefixes)
  found = groups.map(positions => failure_of(positions, sightings))
  prove found.map(failure => failure.positions) == groups
  prove every failure in found {
    every at in failure.positions {
      grouping.is_same_failure(sightings[at].trace, sightings[failure.positions[0]].trace, prefixes)
    }
  }

  found
}

fn failure_of(positions: [Int], sightings: [Sighting]) -> Failure {
  claim result.positions == positions
  claim has_true_figures(result, sightings)

  times = positions.filter_map(at => sightings[at].time)
  Failure {
    positions,
    messages: Set.of(positions.map(at => deepest_message(sightings[at].trace))).size,
    earliest: times.min_by(time => time.rank()),
    latest: times.max_by(time => time.rank()),
    shares: shares_of(positions.map(at => sightings[at].service)),
  }
}

spec fn has_true_figures(failure: Failure, sightings: [Sighting]) -> Bool {
  // Every time is between the earliest and the latest, and those are times of its own traces.
  spans_all = every at in failure.positions {
    if sightings[at].time is some(time) {
      failure.earliest is some(earliest)
        and failure.latest is some(latest)
        and earliest.rank() <= time.rank() <= latest.rank()
    }
  }

  has_earliest = any at in failure.positions { sightings[at].time == failure.earliest }
  has_latest = any at in failure.positions { sightings[at].time == failure.latest }
  services = failure.positions.map(at => sightings[at].service)
  spans_all and has_earliest and has_latest and are_shares_of(services, failure.shares)
}

spec fn are_shares_of(services: [Text?], shares: [Share]) -> Bool {
  are_counted = every share in shares {
    share.traces > 0 and share.traces == services.count(one => one == share.service)
  }

  have_all = every service in services {
    any share in shares { share.service == service }
  }

  are_counted and have_all and shares.sum(share => share.traces) == services.size
}

fn deepest_message(found: Trace) -> Text { found.errors[found.deepest()].message }

// The most frequent service comes first, with ties as they first appear, and no label last.
fn shares_of(services: [Text?]) -> List<Share> {
  claim are_shares_of(services, result)

  var counts = Map<Text?, Int>()
  for at, service in services {
    invariant counts.values().sum() == at and every _, count in counts { count > 0 }
    invariant every earlier in services[..at] { counts.has(earlier) }
    invariant every name: Text? {
      (counts.get(name) else 0) == services[..at].count(one => one == name)
    }

    counts.get_or_insert(service, 0) += 1
  }

  counts
    .map((service, traces) => Share { service, traces })
    .sorted_by(share => (share.service is none, -share.traces))
}

pub fn in_order(failures: [Failure], order: Order) -> List<Failure> {
  claim is_permutation(result, failures)
  claim every at in 1..result.size { not belongs_before(result[at], result[at - 1], order) }

  match order {
    :most_frequent => failures.sorted_by(one => (-one.positions.size, one.first()))
    :earliest =>
      failures.sorted_by(one => (one.earliest is none, one.earliest?.rank() else 0, one.first()))
  }
}

spec fn belongs_before(one: Failure, other: Failure, order: Order) -> Bool {
  if order == :most_frequent and one.positions.size != other.positions.size {
    return one.positions.size > other.positions.size
  }

  if order == :earliest and one.earliest?.rank() != other.earliest?.rank() {
    time = one.earliest else return false
    rival = other.earliest else return true
    return time.rank() < rival.rank()
  }

  one.positions[0] < other.positions[0]
}
