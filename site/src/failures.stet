// How often, where and when each failure was seen, and the orders that they're listed in.
import ./grouping
import ./log_time { LogTime }
import ./sightings { Sighting }
import ./traces { Trace }

pub table Order | label: Str {
  most_frequent | "Most frequent"
  earliest      | "Earliest"
}

// How many of a failure's traces are one service's, or have no label.
pub data Share { service: Text?, traces: Int }

pub data Failure {
  // Where its traces are among those of the text. The first stands for them all.
  positions: List<Int> where it.size > 0,
  // How many different messages its deepest errors have.
  messages: Int,
  earliest: LogTime?,
  latest: LogTime?,
  shares: List<Share>,
}

pub fn Failure.first(self) -> Int { @positions[0] }

pub fn failures_in(sightings: [Sighting], prefixes: [Text]) -> List<Failure> {
  claim grouping.is_grouping(result.map(failure => failure.positions), sightings, prefixes)

  // A failure is called what its first trace is, so that's never likely if another is doubted.
  claim every failure in result {
    every at in failure.positions {
      (sightings[at].trace.verdict() is :likely)
        == (sightings[failure.first()].trace.verdict() is :likely)
    }
  }

  grouping.group(sightings, prefixes).map(positions => failure_of(positions, sightings))
}

fn failure_of(positions: [Int], sightings: [Sighting]) -> Failure {
  claim result.positions == positions
  claim result.shares.sum(share => share.traces) == positions.size

  // Every time is between the earliest and the latest, and those are times of its own traces.
  claim every at in positions {
    if sightings[at].time is some(time) {
      result.earliest is some(earliest)
        and result.latest is some(latest)
        and earliest.rank() <= time.rank() <= latest.rank()
    }
  }

  claim any at in positions { sightings[at].time == result.earliest }
  claim any at in positions { sightings[at].time == result.latest }

  times = positions.filter_map(at => sightings[at].time)
  Failure {
    positions,
    messages: Set.of(positions.map(at => deepest_message(sightings[at].trace))).size,
    earliest: times.min_by(time => time.rank()),
    latest: times.max_by(time => time.rank()),
    shares: shares_of(positions.map(at => sightings[at].service)),
  }
}

fn deepest_message(found: Trace) -> Text { found.errors[found.deepest()].message }

// The most frequent service comes first, with ties as they first appear, and no label last.
fn shares_of(services: [Text?]) -> List<Share> {
  claim every share in result { share.traces == services.count(one => one == share.service) }
  claim result.sum(share => share.traces) == services.size

  var counts = Map<Text?, Int>()
  for service in services { counts.get_or_insert(service, 0) += 1 }
  counts
    .map((service, traces) => Share { service, traces })
    .sorted_by(share => (share.service is none, -share.traces))
}

pub fn in_order(failures: [Failure], order: Order) -> List<Failure> {
  claim is_permutation(result, failures)
  claim every at in 1..result.size { not belongs_before(result[at], result[at - 1], order) }

  match order {
    :most_frequent => failures.sorted_by(one => (-one.positions.size, one.first()))
    :earliest =>
      failures.sorted_by(one => (one.earliest is none, one.earliest?.rank() else 0, one.first()))
  }
}

spec fn belongs_before(one: Failure, other: Failure, order: Order) -> Bool {
  if order == :most_frequent and one.positions.size != other.positions.size {
    return one.positions.size > other.positions.size
  }

  if order == :earliest and one.earliest?.rank() != other.earliest?.rank() {
    time = one.earliest else return false
    rival = other.earliest else return true
    return time.rank() < rival.rank()
  }

  one.positions[0] < other.positions[0]
}
