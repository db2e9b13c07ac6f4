// Which traces are the same failure.
import ./frames { Frame }
import ./ownership
import ./sightings { Sighting }
import ./traces { Doubt, Layout, Trace }

part proofs/grouping

data Call { name: Text, place: Text }

// All that the traces of one failure have in common.
data Signature {
  layout: Layout,
  kinds: List<Text>,
  innermost: Call?,
  nearest: Call?,
  // For each possible reason for doubt, whether it applies.
  doubts: List<Bool>,
}

// Returns the positions of each failure's traces.
pub fn group(sightings: [Sighting], prefixes: [Text]) -> List<List<Int>> {
  claim is_grouping(result, sightings, prefixes)

  signatures = sightings.map(one => signature(one.trace, prefixes))
  prove every at, one in sightings { describes(signatures[at], one.trace, prefixes) }
  prove every at, one in sightings {
    every other_at, other in sightings {
      (signatures[at] == signatures[other_at]) == is_same_failure(one.trace, other.trace, prefixes)
    }
  } by {
    signatures_decide(signatures[at], one.trace, signatures[other_at], other.trace, prefixes)
  }

  positions_by(signatures)
}

fn positions_by(signatures: [Signature]) -> List<List<Int>> {
  claim is_partition(result, signatures.size)
  claim every positions in result {
    every at in positions {
      every other in 0..signatures.size {
        positions.has(other) == (signatures[at] == signatures[other])
      }
    }
  }

  all = List.filled_by(signatures.size, at => Int(at))
  groups = all.group_by(at => signatures.get(at))
  proof sum_by_groups(all, at => signatures.get(at), groups, _ => 1)
  prove every key, positions in groups { is_rising(positions) } by {
    stays_rising(all, at => signatures.get(at) == key)
  }

  groups.values()
}

pub spec fn is_grouping(groups: [List<Int>], sightings: [Sighting], prefixes: [Text]) -> Bool {
  // Another trace is in a trace's group exactly when they're the same failure.
  is_partition(groups, sightings.size) and every positions in groups {
    every at in positions {
      every other in 0..sightings.size {
        positions.has(other)
          == is_same_failure(sightings[at].trace, sightings[other].trace, prefixes)
      }
    }
  }
}

// Each position below `count` is in just one group, once and in order, and no group is empty.
spec fn is_partition(groups: [List<Int>], count: Int) -> Bool {
  are_in_order = every positions in groups {
    positions.size > 0 and is_rising(positions) and every at in positions { 0 <= at < count }
  }

  have_all = every at in 0..count {
    any positions in groups { positions.has(at) }
  }

  share_none = every i, positions in groups {
    every j in 0..i {
      every at in positions { not groups[j].has(at) }
    }
  }

  are_in_order and have_all and share_none and groups.sum(positions => positions.size) == count
}

spec fn is_rising(positions: [Int]) -> Bool {
  every i in 1..positions.size { positions[i - 1] < positions[i] }
}

pub spec fn is_same_failure(one: Trace, other: Trace, prefixes: [Text]) -> Bool {
  one.layout == other.layout
    and chain_names(one) == chain_names(other)
    and are_alike(innermost_in(one), innermost_in(other))
    and are_alike(ownership.nearest_frame(one, prefixes), ownership.nearest_frame(other, prefixes))
    and every reason: Doubt { one.is_doubted_for(reason) == other.is_doubted_for(reason) }
}

spec fn chain_names(found: Trace) -> [Text] {
  found.errors.filter(error => not error.is_aside).map(error => error.kind)
}

spec fn innermost_in(found: Trace) -> Frame? {
  if found.stacks[found.deepest()].first_where(entry => entry is :call(_)) is some(:call(frame)) {
    some(frame)
  } else {
    none
  }
}

spec fn are_alike(one: Frame?, other: Frame?) -> Bool {
  one?.name == other?.name and one?.place == other?.place
}

fn signature(found: Trace, prefixes: [Text]) -> Signature {
  claim describes(result, found, prefixes)

  verdict = found.verdict()
  Signature {
    layout: found.layout,
    kinds: found.errors.filter_map(error => if error.is_aside { none } else { some(error.kind) }),
    innermost: found.innermost_frame().map(call_of),
    nearest: ownership.nearest_frame(found, prefixes).map(call_of),
    doubts: Doubt.all.map(reason => verdict is :doubtful(reasons) and reasons.has(reason)),
  }
}

fn call_of(frame: Frame) -> Call { Call { name: frame.name, place: frame.place } }
