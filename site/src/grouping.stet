// Which traces are the same failure.
import ./frames { Frame }
import ./ownership
import ./sightings { Sighting }
import ./traces { Doubt, Layout, Trace }

data Call { name: Text, place: Text }

// All that the traces of one failure have in common.
data Signature {
  layout: Layout,
  kinds: List<Text>,
  innermost: Call?,
  nearest: Call?,
  // For each possible reason for doubt, whether it applies.
  doubts: List<Bool>,
}

// Returns the positions of each failure's traces.
pub fn group(sightings: [Sighting], prefixes: [Text]) -> List<List<Int>> {
  claim is_grouping(result, sightings, prefixes)

  positions = List.filled_by(sightings.size, at => Int(at))
  positions.group_by(at => signature(sightings[at].trace, prefixes)).values()
}

pub spec fn is_grouping(groups: [List<Int>], sightings: [Sighting], prefixes: [Text]) -> Bool {
  all = range_list(0, sightings.size)

  // A group has just those traces that are the same failure as its first, in pasted order.
  are_whole = every positions in groups {
    positions.size > 0
      and 0 <= positions[0] < sightings.size
      and positions == all.filter(
        at => is_same_failure(sightings[at].trace, sightings[positions[0]].trace, prefixes)
      )
  }

  are_whole
    and groups.sum(positions => positions.size) == sightings.size
    and every at in all { groups.count(positions => positions.has(at)) == 1 }
}

pub spec fn is_same_failure(one: Trace, other: Trace, prefixes: [Text]) -> Bool {
  one.layout == other.layout
    and chain_names(one) == chain_names(other)
    and are_alike(innermost_in(one), innermost_in(other))
    and are_alike(ownership.nearest_frame(one, prefixes), ownership.nearest_frame(other, prefixes))
    and every reason: Doubt { is_doubted_for(reason, one) == is_doubted_for(reason, other) }
}

spec fn chain_names(found: Trace) -> [Text] {
  found.errors.filter(error => not error.is_aside).map(error => error.kind)
}

spec fn innermost_in(found: Trace) -> Frame? {
  if found.stacks[found.deepest()].first_where(entry => entry is :call(_)) is some(:call(frame)) {
    some(frame)
  } else {
    none
  }
}

spec fn are_alike(one: Frame?, other: Frame?) -> Bool {
  one?.name == other?.name and one?.place == other?.place
}

spec fn is_doubted_for(reason: Doubt, found: Trace) -> Bool {
  found.verdict() is :doubtful(reasons) and reasons.has(reason)
}

fn signature(found: Trace, prefixes: [Text]) -> Signature {
  verdict = found.verdict()
  innermost = found.stacks[found.deepest()].first_where(entry => entry.is_call())?.frame()
  Signature {
    layout: found.layout,
    kinds: found.errors.filter_map(error => if error.is_aside { none } else { some(error.kind) }),
    innermost: innermost.map(call_of),
    nearest: ownership.nearest_frame(found, prefixes).map(call_of),
    doubts: Doubt.all.map(reason => verdict is :doubtful(reasons) and reasons.has(reason)),
  }
}

fn call_of(frame: Frame) -> Call { Call { name: frame.name, place: frame.place } }
