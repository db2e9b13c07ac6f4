// Tucks stretches of other people's frames away, so that the team's own stand out.
import ./cycles { Run }
import ./frames { Entry }
import ./ownership { is_ours }
import ./packages

// Whose frames are tucked away. Until the team's are known, it's only those of known libraries.
pub type Tucking = nothing | libraries | all_others

pub data Stretch { key start: Int, runs: List<Run>, is_foreign: Bool }

// One frame would take as much room tucked away as it does in full.
pub fn Stretch.is_tucked(self) -> Bool {
  claim result == (@is_foreign and @runs is [_, _, ..])

  @is_foreign and @runs.size > 1
}

// The packages that the frames are in, in the order that they first come.
pub fn Stretch.packages(self) -> List<Text> {
  frames = @runs.flat_map(run => run.turn.filter_map(entry => entry.frame()))
  var names = List<Text>()
  for frame in frames {
    name = packages.home_of(frame) else continue
    if not names.has(name) { names.push(name) }
  }

  names
}

// `first_depth` is how deep in their error's stack the runs begin.
pub fn stretches(
  runs: [Run],
  first_depth: Int,
  prefixes: [Text],
  tucking: Tucking,
) -> List<Stretch> {
  claim result.flat_map(stretch => stretch.runs) == runs
  claim every stretch in result { hides_nothing_needed(stretch, prefixes) }

  // Nor is the throw hidden, or anything that the reader has asked to see.
  claim every stretch in result {
    not stretch.is_foreign
      or (first_depth + stretch.start != 0
        and every run in stretch.runs { may_hide(run, prefixes, tucking) })
  }

  // All the rest is tucked away, and neighbors go in one stretch.
  claim every stretch in result {
    stretch.runs.size > 0
      and stretch.start == stretch.runs[0].start
      and (stretch.is_foreign or every run in stretch.runs {
        first_depth + run.start == 0 or not may_hide(run, prefixes, tucking)
      })
  }

  claim every at in 1..result.size { not (result[at - 1].is_foreign and result[at].is_foreign) }

  var all = List<Stretch>(), start = 0
  while start < runs.size {
    // A foreign stretch only stops at a run that has to stay in sight.
    invariant if all.size > 0 and all[all.size - 1].is_foreign and start < runs.size {
      not may_hide(runs[start], prefixes, tucking)
    }

    rest = runs[start..]
    is_throw = first_depth + rest[0].start == 0
    foreign = if is_throw {
      0
    } else {
      rest.find_where(run => not is_foreign(run, prefixes, tucking)) else rest.size
    }

    size = max(foreign, 1)
    all.push(Stretch { start: rest[0].start, runs: rest[..size], is_foreign: foreign > 0 })
    start += size
  }

  all
}

// No cycle, gap or frame of the team's is ever tucked away.
spec fn hides_nothing_needed(stretch: Stretch, prefixes: [Text]) -> Bool {
  not stretch.is_tucked() or every run in stretch.runs {
    run.times <= 1
      and every entry in run.turn { entry is :call(_) and not is_ours(entry, prefixes) }
  }
}

spec fn may_hide(run: Run, prefixes: [Text], tucking: Tucking) -> Bool {
  run.times <= 1 and every entry in run.turn {
    entry is :call(frame)
      and not is_ours(entry, prefixes)
      and (tucking == :all_others or (tucking == :libraries and packages.is_library(frame)))
  }
}

fn is_foreign(run: Run, prefixes: [Text], tucking: Tucking) -> Bool {
  not run.is_cycle()
    and run.turn.all(entry => not is_ours(entry, prefixes) and may_tuck(entry, tucking))
}

fn may_tuck(entry: Entry, tucking: Tucking) -> Bool {
  :call(frame) = entry else return false
  match tucking {
    :nothing => false
    :libraries => packages.is_library(frame)
    :all_others => true
  }
}
