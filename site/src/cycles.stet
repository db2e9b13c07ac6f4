// Folds recursion. However the cycles are chosen, unfolding them gives back the same stack.
import ./frames { Entry, Frame }

part proofs/cycles

// The search for a cycle stops at this many frames a turn, which keeps it quick on a deep stack.
const longest_turn = 200

// Fewer turns than this, if their lines vary, are often just overloads that call each other.
const fewest_varied_turns = 5

// One turn of entries, repeated. An entry that isn't in a cycle is a run by itself, of one turn.
pub data Run {
  key start: Int,
  turn: List<Entry>,
  times: Size,
  // The frames of all the turns, unless those are identical.
  varied: List<Entry> = [],
}

pub fn Run.is_cycle(self) -> Bool { @times > 1 }

pub fn Run.lines_vary(self) -> Bool { not @varied.is_empty() }

pub fn Run.size(self) -> Int {
  claim result == entries_of(self).size

  if @lines_vary() { @varied.size } else { @turn.size * @times }
}

spec fn repeated(turn: [Entry], times: Int) -> [Entry] {
  claim times < 0 or result.size == turn.size * times

  if times <= 0 { [] } else { repeated(turn, times - 1) + turn }
}

spec fn entries_of(run: Run) -> [Entry] {
  if run.varied.is_empty() { repeated(run.turn, run.times) } else { run.varied }
}

spec fn unfolded(runs: [Run]) -> [Entry] { runs.flat_map(run => entries_of(run)) }

// Two frames match if they're equal once they're cut down to this.
spec fn without_line(entry: Entry) -> Entry {
  :call(frame) = entry else return entry
  :call(Frame { name: frame.name, parameters: frame.parameters, file: frame.file })
}

spec fn without_lines(entries: [Entry]) -> [Entry] { entries.map(entry => without_line(entry)) }

// The first `length` entries are all frames, and come again straight away.
spec fn comes_twice(stack: [Entry], length: Int) -> Bool {
  if length < 1 or 2 * length > stack.size { return false }
  stack[..length] == stack[length..2 * length]
    and every entry in stack[..length] { entry is :call(_) }
}

// The first `size` entries are two or more identical turns, of `length` frames each.
spec fn begins_cycle(stack: [Entry], length: Int, size: Int) -> Bool {
  comes_twice(stack, length)
    and length < size <= stack.size
    and is_made_of(stack[..size], stack[..length])
}

spec fn is_made_of(entries: [Entry], turn: [Entry]) -> Bool {
  if entries.is_empty() { return true }
  0 < turn.size <= entries.size
    and entries[..turn.size] == turn
    and is_made_of(entries[turn.size..], turn)
}

// The first `size` entries are a cycle of either kind. The 5 here and the 200 below are
// README.md's, so that a change to the code's limits is noticed.
spec fn may_fold(stack: [Entry], may_vary: Bool, length: Int, size: Int) -> Bool {
  begins_cycle(stack, length, size)
    or (may_vary and size >= 5 * length and begins_cycle(without_lines(stack), length, size))
}

// No cycle at the top of the stack has more frames than this run, or as many in shorter turns.
spec fn folds_most(run: Run, stack: [Entry], may_vary: Bool) -> Bool {
  is_unbeaten(stack, may_vary, run.turn.size, entries_of(run).size, 200)
}

spec fn is_unbeaten(stack: [Entry], may_vary: Bool, length: Int, size: Int, longest: Int) -> Bool {
  every other_length in 1..=longest {
    every other_size in 0..=stack.size {
      if may_fold(stack, may_vary, other_length, other_size) {
        other_size < size or (other_size == size and other_length >= length)
      }
    }
  }
}

pub fn Run.unfold(self) -> List<Entry> {
  claim result == entries_of(self)

  if @lines_vary() { return @varied }
  var entries = List<Entry>()
  for done in 0..@times {
    invariant entries == repeated(@turn, done)

    entries.extend(@turn)
  }

  entries
}

// `first_depth` is how deep in their error's stack these entries begin.
pub fn fold(stack: [Entry], first_depth: Int) -> List<Run> {
  claim unfolded(result) == stack

  // The page numbers a run's frames, and finds the nearest among them, by where it says it starts.
  claim every at, run in result { run.start == unfolded(result[..at]).size }

  // No row is empty, and no gap is folded out of sight.
  claim every run in result {
    if run.times > 1 {
      run.turn.size > 0 and every entry in run.turn { entry is :call(_) }
    } else {
      run.times == 1 and run.turn.size == 1
    }
  }

  // Frames with different names, parameters or files never match: each turn is like the one shown.
  claim every run in result {
    without_lines(entries_of(run)) == repeated(without_lines(run.turn), run.times)
  }

  // A run says that its lines vary just when they do. That takes five turns, and not the top row.
  claim every run in result {
    run.lines_vary() == (entries_of(run) != repeated(run.turn, run.times))
      and (not run.lines_vary() or (run.times >= 5 and first_depth + run.start != 0))
  }

  // Wherever a run begins, it takes in the whole of any cycle that begins there.
  claim every run in result {
    0 <= run.start < stack.size
      and folds_most(run, stack[run.start..], first_depth + run.start != 0)
  }

  var runs = List<Run>(), start = 0
  while start < stack.size {
    // The runs so far unfold to just the part of the stack that has been folded.
    invariant 0 <= start <= stack.size and unfolded(runs) == stack[..start]

    rest = stack[start..]

    // The line that threw stays in sight.
    may_vary = first_depth + start != 0
    length = best_turn_length(rest, may_vary)
    (times, covered) = count_turns(rest, length, may_vary)
    is_identical = count_identical_turns(rest, length).1 == covered
    varied: [Entry] = if is_identical { [] } else { rest[..covered] }
    proof repeats_are_cycle(rest, length, times, covered)
    prove is_identical == (rest[..covered] == repeated(rest[..length], times))
    runs.push(Run { start, turn: rest[..length], times, varied })
    start += covered
  }

  runs
}

// Returns how many turns of `length` entries may be folded, and how many entries that covers.
fn count_turns(stack: [Entry], length: Int, may_vary: Bool) -> (Size, Size) {
  require 1 <= length <= stack.size
  claim result.0 >= 1 and length <= result.1 <= stack.size
  claim repeated(without_lines(stack[..length]), result.0) == without_lines(stack[..result.1])
  claim if result.0 > 1 { may_fold(stack, may_vary, length, result.1) } else { result.1 == length }
  claim every size in result.1 + 1..=stack.size { not may_fold(stack, may_vary, length, size) }
  claim result.1 == result.0 * length
  claim repeated(stack[..length], result.0) == stack[..result.1] or (may_vary and result.0 >= 5)

  prove every size in 0..=stack.size {
    if begins_cycle(stack, length, size) { begins_cycle(without_lines(stack), length, size) }
  } by {
    identical_turns_match(stack, length, size)
  }

  if may_vary {
    (times, covered) = count_matching_turns(stack, length)

    // Turns that don't even match can't be identical.
    if times == 1 or times >= fewest_varied_turns { return (times, covered) }
  }

  (times, covered) = count_identical_turns(stack, length)
  proof repeats_match(stack[..length], times)
  (times, covered)
}

fn count_matching_turns(stack: [Entry], length: Int) -> (Size, Size) {
  require 1 <= length <= stack.size

  spec calls = without_lines(stack)
  claim length <= result.1 <= stack.size and result.1 == result.0 * length
  claim repeated(calls[..length], result.0) == calls[..result.1]
  claim if result.0 > 1 { begins_cycle(calls, length, result.1) }
  claim every size in result.1 + 1..=stack.size { not begins_cycle(calls, length, size) }

  var times = 1, covered = length
  while covered + length <= stack.size {
    if not matches_first_turn(stack, length, covered) { break }
    proof turns_join(calls[..covered], calls[..length], calls[..length])
    times += 1
    covered += length
  }

  prove every size in covered + 1..=stack.size { not begins_cycle(calls, length, size) } by {
    turns_join(calls[..covered], calls[covered..size], calls[..length])
  }

  (times, covered)
}

fn matches_first_turn(stack: [Entry], length: Int, start: Int) -> Bool {
  require 0 <= length <= start <= stack.size - length

  spec calls = without_lines(stack)
  claim result
    == (calls[..length] == calls[start..start + length]
      and every entry in calls[..length] { entry is :call(_) })

  for at in 0..length {
    :call(one) = stack[at] else return false
    :call(other) = stack[start + at] else return false
    if one.name != other.name or one.parameters != other.parameters or one.file != other.file {
      return false
    }
  }

  true
}

fn count_identical_turns(stack: [Entry], length: Int) -> (Size, Size) {
  require 1 <= length <= stack.size
  claim length <= result.1 <= stack.size and result.1 == result.0 * length
  claim repeated(stack[..length], result.0) == stack[..result.1]
  claim (result.0 > 1) == comes_twice(stack, length)
  claim if result.0 > 1 { begins_cycle(stack, length, result.1) }
  claim every size in result.1 + 1..=stack.size { not begins_cycle(stack, length, size) }

  var times = 1, covered = length
  while covered + length <= stack.size {
    if not are_same_calls(stack[..length], stack[covered..covered + length]) { break }
    proof turns_join(stack[..covered], stack[..length], stack[..length])
    times += 1
    covered += length
  }

  prove every size in covered + 1..=stack.size { not begins_cycle(stack, length, size) } by {
    turns_join(stack[..covered], stack[covered..size], stack[..length])
  }

  (times, covered)
}

// Two gaps may hide different frames, however alike they look.
fn are_same_calls(a: [Entry], b: [Entry]) -> Bool { a == b and a.all(entry => entry.is_call()) }

// Returns the shortest turn of those that fold the most entries, or 1 if nothing repeats.
fn best_turn_length(stack: [Entry], may_vary: Bool) -> Int {
  require stack.size > 0
  claim 1 <= result <= stack.size
  claim any size in 0..=stack.size {
    ((size == 0 and result == 1) or may_fold(stack, may_vary, result, size))
      and is_unbeaten(stack, may_vary, result, size, longest_turn)
  }

  var best = 1, most_covered = 0
  for length in 1..min(longest_turn, stack.size / 2) + 1 {
    invariant most_covered == 0 or (best < length and may_fold(stack, may_vary, best, most_covered))
    invariant is_unbeaten(stack, may_vary, best, most_covered, length - 1)

    // A turn that fits twice in the best cycle so far would only find that cycle again.
    if length * 2 <= most_covered {
      proof may_skip(stack, may_vary, best, most_covered, length)
      continue
    }

    (times, covered) = count_turns(stack, length, may_vary)
    if times > 1 and covered > most_covered {
      best = length
      most_covered = covered
    }
  }

  prove is_unbeaten(stack, may_vary, best, most_covered, longest_turn)
  best
}
