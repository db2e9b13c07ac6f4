// Folds recursion. However the cycles are chosen, unfolding them gives back the same stack.
import ./frames { Entry }

part proofs/cycles

// The search for a cycle stops at this many frames a turn, which keeps it quick on a deep stack.
const longest_turn = 200

// One turn of entries, repeated. An entry that isn't in a cycle is a run by itself, of one turn.
pub data Run { key start: Int, turn: List<Entry>, times: Size }

pub fn Run.is_cycle(self) -> Bool { @times > 1 }

pub fn Run.size(self) -> Int {
  claim result == repeated(@turn, @times).size

  @turn.size * @times
}

spec fn repeated(turn: [Entry], times: Int) -> [Entry] {
  if times <= 0 { [] } else { repeated(turn, times - 1) + turn }
}

spec fn unfolded(runs: [Run]) -> [Entry] { runs.flat_map(run => repeated(run.turn, run.times)) }

// The first `length` entries are all frames, and come again straight away.
spec fn comes_twice(stack: [Entry], length: Int) -> Bool {
  if length < 1 or 2 * length > stack.size { return false }
  stack[..length] == stack[length..2 * length]
    and every entry in stack[..length] { entry is :call(_) }
}

// The first `size` entries are two or more whole turns, of `length` frames each.
spec fn begins_cycle(stack: [Entry], length: Int, size: Int) -> Bool {
  comes_twice(stack, length)
    and length < size <= stack.size
    and is_made_of(stack[..size], stack[..length])
}

spec fn is_made_of(entries: [Entry], turn: [Entry]) -> Bool {
  if entries.is_empty() { return true }
  0 < turn.size <= entries.size
    and entries[..turn.size] == turn
    and is_made_of(entries[turn.size..], turn)
}

// No cycle at the top of the stack has more frames than this run, or as many in shorter turns. The
// 200 is README.md's, so that a change to the code's limit is noticed.
spec fn folds_most(run: Run, stack: [Entry]) -> Bool {
  is_unbeaten(stack, run.turn.size, repeated(run.turn, run.times).size, 200)
}

spec fn is_unbeaten(stack: [Entry], length: Int, size: Int, longest: Int) -> Bool {
  every other_length in 1..=longest {
    every other_size in 0..=stack.size {
      if begins_cycle(stack, other_length, other_size) {
        other_size < size or (other_size == size and other_length >= length)
      }
    }
  }
}

pub fn Run.unfold(self) -> List<Entry> {
  claim result == repeated(@turn, @times)

  var entries = List<Entry>()
  for done in 0..@times {
    invariant entries == repeated(@turn, done)

    entries.extend(@turn)
  }

  entries
}

pub fn fold(stack: [Entry]) -> List<Run> {
  claim unfolded(result) == stack

  // The page numbers a run's frames, and finds the nearest among them, by where it says it starts.
  claim every at, run in result { run.start == unfolded(result[..at]).size }

  // No row is empty, and no gap is folded out of sight.
  claim every run in result {
    if run.times > 1 {
      run.turn.size > 0 and every entry in run.turn { entry is :call(_) }
    } else {
      run.times == 1 and run.turn.size == 1
    }
  }

  // Wherever a run begins, it takes in the whole of any cycle that begins there.
  claim every run in result {
    0 <= run.start < stack.size and folds_most(run, stack[run.start..])
  }

  var runs = List<Run>(), start = 0
  while start < stack.size {
    // The runs so far unfold to just the part of the stack that has been folded.
    invariant 0 <= start <= stack.size and unfolded(runs) == stack[..start]

    rest = stack[start..]
    length = best_turn_length(rest)
    (times, covered) = count_turns(rest, length)
    runs.push(Run { start, turn: rest[..length], times })
    start += covered
  }

  runs
}

// Returns how often the first `length` entries come in a row, and how many entries that covers.
fn count_turns(stack: [Entry], length: Int) -> (Size, Size) {
  require 1 <= length <= stack.size
  claim length <= result.1 <= stack.size
  claim repeated(stack[..length], result.0) == stack[..result.1]
  claim (result.0 > 1) == comes_twice(stack, length)
  claim if result.0 > 1 { begins_cycle(stack, length, result.1) }
  claim every size in result.1 + 1..=stack.size { not begins_cycle(stack, length, size) }

  var times = 1, covered = length
  while covered + length <= stack.size {
    if not are_same_calls(stack[..length], stack[covered..covered + length]) { break }
    proof turns_join(stack[..covered], stack[..length], stack[..length])
    times += 1
    covered += length
  }

  prove every size in covered + 1..=stack.size { not begins_cycle(stack, length, size) } by {
    turns_join(stack[..covered], stack[covered..size], stack[..length])
  }

  (times, covered)
}

// Two gaps may hide different frames, however alike they look.
fn are_same_calls(a: [Entry], b: [Entry]) -> Bool { a == b and a.all(entry => entry.is_call()) }

// Returns the shortest turn of those that fold the most entries, or 1 if nothing repeats.
fn best_turn_length(stack: [Entry]) -> Int {
  require stack.size > 0
  claim 1 <= result <= stack.size
  claim result == 1 or comes_twice(stack, result)
  claim any size in 0..=stack.size {
    (size == 0 or begins_cycle(stack, result, size))
      and is_unbeaten(stack, result, size, longest_turn)
  }

  var best = 1, most_covered = 0
  for length in 1..min(longest_turn, stack.size / 2) + 1 {
    invariant most_covered == 0 or (best < length and begins_cycle(stack, best, most_covered))
    invariant is_unbeaten(stack, best, most_covered, length - 1)

    // A turn that fits twice in the best cycle so far would only find that cycle again.
    if length * 2 <= most_covered {
      proof may_skip(stack, best, most_covered, length)
      continue
    }

    (times, covered) = count_turns(stack, length)
    if times > 1 and covered > most_covered {
      best = length
      most_covered = covered
    }
  }

  prove is_unbeaten(stack, best, most_covered, longest_turn)
  best
}
