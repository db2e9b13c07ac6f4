// A trace, and how much it can be trusted to say about the original cause.
import ./errors { Thrown }
import ./frames { Entry, Frame }
import ./restoring

pub table Layout | label: Str {
  jvm            | "Java"
  python         | "Python"
  node           | "Node.js"
  dotnet         | ".NET"
}

// A sign that the text may not have the original cause in it.
pub table Doubt   | reason: Str {
  no_start        | "The start of the trace seems to be missing."
  no_end          | "The trace stops with no sign of a proper ending."
  cut             | "A line breaks off, or says that text was removed."
  unrestored      | "Some omitted frames couldn't be restored from an enclosing error."
  flattened       | "The indentation is lost, so a cause may belong to a suppressed error."
  unprinted_cause | "The deepest error has no stack, and any cause of its own may be hidden."
  interrupted     | "The next trace has no start, so it may be the rest of this one."
  grouped         | "A group of several errors is involved, and any of them could have come first."
  guessed_name    | "A message names another error, and the frames may be that error's."
}

// There is no case for certainty, on purpose. A trace that's cut between two of its errors is, to
// the letter, a whole trace of fewer errors, so no text can show that it wasn't cut.
pub type Verdict = likely | doubtful(List<Doubt>)

// What a reader found in the text. The outermost error comes first.
pub data Reading {
  layout: Layout,
  errors: List<Thrown> = [],
  doubts: List<Doubt> = [],
  // The positions of the line by which the trace was recognized, and of the first line after it.
  start: Int = 0,
  end: Int = 0,
  // No mark of a cut that's above this position counts against the next trace.
  marks_count_from: Int = 0,
}

pub type Trace {
  pub readonly layout: Layout,
  pub readonly errors: List<Thrown>,
  pub readonly stacks: List<List<Entry>>,
  doubts: List<Doubt>,
}
  claim @errors.size > 0 and not @errors[0].is_aside
  claim @stacks.size == @errors.size
  claim every at in 0..@errors.size { restoring.is_faithful(@errors, @stacks, at) }

pub fn Trace.of(take reading: Reading) -> Trace? {
  claim (result is none) == (reading.errors.is_empty() or reading.errors[0].is_aside)
  claim if result is some(made) {
    made.layout == reading.layout
      and made.errors == reading.errors
      and made.doubts == reading.doubts
  }

  if (try reading.errors.first()).is_aside { return none }
  stacks = restoring.whole_stacks(reading.errors)
  Trace { layout: reading.layout, errors: reading.errors, stacks, doubts: reading.doubts }
}

// The positions of the errors in the chain of causes, from the deepest to the outermost.
pub fn Trace.chain(self) -> List<Int> {
  claim every at: Int {
    result.has(at) == (0 <= at < @errors.size and not @errors[at].is_aside)
  }

  claim every i in 1..result.size { result[i - 1] > result[i] }
  claim result.first() == @deepest() and result.last() == 0

  @positions(is_aside: false).reversed()
}

// The positions of all the other errors, in the order in which they were printed.
pub fn Trace.asides(self) -> List<Int> {
  claim every at: Int {
    result.has(at) == (0 <= at < @errors.size and @errors[at].is_aside)
  }

  claim every i in 1..result.size { result[i - 1] < result[i] }

  @positions(is_aside: true)
}

fn Trace.positions(self, is_aside: Bool) -> List<Int> {
  List.filled_by(@errors.size, at => Int(at)).filter(at => @errors[at].is_aside == is_aside)
}

// The position of the deepest cause that the text shows.
pub fn Trace.deepest(self) -> Int {
  claim 0 <= result < @errors.size and not @errors[result].is_aside
  claim every later in result + 1..@errors.size { @errors[later].is_aside }

  @errors.find_last_where(error => not error.is_aside) else panic("the first error is in the chain")
}

// Where the deepest cause was thrown, as far as its stack shows.
pub fn Trace.innermost_frame(self) -> Frame? {
  @stacks[@deepest()].first_where(entry => entry.is_call())?.frame()
}

pub fn Trace.verdict(self) -> Verdict {
  claim (result is :likely) == (@doubts.is_empty() and not @has_cut() and not @lacks_frames())
  claim (result is :likely) == every reason: Doubt { not @is_doubted_for(reason) }

  // It gives every reason that there is, and no other.
  claim if result is :doubtful(reasons) {
    every reason: Doubt { reasons.has(reason) == @is_doubted_for(reason) }
  }

  var doubts = copy @doubts
  if not doubts.has(:cut) and @errors.any(error => error.is_cut()) { doubts.push(:cut) }
  if @stacks.any(stack => stack.any(entry => entry is :gap(:unrestored(_)))) {
    doubts.push(:unrestored)
  }

  if doubts.is_empty() { :likely } else { :doubtful(doubts) }
}

pub spec fn Trace.is_doubted_for(self, reason: Doubt) -> Bool {
  @doubts.has(reason)
    or (reason == :cut and @has_cut())
    or (reason == :unrestored and @lacks_frames())
}

spec fn Trace.has_cut(self) -> Bool {
  any error in @errors { restoring.has_cut(error) }
}

spec fn Trace.lacks_frames(self) -> Bool {
  any stack in @stacks {
    any entry in stack { entry is :gap(:unrestored(_)) }
  }
}

// What stands in place of an error's "... 12 more": those frames, or else a gap.
pub fn Trace.left_out(self, at: Int) -> [Entry] {
  claim @errors[at].printed + result == @stacks[at]

  @stacks[at][@errors[at].printed.size..]
}

pub fn Trace.frame_count(self, at: Int) -> Int {
  claim result == @stacks[at].count(entry => entry is :call(_))

  @stacks[at].count(entry => entry.is_call())
}

// The number that's shown for each depth of a stack. Node's matching lines take as many numbers as
// they state, any other gap takes one, and an "Emitted" row takes none. The text may state counts
// whose sum is too much for an Int.
pub fn Trace.frame_numbers(self, at: Int) -> List<i128> {
  claim result.size == @stacks[at].size
  claim every depth, shown in result { shown == @stacks[at][..depth + 1].sum(numbers_taken) }

  var numbers = List<i128>(), number = i128(0)
  for entry in @stacks[at] {
    if entry is :gap(:shared_with_cause(count)) {
      number += count
    } else if entry is not :emitted(_) {
      number += 1
    }

    numbers.push(number)
  }

  numbers
}

spec fn numbers_taken(entry: Entry) -> Int {
  match entry {
    :gap(:shared_with_cause(count)) => count
    :call(_) | :gap(_) => 1
    :emitted(_) => 0
  }
}

// This is the count that the text stated, or 0 if a gap stands in place of those frames.
pub fn Trace.restored_count(self, at: Int) -> Int {
  spec error = @errors[at]
  spec has_gap = @stacks[at] == error.printed + [Entry.gap(:unrestored(error.omitted))]
  claim result == if has_gap { 0 } else { error.omitted }

  @left_out(at).count(entry => entry.is_call())
}
