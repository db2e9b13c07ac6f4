// Restores the frames that "... 12 more" stands for: the last 12 of the enclosing error.
import ./errors { Thrown }
import ./frames { Entry }

// Returns each error's whole stack: what it printed, and then what it left out.
pub fn whole_stacks(errors: [Thrown]) -> List<List<Entry>> {
  claim result.size == errors.size
  claim every at in 0..errors.size { is_faithful(errors, result, at) }

  var stacks = List<List<Entry>>()
  for error in errors { stacks.push(error.printed + left_out(error, errors, stacks)) }

  stacks
}

// After the printed entries comes either one gap that says how many frames are missing, or exactly
// that many frames, which are the last of the enclosing error's stack.
pub spec fn is_faithful(errors: [Thrown], stacks: [List<Entry>], at: Int) -> Bool {
  error = errors[at]
  if error.omitted == 0 { return stacks[at] == error.printed }
  if stacks[at] == error.printed + [Entry.gap(:unrestored(error.omitted))] { return true }
  enclosing = error.enclosing else return false
  if enclosing >= at or error.omitted > stacks[enclosing].size { return false }
  tail = stacks[enclosing][stacks[enclosing].size - error.omitted..]
  stacks[at] == error.printed + tail and tail.all(entry => entry is :call(_))
}

// `stacks` has the whole stacks of the errors before this one.
fn left_out(error: Thrown, errors: [Thrown], stacks: [List<Entry>]) -> List<Entry> {
  if error.omitted == 0 { return [] }
  if error.enclosing is some(enclosing) and enclosing < stacks.size {
    // A cut may have taken a heading with it, so what follows it may belong to another error.
    is_cut = error.is_cut() or errors[enclosing].is_cut()
    if not is_cut and last_calls(stacks[enclosing], error.omitted) is some(tail) { return tail }
  }

  [:gap(:unrestored(error.omitted))]
}

// Returns the last `count` entries, if there are that many and none of them is a gap.
fn last_calls(stack: [Entry], count: Size) -> [Entry]? {
  if count > stack.size { return none }
  tail = stack[stack.size - count..]
  if tail.all(entry => entry.is_call()) { tail } else { none }
}
