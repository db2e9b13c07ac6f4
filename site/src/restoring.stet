// Restores the frames that "... 12 more" stands for: the last 12 of the enclosing error.
import ./errors { Thrown }
import ./frames { Entry }

// Returns each error's whole stack: what it printed, and then what it left out.
pub fn whole_stacks(errors: [Thrown]) -> List<List<Entry>> {
  claim result.size == errors.size
  claim every at in 0..errors.size { is_faithful(errors, result, at) }

  // No frame is ever made up: some error printed it.
  claim every stack in result {
    every entry in stack {
      entry is :gap(_) or any error in errors { error.printed.has(entry) }
    }
  }

  // A cut may have taken a heading with it, so what follows it may belong to another error.
  var stacks = List<List<Entry>>(), last_cut = -1
  for at, error in errors {
    invariant -1 <= last_cut < at and (last_cut == -1 or has_cut(errors[last_cut]))
    invariant every later in last_cut + 1..at { not has_cut(errors[later]) }

    if error.is_cut() { last_cut = at }
    stacks.push(error.printed + left_out(error, stacks, last_cut))
  }

  stacks
}

// After the printed entries come the last frames of the enclosing error's stack, just as many as
// were omitted. If the text doesn't show those, there's one gap that says how many are missing.
pub spec fn is_faithful(errors: [Thrown], stacks: [List<Entry>], at: Int) -> Bool {
  error = errors[at]
  if error.omitted == 0 { return stacks[at] == error.printed }
  if error.enclosing is some(enclosing) and can_supply(errors, stacks, enclosing, at) {
    stacks[at] == error.printed + stacks[enclosing][stacks[enclosing].size - error.omitted..]
  } else {
    stacks[at] == error.printed + [Entry.gap(:unrestored(error.omitted))]
  }
}

// The enclosing error comes first, its stack ends in enough frames, and there's no cut in either
// error or between them.
spec fn can_supply(errors: [Thrown], stacks: [List<Entry>], enclosing: Size, at: Int) -> Bool {
  is_unbroken = every between in enclosing..=at { not has_cut(errors[between]) }
  if enclosing >= at or not is_unbroken { return false }
  (stack, count) = (stacks[enclosing], errors[at].omitted)
  count <= stack.size and every entry in stack[stack.size - count..] { entry is :call(_) }
}

pub spec fn has_cut(error: Thrown) -> Bool {
  error.is_message_cut or any entry in error.printed { entry is :gap(:cut(_)) }
}

// `stacks` has the whole stacks of the errors before this one.
fn left_out(error: Thrown, stacks: [List<Entry>], last_cut: Int) -> List<Entry> {
  if error.omitted == 0 { return [] }
  if error.enclosing is some(enclosing) and last_cut < enclosing < stacks.size {
    if last_calls(stacks[enclosing], error.omitted) is some(tail) { return tail }
  }

  [:gap(:unrestored(error.omitted))]
}

// Returns the last `count` entries, if there are that many and none of them is a gap.
fn last_calls(stack: [Entry], count: Size) -> [Entry]? {
  if count > stack.size { return none }
  tail = stack[stack.size - count..]
  if tail.all(entry => entry.is_call()) { tail } else { none }
}
