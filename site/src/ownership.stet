// Which frames are the team's, and which of those is nearest to the original failure.
import ./frames { Entry, Frame }
import ./readers/paths { plain_path }
import ./traces { Trace }

// A place in a trace: the position of an error, and a depth in its stack, where 0 is the throw.
pub data Spot { error: Int, depth: Int }

pub fn Spot.frame_in(self, found: Trace) -> Frame? {
  claim result == if found.stacks[@error][@depth] is :call(frame) { some(frame) } else { none }

  found.stacks[@error][@depth].frame()
}

// Tidies a prefix as someone might type it, so that "com.acme.*" is "com.acme".
pub fn tidy_prefix(typed: Str) -> Text { plain_path(typed.trim()).trim_end_chars(ascii_set("./*")) }

// A prefix covers whole parts of a name, so "com.acme" doesn't cover "com.acmetools.Saw".
pub fn covers(prefix: Str, address: Str) -> Bool {
  // The parts of a path are folders. Those of a name are packages, classes and methods.
  spec has_more_parts = if address.has('/') {
    address.starts_with("{prefix}/")
  } else {
    any mark in [".", "$", "+", "`"] { address.starts_with("{prefix}{mark}") }
  }

  claim result == (prefix != "" and (address == prefix or has_more_parts))

  rest = address.strip_prefix(prefix) else return false
  if prefix.is_empty() { return false }
  next = rest.get(0) else return true
  if address.has('/') { next == '/' } else { next is '.' | '$' | '+' | '`' }
}

pub fn is_ours(entry: Entry, prefixes: [Text]) -> Bool {
  claim result == match entry {
    :call(frame) => any prefix in prefixes { covers(prefix, frame.address) }
    :gap(_) | :emitted(_) => false
  }

  entry is :call(frame) and prefixes.any(prefix => covers(prefix, frame.address))
}

// Looks in the deepest cause from its throw outward, and then in each error that wraps it.
pub fn nearest(found: Trace, prefixes: [Text]) -> Spot? {
  claim if result is some(spot) {
    is_nearest(spot, found, prefixes)
  } else {
    has_none_from(0, found, prefixes)
  }

  for error in reverse 0..found.errors.size {
    if found.errors[error].is_aside { continue }
    if found.stacks[error].find_where(entry => is_ours(entry, prefixes)) is some(depth) {
      return Spot { error, depth }
    }
  }

  none
}

pub fn nearest_frame(found: Trace, prefixes: [Text]) -> Frame? {
  claim if nearest(found, prefixes) is some(spot) {
    result is some(frame) and found.stacks[spot.error][spot.depth] == :call(frame)
  } else {
    result is none
  }

  (try nearest(found, prefixes)).frame_in(found)
}

spec fn is_nearest(spot: Spot, found: Trace, prefixes: [Text]) -> Bool {
  if not 0 <= spot.error < found.errors.size or found.errors[spot.error].is_aside { return false }
  stack = found.stacks[spot.error]
  if not 0 <= spot.depth < stack.size or not is_ours(stack[spot.depth], prefixes) { return false }
  is_first = every depth in 0..spot.depth { not is_ours(stack[depth], prefixes) }
  is_first and has_none_from(spot.error + 1, found, prefixes)
}

// The team has no frame in the chain of causes, from this error to the deepest.
spec fn has_none_from(first: Int, found: Trace, prefixes: [Text]) -> Bool {
  every at in first..found.errors.size {
    found.errors[at].is_aside or every entry in found.stacks[at] { not is_ours(entry, prefixes) }
  }
}
