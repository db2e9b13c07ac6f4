// Why the search for a cycle loses nothing by skipping the turns that fit twice in its best so far,
// and why identical turns are matching turns too.
part of cycles

// Any cycle of such a turn is also a cycle of a shorter turn, which has already been tried.
proof fn may_skip(stack: [Entry], may_vary: Bool, best: Int, covered: Int, length: Int) {
  require may_fold(stack, may_vary, best, covered)
    and is_unbeaten(stack, may_vary, best, covered, length - 1)
  require best < length and 2 * length <= covered
  claim is_unbeaten(stack, may_vary, best, covered, length)

  prove every size in 0..=stack.size {
    if may_fold(stack, may_vary, length, size) { size <= covered }
  } by {
    was_tried(stack, may_vary, best, covered, length, size)
  }
}

proof fn was_tried(
  stack: [Entry],
  may_vary: Bool,
  best: Int,
  covered: Int,
  length: Int,
  size: Int,
) {
  require may_fold(stack, may_vary, best, covered) and may_fold(stack, may_vary, length, size)
  require is_unbeaten(stack, may_vary, best, covered, length - 1)
  require best < length and 2 * length <= covered
  claim size <= covered

  if size <= covered { return }
  if begins_cycle(stack, best, covered) and begins_cycle(stack, length, size) {
    has_shorter_turn(stack, best, covered, length, size)
    return
  }

  // One of the two has five turns, so a cycle that's no smaller has five of the shorter turn.
  if begins_cycle(stack, best, covered) { identical_turns_match(stack, best, covered) }
  if begins_cycle(stack, length, size) { identical_turns_match(stack, length, size) }
  calls = without_lines(stack)
  has_shorter_turn(calls, best, covered, length, size)
}

proof fn has_shorter_turn(stack: [Entry], best: Int, covered: Int, length: Int, size: Int) {
  require begins_cycle(stack, best, covered) and begins_cycle(stack, length, size)
  require best < length and 2 * length <= covered

  spec root = common_turn(stack[..best], stack[..length])
  claim root.size <= best and begins_cycle(stack, root.size, size)

  (short, long) = (stack[..best], stack[..length])

  // The stack begins with the short turn and then the long one.
  turn_commutes(stack[..covered], short)

  // It also begins with the long turn and then the short one.
  turn_commutes(stack[..size], long)

  // So both are made of one shorter turn, and so is the whole cycle.
  share_a_turn(short, long)
  turns_nest(stack[..size], long, root)
}

// This is Euclid's algorithm, on lists.
spec fn common_turn(a: [Entry], b: [Entry]) -> [Entry] {
  decreases a.size + b.size

  if a.is_empty() { return b }
  if b.is_empty() { return a }
  if a.size <= b.size { common_turn(a, b[a.size..]) } else { common_turn(a[b.size..], b) }
}

proof fn share_a_turn(a: [Entry], b: [Entry]) {
  require a + b == b + a
  decreases a.size + b.size
  claim is_made_of(a, common_turn(a, b)) and is_made_of(b, common_turn(a, b))

  if a.is_empty() or b.is_empty() { return }
  if a.size <= b.size {
    rest_commutes(a, b)
    share_a_turn(a, b[a.size..])
    turns_join(a, b[a.size..], common_turn(a, b))
  } else {
    share_a_turn(a[b.size..], b)
  }
}

proof fn rest_commutes(short: [Entry], long: [Entry]) {
  require short + long == long + short and short.size <= long.size
  claim short + long[short.size..] == long and long[short.size..] + short == long
}

proof fn turn_commutes(entries: [Entry], turn: [Entry]) {
  require is_made_of(entries, turn)
  claim turn + entries == entries + turn

  if not entries.is_empty() { turn_commutes(entries[turn.size..], turn) }
}

proof fn turns_nest(entries: [Entry], turn: [Entry], shorter: [Entry]) {
  require is_made_of(entries, turn) and is_made_of(turn, shorter)
  claim is_made_of(entries, shorter)

  if entries.is_empty() { return }
  turns_nest(entries[turn.size..], turn, shorter)
  turns_join(turn, entries[turn.size..], shorter)
}

proof fn turns_join(first: [Entry], rest: [Entry], turn: [Entry]) {
  require is_made_of(first, turn)
  claim is_made_of(first + rest, turn) == is_made_of(rest, turn)

  if first.is_empty() { return }
  turns_join(first[turn.size..], rest, turn)
}

proof fn identical_turns_match(stack: [Entry], length: Int, size: Int) {
  require begins_cycle(stack, length, size)
  claim begins_cycle(without_lines(stack), length, size)

  parts_match(stack[..size], stack[..length])
}

proof fn parts_match(entries: [Entry], turn: [Entry]) {
  require is_made_of(entries, turn)
  claim is_made_of(without_lines(entries), without_lines(turn))

  if not entries.is_empty() { parts_match(entries[turn.size..], turn) }
}

proof fn repeats_match(turn: [Entry], times: Int) {
  claim without_lines(repeated(turn, times)) == repeated(without_lines(turn), times)

  if times > 0 { repeats_match(turn, times - 1) }
}

proof fn repeats_are_cycle(stack: [Entry], length: Int, times: Int, size: Int) {
  require 1 <= length <= size <= stack.size
  claim if repeated(stack[..length], times) == stack[..size] {
    is_made_of(stack[..size], stack[..length])
  }

  repeats_are_made_of(stack[..length], times)
}

proof fn repeats_are_made_of(turn: [Entry], times: Int) {
  require turn.size > 0
  claim is_made_of(repeated(turn, times), turn)

  if times <= 0 { return }
  repeats_are_made_of(turn, times - 1)
  turns_join(repeated(turn, times - 1), turn, turn)
}
