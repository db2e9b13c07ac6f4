import ./frames { Frame }
import ./helpers { stack_of }

type Letter = a | b | c

// Returns each run's start, the length of its turn, and how many turns it has.
fn shape(letters: Str) -> List<(Int, Int, Int)> {
  fold(stack_of(letters)).map(run => (run.start, Int(run.turn.size), Int(run.times)))
}

expect shape("") == []
expect shape("abc") == [(0, 1, 1), (1, 1, 1), (2, 1, 1)]
expect shape("aaaaaa") == [(0, 1, 6)]

test "a turn that's only begun stays outside the cycle" {
  expect shape("xabcabcaby") == [(0, 1, 1), (1, 3, 2), (7, 1, 1), (8, 1, 1), (9, 1, 1)]
}

test "a short repeat doesn't hide the longer cycle that it begins" {
  expect shape("aabaabaab") == [(0, 3, 3)]
}

test "the runs unfold to the stack, each from where it says it starts" (letters: List<Letter>) {
  stack = stack_of(letters.map(letter => letter.name).join(""))
  var entries = List<Entry>()
  for run in fold(stack) {
    expect run.start == entries.size
    entries.extend(run.unfold())
  }

  expect entries == stack
}

test "pure recursion folds into one run" (letters: List<Letter>, extra_turns: u8) {
  turn = "z" + letters.map(letter => letter.name).join("").first_bytes(20)
  runs = fold(stack_of(turn.repeat(Int(extra_turns) + 2)))
  expect runs == [Run { start: 0, turn: stack_of(turn), times: Int(extra_turns) + 2 }]
}

test "a gap is never part of a cycle, since its frames may differ each time" {
  gap = Entry.gap(:filtered("... 3 frames skipped"))
  expect fold([gap, gap]).size == 2
  expect fold(stack_of("a") + [gap] + stack_of("a") + [gap]).size == 4
}

test "a turn of 200 frames is folded, and one of 201 isn't" {
  (length, rows) = each((200, 1), (201, 402))
  turn = List.filled_by(length, at => Entry.call(Frame { name: "f{at}" }))
  expect fold(turn + turn).size == rows
}
