import ./frames { Frame }
import ./helpers { stack_of }

type Letter = a | b | c

// Returns each run's start, the length of its turn, and how many turns it has.
fn shape(letters: Str) -> List<(Int, Int, Int)> {
  fold(stack_of(letters), 0).map(run => (run.start, Int(run.turn.size), Int(run.times)))
}

expect shape("") == []
expect shape("abc") == [(0, 1, 1), (1, 1, 1), (2, 1, 1)]
expect shape("aaaaaa") == [(0, 1, 6)]

test "a turn that's only begun stays outside the cycle" {
  expect shape("xabcabcaby") == [(0, 1, 1), (1, 3, 2), (7, 1, 1), (8, 1, 1), (9, 1, 1)]
}

test "a short repeat doesn't hide the longer cycle that it begins" {
  expect shape("aabaabaab") == [(0, 3, 3)]
}

test "the runs unfold to the stack, each from where it says it starts" (letters: List<Letter>) {
  stack = stack_of(letters.map(letter => letter.name).join(""))
  var entries = List<Entry>()
  for run in fold(stack, 0) {
    expect run.start == entries.size
    entries.extend(run.unfold())
  }

  expect entries == stack
}

test "pure recursion folds into one run" (letters: List<Letter>, extra_turns: u8) {
  turn = "z" + letters.map(letter => letter.name).join("").first_bytes(20)
  runs = fold(stack_of(turn.repeat(Int(extra_turns) + 2)), 0)
  expect runs == [Run { start: 0, turn: stack_of(turn), times: Int(extra_turns) + 2 }]
}

test "a gap is never part of a cycle, since its frames may differ each time" {
  gap = Entry.gap(:filtered("... 3 frames skipped"))
  expect fold([gap, gap], 0).size == 2
  expect fold(stack_of("a") + [gap] + stack_of("a") + [gap], 0).size == 4
}

test "a turn of 200 frames is folded, and one of 201 isn't" {
  (length, rows) = each((200, 1), (201, 402))
  turn = List.filled_by(length, at => Entry.call(Frame { name: "f{at}" }))
  expect fold(turn + turn, 0).size == rows
}

// Returns a call of `name` from each of the lines.
fn calls(name: Str, lines: [Int]) -> List<Entry> {
  lines.map(line => Entry.call(Frame { name, place: "A:{line}", file: "A" }))
}

// Returns the length of each run's turn, how many turns it has, and whether its lines vary.
fn rows(stack: [Entry], first_depth: Int) -> List<(Int, Int, Bool)> {
  fold(stack, first_depth).map(run => (Int(run.turn.size), Int(run.times), run.lines_vary()))
}

test "only identical turns take in the top row, even if varied ones would take in more" {
  stack = calls("f", [1, 1, 2, 3, 2, 3, 4])
  expect rows(stack, 0) == [(1, 2, false), (1, 5, true)]
  expect rows(stack, 1) == [(1, 7, true)]
}

test "of two cycles with as many frames, the one with the shorter turn wins, even if it varies" {
  expect rows(calls("f", [1, 2, 1, 2, 1, 2]), 1) == [(1, 6, true)]
  expect rows(calls("f", [1, 2, 1, 2]), 1) == [(2, 2, false)]
}

test "identical turns win over varied ones if they take in more" {
  turn = calls("f", [1, 2, 3, 4, 5]) + calls("g", [1])
  expect rows(turn + turn, 1) == [(6, 2, false)]
}

test "a turn of 200 frames is folded if its lines vary, and one of 201 isn't" {
  (length, count) = each((200, 1), (201, 1005))
  stack = List.filled_by(5 * length, at => calls("f{at % length}", [at])[0])
  expect fold(stack, 1).size == count
}

table Callee | name: Str | parameters: Str | file: Str {
  walk       | "walk"    | "(Node)"        | "Tree"
  visit      | "visit"   | "(Node)"        | "Tree"
  overload   | "walk"    | "(Leaf)"        | "Tree"
  namesake   | "walk"    | "(Node)"        | "Bush"
}

// What a row of a stack is made from. With no callee, it's a gap.
data Step { callee: Callee?, line: Int }

// Some turns of a recursion. Each bit of `lines` picks one call's line.
data Recursion { turn: List<Callee?>, times: u8, lines: u32 }

fn steps_in(recursion: Recursion) -> List<Step> {
  callees = recursion.turn.first_items(3).repeat(Int(recursion.times) % 8 + 1)
  List.filled_by(callees.size, at => Step {
    callee: callees[at],
    line: (recursion.lines >> at) & 1,
  })
}

fn entry_for(step: Step) -> Entry {
  callee = step.callee else return :gap(:filtered("…"))
  :call(Frame {
    name: callee.name,
    parameters: callee.parameters,
    place: "{callee.file}:{step.line}",
    file: callee.file,
    code: "line {step.line}",
  })
}

// A slow model of README.md's rule, which tries every length and count of turns.
fn first_row(steps: [Step], is_top: Bool) -> (Int, Int, Bool) {
  var best = (1, 1, false)
  for length in 1..=steps.size {
    for times in 2..steps.size / length + 1 {
      (taken, copies) = (steps[..length * times], steps[..length].repeat(times))
      if taken.any(step => step.callee is none) { break }
      if taken.map(step => step.callee) != copies.map(step => step.callee) { break }
      varies = taken != copies
      if varies and (is_top or times < 5) { continue }
      if taken.size > best.0 * best.1 { best = (length, times, varies) }
    }
  }

  best
}

test "any stack has the model's rows, and unfolds to itself" (recursions: List<Recursion>) {
  first_depth = each(0, 3)
  steps = recursions.first_items(4).flat_map(recursion => steps_in(recursion))
  var expected = List<(Int, Int, Bool)>(), at = 0
  while at < steps.size {
    row = first_row(steps[at..], first_depth + at == 0)
    expected.push(row)
    at += row.0 * row.1
  }

  stack = steps.map(entry_for)
  expect rows(stack, first_depth) == expected
  expect fold(stack, first_depth).flat_map(run => run.unfold()) == stack
}
