import ./cycles { fold }
import ./helpers { stack_of }

// Returns the size of each stretch, where the team's frames are "o".
fn sizes(letters: Str, first_depth: Int, tucking: Tucking) -> List<Int> {
  stretches(fold(stack_of(letters), first_depth), first_depth, ["o"], tucking)
    .map(stretch => Int(stretch.runs.size))
}

test "the throw, a cycle and the team's frames stay in sight" {
  expect sizes("abcodefgghi", 0, :all_others) == [1, 2, 1, 3, 1, 2]
}

expect sizes("abc", 5, :all_others) == [3]
expect sizes("abc", 5, :libraries) == [1, 1, 1]
expect sizes("", 0, :all_others) == []
