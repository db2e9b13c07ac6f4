import ./helpers { stack_of }

fn cause(of: Size, letters: Str, omitted: Size) -> Thrown {
  Thrown { link: :cause, enclosing: of, printed: stack_of(letters), omitted }
}

fn unrestored(letters: Str, count: Size) -> List<Entry> {
  stack_of(letters) + [Entry.gap(:unrestored(count))]
}

test "frames are restored from frames that were themselves restored" {
  errors = [Thrown { printed: stack_of("abcd") }, cause(0, "xy", 2), cause(1, "z", 3)]
  expect whole_stacks(errors) == [stack_of("abcd"), stack_of("xycd"), stack_of("zycd")]
}

test "they come from the enclosing error, and not from the one printed just before" {
  errors = [Thrown { printed: stack_of("abcd") }, cause(0, "xy", 1), cause(0, "z", 3)]
  expect whole_stacks(errors)[2] == stack_of("zbcd")
}

test "all of the enclosing frames can be restored, but no more" {
  outer = Thrown { printed: stack_of("ab") }
  expect whole_stacks([outer, cause(0, "x", 2)])[1] == stack_of("xab")
  expect whole_stacks([outer, cause(0, "x", 3)])[1] == unrestored("x", 3)
}

test "nothing is restored without an enclosing error, or from its missing frames" {
  errors = [Thrown { printed: stack_of("abc"), omitted: 1 }, cause(0, "x", 2)]
  expect whole_stacks(errors) == [unrestored("abc", 1), unrestored("x", 2)]
}

test "restoring stops short of frames that a logger filtered out" {
  outer = Thrown { printed: stack_of("a") + [Entry.gap(:filtered("…"))] + stack_of("bc") }
  expect whole_stacks([outer, cause(0, "x", 2)])[1] == stack_of("xbc")
  expect whole_stacks([outer, cause(0, "x", 3)])[1] == unrestored("x", 3)
}

test "nothing is restored from or to an error that has a cut in it" {
  with_cut = stack_of("a") + [Entry.gap(:cut("…"))] + stack_of("bc")
  expect whole_stacks([Thrown { printed: with_cut }, cause(0, "x", 1)])[1] == unrestored("x", 1)

  errors = [Thrown { printed: stack_of("yz") }, Thrown { ..cause(0, "", 1), printed: with_cut }]
  expect whole_stacks(errors)[1] == with_cut + unrestored("", 1)
}
