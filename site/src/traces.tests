import ./helpers { stack_of, trace_of }

expect Trace.of(Reading { layout: :jvm }) is none
expect Trace.of(Reading { layout: :jvm, errors: [Thrown { is_aside: true }] }) is none

test "a suppressed error isn't the deepest cause, even if it's printed last" {
  aside = Thrown { link: :suppressed, is_aside: true }
  found = trace_of([Thrown {}, aside, Thrown { link: :cause }, aside])
  expect found.deepest() == 2
  expect found.chain() == [2, 0]
  expect found.asides() == [1, 3]
}

test "gaps aren't counted as frames" {
  outer = Thrown { printed: [Entry.gap(:filtered("…"))] + stack_of("abc") }
  found = trace_of([
    outer,
    Thrown { enclosing: 0, printed: stack_of("x"), omitted: 2 },
    Thrown { omitted: 4 },
  ])
  expect [0, 1, 2].map(at => found.frame_count(at)) == [3, 3, 0]
  expect [0, 1, 2].map(at => found.restored_count(at)) == [0, 2, 0]
}

test "matching lines take their count, an Emitted row takes no number, and restored frames count on" {
  rows: List<Entry> = [:gap(:shared_with_cause(5)), :emitted("at:")]
  found = trace_of([
    Thrown { printed: stack_of("abc") },
    Thrown { enclosing: 0, printed: stack_of("x") + rows + stack_of("y"), omitted: 2 },
  ])
  expect found.frame_numbers(1) == [1, 6, 6, 7, 8, 9]
  expect found.left_out(0) == [] and found.left_out(1) == stack_of("bc")
}

test "any other gap takes one number" {
  gap = Entry.gap(each(:unrestored(5), :filtered("… 5 skipped"), :cut("…")))
  expect trace_of([Thrown { printed: [gap] + stack_of("a") }]).frame_numbers(0) == [1, 2]
}

test "the largest counts that the text can state still add up" {
  printed = [Entry.gap(:shared_with_cause(1 << 56))].repeat(256)
  expect trace_of([Thrown { printed }]).frame_numbers(0).last() == i128(1) << 64
}

test "the verdict gives every reason for doubt" {
  expect trace_of([Thrown {}]).verdict() == :likely

  damaged = Thrown { printed: [:gap(:cut("at com.ac"))], omitted: 3 }
  expect trace_of([damaged], doubts: [:no_start]).verdict()
    == :doubtful([:no_start, :cut, :unrestored])
}
