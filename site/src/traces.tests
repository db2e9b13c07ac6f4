import ./helpers { stack_of, trace_of }

expect Trace.of(Reading { layout: :jvm }) is none

test "a suppressed error isn't the deepest cause, even if it's printed last" {
  aside = Thrown { link: :suppressed, is_aside: true }
  found = trace_of([Thrown {}, aside, Thrown { link: :cause }, aside])
  expect found.deepest() == 2
  expect found.chain() == [2, 0]
  expect found.asides() == [1, 3]
}

test "gaps aren't counted as frames" {
  outer = Thrown { printed: [Entry.gap(:filtered("…"))] + stack_of("abc") }
  found = trace_of([
    outer,
    Thrown { enclosing: 0, printed: stack_of("x"), omitted: 2 },
    Thrown { omitted: 4 },
  ])
  expect [0, 1, 2].map(at => found.frame_count(at)) == [3, 3, 0]
  expect [0, 1, 2].map(at => found.restored_count(at)) == [0, 2, 0]
}

test "the verdict gives every reason for doubt" {
  expect trace_of([Thrown {}]).verdict() == :likely

  damaged = Thrown { printed: [:gap(:cut("at com.ac"))], omitted: 3 }
  expect trace_of([damaged], doubts: [:no_start]).verdict()
    == :doubtful([:no_start, :cut, :unrestored])
}
