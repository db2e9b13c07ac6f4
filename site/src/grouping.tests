import ./cases
import ./errors { Thrown }
import ./finding { find_sightings }
import ./frames { Entry }
import ./helpers { stack_of, trace_of }
import ./log_helpers { behind }
import ./traces { Reading }

fn groups_in(text: Str, prefixes: [Text] = cases.team) -> List<List<Int>> {
  group(find_sightings(text), prefixes)
}

fn are_grouped(one: Trace, other: Trace) -> Bool {
  group([Sighting { trace: one }, Sighting { trace: other }], []).size == 1
}

test "the team's nearest frame tells failures apart, once it's known" {
  expect groups_in(cases.incident) == [[0], [1, 2], [3]]
  expect groups_in(cases.incident, prefixes: []) == [[0], [1, 2, 3]]
}

test "a wrapper's name and a cut tell failures apart, but a suppressed error doesn't" {
  expect groups_in(cases.orders) == [[0, 1], [2], [3]]
}

const wrapped = """
  a.TopError: x
  \tat org.web.Filter.pass(Filter.java:1)
  \tat com.acme.Pay.charge(Pay.java:4)
  \tat com.acme.App.main(App.java:9)
  Caused by: a.MidError: y
  \t... 3 more
  Caused by: a.LowError: z
  \tat org.lib.Net.send(Net.java:2)
  \t... 2 more
  """

test "any one difference that the rule names makes another failure" {
  other = each(
    wrapped.replace("a.TopError", "b.TopError"),
    wrapped.replace("a.LowError", "b.LowError"),
    wrapped.replace("Top", "#").replace("Mid", "Top").replace("#", "Mid"),
    wrapped.replace("Net.send", "Net.dial"),
    wrapped.replace("Net.java:2", "Net.java:3"),
    wrapped.replace("Pay.charge", "Pay.refund"),
    wrapped.replace("Pay.java:4", "Pay.java:5"),
    wrapped.replace("com.acme", "org.acme"),
    wrapped.replace(": z", ": z [truncated]"),
  )
  expect groups_in("{wrapped}\n\n{other}") == [[0], [1]]
}

test "no other difference does" {
  other = each(
    wrapped.replace(": x", ": w").replace(": z", ": two\nlines"),
    wrapped.replace("Filter.java:1", "Filter.java:2"),
    wrapped.replace("App.java:9", "App.java:8"),
    behind("api | ", "2027-01-08 03:12:44 ERROR failed\n{wrapped}"),
  )
  expect groups_in("{wrapped}\n\n{other}") == [[0, 1]]
}

test "the innermost frame may be restored, or lie beyond a gap, or be lacking" {
  top = Thrown { printed: stack_of("ab") }
  low = Thrown { link: :cause, enclosing: 0 }
  printed = trace_of([top, Thrown { ..low, printed: stack_of("b") }])
  filtered = [Entry.gap(:filtered("... 2 frames skipped"))] + stack_of("b")
  expect are_grouped(printed, trace_of([top, Thrown { ..low, omitted: 1 }]))
  expect are_grouped(printed, trace_of([top, Thrown { ..low, printed: filtered }]))
  expect not are_grouped(printed, trace_of([top, Thrown { ..low, omitted: 2 }]))
  expect not are_grouped(printed, trace_of([top, low]))
  expect are_grouped(trace_of([Thrown {}, low]), trace_of([top, low]))
}

test "the runtime counts, but not an overload's parameters" {
  made = Trace.of(Reading { layout: :node, errors: [Thrown {}] }) else panic("that's a trace")
  expect not are_grouped(made, trace_of([Thrown {}]))
  expect groups_in("A.LowError\n   at A.F(Int32 id)\nA.LowError\n   at A.F(String id)") == [[0, 1]]
}

test "the reasons for doubt count, in any order" (first: List<Doubt>, second: List<Doubt>) {
  one = trace_of([Thrown {}], doubts: first)
  expect are_grouped(one, trace_of([Thrown {}], doubts: first.reversed() + first))
  expect are_grouped(one, trace_of([Thrown {}], doubts: second))
    == (Set.of(first) == Set.of(second))
}
