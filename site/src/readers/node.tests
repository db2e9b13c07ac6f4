import ../finding { find_traces }
import ../helpers { nearest_in, only_trace, outline }
import ../log_helpers { behind }

const nested = """
  TypeError: top
      at serve (/srv/a.js:2:40)
      ... 5 lines matching cause stack trace ...
      at run (node:internal/main/run_main_module:36:49) \{
    request: \{
      cause: 'a property of something else'
    },
    [cause]: RangeError: mid
        at load (/srv/a.js:2:40) \{
      [cause]: Error: connect ECONNREFUSED
      second line
          at connect (/srv/a.js:1:22)
          at load (/srv/a.js:2:21) \{
        code: 'X',
        meta: [Object]
      }
    }
  }
  """

fn with_properties(properties: Str) -> Text {
  "Error: top\n    at serve (/srv/a.js:1:1) \{\n  {properties}\n}"
}

test "causes are read from among the properties, and no frames are taken from them" {
  found = only_trace("/srv/a.js:2\n  throw new TypeError(m)\n  ^\n\n{nested}\n\nNode.js v22.1.0")
  expect outline(found)
    == ["outermost TypeError: serve ? run", "cause RangeError: load", "cause Error: connect load"]
  expect found.errors[2].message == "connect ECONNREFUSED\nsecond line"
  expect found.verdict() == :likely
}

test "a cut end is noticed, wherever it falls" {
  for found in find_traces(nested.first_bytes(each(0..nested.size))) {
    expect found.verdict() != :likely
  }
}

test "a cut start is noticed" {
  expect only_trace(nested.lines()[each(1, 7)..].join("\n")).verdict() == :doubtful([:no_start])
}

test "a brace that's never closed doesn't swallow the next trace" {
  found = find_traces("{nested.lines()[..9].join("\n")}\n{nested}")
  expect found.map(one => one.verdict()) == [:doubtful([:no_end]), :likely]
}

test "a cause that Node has abbreviated may hide others" {
  found = only_trace(with_properties("[cause]: [TypeError]"))
  expect found.errors[1].kind == "TypeError"
  expect found.verdict() == :doubtful([:unprinted_cause])
}

test "an empty or circular cause is no cause" {
  expect only_trace(
    with_properties(each("cause: undefined,", "[cause]: [Circular *1]"))
  ).errors.size == 1
}

test "a cause that refers to itself keeps its name" {
  found = only_trace(with_properties("[cause]: <ref *1> TypeError: low\n      at f (/a.js:1:1)"))
  expect found.errors[1].headline() == "TypeError: low"
}

test "a Map whose key takes several lines doesn't hide the cause" {
  map = "seen: Map(1) \{\n    \{\n      id: 1\n    } => 2\n  },"
  found = only_trace(with_properties("{map}\n  [cause]: TypeError: low\n      at f (/a.js:1:1)"))
  expect outline(found)[1] == "cause TypeError: f" and found.verdict() == :likely
}

type Value = number | cycle | list(List<Value>) | object(List<Value>) | map(List<(Value, Value)>)

// This follows util.inspect, for values that are too long for one line.
fn inspected(value: Value) -> Text {
  match value {
    :number => "1"
    :cycle => bracketed("<ref *2> \{", ["self: [Circular *2]"], "}")
    :list(items) => bracketed("[", items.map(inspected), "]")
    :object(items) => bracketed("\{", items.map(item => "cause: {inspected(item)}"), "}")
    :map(pairs) =>
      bracketed("Map(2) \{", pairs.map(pair => "{inspected(pair.0)} => {inspected(pair.1)}"), "}")
  }
}

fn bracketed(opening: Str, items: [Text], closing: Str) -> Text {
  "{opening}\n{behind("  ", items.join(",\n"))}\n{closing}"
}

test "whatever else an error holds, its cause is read the same" (value: Value, mark: u8?) {
  property = "data: {inspected(value).replace("\n", "\n  ")},"
  heading = "{mark.map(number => "<ref *{number}> ") else ""}TypeError: low"
  found = only_trace(with_properties("{property}\n  [cause]: {heading}\n      at f (/a.js:1:1)"))
  expect outline(found) == ["outermost Error: serve", "cause TypeError: f"]
  expect found.verdict() == :likely
}

test "errors in other properties are beside the chain" {
  members = "[errors]: [\n    URIError: a\n        at a (/a.js:1:1),\n    EvalError: b\n        at b (/a.js:1:1)\n  ],"
  found = only_trace(with_properties("{members}\n  cause: RangeError: c\n      at c (/a.js:1:1)"))
  expect outline(found)[1..] == ["member URIError: a", "member EvalError: b", "cause RangeError: c"]
  expect found.chain() == [3, 0]
}

test "a logger's flat causes are read too" {
  found =
    only_trace("Error: a\n    at a (/a.js:1:1)\ncaused by: URIError: b\n    at async b (/a.js:1:1)")
  expect outline(found) == ["outermost Error: a", "cause URIError: async b"]
  expect found.verdict() == :likely
}

type Depth = Int where 1 <= it <= frame_limit

test "an emitted error is one error with both its stacks, whatever their sizes" (
  own: Depth?,
  later: Depth,
  has_cause: Bool,
) {
  before = own else 0
  text = "Error: x"
    + "\n    at made (/lib/a.js:1:1)".repeat(before)
    + "\nEmitted 'error' event {each("", "on Socket instance ")}at:"
    + "\n    at emit (/srv/app/a.js:2:1)"
    + "\n    at run (/lib/a.js:3:1)".repeat(later - 1)
    + if has_cause {
      " \{\n  [cause]: URIError: y\n      at low (/lib/a.js:4:1)\n}"
    } else {
      ""
    }

  found = only_trace(text)
  expect found.errors[0].message == "x" and found.frame_count(0) == before + later
  expect outline(found)[1..].join("") == if has_cause { "cause URIError: low" } else { "" }
  expect nearest_in(found) is some(words)
    and words.starts_with("emit: Frame {before + 1} of Error.")

  // With neither a brace nor a full stack, the text may have been cut.
  expect (found.verdict() == :likely) == (has_cause or later == frame_limit)
}

const thrown = "Error: x\n    at made (node:net:1:1)\n"
const emission = "Emitted 'error' event on Server instance at:\n    at emit (node:net:2:1)"

test "a cut in or just after an Emitted line is noticed" {
  expect only_trace(thrown + emission.first_bytes(each(1..emission.size))).verdict() != :likely
}

test "frames that Node abbreviates after an Emitted line are a gap" {
  found = only_trace(
    "{thrown}{emission}\n    [... lines matching original stack trace ...]\n    at run (node:main:1:1)"
  )
  expect outline(found) == ["outermost Error: made ? emit ? run"] and found.verdict() == :likely
}

test "it's the outermost error that was emitted, and not its flat cause" {
  expect outline(only_trace("{thrown}caused by: URI{thrown}{emission}"))
    == ["outermost Error: made ? emit", "cause URIError: made"]
}
