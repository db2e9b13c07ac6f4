// What a logger prints after a Node error, on its last line.
import ../finding { find_traces }
import ../helpers { only_trace, outline }
import ../log_helpers { Margin, behind, rows_of }

const requests = """
  request failed Error: ENOENT: no such file
      at load (/srv/app/config.js:3:9)
      at process.processTicksAndRejections (node:internal/process/task_queues:105:5) \{
    code: 'ENOENT'
  } \{ user: 7 }
  request failed TypeError: cart is null
      at total (/srv/app/cart.js:8:5)
      at process.processTicksAndRejections (node:internal/process/task_queues:105:5) \{ user: 8 }
  request failed TypeError: cart is null
      at total (/srv/app/cart.js:8:5)
      at process.processTicksAndRejections (node:internal/process/task_queues:105:5) retrying
  """

test "words after an error's brace or its last frame don't hide the failures below" {
  log = requests.replace(`} { user: 7 }`, each(`} { user: 7 }`, "} retrying", "} \{\n  user: 7\n}"))
  expect rows_of(log) == ["2 likely TypeError at total", "1 likely Error at load"]
  expect find_traces(log).all(one => one.errors.size == 1 and one.stacks[0].size == 2)
}

test "a mark of a cut among those words still counts" {
  expect rows_of(requests.replace("retrying", "[truncated]"))
    == ["1 likely Error at load", "1 likely TypeError at total", "1 doubted TypeError at total"]
}

// Each way that an error may end. The log's words go at the "#".
table Ending | text: Str {
  named      | "\n    at f (/a.js:1:1)\n    at run (node:main:2:1)#"
  only_frame | "\n    at run (node:main:2:1)#"
  anonymous  | "\n    at f (/a.js:1:1)\n    at node:main:2:1#"
  awaited    | "\n    at async /srv/my app/a.js:2:1#"
  promise    | "\n    at f (/a.js:1:1)\n    at async Promise.all (index 0)#"
  built_in   | "\n    at f (/a.js:1:1)\n    at new Promise (<anonymous>)#"
  bracketed  | "\n    at async f (C:/Program Files (x86) old/a.js:1:1)#"
  evaluated  | "\n    at async eval (eval at f (/a.js:1:1), <anonymous>:2:1)#"
  property   | "\n    at f (/a.js:1:1) \{\n  code: 'X'\n}#"
  nested     | "\n    at f (/a.js:1:1) \{\n  seen: Map(1) \{\n    \{\n      a: 1\n    } => 2\n  }\n}#"
  cause      | "\n    at f (/a.js:1:1) \{\n  [cause]: URIError: y\n      at g (/a.js:2:1)\n}#"
  inner      | "\n    at f (/a.js:1:1) \{\n  [cause]: URIError: y\n      at g (/a.js:2:1) \{\n    a: 1\n  } more\n}#"
  text_cause | "\n    at f (/a.js:1:1) \{\n  [cause]: 'y'\n}#"
  flat_cause | "\n    at f (/a.js:1:1)#\ncaused by: URIError: y\n    at run (node:main:2:1)#"
  emitted    | "\n    at f (/a.js:1:1)\nEmitted 'error' event at:\n    at run (node:main:2:1)#"
}

table Words | text: Str {
  plain     | "retrying"
  object    | `{ user: 7 }`
  opening   | "user \{\n  cause: 'busy'\n}"
  list      | "[\n  7\n]"
  unclosed  | `retrying {`
  arrow     | `=> {`
  closing   | "}"
  bracketed | "(attempt 2)"
  clock     | "at 03:12:44"
  place     | "(see /b.js:3:4)"
  level     | "ERROR"
  mention   | "after TimeoutError: no reply"
  heading   | "TimeoutError: no reply"
}

table Opening | text: Str {
  heading     | "TypeError: x"
  logged      | "request failed RangeError: x"
  any_name    | "AccessDenied: x"
}

test "whatever follows each error on its last line, the log reads as it does without that" (
  entries: List<(Opening, Ending, Words)>,
  margin: Margin,
) {
  var worded = "", bare = ""
  for (opening, ending, words) in entries.first_items(4) {
    // The log's own lines would part a flat cause from its error.
    tail = if ending == :flat_cause { words.text.cut('\n').0 } else { words.text }
    worded.add("{opening.text}{ending.text.replace("#", " {tail}")}\n")
    bare.add("{opening.text}{ending.text.replace("#", "\n".repeat(tail.count("\n")))}\n")
  }

  found = find_traces(behind(margin.text, worded))
  expect found == find_traces(bare) and found.size == min(entries.size, 4)
}

test "a mark of a cut counts in the words or on the line under them, and hides nothing" {
  mark = each(" [truncated]", " ...", " \{ body: 'ab...truncated' }", " retrying\n[truncated]")
  next = "12:00 INFO tick\nTypeError: y\n    at run (node:main:2:1)"
  found = find_traces(
    "Error: x{each(Ending.all).text.replace_first("#\n", "\n").replace("#", mark)}\n{next}"
  )
  expect found[0].verdict() is :doubtful(doubts) and doubts.count(doubt => doubt == :cut) == 1
  expect found.size == 2 and found[1].verdict() == :likely
}

test "the words may be the heading of another error, or quote its trace" {
  first = "Error: x{each(Ending.all).text.replace_first("#\n", "\n")}"
  second = each(
    "TypeError: y\n    at g (node:main:3:1)",
    "and then TypeError: y\nand more\n    at g (node:main:3:1)",
    `{"stack":"TypeError: y\n    at g (node:main:3:1)"}`,
  )
  found = find_traces(first.replace("#", " {second}"))
  expect found.size == 2 and found[0] == only_trace(first.replace("#", ""))
  expect outline(found[1]) == ["outermost TypeError: g"] and found[1].verdict() == :likely
}

test "a frame beyond the closing quote doesn't keep one in a string from being the last" {
  entry = `{"stack":"TypeError: y\n    at g (node:main:3:1) retrying"}`
  expect find_traces("{entry}\n  File \"a.py\", line 2, in f")[0] == only_trace(entry)
}

test "punctuation after the brace hides nothing either" {
  first = "Error: x{Ending.property.text.replace("#", each(", retrying", ".", "\tuser 7"))}"
  found = find_traces("{first}\nfailed TypeError: y\n    at g (node:main:3:1)")
  expect found.map(one => one.verdict()) == [:likely, :likely]
}

test "words after any frame but the last are still a cut" {
  found = only_trace(
    each(
      "Error: x\n    at f (/a.js:1:1)\n    at g (/a.js:2:1) GET /\n    at run (node:main:2:1)",
      "Error: x\n    at f (/a.js:1:1) GET /\n    at run (node:main:2:1) GET /",
      "Error: x\n    at f (/a.js:1:1) \{\n  [cause]: URIError: y\n      at g (/a.js:2:1) GET /\n}",
    )
  )
  expect found.verdict() == :doubtful([:cut])
}

test "a message's line isn't a last frame just for having a place or a time in it" {
  line =
    each("at /b.js:3:4 near x", "at Fri Jan 08 03:12:44 UTC\nand more", "at native code\nand more")
  stack = each("    at run (node:main:2:1)", "\tat a.A.main(A.java:1)")
  found = only_trace("a.TopError: x\n{line}\n{stack}")
  expect found.errors[0].message == "x\n{line}" and found.verdict() == :likely
}
