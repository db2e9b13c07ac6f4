import ../cases { python_chain }
import ../finding { find_traces }
import ../helpers { only_trace, outline }
import ../log_helpers { behind }

fn recursion(count: Str) -> Text {
  frames = "  File \"a.py\", line 2, in f\n    f()\n".repeat(3)
  "Traceback (most recent call last):\n{frames}  [Previous line repeated {count}]\nRecursionError"
}

test "the errors and their frames are put in the same order as the JVM's" {
  unindented = python_chain.lines().map(line => line.trim()).join("\n")
  found =
    only_trace(each(python_chain, unindented, "ERROR:root:failed\n{python_chain}\nINFO: going on"))
  expect outline(found) == [
    "outermost KeyboardInterrupt: <module>",
    "context ValueError: load run",
    "cause KeyError: price load",
  ]
  expect found.errors.map(error => error.message) == ["", "two\nlines", "'a'"]
  expect found.stacks[2][0] == :call(Frame {
    name: "price",
    place: "/srv/a.py:4",
    file: "/srv/a.py",
    address: "/srv/a.py",
    code: "prices[sku]",
  })

  expect found.verdict() == :likely
}

test "a cut start is noticed, unless it falls just before a traceback" {
  kept = python_chain.lines()[each(1..24)..].join("\n").trim()
  for found in find_traces(kept) {
    expect (found.verdict() == :likely) == kept.starts_with("Traceback")
  }
}

test "a traceback that stops before it names its error is cut short" {
  kept = python_chain.lines()[..each(1, 2, 3, 6, 9, 11, 14, 23)].join("\n")
  expect only_trace(kept + each("", "\nINFO: going on")).verdict() == :doubtful([:no_end])
}

test "a marked cut among the frames is noticed" {
  found = only_trace(python_chain.replace("  File \"<frozen runpy>\", line 7, in run", "  ..."))
  expect found.verdict() == :doubtful([:cut])
}

test "a repeated line stands for that many more frames" {
  expect only_trace(recursion("1 more time")).frame_count(0) == 4
  expect only_trace(recursion("996 more times")).frame_count(0) == 999
  expect outline(only_trace(recursion("9999999999 more times")))
    == ["outermost RecursionError: ? f f f"]
}

test "an error's class may have been defined in a function" {
  found = only_trace(python_chain.replace("KeyError", "price.<locals>.Unknown"))
  expect outline(found)[2] == "cause Unknown: price load" and found.verdict() == :likely
}

// Python 3.11 printed this.
test "a line of source may begin with a bar" {
  found = only_trace("""
    Traceback (most recent call last):
      File "/srv/a.py", line 3, in build
        | parser
          ^^^^^^
    NameError: name 'parser' is not defined
    """)
  expect outline(found) == ["outermost NameError: build"]
}

table Token | text: Str {
  name      | "total"
  bar       | "|"
  plus      | "+"
  minus     | "-"
  dots      | "..."
  level     | " ERROR "
  error     | "KeyError: "
  at        | "at "
}

test "whatever a line of source has in it, only its frame's code changes" (tokens: List<Token>) {
  code: Text = "{tokens.map(token => token.text).join("")} x".trim()
  margin = each("", "  | ", "api | ")
  found = only_trace(behind(margin, python_chain.replace("prices[sku]", code)))
  expect outline(found) == outline(only_trace(python_chain)) and found.verdict() == :likely
  expect found.stacks[2][0].frame()?.code == code
}

const wire = """
  Traceback (most recent call last):
    File "/srv/app/wire.py", line 2, in f
      raise struct.error("ERROR in header")
  """

test "an error with a lower-case name keeps it when its message has a level" {
  found = only_trace("{wire}\nstruct.error: ERROR in header")
  error = found.errors[0]
  expect error.kind == "struct.error" and error.line == 4 and error.message == "ERROR in header"
  expect found.verdict() == :likely
}

table Word | text: Str {
  plain    | "header"
  level    | "ERROR"
  label    | "FATAL:"
  bar      | "|"
  cut      | "[truncated]"
  escaped  | `\n  File "b.py", line 2, in g`
}

test "whatever its message says, an error that ends in error reads as one that ends in Error" (
  words: List<Word>,
) {
  message = words.map(word => " {word.text}").join("")
  flattened = "Traceback (most recent call last):\nFile \"a.py\", line 1, in f"
  for frames in [wire, flattened] {
    for margin in ["", "2027-01-08T03:12:44Z "] {
      for rest in ["", "\n\n{python_chain.lines()[8..].join("\n")}"] {
        text = behind(margin, "{frames}\n#:{message}{rest}")
        usual = only_trace(text.replace("#", "KeyError"))
        for name in ["struct.error", "socket.gaierror", "error"] {
          found = only_trace(text.replace("#", name))
          deepest = found.errors[found.deepest()]
          expect deepest == Thrown { ..usual.errors[usual.deepest()], kind: name }
          expect found.stacks == usual.stacks and found.verdict() == usual.verdict()
        }
      }
    }
  }
}

test "the log's own line under a traceback's frames isn't its error" {
  line = each(
    "2027-01-08 03:12:44 db.error: ERROR lost",
    "2027-01-08T03:12:44Z db.error: ERROR lost",
    "db.errors: ERROR lost",
    "\ndb.error: ERROR lost",
  )
  expect only_trace("{wire}\n{line}").verdict() == :doubtful([:no_end])
}

test "with no indentation, a line of source may still begin like such an error" {
  found = only_trace("File \"a.py\", line 1, in f\nerror: str = f()\nKeyError: 1")
  expect outline(found) == ["outermost KeyError: f"]
}
