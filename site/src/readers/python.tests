import ../finding { find_traces }
import ../helpers { nearest_in, only_trace, outline }
import ../log_helpers { behind }

const chained = """
  Traceback (most recent call last):
    File "/srv/a.py", line 9, in load
      price(sku)
    File "/srv/a.py", line 4, in price
      prices[sku]
      ~~~~~~^^^^^
  KeyError: 'a'

  The above exception was the direct cause of the following exception:

  Traceback (most recent call last):
    File "<frozen runpy>", line 7, in run
    File "/srv/a.py", line 11, in load
      raise ValueError(reason) from e
  ValueError: two

  lines

  During handling of the above exception, another exception occurred:

  Traceback (most recent call last):
    File "/srv/a.py", line 20, in <module>
      sleep(9)
  KeyboardInterrupt
  """

fn recursion(count: Str) -> Text {
  frames = "  File \"a.py\", line 2, in f\n    f()\n".repeat(3)
  "Traceback (most recent call last):\n{frames}  [Previous line repeated {count}]\nRecursionError"
}

test "the errors and their frames are put in the same order as the JVM's" {
  unindented = chained.lines().map(line => line.trim()).join("\n")
  found = only_trace(each(chained, unindented, "ERROR:root:failed\n{chained}\nINFO: going on"))
  expect outline(found) == [
    "outermost KeyboardInterrupt: <module>",
    "context ValueError: load run",
    "cause KeyError: price load",
  ]
  expect found.errors.map(error => error.message) == ["", "two\nlines", "'a'"]
  expect found.stacks[2][0] == :call(Frame {
    name: "price",
    place: "/srv/a.py:4",
    file: "/srv/a.py",
    address: "/srv/a.py",
    code: "prices[sku]",
  })

  expect found.verdict() == :likely
}

test "a cut start is noticed, unless it falls just before a traceback" {
  kept = chained.lines()[each(1..24)..].join("\n").trim()
  for found in find_traces(kept) {
    expect (found.verdict() == :likely) == kept.starts_with("Traceback")
  }
}

test "a traceback that stops before it names its error is cut short" {
  kept = chained.lines()[..each(1, 2, 3, 6, 9, 11, 14, 23)].join("\n")
  expect only_trace(kept + each("", "\nINFO: going on")).verdict() == :doubtful([:no_end])
}

test "a marked cut among the frames is noticed" {
  found = only_trace(chained.replace("  File \"<frozen runpy>\", line 7, in run", "  ..."))
  expect found.verdict() == :doubtful([:cut])
}

test "a repeated line stands for that many more frames" {
  expect only_trace(recursion("1 more time")).frame_count(0) == 4
  expect only_trace(recursion("996 more times")).frame_count(0) == 999
  expect outline(only_trace(recursion("9999999999 more times")))
    == ["outermost RecursionError: ? f f f"]
}

test "an error's class may have been defined in a function" {
  found = only_trace(chained.replace("KeyError", "price.<locals>.Unknown"))
  expect outline(found)[2] == "cause Unknown: price load" and found.verdict() == :likely
}

// Python 3.11 printed this.
test "a line of source may begin with a bar" {
  found = only_trace("""
    Traceback (most recent call last):
      File "/srv/a.py", line 3, in build
        | parser
          ^^^^^^
    NameError: name 'parser' is not defined
    """)
  expect outline(found) == ["outermost NameError: build"]
}

table Token | text: Str {
  name      | "total"
  bar       | "|"
  plus      | "+"
  minus     | "-"
  dots      | "..."
  level     | " ERROR "
  error     | "KeyError: "
  at        | "at "
}

test "whatever a line of source has in it, only its frame's code changes" (tokens: List<Token>) {
  code: Text = "{tokens.map(token => token.text).join("")} x".trim()
  margin = each("", "  | ", "api | ")
  found = only_trace(behind(margin, chained.replace("prices[sku]", code)))
  expect outline(found) == outline(only_trace(chained)) and found.verdict() == :likely
  expect found.stacks[2][0].frame()?.code == code
}

const charge = """
  2027-01-08 11:51:39,962 ERROR charge failed
  Traceback (most recent call last):
    File "/srv/app/pay.py", line 4, in f
      1/0
  ZeroDivisionError: division by zero
  """

const log_stack = """
  Stack (most recent call last):
    File "/srv/app/pay.py", line 7, in <module>
      f()
    File "/srv/app/pay.py", line 6, in f
      logging.exception("charge failed", stack_info=True)
  """

test "the stack that says where the log was written is left out" {
  found = only_trace("{charge}\n{log_stack}")
  expect outline(found) == ["outermost ZeroDivisionError: f"] and found.verdict() == :likely
  expect found.errors[0].message == "division by zero"
  expect found.stacks[0][0].frame()?.place == "/srv/app/pay.py:4"
  expect nearest_in(found) == "f: Frame 1 of ZeroDivisionError."
}

table Logged | text: Str {
  plain      | "  File \"a.py\", line 1, in g\n    g()"
  no_source  | "  File \"<stdin>\", line 1, in <module>"
  carets     | "  File \"a.py\", line 1, in g\n    g() + 1\n    ^^^"
  repeated   | "  File \"a.py\", line 1, in g\n  [Previous line repeated 9 more times]"
  cut_words  | "  File \"a.py\", line 1, in g\n    log.exception(\"[truncated]\", stack_info=True)"
}

test "wherever the log was written, the traces are those of the log without that stack" (
  calls: List<Logged>,
) {
  stack = "Stack (most recent call last):" + calls.map(call => "\n{call.text}").join("")
  for traceback in [charge, chained, "{charge}\nand more"] {
    for margin in ["", "api | "] {
      for rest in ["", "\nINFO: going on", "\n{chained}", "\na.Next\n\tat a.A.main(A.java:1)"] {
        blank = "\n".repeat(stack.count("\n"))
        (logged, bare) = ("{traceback}\n{stack}{rest}", "{traceback}\n{blank}{rest}")
        expect find_traces(behind(margin, logged)) == find_traces(bare)
      }
    }
  }
}

test "a mark of a cut in or after that stack is still a cut" {
  marked = each(
    "{log_stack}\n[truncated]",
    log_stack.replace("    f()", each("  ...", "    ...", "    f([truncated]")),
    log_stack.replace("<module>", "<mod[truncated]"),
  )
  expect find_traces("{charge}\n{marked}")[0].verdict() is :doubtful(doubts) and doubts.has(:cut)
}

test "such a stack is a trace with no start anywhere else" {
  text = each(
    log_stack,
    "{charge}\n\n{log_stack}",
    "{charge}\n12:00 WARNING slow\n{log_stack}",
    chained.replace("KeyError: 'a'", "KeyError: 'a'\n{log_stack}"),
  )
  found = find_traces(text)
  expect found[found.size - 1].verdict() is :doubtful(doubts) and doubts.has(:no_start)
}

const wire = """
  Traceback (most recent call last):
    File "/srv/app/wire.py", line 2, in f
      raise struct.error("ERROR in header")
  """

test "an error with a lower-case name keeps it when its message has a level" {
  found = only_trace("{wire}\nstruct.error: ERROR in header")
  error = found.errors[0]
  expect error.kind == "struct.error" and error.line == 4 and error.message == "ERROR in header"
  expect found.verdict() == :likely
}

table Word | text: Str {
  plain    | "header"
  level    | "ERROR"
  label    | "FATAL:"
  bar      | "|"
  cut      | "[truncated]"
  escaped  | `\n  File "b.py", line 2, in g`
}

test "whatever its message says, an error that ends in error reads as one that ends in Error" (
  words: List<Word>,
) {
  message = words.map(word => " {word.text}").join("")
  flattened = "Traceback (most recent call last):\nFile \"a.py\", line 1, in f"
  for frames in [wire, flattened] {
    for margin in ["", "2027-01-08T03:12:44Z "] {
      for rest in ["", "\n\n{chained.lines()[8..].join("\n")}"] {
        text = behind(margin, "{frames}\n#:{message}{rest}")
        usual = only_trace(text.replace("#", "KeyError"))
        for name in ["struct.error", "socket.gaierror", "error"] {
          found = only_trace(text.replace("#", name))
          deepest = found.errors[found.deepest()]
          expect deepest == Thrown { ..usual.errors[usual.deepest()], kind: name }
          expect found.stacks == usual.stacks and found.verdict() == usual.verdict()
        }
      }
    }
  }
}

test "the log's own line under a traceback's frames isn't its error" {
  line = each(
    "2027-01-08 03:12:44 db.error: ERROR lost",
    "2027-01-08T03:12:44Z db.error: ERROR lost",
    "db.errors: ERROR lost",
    "\ndb.error: ERROR lost",
  )
  expect only_trace("{wire}\n{line}").verdict() == :doubtful([:no_end])
}

test "with no indentation, a line of source may still begin like such an error" {
  found = only_trace("File \"a.py\", line 1, in f\nerror: str = f()\nKeyError: 1")
  expect outline(found) == ["outermost KeyError: f"]
}
