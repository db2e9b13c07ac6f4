// The stack by which Python's stack_info says where an entry was written, bare or in a string.
import ../cases { python_chain }
import ../finding { find_sightings, find_traces }
import ../helpers { nearest_in, only_trace, outline }
import ../log_helpers { Margin, behind, in_quotes, summary_of }

const charge = """
  2027-01-08 11:51:39,962 ERROR charge failed
  Traceback (most recent call last):
    File "/srv/app/pay.py", line 4, in f
      1/0
  ZeroDivisionError: division by zero
  """

const log_stack = """
  Stack (most recent call last):
    File "/srv/app/pay.py", line 7, in <module>
      f()
    File "/srv/app/pay.py", line 6, in f
      logging.exception("charge failed", stack_info=True)
  """

test "the stack that says where the log was written is left out" {
  found = only_trace("{charge}\n{log_stack}")
  expect outline(found) == ["outermost ZeroDivisionError: f"] and found.verdict() == :likely
  expect found.errors[0].message == "division by zero"
  expect found.stacks[0][0].frame()?.place == "/srv/app/pay.py:4"
  expect nearest_in(found) == "f: Frame 1 of ZeroDivisionError."
}

table Call  | text: Str {
  plain     | "\n  File \"a.py\", line 2, in g\n    g()"
  no_source | "\n  File \"<stdin>\", line 1, in <module>"
  carets    | "\n  File \"a.py\", line 2, in g\n    g() + 1\n    ^^^"
  repeated  | "\n  File \"a.py\", line 2, in g\n  [Previous line repeated 9 more times]"
  cut_words | "\n  File \"a.py\", line 2, in g\n    log.exception(\"[truncated]\", stack_info=True)"
  dated     | "\n  File \"a.py\", line 2, in g\n    run(since='2026-12-01 10:00:00')"
}

fn log_stack_of(calls: [Call]) -> Text {
  "Stack (most recent call last):" + calls.map(call => call.text).join("")
}

test "wherever the log was written, the traces are those of the log without that stack" (
  calls: List<Call>,
) {
  stack = log_stack_of(calls)
  for traceback in [charge, python_chain, "{charge}\nand more"] {
    for margin in ["", "api | "] {
      for rest in [
        "",
        "\nINFO: going on",
        "\n{python_chain}",
        "\na.Next\n\tat a.A.main(A.java:1)",
      ] {
        blank = "\n".repeat(stack.count("\n"))
        (logged, bare) = ("{traceback}\n{stack}{rest}", "{traceback}\n{blank}{rest}")
        expect find_traces(behind(margin, logged)) == find_traces(bare)
      }
    }
  }
}

test "a mark of a cut in or after that stack is still a cut" {
  marked = each(
    "{log_stack}\n[truncated]",
    log_stack.replace("    f()", each("  ...", "    ...", "    f([truncated]")),
    log_stack.replace("<module>", "<mod[truncated]"),
  )
  expect find_traces("{charge}\n{marked}")[0].verdict() is :doubtful(doubts) and doubts.has(:cut)
}

test "such a stack is a trace with no start anywhere else" {
  text = each(
    log_stack,
    "{charge}\n\n{log_stack}",
    "{charge}\n12:00 WARNING slow\n{log_stack}",
    python_chain.replace("KeyError: 'a'", "KeyError: 'a'\n{log_stack}"),
  )
  found = find_traces(text)
  expect found[found.size - 1].verdict() is :doubtful(doubts) and doubts.has(:no_start)
}

const entry = `{"time": "2027-01-08T03:00:01Z", "exc_info": "Traceback (most recent call last):\n  File \"/srv/app/job.py\", line 12, in run\nKeyError: 'id'", "stack_info": "Stack (most recent call last):\n  File \"/srv/app/job.py\", line 18, in <module>"}`

test "an entry with stack_info has one trace" {
  log = "{entry}\n{entry.replace("03:00:01", "03:00:12")}"
  expect summary_of(log) == """
    2 traces, 1 failure

    2 traces · 2027-01-08 03:00:01 to 2027-01-08 03:00:12
    Likely original cause: KeyError: 'id'
    Our nearest frame: run /srv/app/job.py:12
    """
  expect find_traces(log).all(one => one.stacks[0].size == 1)
}

const frames = "Traceback (most recent call last):\n  File \"a.py\", line 1, in f"

table Traceback | text: Str {
  whole         | "{frames}\nKeyError: 'id'"
  with_entry    | "{frames}\nKeyError: 'id'\nINFO going on"
  chained       | "{frames}\nOSError\n\nDuring handling of the above exception, another exception occurred:\n\n{frames}\nKeyError"
  unnamed       | frames
}

// An entry has its traceback at the "$", and its stack at the "#".
table Format | quote: Str | text: Str {
  json       | "\""       | `{"exc_info": $, "user": "ann", "stack_info": #, "time": "2027-01-08T03:00:01Z"}`
  logfmt     | "\""       | "ts=2027-01-08T03:00:01Z exception=$ stack=#"
  array      | "\""       | `[{"exc_info": $, "stack_info": #}, {"exc_info": $, "stack_info": #}]`
  dictionary | "'"        | `{'exc_info': $, 'stack_info': #, 'time': '2027-01-08T03:00:01Z'}`
}

fn Format.entry(self, traceback: Str, stack: Str) -> Text {
  @text
    .replace("$", in_quotes(traceback, quote: @quote))
    .replace("#", in_quotes(stack, quote: @quote))
}

test "wherever each entry was written, the log reads as it does without that stack" (
  drawn: List<(Format, Traceback, List<Call>)>,
  margin: Margin,
) {
  var with_stacks = "", without = ""
  for (format, traceback, calls) in drawn.first_items(4) {
    with_stacks.add("{format.entry(traceback.text, log_stack_of(calls.first_items(4)))}\n")
    without.add("{format.entry(traceback.text, "")}\n")
  }

  expect find_sightings(behind(margin.text, with_stacks))
    == find_sightings(behind(margin.text, without))
}

test "a mark of a cut in that string is still doubted, and so is one that's left open" {
  format = each(Format.json, Format.dictionary)
  stack = log_stack_of([:plain, :plain])
  whole = format.entry(Traceback.whole.text, stack)
  text = each(
    format.entry(
      Traceback.whole.text,
      stack + each("[truncated]", "\n  ...\n  File \"a.py\", line 3, in h"),
    ),
    whole.cut_last_text("g()").0,
    "{whole}\n[truncated]",
  )
  found = only_trace(text)
  expect found.verdict() == :doubtful([:cut]) and found.stacks[0].size == 1
}

test "with no traceback before it on its line, such a string is a trace with no start" {
  (traceback, stack) = (in_quotes(Traceback.whole.text), in_quotes(log_stack_of([:plain])))
  text =
    each(stack, "{stack} {traceback}", "{traceback}\n{stack}", `"E\n    at f (a.js:1:1)" ` + stack)
  expect find_traces(text)
      .count(one => one.stacks[0][0].frame()?.name == "g" and one.verdict() != :likely)
    == 1
}
