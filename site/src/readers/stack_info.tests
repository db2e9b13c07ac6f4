// The string in which Python's stack_info says where an entry was written.
import ../finding { find_sightings, find_traces }
import ../helpers { only_trace }
import ../log_helpers { Margin, behind, in_quotes, summary_of }

const entry = `{"time": "2027-01-08T03:00:01Z", "exc_info": "Traceback (most recent call last):\n  File \"/srv/app/job.py\", line 12, in run\nKeyError: 'id'", "stack_info": "Stack (most recent call last):\n  File \"/srv/app/job.py\", line 18, in <module>"}`

test "an entry with stack_info has one trace" {
  log = "{entry}\n{entry.replace("03:00:01", "03:00:12")}"
  expect summary_of(log) == """
    2 traces, 1 failure

    2 traces · 2027-01-08 03:00:01 to 2027-01-08 03:00:12
    Likely original cause: KeyError: 'id'
    Our nearest frame: run /srv/app/job.py:12
    """
  expect find_traces(log).all(one => one.stacks[0].size == 1)
}

const frames = "Traceback (most recent call last):\n  File \"a.py\", line 1, in f"

table Traceback | text: Str {
  whole         | "{frames}\nKeyError: 'id'"
  with_entry    | "{frames}\nKeyError: 'id'\nINFO going on"
  chained       | "{frames}\nOSError\n\nDuring handling of the above exception, another exception occurred:\n\n{frames}\nKeyError"
  unnamed       | frames
}

table Call  | text: Str {
  plain     | "\n  File \"a.py\", line 2, in g\n    g()"
  no_source | "\n  File \"<stdin>\", line 1, in <module>"
  repeated  | "\n  File \"a.py\", line 2, in g\n  [Previous line repeated 9 more times]"
  cut_words | "\n  File \"a.py\", line 2, in g\n    log.exception(\"[truncated]\", stack_info=True)"
  dated     | "\n  File \"a.py\", line 2, in g\n    run(since='2026-12-01 10:00:00')"
}

// An entry has its traceback at the "$", and its stack at the "#".
table Format | quote: Str | text: Str {
  json       | "\""       | `{"exc_info": $, "user": "ann", "stack_info": #, "time": "2027-01-08T03:00:01Z"}`
  logfmt     | "\""       | "ts=2027-01-08T03:00:01Z exception=$ stack=#"
  array      | "\""       | `[{"exc_info": $, "stack_info": #}, {"exc_info": $, "stack_info": #}]`
  dictionary | "'"        | `{'exc_info': $, 'stack_info': #, 'time': '2027-01-08T03:00:01Z'}`
}

fn Format.entry(self, traceback: Str, stack: Str) -> Text {
  @text
    .replace("$", in_quotes(traceback, quote: @quote))
    .replace("#", in_quotes(stack, quote: @quote))
}

fn stack_of(calls: [Call]) -> Text {
  "Stack (most recent call last):" + calls.first_items(4).map(call => call.text).join("")
}

test "wherever each entry was written, the log reads as it does without that stack" (
  drawn: List<(Format, Traceback, List<Call>)>,
  margin: Margin,
) {
  var with_stacks = "", without = ""
  for (format, traceback, calls) in drawn.first_items(4) {
    with_stacks.add("{format.entry(traceback.text, stack_of(calls))}\n")
    without.add("{format.entry(traceback.text, "")}\n")
  }

  expect find_sightings(behind(margin.text, with_stacks))
    == find_sightings(behind(margin.text, without))
}

test "a mark of a cut in that string is still doubted, and so is one that's left open" {
  format = each(Format.json, Format.dictionary)
  stack = stack_of([:plain, :plain])
  whole = format.entry(Traceback.whole.text, stack)
  text = each(
    format.entry(
      Traceback.whole.text,
      stack + each("[truncated]", "\n  ...\n  File \"a.py\", line 3, in h"),
    ),
    whole.cut_last_text("g()").0,
    "{whole}\n[truncated]",
  )
  found = only_trace(text)
  expect found.verdict() == :doubtful([:cut]) and found.stacks[0].size == 1
}

test "with no traceback before it on its line, such a string is a trace with no start" {
  (traceback, stack) = (in_quotes(Traceback.whole.text), in_quotes(stack_of([:plain])))
  text =
    each(stack, "{stack} {traceback}", "{traceback}\n{stack}", `"E\n    at f (a.js:1:1)" ` + stack)
  expect find_traces(text)
      .count(one => one.stacks[0][0].frame()?.name == "g" and one.verdict() != :likely)
    == 1
}
