// Where a Python traceback ends, in a log that has it in a quoted string.
import json
import ../cases
import ../finding { find_sightings, find_traces }
import ../helpers { only_trace, outline, unnumbered }
import ../log_helpers { Margin, behind, last_messages, rows_of, summary_of }
import ../summary { summarize }
import ../traces { Trace }

const escaped_frames =
  `Traceback (most recent call last):\n  File \"/srv/app/job.py\", line 4, in run\n    rows[\"id\"]`

const during = "During handling of the above exception, another exception occurred:"

// Makes a log of these lines. FRAMES and TRACE stand for a traceback as a string has it.
fn log_of(lines: [Text]) -> Text {
  lines.join("\n")
    .replace("TRACE", `FRAMES\nKeyError: 'id'`)
    .replace("FRAMES", escaped_frames)
    .replace("DURING", during)
}

const json_log: List<Text> = [
  `{"time":"2027-01-08T03:12:40Z","level":"ERROR","exc_info":"TRACE"}`,
  `{"time":"2027-01-08T03:12:41Z","level":"INFO","message":"job 2"}`,
  `{"time":"2027-01-08T03:40:02Z","level":"ERROR","exc_info":"TRACE\n","user":"ann"}`,
  `{"time":"2027-01-08T03:40:03Z","level":"INFO","message":"job 3"}`,
]

const one_failure = """
  2 traces, 1 failure

  2 traces · 2027-01-08 03:12:40 to 2027-01-08 03:40:02
  Likely original cause: KeyError: 'id'
  Our nearest frame: run /srv/app/job.py:4
  """

test "a JSON log's next entries are no part of the message" {
  log = log_of(json_log)
  expect last_messages(log) == ["'id'", "'id'"]
  expect summary_of(log) == one_failure
  expect summary_of(behind("api-1  | ", log))
    == one_failure.replace("03:40:02", "03:40:02 · api-1 (2)")
}

test "nor are logfmt's" {
  log = log_of([
    `ts=2027-01-08T03:12:40Z level=error exc="TRACE" user=ann`,
    `ts=2027-01-08T03:12:41Z level=info msg="job 2"`,
    `ts=2027-01-08T03:40:02Z level=error exc="TRACE" user=bob`,
    "worker ready",
  ])
  expect last_messages(log) == ["'id'", "'id'"]
  expect summary_of(log) == one_failure
}

test "in indented JSON, the lines after the quote give the next trace its time" {
  log = log_of([
    `[`,
    `  {`,
    `    "time": "2027-01-08T03:12:40Z",`,
    `    "exc_info": "TRACE",`,
    `    "user": "ann"`,
    `  },`,
    `  {`,
    `    "time": "2027-01-08T03:40:02Z",`,
    `    "exc_info": "TRACE",`,
    `    "user": "bob"`,
    `  }`,
    `]`,
  ])
  expect last_messages(log) == ["'id'", "'id'"]
  expect summary_of(log) == one_failure
}

test "a message keeps its own lines, and takes nothing from a later string or a later mark" {
  log = log_of([
    `{"level":"ERROR","message":"TRACE\nin row 7"}`,
    `{"level":"ERROR","message":"job failed\nTRACE"}`,
    `{"level":"INFO","message":"job 3"}`,
    `{"level":"INFO","message":"body was abc [truncated]"}`,
  ])
  expect last_messages(log) == ["'id'\nin row 7", "'id'"]
  expect summary_of(log).lines()[..4] == [
    "2 traces, 1 failure",
    "",
    "2 traces · 2 different messages",
    "Likely original cause: KeyError: 'id'",
  ]
}

test "the log's next line doesn't name the error of a traceback whose string has closed" {
  found = only_trace(log_of([`{"level":"ERROR","exc_info":"FRAMES"}`, "worker: started"]))
  expect summarize(found, cases.team) == """
    Deepest cause shown: Unnamed error
    The original cause may be missing. The trace stops with no sign of a proper ending.
    Our nearest frame: run /srv/app/job.py:4
    """
}

test "a string that's left open is cut, and so is one with a mark on the next line" {
  open = log_of([`{"level":"ERROR","exc_info":"TRACE`])
  marked = log_of([`{"level":"ERROR","exc_info":"TRACE"}`, "[truncated]"])
  found = only_trace(each(open, marked))
  expect outline(found) == ["outermost KeyError: run"] and found.verdict() == :doubtful([:cut])
  expect last_messages(marked) == ["'id'"]
}

test "a later string may carry a traceback on" {
  found = only_trace(log_of([
    `{"m":"TRACE\n"}`,
    `{"m":"\nDURING\n\nTRACE"}`,
    `{"level":"INFO","message":"job 2"}`,
  ]))
  expect outline(found) == ["outermost KeyError: run", "context KeyError: run"]
  expect found.errors.map(error => error.message) == ["'id'", "'id'"]
  expect found.verdict() == :likely
}

test "a JSON entry under a bare traceback joins its message" {
  found = only_trace("""
    Traceback (most recent call last):
      File "/srv/app/job.py", line 4, in run
        rows["id"]
    KeyError: 'id'
    \{"level":"INFO","message":"job 2"}
    """)
  expect outline(found) == ["outermost KeyError: run"] and found.verdict() == :likely
  expect found.errors[0].message.lines() == ["'id'", `{"level":"INFO","message":"job 2"}`]
}

// What a string may hold, with its last message, or none if it closes before the error is named.
table Held   | message: Str?    | text: Str {
  whole      | "'id'"           | `TRACE`
  ended      | "'id'"           | `TRACE\n`
  longer     | "'id'\nin row 7" | `TRACE\n\nin row 7`
  introduced | "'id'"           | `job failed\nTRACE`
  ruled      | "'id'"           | `TRACE\n+-----+`
  boxed      | "'id'\nrow 7"    | `TRACE\n| row 7`
  chained    | "'id'"           | `TRACE\n\nDURING\n\nTRACE`
  with_stack | "'id'"           | `TRACE\nStack (most recent call last):\n  File \"a.py\", line 1, in g`
  at_source  | none             | `FRAMES`
  at_frame   | none             | `FRAMES\n  File \"a.py\", line 1, in g\n`
  at_link    | none             | `TRACE\n\nDURING\n\n`
  at_banner  | none             | `TRACE\n\nDURING\n\nTraceback (most recent call last):`
}

// An entry has its time of day at the "#", and its string at the "$".
table Format  | text: Str {
  json        | `{"time":"2027-01-08T#Z","exc_info":"$"}`
  time_last   | `{"exc_info":"$","time":"2027-01-08T#Z","user":"ann"}`
  logfmt      | `ts=2027-01-08T#Z level=error exc="$" user=ann`
  stray_quote | `ts=2027-01-08T#Z disk=5" exc="$" user=ann`
  plain       | `2027-01-08 # ERROR "$"`
  indented    | "\{\n    \"time\": \"2027-01-08T#Z\",\n    \"exc\": \"$\",\n    \"user\": 1\n},"
}

// A line of the log that has no trace in it.
table Logged | text: Str {
  json       | `{"level":"INFO","message":"job 2"}`
  dated      | `{"time":"2027-01-08T02:00:00Z","message":"job 2"}`
  logfmt     | `level=info msg="job 2"`
  words      | "worker ready"
  one_word   | "retrying"
  tagged     | "worker: started"
  lower_case | "db.error: lost"
  indented   | "        job 2"
  carets     | "  ^^^"
  repeats    | "  [Previous line repeated 3 more times]"
  blank      | ""
}

fn Format.entry(self, held: Str, clock: Str = "03:12:40") -> Text {
  @text.replace("#", clock).replace("$", held)
}

fn alone(held: Held) -> Trace { only_trace(log_of([Format.json.entry(held.text)])) }

test "a traceback alone in a string is doubted just if that closes before its error is named" {
  held = each(Held.all)
  found = alone(held)
  expect found.errors[0].message == (held.message else "")
  expect found.errors[0].kind == if held.message is none { "" } else { "KeyError" }
  expect found.verdict() == if held.message is none { :doubtful([:no_end]) } else { :likely }
}

data Job { held: Held, format: Format, later: List<Logged> }

test "in any log, a traceback in a string reads as it does alone, and has its entry's time" (
  drawn: List<Job>,
  margin: Margin,
) {
  // A string that ends at a link is carried on by the next traceback, so it can only come last.
  last = drawn.find_where(job => job.held == :at_link) else drawn.size
  jobs = drawn.first_items(min(last + 1, 5))
  var log = List<Text>()
  for at, job in jobs {
    log.push(job.format.entry(job.held.text, clock: "03:0{at}:44"))
    for line in job.later.first_items(4) { log.push(line.text) }
  }

  found = find_sightings(behind(margin.text, log_of(log)))
  expect found.size == jobs.size
  for at, one in found {
    own = alone(jobs[at].held)
    expect unnumbered(one.trace) == unnumbered(own) and one.trace.verdict() == own.verdict()
    clock = if margin.text.contains("01:00:00") { "01:00:00" } else { "03:0{at}:44" }
    expect one.time is some(time) and time.text().ends_with(clock)
  }
}

test "nothing that's outside a string carries a traceback on from its closing quote" {
  frame = `  File "b.py", line 2, in h`
  traceback = "Traceback (most recent call last):\n{frame}\nOSError: again"
  later = each(
    "OSError: again",
    "{frame}\nOSError: again",
    "    h()\n{frame}\nOSError: again",
    traceback,
    "\nDURING\n\n{traceback}",
    "OSError: again\n\nDURING\n\n{traceback}",
    "Stack (most recent call last):\n{frame}",
  )
  for held in Held.all {
    found = find_traces(log_of([Format.json.entry(held.text), later]))[0]
    expect unnumbered(found) == unnumbered(alone(held))
    expect held.message is not none or found.verdict() != :likely
  }
}

test "a later string that has a trace of its own gives nothing, in the same entry or the next" {
  later = each(
    `job failed\nTRACE`,
    `worker: started\nTRACE`,
    `    job 2\nTRACE`,
    `E\n    at f (a.js:1:1)`,
  )
  between = each(`","other":"`, "\"}\n\{\"exc_info\":\"")
  for held in Held.all {
    found = find_traces(log_of([Format.json.entry(held.text + between + later)]))
    expect found.size == 2 and unnumbered(found[0]) == unnumbered(alone(held))
    expect found[0].verdict() == alone(held).verdict()
  }
}

test "a parser's quotation takes nothing from beyond the quote into the message" {
  own = each(`TRACE at [Source: a`, `TRACE\nat [Source: a\nb`)
  closing = "c; line: 1, column: 2]"
  later = each(
    "\"}\n{closing}",
    "\"}\n{closing}\n{closing}",
    `","other":"` + closing + `\nTRACE"}`,
    "\"}\n\{\"m\":\"{closing}\\nTRACE\"}",
  )
  expect last_messages(log_of([`{"m":"` + own + later]))[0]
    == own.replace("TRACE", "'id'").replace(`\n`, "\n")
}

test "a mark of a cut counts on the line after the quote, and no further on" {
  mark = each("[truncated]", "    ...", `{"message":"body was abc [truncated]"}`)
  between = each(Logged.all.filter(line => line != :blank)).text
  for held in Held.all {
    entry = Format.json.entry(held.text)
    expect only_trace(log_of([entry, mark])).verdict() is :doubtful(doubts) and doubts.has(:cut)
    expect only_trace(log_of([entry, between, mark])).verdict() == alone(held).verdict()
  }
}

test "a traceback that's split between two strings is read whole, if the later one carries it on" {
  frame = `  File \"a.py\", line 1, in g`
  link = each(during, "The above exception was the direct cause of the following exception:")
  (first, rest) = each(
    (`FRAMES`, `\n` + frame + `\nOSError: x`),
    (`FRAMES\n` + frame, `\n    g()\n` + frame + `\nOSError: x`),
    (`FRAMES`, `\nOSError: x\n\nLINK\n\nTRACE`),
    (`TRACE`, `\n\nLINK\n\nTRACE`),
    (`TRACE\n\nLINK`, `\n\nTRACE`),
    (`TRACE\n\nLINK\n\nTraceback (most recent call last):`, `\n` + frame + `\nOSError: x`),
  )
  between = each(`","more":"`, "\"}\n\{\"m\":\"")
  logs = ["", between].map(edge => Format.json.entry(first + edge + rest).replace("LINK", link))
  found = only_trace(log_of([logs[1], "worker: started"]))
  expect unnumbered(found) == unnumbered(only_trace(log_of([logs[0]])))
  expect found.verdict() == :likely
}

test "the log's words part a traceback from a string with more frames, but a mark is a gap" {
  log = log_of([
    `{"m":"Traceback (most recent call last):\n  File \"/srv/app/a.py\", line 9, in run"}`,
    "worker ready",
    `{"m":"\n  File \"/srv/app/a.py\", line 4, in save\nKeyError: 'id'"}`,
  ])
  expect rows_of(log) == ["1 doubted Unnamed error at run", "1 doubted KeyError at save"]
  expect find_traces(log).flat_map(outline)
    == ["outermost Unnamed error: run", "outermost KeyError: save"]

  found = only_trace(log.replace("worker ready", "[truncated]"))
  expect outline(found) == ["outermost KeyError: save ? run"]
  expect found.verdict() == :doubtful([:cut])
}

test "the log's lines between a traceback and its link are no part of it" (between: List<Logged>) {
  lines = between.first_items(4).map(line => Text(line.text))
  for first in ["TRACE", "FRAMES"] {
    (opening, rest) = (Format.json.entry(first), Format.json.entry(`\nDURING\n\nTRACE`))
    found = find_traces(log_of([opening] + lines + [rest]))
    if first == "FRAMES" {
      expect found.all(one => one.verdict() != :likely) and found[0].errors.last()?.kind == ""
    } else {
      expect found.size == 1 and found[0].verdict() == :likely
      expect found[0].errors.map(error => error.message) == ["'id'", "'id'"]
    }
  }
}

test "between a traceback and its link too, only a mark on the line after the quote counts" {
  (opening, rest) = (Format.json.entry("TRACE"), Format.json.entry(`\nDURING\n\nTRACE`))
  expect only_trace(log_of([opening, "[truncated]", rest])).verdict() == :doubtful([:cut])
  expect only_trace(log_of([opening, "job 2", "abc [truncated]", rest])).verdict() == :likely
}

test "a string that's left open may carry a traceback on, which is then cut" {
  found = only_trace(log_of([`{"m":"TRACE"}`, `{"m":"\nDURING\n\nTRACE`]))
  expect found.errors.size == 2 and found.errors[1].message == "'id'"
  expect found.verdict() == :doubtful([:cut])
}

test "another trace's closing quote doesn't end a bare traceback, or hide a mark in its message" {
  bare = "Traceback (most recent call last):\n  File \"a.py\", line 1, in f\nKeyError: x"
  found = only_trace(log_of([bare, `{"m":"lost\n    at f (a.js:1:1)"}`, "job 2", "[truncated]"]))
  expect found.errors[0].message == "x\nlost\nat f (a.js:1:1)\njob 2\n[truncated]"
  expect found.verdict() == :doubtful([:cut])
}

test "a paste may begin inside the string" {
  expect last_messages(log_of([`TRACE","user":"ann"}`, "job 2"])) == ["'id'"]
}

test "an escaped traceback that's in no string has no closing quote" {
  expect last_messages(log_of([`user="ann" TRACE`, "job 2"])) == ["'id'\njob 2"]
}

test "a string that closes inside the word File has no error by that name" {
  found = only_trace(log_of([`{"m":"FRAMES\n  Fil"}`]))
  expect outline(found) == ["outermost Unnamed error: ? run"]
  expect found.verdict() == :doubtful([:no_end, :cut])
}

test "wherever a string closes short of its last error's name, that error is unnamed and doubted" {
  frames = """
    Traceback (most recent call last):
      File "a.py", line 9, in load
        price(sku)
        ~~~~~^^^^^
      File "a.py", line 4, in price
      [Previous line repeated 2 more times]
      File "a.py", line 2, in look_up

    """
  before = each("", "{frames}KeyError: 'id'\n\n{during}\n\n")

  // A string isn't read at all until it has a frame.
  least = if before.is_empty() { frames.cut('"').0.size } else { 0 }
  for size in least..=frames.size {
    string = json.encode(before + frames.first_bytes(size))
    found = only_trace("\{\"m\":{string}}\nworker: started")
    expect found.errors[0].kind == "" and found.verdict() != :likely
  }
}
