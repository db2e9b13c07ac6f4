// Where a Python traceback ends, in a log that has it in a quoted string.
import ../finding { find_traces }
import ../helpers { only_trace, outline }
import ../summary { summarize }
import ./log_helpers { behind, last_messages, summary_of }

const escaped_frames =
  `Traceback (most recent call last):\n  File \"/srv/app/job.py\", line 4, in run\n    rows[\"id\"]`

const during = "During handling of the above exception, another exception occurred:"

// Makes a log of these lines, in which FRAMES and TRACE stand for a traceback as a string has it.
fn log_of(lines: [Text]) -> Text {
  lines.join("\n").replace("TRACE", `FRAMES\nKeyError: 'id'`).replace("FRAMES", escaped_frames)
}

const json_log: List<Text> = [
  `{"time":"2027-01-08T03:12:40Z","level":"ERROR","exc_info":"TRACE"}`,
  `{"time":"2027-01-08T03:12:41Z","level":"INFO","message":"job 2"}`,
  `{"time":"2027-01-08T03:40:02Z","level":"ERROR","exc_info":"TRACE\n","user":"ann"}`,
  `{"time":"2027-01-08T03:40:03Z","level":"INFO","message":"job 3"}`,
]

const one_failure = """
  2 traces, 1 failure

  2 traces · 2027-01-08 03:12:40 to 2027-01-08 03:40:02
  Likely original cause: KeyError: 'id'
  Our nearest frame: run /srv/app/job.py:4
  """

test "a JSON log's next entries are no part of the message" {
  log = log_of(json_log)
  expect last_messages(log) == ["'id'", "'id'"]
  expect summary_of(log) == one_failure
  expect summary_of(behind("api-1  | ", log))
    == one_failure.replace("03:40:02", "03:40:02 · api-1 (2)")
}

test "nor are logfmt's" {
  log = log_of([
    `ts=2027-01-08T03:12:40Z level=error exc="TRACE" user=ann`,
    `ts=2027-01-08T03:12:41Z level=info msg="job 2"`,
    `ts=2027-01-08T03:40:02Z level=error exc="TRACE" user=bob`,
    "worker ready",
  ])
  expect last_messages(log) == ["'id'", "'id'"]
  expect summary_of(log) == one_failure
}

test "in indented JSON, the lines after the quote give the next trace its time" {
  log = log_of([
    `[`,
    `  {`,
    `    "time": "2027-01-08T03:12:40Z",`,
    `    "exc_info": "TRACE",`,
    `    "user": "ann"`,
    `  },`,
    `  {`,
    `    "time": "2027-01-08T03:40:02Z",`,
    `    "exc_info": "TRACE",`,
    `    "user": "bob"`,
    `  }`,
    `]`,
  ])
  expect last_messages(log) == ["'id'", "'id'"]
  expect summary_of(log) == one_failure
}

test "a message keeps its own lines, and takes nothing from a later string or a later mark" {
  log = log_of([
    `{"level":"ERROR","message":"TRACE\nin row 7"}`,
    `{"level":"ERROR","message":"job failed\nTRACE"}`,
    `{"level":"INFO","message":"job 3"}`,
    `{"level":"INFO","message":"body was abc [truncated]"}`,
  ])
  expect last_messages(log) == ["'id'\nin row 7", "'id'"]
  expect summary_of(log).lines()[..4] == [
    "2 traces, 1 failure",
    "",
    "2 traces · 2 different messages",
    "Likely original cause: KeyError: 'id'",
  ]
}

test "the log's next line doesn't name the error of a traceback whose string has closed" {
  found = only_trace(log_of([`{"level":"ERROR","exc_info":"FRAMES"}`, "worker: started"]))
  expect summarize(found, ["/srv/app"]) == """
    Deepest cause shown: Unnamed error
    The original cause may be missing. The trace stops with no sign of a proper ending.
    Our nearest frame: run /srv/app/job.py:4
    """
}

test "a string that's left open is cut, and so is one with a mark on the next line" {
  open = log_of([`{"level":"ERROR","exc_info":"TRACE`])
  marked = log_of([`{"level":"ERROR","exc_info":"TRACE"}`, "[truncated]"])
  found = only_trace(each(open, marked))
  expect outline(found) == ["outermost KeyError: run"] and found.verdict() == :doubtful([:cut])
  expect last_messages(marked) == ["'id'"]
}

test "a later string may carry a traceback on" {
  found = only_trace(log_of([
    `{"m":"TRACE\n"}`,
    `{"m":"\n` + during + `\n\nTRACE"}`,
    `{"level":"INFO","message":"job 2"}`,
  ]))
  expect outline(found) == ["outermost KeyError: run", "context KeyError: run"]
  expect found.errors.map(error => error.message) == ["'id'", "'id'"]
  expect found.verdict() == :likely
}

test "a JSON entry under a bare traceback joins its message" {
  found = only_trace("""
    Traceback (most recent call last):
      File "/srv/app/job.py", line 4, in run
        rows["id"]
    KeyError: 'id'
    \{"level":"INFO","message":"job 2"}
    """)
  expect outline(found) == ["outermost KeyError: run"] and found.verdict() == :likely
  expect found.errors[0].message.lines() == ["'id'", `{"level":"INFO","message":"job 2"}`]
}
