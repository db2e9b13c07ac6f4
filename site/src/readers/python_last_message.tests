// Where Python's last message ends, in a log whose lines have stamps or levels.
import json
import ../finding { find_sightings }
import ../helpers { only_trace, outline }
import ../log_helpers { Margin, behind, last_messages, rows_of, summary_of }

const frames = """
  Traceback (most recent call last):
    File "/srv/app/job.py", line 4, in run
      rows["id"]
  """

const traceback = "{frames}\nKeyError: 'id'"

const celery = """
  [2027-01-08 03:12:40,120: ERROR/ForkPoolWorker-1] Task pay[a1] failed
  {traceback}
  [2027-01-08 03:40:00,005: INFO/MainProcess] Task pay[b2] received
  [2027-01-08 03:40:02,120: ERROR/ForkPoolWorker-1] Task pay[b2] failed
  {traceback}
  """

const celery_summary = """
  2 traces, 1 failure

  2 traces · 2027-01-08 03:12:40 to 2027-01-08 03:40:02
  Likely original cause: KeyError: 'id'
  Our nearest frame: run /srv/app/job.py:4
  """

test "Celery's lines are the log's, and give the next trace its time" {
  expect last_messages(celery) == ["'id'", "'id'"]
  expect summary_of(celery) == celery_summary
  expect summary_of(behind("worker-1  | ", celery))
    == celery_summary.replace("03:40:02", "03:40:02 · worker-1 (2)")
}

test "a stamped line is the log's, wherever its level is, and even if it has none" {
  entry = each(
    "2027-01-08 #,120 - shop.orders.services.payments.gateway - ERROR - failed",
    "2027-01-08 # [error    ] failed",
    "2027-01-08T#Z job failed",
  )
  log = [entry.replace("#", "03:12:40"), traceback, entry.replace("#", "03:40:02"), traceback]
  expect summary_of(log.join("\n")) == celery_summary
}

test "an access log's lines are the log's, but give no time" {
  log = """
    {traceback}
    127.0.0.1 - - [08/Jan/2027 03:12:40] "GET /o/1 HTTP/1.1" 500 -
    {traceback}
    10.0.0.1 - ann [08/Jan/2027:03:12:41 +0000] "GET /o/2 HTTP/1.1" 500 0
    {traceback}
    [08/Jan/2027 03:12:42] "GET /o/3 HTTP/1.1" 500 145
    Internal Server Error: /o/4
    {traceback}
    """
  expect last_messages(log) == List<Text>.filled(4, "'id'")
  expect summary_of(log).lines()[..4]
    == ["4 traces, 1 failure", "", "4 traces", "Likely original cause: KeyError: 'id'"]
}

test "a label, and a time that the frames have too, are set aside first" {
  detail = "DETAIL:  Failing row contains (null, 2026-12-01 10:00:00)."
  log = """
    {frames.replace(`rows["id"]`, "save(row)")}
    psycopg2.errors.NotNullViolation: null value in column "id"
    {detail}
    [2027-01-08 03:12:44,130: INFO/MainProcess] Task pay[b2] received
    """
  found = only_trace(behind("worker-1  | 2027-01-08T03:12:44.1Z ", log))
  expect found.errors[0].message.lines() == [`null value in column "id"`, detail]
  expect found.verdict() == :likely
}

const bad_rows = """
  Traceback (most recent call last):
    File "/srv/app/job.py", line 4, in check
      raise ValueError(text)
  ValueError: bad rows
  2026-12-01 10:00:00    1.5

  The above exception was the direct cause of the following exception:

  Traceback (most recent call last):
    File "/srv/app/job.py", line 9, in run
      raise RuntimeError("no import") from e
  RuntimeError: no import
  """

test "a message's own line that begins with a date ends it, unless a link follows" {
  found = only_trace(bad_rows)
  expect found.errors.map(error => error.message)
    == ["no import", "bad rows\n2026-12-01 10:00:00    1.5"]
  expect found.verdict() == :likely
  expect last_messages(bad_rows.lines()[..5].join("\n")) == ["bad rows"]
}

test "a traceback that's cut short above a stamped line is doubted" {
  entry = "[2027-01-08 03:40:02,120: ERROR/ForkPoolWorker-1] Task pay[b2] failed"
  log = "{frames}\n{entry}\n{traceback}"
  found = find_sightings(log)
  expect summary_of(log).lines()[0] == "2 traces, 2 failures"
  expect found.flat_map(one => outline(one.trace))
    == ["outermost Unnamed error: run", "outermost KeyError: run"]
  expect found.map(one => one.trace.verdict()) == [:doubtful([:no_end]), :likely]
  expect found.map(one => one.time?.text() else "none") == ["none", "2027-01-08 03:40:02"]
}

// Each of these has its time of day at a "#".
table Stamped | gives_time: Bool | text: Str {
  spaced      | true             | "2027-01-08 # job failed"
  celery      | true             | "[2027-01-08 #,005: INFO/MainProcess] Task pay[b2] received"
  iso         | true             | "2027-01-08T#Z job failed"
  iso_word    | true             | "2027-01-08T#.120+01:00 retrying"
  iso_padded  | true             | "2027-01-08T#Z    job failed"
  iso_boxed   | true             | "[2027-01-08T#Z] job failed"
  older       | true             | "Jan  8 # job failed"
  older_boxed | true             | "[Jan 8 #] job failed"
  thread      | true             | "Jan 08 # [main]: job failed"
  django      | false            | `[08/Jan/2027 #] "GET / HTTP/1.1" 500 145`
  colon       | false            | "08/Jan/2027:# job failed"
  flask       | false            | `127.0.0.1 - - [08/Jan/2027 #] "GET / HTTP/1.1" 500 -`
  gunicorn    | false            | `::1 - ann [08/Jan/2027:# +0000] "GET / HTTP/1.1" 500 0`
}

table Unstamped | text: Str {
  plain         | "and more"
  level         | "FATAL:  no entry"
  day           | "2026-12-01    1.5"
  clock         | "10:00:00 sharp"
  impossible    | "2026-02-30 10:00:00 is no date"
  further_in    | "due 01/Dec/2026 10:00:00"
  two_words     | "due at [01/Dec/2026 10:00:00]"
  four_words    | "it was due at [01/Dec/2026 10:00:00]"
  no_bracket    | "was due at 01/Dec/2026 10:00:00"
  indented      | "  01/Dec/2026 10:00:00 row 7"
}

// A traceback with more lines to its message, and what the log says from there to the next one.
data Job { message: List<Unstamped>, entry: Stamped, later: List<(Unstamped, Stamped?)> }

test "in any log, each traceback has just its own message, and the time of the line above" (
  jobs: List<Job>,
) {
  var log = List<Text>(), messages = List<Text>(), times = List<Text>(), time = "none"
  for job in jobs.first_items(4) {
    own = job.message.first_items(4)
    messages.push("'id'" + own.map(line => "\n{line.text.trim()}").join(""))
    times.push(replace(edit time, "none"))
    log.push(traceback + own.map(line => "\n{line.text}").join(""))
    for (words, entry) in [(Unstamped.plain, some(job.entry))] + job.later.first_items(4) {
      clock = "03:{log.size.zero_pad(2)}:44"
      log.push((entry?.text else words.text).replace("#", clock))
      if entry?.gives_time == true { time = clock }
    }
  }

  for margin in Margin.all {
    found = find_sightings(behind(margin.text, log.join("\n")))
    expect found.map(one => one.trace.errors[0].message) == messages
    expect found.all(one => one.trace.verdict() == :likely)
    is_timed = margin.text.contains("01:00:00")
    for at, one in found {
      clock = one.time.map(logged => copy logged.text().last_bytes(8)) else "none"
      expect clock == if is_timed { "01:00:00" } else { times[at] }
    }
  }
}

test "a message that a link follows keeps its stamped lines, however long it is" {
  own = each(Stamped.all).text.replace("#", "03:12:44") + "\nand more".repeat(each(0, 250))
  text = bad_rows.replace("2026-12-01 10:00:00    1.5", own)
  found = only_trace(behind("2027-01-08T01:00:00.5Z ", text))
  expect found.errors[1].message == "bad rows\n{own}" and found.verdict() == :likely
}

test "a time is only set aside if this trace's own frames have it" {
  entry = "2027-01-08T03:12:44Z job failed"
  timed = behind("2027-01-08T01:00:00Z ", "{traceback}\nand more")
  expect last_messages("{timed}\n{traceback}\n{entry}\n{timed}")
    == ["'id'\nand more", "'id'", "'id'\nand more"]
  expect last_messages("{timed}\nJan 08 03:12:44 [main]: job failed") == ["'id'\nand more"]
  expect last_messages("{behind(Margin.syslog.text, traceback)}\n{entry}") == ["'id'"]
}

test "a log may stamp just the first line of each entry" {
  margin = each(Margin.all.filter(one => one.text.contains("01:00:00"))).text
  expect last_messages("{margin}{traceback}\nand more\n{margin}job failed\nagain")
    == ["'id'\nand more"]
}

test "a stamped line ends the message even in a parser's quotation" {
  entry = each(Stamped.all).text.replace("#", "03:12:44")
  own = each("'id' at [Source: a", "'id'\nat [Source: a\nb")
  text = "{frames}\nKeyError: {own}\n{entry}\nc; line: 1, column: 2]\nand more"
  expect last_messages(behind(each(Margin.all).text, text)) == [own]
}

test "a stamped line gives the message nothing, even if it has a trace in a string" {
  entry = each(Stamped.all).text.replace("#", "03:12:44")
  text = "{traceback}\n{entry} {json.encode("job failed\n{traceback}")}"
  expect last_messages(behind(each(Margin.all).text, text)) == ["'id'", "'id'"]
}

test "a mark of a cut counts in the message and on the line under it, but not further down" {
  entry = each(Stamped.all).text.replace("#", "03:12:44")
  marked = each("{traceback}[truncated]\n#", "{traceback}\n...\n#", "{traceback}\n# [truncated]")
  expect only_trace(marked.replace("#", entry)).verdict() == :doubtful([:cut])
  expect only_trace("{traceback}\n{entry}\n{entry} [truncated]").verdict() == :likely
}

test "a log's line that's one word, or begins with a tag, doesn't name a cut traceback's error" {
  words = each("retrying", "worker: started")
  found = only_trace("{frames}\n2027-01-08T03:40:02Z {words}")
  expect outline(found) == ["outermost Unnamed error: run"]
  expect found.verdict() == :doubtful([:no_end])
}

test "wherever a traceback stops short of its error's name, no stamped line changes its reading" {
  kept = bad_rows.lines()[..each(1, 2, 3, 7, 9, 10, 11)].join("\n")
  words = each("job failed", "retrying", "worker: started", "db.error: lost", "OSError: again")
  entry = each(Stamped.all).text.replace("#", "03:12:44")
  for margin in Margin.all {
    alone = only_trace(behind(margin.text, kept))
    found = only_trace(behind(margin.text, "{kept}\n{entry.replace("job failed", words)}"))
    expect outline(found) == outline(alone) and found.verdict() == :doubtful([:no_end])
  }
}

test "a paste that begins after its only frame's time keeps its error" {
  rest = behind(Margin.timed.text, "KeyError: two\nlines")
  expect last_messages("  File \"a.py\", line 1, in f\n{rest}") == ["two\nlines"]
}

test "a level in capitals ends the message, but one in small letters doesn't" {
  log = """
    Traceback (most recent call last):
      File "/srv/app/a.py", line 4, in save
    KeyError: 'id'
    warn: cache is cold
    WARN cache is cold
    """
  expect rows_of(log) == ["1 likely KeyError at save"]
  expect last_messages(log) == ["'id'\nwarn: cache is cold"]
}
