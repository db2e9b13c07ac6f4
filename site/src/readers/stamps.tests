// Where Python's last message ends, in a log whose lines are stamped.
import ../cases
import ../failures { failures_in }
import ../finding { find_sightings, find_traces }
import ../helpers { only_trace, outline }
import ../summary { summarize_list }

const frames = """
  Traceback (most recent call last):
    File "/srv/app/job.py", line 4, in run
      rows["id"]
  """

const traceback = "{frames}\nKeyError: 'id'"

const celery = """
  [2027-01-08 03:12:40,120: ERROR/ForkPoolWorker-1] Task pay[a1] failed
  {traceback}
  [2027-01-08 03:40:00,005: INFO/MainProcess] Task pay[b2] received
  [2027-01-08 03:40:02,120: ERROR/ForkPoolWorker-1] Task pay[b2] failed
  {traceback}
  """

const celery_summary = """
  2 traces, 1 failure

  2 traces · 2027-01-08 03:12:40 to 2027-01-08 03:40:02
  Likely original cause: KeyError: 'id'
  Our nearest frame: run /srv/app/job.py:4
  """

fn summary_of(text: Str) -> Text {
  sightings = find_sightings(text)
  summarize_list(failures_in(sightings, cases.team), sightings, cases.team)
}

fn last_messages(text: Str) -> List<Text> {
  find_traces(text).map(found => found.errors[0].message)
}

fn behind(margin: Str, text: Str) -> Text { margin + text.replace("\n", "\n{margin}") }

test "Celery's lines are the log's, and give the next trace its time" {
  expect last_messages(celery) == ["'id'", "'id'"]
  expect summary_of(celery) == celery_summary
  expect summary_of(behind("worker-1  | ", celery))
    == celery_summary.replace("03:40:02", "03:40:02 · worker-1 (2)")
}

test "a stamped line is the log's, wherever its level is, and even if it has none" {
  entry = each(
    "2027-01-08 #,120 - shop.orders.services.payments.gateway - ERROR - failed",
    "2027-01-08 # [error    ] failed",
    "2027-01-08T#Z job failed",
  )
  log = [entry.replace("#", "03:12:40"), traceback, entry.replace("#", "03:40:02"), traceback]
  expect summary_of(log.join("\n")) == celery_summary
}

test "an access log's lines are the log's, but give no time" {
  log = """
    {traceback}
    127.0.0.1 - - [08/Jan/2027 03:12:40] "GET /o/1 HTTP/1.1" 500 -
    {traceback}
    10.0.0.1 - ann [08/Jan/2027:03:12:41 +0000] "GET /o/2 HTTP/1.1" 500 0
    {traceback}
    [08/Jan/2027 03:12:42] "GET /o/3 HTTP/1.1" 500 145
    Internal Server Error: /o/4
    {traceback}
    """
  expect last_messages(log) == List<Text>.filled(4, "'id'")
  expect summary_of(log).lines()[..4]
    == ["4 traces, 1 failure", "", "4 traces", "Likely original cause: KeyError: 'id'"]
}

test "a label, and a time that the frames have too, are set aside first" {
  detail = "DETAIL:  Failing row contains (null, 2026-12-01 10:00:00)."
  log = """
    {frames.replace(`rows["id"]`, "save(row)")}
    psycopg2.errors.NotNullViolation: null value in column "id"
    {detail}
    [2027-01-08 03:12:44,130: INFO/MainProcess] Task pay[b2] received
    """
  found = only_trace(behind("worker-1  | 2027-01-08T03:12:44.1Z ", log))
  expect found.errors[0].message.lines() == [`null value in column "id"`, detail]
  expect found.verdict() == :likely
}

const bad_rows = """
  Traceback (most recent call last):
    File "/srv/app/job.py", line 4, in check
      raise ValueError(text)
  ValueError: bad rows
  2026-12-01 10:00:00    1.5

  The above exception was the direct cause of the following exception:

  Traceback (most recent call last):
    File "/srv/app/job.py", line 9, in run
      raise RuntimeError("no import") from e
  RuntimeError: no import
  """

test "a message's own line that begins with a date ends it, unless a link follows" {
  found = only_trace(bad_rows)
  expect found.errors.map(error => error.message)
    == ["no import", "bad rows\n2026-12-01 10:00:00    1.5"]
  expect found.verdict() == :likely
  expect last_messages(bad_rows.lines()[..5].join("\n")) == ["bad rows"]
}

test "a traceback that's cut short above a stamped line is doubted" {
  entry = "[2027-01-08 03:40:02,120: ERROR/ForkPoolWorker-1] Task pay[b2] failed"
  log = "{frames}\n{entry}\n{traceback}"
  found = find_sightings(log)
  expect summary_of(log).lines()[0] == "2 traces, 2 failures"
  expect found.flat_map(one => outline(one.trace))
    == ["outermost Unnamed error: run", "outermost KeyError: run"]
  expect found.map(one => one.trace.verdict()) == [:doubtful([:no_end]), :likely]
  expect found.map(one => one.time?.text() else "none") == ["none", "2027-01-08 03:40:02"]
}
