import json
import ./cases
import ./finding { find_sightings }
import ./log_helpers { behind, syslog_escaped }

const logged = "2027-01-08 03:12:44"
const closed = "java.io.IOException: closed\n\tat com.acme.App.main(App.java:9)"

fn times_in(text: Str) -> List<Text> {
  find_sightings(text).map(one => one.time?.text() else "none")
}

fn services_in(text: Str) -> List<Text> { find_sightings(text).map(one => one.service else "none") }

// Each # stands for a date that's in the trace's own text.
table Dated | text: Str {
  java      | "a.LateError: #\n#\n\tat a.A.main(A.java:1)\nCaused by: a.Low: #\n\t... 1 more"
  thread    | "Exception in thread \"job #\" a.LateError: #\n\tat a.A.main(A.java:1)"
  quoting   | "a.LateError: x at [Source: #\n#; line: 1, column: 2]\n\tat a.A.main(A.java:1)"
  any_name  | "AccessDenied: #\n    at f (/#/a.js:1:1)"
  headless  | "    at f (/#/a.js:1:1)\n    at g (/a.js:1:1)"
  cause     | "Caused by: a.Low: #\n\tat a.A.main(A.java:1)"
  python    | "Traceback (most recent call last):\n  File \"a.py\", line 1, in f\nKeyError: #\nor #"
  linked    | "KeyError: #\n\nDuring handling of the above exception, another exception occurred:\n\nTraceback (most recent call last):\n  File \"a.py\", line 1, in f\nOSError: #"
  node      | "Error: #\n    at f (/a.js:1:1) \{\n  since: '#'\n}"
  inner     | " ---> A.LowException: #\n   at A.F()\n   --- End of inner exception stack trace ---\n   at A.Main()"
}

fn Dated.written(self) -> Text { @text.replace("#", "2026-12-01 10:00:00") }

test "a trace has the time of its own service's line above it" {
  expect times_in(cases.incident).map(time => time.trim_prefix("2027-01-08 "))
    == ["03:12:40", "03:12:50", "03:12:45", "03:13:02"]
  expect services_in(cases.incident) == ["api-1", "api-1", "api-2", "api-2"]
}

test "a date in a message isn't the time of that trace or the next" {
  expect times_in(cases.python_jobs) == [logged, "none"]
  expect times_in(cases.json_entries) == [logged, "2027-01-08 03:12:41"]
}

test "a date in any trace's own text is never taken, alone or in an entry" {
  (first, second) = (each(Dated.all).written(), each(Dated.all).written())
  expect times_in("{first}\n\n12:00 INFO next\n{second}") == ["none", "none"]
  expect times_in("{logged} ERROR failed\n{first}\n\n12:00 INFO next\n{second}") == [logged, "none"]
  (one, other) = (json.encode(first), json.encode(second))
  expect times_in("\{\"a\":{one}}\n12:00 INFO next\n\{\"a\":{other}}") == ["none", "none"]
  expect times_in("\{\"a\":{one},\"time\":\"{logged}\"}\n12:00 INFO next\n\{\"a\":{other}}")
    == [logged, "none"]
}

test "an entry's time may be in the trace's own string, or beside another trace" {
  trace = each(Dated.all).written()
  inside = json.encode(each("{logged} ERROR failed\n{trace}", "{trace}\n\n{logged} INFO next"))
  expect times_in("\{\"log\":{inside},\"time\":\"2027-01-09T00:00:00Z\"}") == [logged]
  both = json.encode([trace, Dated.java.written()])
  expect times_in("\{\"stacks\":{both},\"time\":\"{logged}\"}").all(time => time == logged)
}

test "the time on a trace's first line comes before any above it" {
  trace = each(Dated.java, :thread, :python, :inner).written()
  lead = each("{logged},120 ERROR ", "[\u{1b}[32m2027-01-08\u{1b}[0m 03:12:44] ERROR ")
  expect times_in("2027-01-08 01:00:00 INFO up\n{lead}{trace}") == [logged]
}

test "the nearest line above that has a time gives its first" {
  above = "2027-01-08 01:00:00 INFO up\n{logged} ERROR late since 2027-01-08 02:00:00"
  expect times_in("{above}\n{"03:12:45 INFO retry\n\n".repeat(300)}{closed}") == [logged]
}

test "a line of another service, or of none, doesn't give a time" {
  api = behind("api | ", closed)
  expect times_in("jobs | {logged} INFO up\n{api}") == ["none"]
  expect times_in("{api}\napi | {logged} INFO up\n{closed}") == ["none", "none"]
  expect services_in("{api}\n{closed}") == ["api", "none"]
}

test "a label gives its time and its service" {
  (label, time, service) = each(
    ("api-1  | 2027-01-08T03:12:44.1Z ", logged, "api-1"),
    ("[pod/api-a/api] 2027-01-08T03:12:44.5Z ", logged, "pod/api-a/api"),
    ("2027-01-08T03:12:44.1Z stderr F ", logged, "none"),
    ("2027-01-08T03:12:44-05:00 web java[71]: ", logged, "web java[71]"),
    ("Jan  8 03:12:44 web java: ", "Jan 8 03:12:44", "web java"),
    ("logs | Jan 08 03:12:44 web java[71]: ", "Jan 8 03:12:44", "logs web java[71]"),
    ("[pod/a/b] Jan  8 03:12:44 web java[71]: ", "Jan 8 03:12:44", "pod/a/b web java[71]"),
    ("Okt  8 03:12:44 web java[71]: ", "none", "web java[71]"),
    ("17 | ", "none", "none"),
  )
  text = behind(label, each(Dated.java, :python, :node).written())
  expect times_in(text) == [time] and services_in(text) == [service]
}

test "a syslog's line that's split has just its label's time" {
  entry = syslog_escaped(Dated.java.written())
  expect times_in("Jan  8 03:12:44 web java[71]: {entry}") == ["Jan 8 03:12:44"]
  expect times_in("Okt  8 03:12:44 web java[71]: {entry}") == ["none"]
}

test "a first line that has lost its label is its service's" {
  text = behind("api-1 | ", "{logged} ERROR {closed}").trim_prefix("a")
  expect times_in(text) == [logged] and services_in(text) == ["api-1"]
}

test "if one trace's time has no year, none has" {
  expect times_in("{cases.two_pods}\n{cases.two_processes}")
    == ["Jan 8 03:15:00", "Jan 8 03:11:00", "Feb 1 00:00:05", "Jan 31 23:59:58"]
  expect times_in("Jan  1 00:00:00 up\n{logged} ERROR failed\n{closed}") == [logged]
}
