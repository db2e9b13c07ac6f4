import ../finding { find_traces }
import ../helpers { nearest_in, only_trace, outline }

const refused = """
  Traceback (most recent call last):
    File "/srv/app/db.py", line 4, in connect
  ConnectionRefusedError: [Errno 111] Connection refused
  The above exception was the direct cause of the following exception:
  Traceback (most recent call last):
    File "/srv/app/main.py", line 9, in start
  RuntimeError: no database
  """

const broken_pipe = """
  com.acme.ApiException: failed
  \tat com.acme.Api.get(Api.java:4)
  \tat java.lang.Thread.run(Thread.java:840)
  Caused by: java.io.IOException: Broken pipe
  \tat org.db.Socket.write(Socket.java:1)
  \t... 2 more
  """

fn under(label: Str, text: Str) -> Text { text.lines().map(line => "{label}{line}").join("\n") }

test "a syslog may have ISO times" {
  time = "2027-01-08T03:12:44{each(".120000+00:00", "-0500", "Z")}"
  found = only_trace(under("{time} web python3[71]: ", refused))
  expect outline(found)
    == ["outermost RuntimeError: start", "cause ConnectionRefusedError: connect"]
  expect found.errors.map(error => error.line) == [7, 3] and found.verdict() == :likely
  expect nearest_in(found) == "connect: Frame 1 of ConnectionRefusedError."
}

test "a level in the host's place doesn't make a syslog line" {
  expect find_traces("2027-01-08T03:12:44.120Z ERROR worker[3]: {broken_pipe}")
    == find_traces(broken_pipe)
}

test "a line with no process number leaves a trace alone, whichever host wrote it" {
  time = each("Jan  8 03:12:44", "2027-01-08T03:12:44Z")
  var rows: List<Text> = broken_pipe.lines().map(line => "{time} web java[71]: {line}")
  rows.insert(3, "{time} {each("web", "db")} kernel: java[72]: segfault")
  found = only_trace(rows.join("\n"))
  expect found.stacks == only_trace(broken_pipe).stacks and found.verdict() == :likely
}

test "an error's name isn't taken for a program" {
  time = each("Jan  8 03:12:44", "2027-01-08T03:12:44Z")
  expect outline(only_trace("{time} Uncaught TypeError: x\n    at f (/a.js:1:1)"))
    == ["outermost TypeError: f"]
}

test "a table may follow an entry's first line" {
  text = broken_pipe.replace("failed", "failed\nid | name")
  expect find_traces("{each("Jan  8 03:12:44", "2027-01-08T03:12:44Z")} web java[71]: {text}")
    == find_traces(text)
}
