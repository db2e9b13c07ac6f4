import ../errors { Thrown }
import ../finding { find_traces }
import ../helpers { nearest_in, only_trace, outline }
import ../log_helpers { behind }
import ../samples { Sample }

const refused = """
  Traceback (most recent call last):
    File "/srv/app/db.py", line 4, in connect
  ConnectionRefusedError: [Errno 111] Connection refused
  The above exception was the direct cause of the following exception:
  Traceback (most recent call last):
    File "/srv/app/main.py", line 9, in start
  RuntimeError: no database
  """

const broken_pipe = """
  com.acme.ApiException: failed
  \tat com.acme.Api.get(Api.java:4)
  \tat java.lang.Thread.run(Thread.java:840)
  Caused by: java.io.IOException: Broken pipe
  \tat org.db.Socket.write(Socket.java:1)
  \t... 2 more
  """

test "a syslog may have ISO times" {
  time = "2027-01-08T03:12:44{each(".120000+00:00", "-0500", "Z")}"
  found = only_trace(behind("{time} web python3[71]: ", refused))
  expect outline(found)
    == ["outermost RuntimeError: start", "cause ConnectionRefusedError: connect"]
  expect found.errors.map(error => error.line) == [7, 3] and found.verdict() == :likely
  expect nearest_in(found) == "connect: Frame 1 of ConnectionRefusedError."
}

test "a level in the host's place doesn't make a syslog line" {
  expect find_traces("2027-01-08T03:12:44.120Z ERROR worker[3]: {broken_pipe}")
    == find_traces(broken_pipe)
}

test "a line with no process number leaves a trace alone, whichever host wrote it" {
  time = each("Jan  8 03:12:44", "2027-01-08T03:12:44Z")
  var rows = behind("{time} web java[71]: ", broken_pipe).lines().map(line => Text(line))
  rows.insert(3, "{time} {each("web", "db")} kernel: java[72]: segfault")
  found = only_trace(rows.join("\n"))
  expect found.stacks == only_trace(broken_pipe).stacks and found.verdict() == :likely
}

test "an error's name isn't taken for a program" {
  time = each("Jan  8 03:12:44", "2027-01-08T03:12:44Z")
  expect outline(only_trace("{time} Uncaught TypeError: x\n    at f (/a.js:1:1)"))
    == ["outermost TypeError: f"]
}

test "a table may follow an entry's first line" {
  text = broken_pipe.replace("failed", "failed\nid | name")
  expect find_traces("{each("Jan  8 03:12:44", "2027-01-08T03:12:44Z")} web java[71]: {text}")
    == find_traces(text)
}

const java = "Jan  8 03:12:44 web java[71]: "

const api_outline: List<Text> = [
  "outermost ApiException: get run",
  "cause IOException: write get run",
]

test "#011 in the indentation is a tab, and #015 at the end is dropped" {
  end = each("", "#015")
  found = only_trace(behind(java, broken_pipe.replace("\t", "#011").replace("\n", "{end}\n") + end))
  expect outline(found) == api_outline and found.verdict() == :likely
  expect found.errors.map(error => error.line) == [1, 4]
  expect found.errors[1].message == "Broken pipe" and found.restored_count(1) == 2
  expect nearest_in(found) == "Api.get: Frame 2 of IOException, restored from the enclosing error."
}

test "two processes that failed together each keep their own frames" {
  found = find_traces("""
    2027-01-08T03:12:44.120000+00:00 web java[71]: com.acme.ApiException: failed
    2027-01-08T03:12:44.120001+00:00 web java[71]: #011at com.acme.Api.get(Api.java:4)
    2027-01-08T03:12:44.120002+00:00 web java[71]: #011at java.lang.Thread.run(Thread.java:840)
    2027-01-08T03:12:44.120003+00:00 web java[72]: com.acme.JobException: late
    2027-01-08T03:12:44.120004+00:00 web java[72]: #011at com.acme.Job.go(Job.java:9)
    2027-01-08T03:12:44.120005+00:00 web java[72]: #011at com.acme.Job.main(Job.java:2)
    2027-01-08T03:12:44.120006+00:00 web java[71]: Caused by: java.io.IOException: Broken pipe
    2027-01-08T03:12:44.120007+00:00 web java[71]: #011at org.db.Socket.write(Socket.java:1)
    2027-01-08T03:12:44.120008+00:00 web java[71]: #011... 2 more
    """)
  expect found.map(one => outline(one)) == [api_outline, ["outermost JobException: go main"]]
  expect found.map(one => one.errors.map(error => error.line)) == [[1, 7], [4]]
  expect found.all(one => one.verdict() == :likely)
  expect nearest_in(found[1]) == "Job.go: Frame 1 of JobException."
}

const disk_full = `Jan  8 03:12:44 web shop[71]: save failed#012Traceback (most recent call last):#012  File "/srv/app/orders.py", line 9, in save#012    order.save()#012OSError: disk full`

test "#012 before an indented frame is a line break" {
  found = only_trace(disk_full)
  expect outline(found) == ["outermost OSError: save"] and found.verdict() == :likely
  expect found.errors[0].line == 1 and found.errors[0].message == "disk full"
  expect nearest_in(found) == "save: Frame 1 of OSError."
  expect found.stacks[0][0].frame()?.place == "/srv/app/orders.py:9"
  expect only_trace(disk_full.cut_text("ve()").0).verdict() == :doubtful([:no_end])
}

test "a message ends with the line that was split" {
  errors = find_traces("{disk_full}\n{disk_full}").map(one => one.errors[0])
  expect errors.map(error => "{error.line} {error.message}") == ["1 disk full", "2 disk full"]
}

test "elsewhere those characters stay as written" {
  message = each("no order #0123 or #0117", "bay #015 is shut", "order #012 at noon")
  found = only_trace(behind(java, """
    com.acme.OrderException: {message}
    \tat com.acme.Api.get(Api.java:4)
    \tat java.lang.Thread.run(Thread.java:840)
    """))
  expect outline(found) == ["outermost OrderException: get run"] and found.verdict() == :likely
  expect found.errors[0].message == message
}

test "a line that's no syslog's isn't split" {
  prefix = each(
    "",
    "api-1 | ",
    "2027-01-08T03:12:44Z ",
    "2027-01-08T03:12:44Z ERROR worker[3]: ",
    "Jan  8 03:12:44 ERROR worker[3]: ",
  )
  message = "x#012#011at a.A.f(A.java:1)#015"
  expect only_trace("{prefix}a.TopError: {message}\n\tat a.A.main(A.java:2)").errors[0].message
    == message
}

table Label  | text: Str {
  older      | java
  iso        | "2027-01-08T03:12:44.1+01:00 web java[71]: "
  unnumbered | "2027-01-08T03:12:44Z web java: "
}

const printed: List<Text> = [
  "{broken_pipe}\n\tSuppressed: a.Aside\n\t\tat a.A.close(A.java:1)\n\t\t... 2 more",
  "a.Top: x\n\tat a.A.main(A.java:1)\nCaused by: a.Low: #0117\n  \t... 1 more",
  "{refused}\n\nstopping",
  Sample.python.text,
  Sample.node.text,
  Sample.dotnet.text,
]

fn has_indented_frame(rows: [Str]) -> Bool {
  rows.any(row => ["\tat ", "  at ", "  File \"", "\t... "].any(start => row.contains(start)))
}

// A program may send its trace to the syslog whole, a line at a time, or anything in between.
test "however a trace is sent to a syslog, whole or cut, it reads as it does alone" (
  label: Label,
  has_returns: Bool,
  sizes: List<u8>,
  lost: u8,
) {
  end = if has_returns { "#015" } else { "" }
  for text in printed {
    whole = text.lines()
    rows = whole[..whole.size - Int(lost) % whole.size]
    var logged = List<Text>(), numbers = List<Int>()
    while numbers.size < rows.size {
      var sent = rows[numbers.size..].first_items(Int(sizes.get(logged.size) else 255) + 1)
      if not has_indented_frame(sent[1..]) { sent = sent[..1] }
      logged.push(label.text + sent.map(row => row.replace("\t", "#011") + end).join("#012"))
      numbers.grow_by(sent.size, logged.size)
    }

    (found, alone) = (find_traces(logged.join("\n")), find_traces(rows.join("\n")))
    expect found.size == alone.size
    for at, one in alone {
      expect found[at].stacks == one.stacks and found[at].verdict() == one.verdict()
      expect found[at].errors
        == one.errors.map(error => Thrown { ..error, line: numbers[error.line - 1] })
    }
  }
}

test "lines with no label go with the line above, even after a line that was split" {
  found = find_traces("{disk_full}\n{java}{broken_pipe}")
  expect found.size == 2 and outline(found[1]) == api_outline
  expect found[1].errors.map(error => error.line) == [2, 5]
}

test "an escape shows that a line with no process number is a syslog's" {
  banner = refused.lines()[0]
  expect only_trace("2027-01-08T03:12:44Z web shop: {banner}#015") == only_trace(banner)
}

test "a syslog of either form may be inside a Compose log" {
  label = each(Label.all)
  expect find_traces(behind("relay | {label.text}", broken_pipe.replace("\t", each("\t", "#011"))))
    == find_traces(broken_pipe)
}

test "with the older time, processes are kept apart after a relay's name or a level" {
  before = "Jan  8 03:12:44 {each("web relay:", "ERROR")}"
  var rows = behind("{before} api[71]: ", broken_pipe).lines().map(line => Text(line))
  rows.insert(
    3,
    behind("{before} api[72]: ", "a.Late\n\tat a.A.f(A.java:1)\n\tat a.A.main(A.java:2)"),
  )
  expect find_traces(rows.join("\n")).map(one => outline(one))
    == [api_outline, ["outermost Late: f main"]]
}
