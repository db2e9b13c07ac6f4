// Which line heads a stack, above all when a message's line begins with another error's name.
import ../finding { find_traces }
import ../helpers { nearest_in, only_trace, outline }
import ../log_helpers { behind, in_json }
import ../traces { Trace }
import ./logs { read_lines }

// Returns the heading of frames that would follow the text.
fn heading_of(text: Str) -> (Text, Text)? {
  last_heading(read_lines(text)).map(error => (error.kind, error.message))
}

test "a heading has a type, and may have a code and a message" {
  expect heading_of("java.lang.StackOverflowError") == some(("java.lang.StackOverflowError", ""))
  expect heading_of("a.Declined: no: funds") == some(("a.Declined", "no: funds"))
  expect heading_of("Error [ERR_X]: late") == some(("Error", "[ERR_X] late"))
  expect heading_of("AccessDenied: go away") == some(("AccessDenied", "go away"))
}

test "a heading is found after a logger's words" {
  expect heading_of(`Exception in thread "pool 1" a.Declined: no`) == some(("a.Declined", "no"))
  expect heading_of("03:12:44 ERROR Uncaught TypeError: x is 1") == some(("TypeError", "x is 1"))
}

test "a message may have several lines" {
  expect heading_of("INFO up\na.SqlError: bad\n  Detail: key\n500 Server Error")
    == some(("a.SqlError", "bad\nDetail: key\n500 Server Error"))
}

test "other lines aren't headings" {
  expect heading_of(each("", "ERROR: it broke", "INFO see com.acme.Shop", "Main.java:12)")) is none
}

test "an error that a message quotes, or that an earlier entry names, isn't the heading" {
  expect heading_of("a.BadSql:\n### Cause: a.SqlError: x")
    == some(("a.BadSql", "### Cause: a.SqlError: x"))
  expect heading_of("WARN retrying after a.TimeoutException: slow\nINFO done") is none
}

test "a database's ERROR in a message doesn't begin another entry of the log" {
  expect heading_of("a.DuplicateKey:\n; ERROR: taken; nested exception is a.SqlError: x")?.0
    == "a.DuplicateKey"
}

const guess = "A message names another error, and the frames may be that error's."

fn reasons_in(found: Trace) -> List<Text> {
  :doubtful(doubts) = found.verdict() else return []
  doubts.map(doubt => "{doubt.reason}")
}

// A JVM printed this.
const remote = """
  Exception in thread "main" java.lang.RuntimeException: job failed
  \tat com.acme.App.job(App.java:6)
  \tat com.acme.App.main(App.java:7)
  Caused by: java.rmi.RemoteException: stock lookup failed; nested exception is:{" "}
  \tjava.net.ConnectException: Connection refused
  \tat com.acme.App.call(App.java:5)
  \t... 2 more
  Caused by: java.net.ConnectException: Connection refused
  \tat com.acme.App.dial(App.java:4)
  \t... 3 more
  """

test "an error that's named further in than the heading is just message" {
  found = only_trace(remote)
  expect outline(found) == [
    "outermost RuntimeException: job main",
    "cause RemoteException: call job main",
    "cause ConnectException: dial call job main",
  ]
  expect found.errors.map(error => error.line) == [1, 4, 8] and found.verdict() == :likely
  expect found.errors[1].message
    == "stock lookup failed; nested exception is:\njava.net.ConnectException: Connection refused"
  expect nearest_in(found) == "App.dial: Frame 1 of ConnectException."
}

test "errors that are named level with a cause are its message, and a reason for doubt" {
  found = only_trace("""
    Exception in thread "main" java.lang.RuntimeException: job failed
    \tat com.acme.App.wrap(App.java:4)
    \tat com.acme.App.main(App.java:9)
    Caused by: java.lang.IllegalStateException: 2 uploads failed:
    java.net.SocketTimeoutException: Read timed out
    java.io.FileNotFoundException: b.csv
    \tat com.acme.App.batch(App.java:3)
    \t... 2 more
    """)
  expect outline(found)
    == ["outermost RuntimeException: wrap main", "cause IllegalStateException: batch wrap main"]
  expect found.errors[1].line == 4 and found.errors[1].message.lines().size == 3
  expect reasons_in(found) == [guess]
  expect nearest_in(found)
    == "App.batch: Frame 1 of IllegalStateException. A nearer one may be missing."
}

test "the first error keeps its name too" {
  node = only_trace("""
    RangeError: 2 checks failed:
    SyntaxError: bad date
        at check (/srv/app/b.js:1:25)
        at node:internal/main/run_main_module:36:49
    """)
  expect outline(node) == ["outermost RangeError: check <anonymous>"] and node.errors[0].line == 1
  expect node.errors[0].message == "2 checks failed:\nSyntaxError: bad date"
  expect reasons_in(node) == [guess]

  dotnet = only_trace("""
    System.InvalidOperationException: 2 uploads failed:
    System.TimeoutException: too slow
       at Acme.Shop.Rules.Run() in /src/Rules.cs:line 21
    """)
  expect outline(dotnet) == ["outermost InvalidOperationException: Run"]
  expect dotnet.errors[0].message == "2 uploads failed:\nSystem.TimeoutException: too slow"
  expect reasons_in(dotnet) == [guess]
}

const closed = "java.lang.IllegalStateException: closed\n\tat com.acme.App.main(App.java:9)"

test "a heading with no colon, a repeated one, or a log's entry doesn't take the next heading" {
  above = each(
    "java.lang.NullPointerException",
    "java.lang.IllegalStateException: closed",
    "2027-01-08 03:12:44 ERROR retry failed after java.io.IOException: Broken pipe",
  )
  found = only_trace("{above}\n{closed}")
  expect outline(found) == ["outermost IllegalStateException: main"] and found.verdict() == :likely
  expect found.errors[0].line == 2 and found.errors[0].message == "closed"
}

const jvm_top = "a.Top: x\n\tat a.A.main(A.java:2)\n"
const jvm_stack = "\n\tat a.A.f(A.java:1)\n\t... 1 more"
const node_top = "Error: x\n    at f (/a.js:1:1)"
const node_stack = "\n        at g (node:main:2:1)"
const dotnet_stack = "\n   at A.F()\n   --- End of inner exception stack trace ---\n   at A.Main()"

// Each place where a heading is printed, with its margin. Its colon and message go at the "#".
const places: List<(Text, Text)> = [
  ("a.Top#\n\tat a.A.main(A.java:2)\nCaused by: a.Low: y{jvm_stack}", ""),
  ("Exception in thread \"main\" a.Top#\n\tat a.A.main(A.java:2)", ""),
  ("a.Top#\nCaused by: a.Low: y\n\tat a.A.main(A.java:2)", ""),
  ("{jvm_top}Caused by: a.Mid#{jvm_stack}\nCaused by: a.Low\n\t... 2 more", ""),
  ("{jvm_top}Caused by: Low#\n\t... 1 more", ""),
  ("{jvm_top}\tSuppressed: a.Other#\n\t\t... 1 more\nCaused by: a.Low: y{jvm_stack}", "\t"),
  ("Error [ERR_X]#{node_stack}", ""),
  ("Uncaught RangeError#{node_stack}", ""),
  ("Job failed: RangeError#{node_stack}", ""),
  ("{node_top} \{\n  [cause]: RangeError#{node_stack}\n}", "  "),
  ("{node_top} \{\n  original: RangeError#{node_stack}\n}", "  "),
  ("{node_top} \{\n  held: [\n    RangeError#{node_stack}\n  ]\n}", "    "),
  ("{node_top}\ncaused by: RangeError#{node_stack}", ""),
  ("Unhandled exception. A.TopException#\n ---> A.LowException: y{dotnet_stack}", ""),
  ("A.TopException: x\n ---> A.LowException (0x1)#{dotnet_stack}", " "),
  ("A.TopException: x ---> A.LowException#{dotnet_stack}", ""),
  ("12:00 ERROR A.TopException: x\n\nmore\n ---> A.LowException#{dotnet_stack}", " "),
  ("fail: A.Log[1]\n      A.TopException#\n         at A.Main()", "      "),
]

table Remark | text: Str                    | is_name: Bool {
  plain      | "and more"                   | false
  database   | "ERROR: deadlock"            | false
  mention    | "see b.SeenError: z"         | false
  named      | "b.QuotedError: z"           | true
  bare       | "TypeError"                  | true
  with_level | "b.SqlException: ERROR: dup" | true
}

fn in_logs(text: Str) -> List<Text> {
  labeled = ["", "api | ", "2027-01-08T03:12:44Z "].map(label => behind(label, text))

  // Only a stack with its usual margin is looked for in a JSON entry.
  has_usual_margin = ["\t", "   ", "    "].any(margin => text.contains("\n{margin}at "))
  if has_usual_margin { labeled + [in_json(text)] } else { labeled }
}

test "whatever errors a message names, only that message changes, and a guess is owned up to" (
  first: Bool,
  later: List<(Remark, Bool)>,
) {
  remarks = [(Remark.named, first)] + later.first_items(6)
  is_guess = remarks.any(((remark, is_further_in)) => remark.is_name and not is_further_in)
  shown = "@" + remarks.map(((remark, _)) => "\n{remark.text}").join("")
  for (place, margin) in places {
    printed = remarks.map(
      ((remark, is_further_in)) => "\n{margin}{if is_further_in { " " } else { "" }}{remark.text}"
    )
    short = only_trace(place.replace("#", ": @"))
    for text in in_logs(place.replace("#", ": @{printed.join("")}")) {
      long = only_trace(text)
      expect outline(long) == outline(short) and long.stacks == short.stacks
      expect long.errors.map(error => error.message)
        == short.errors.map(error => error.message.replace("@", shown))
      expect reasons_in(long).filter(reason => reason != guess) == reasons_in(short)
      expect reasons_in(long).count(reason => reason == guess) == if is_guess { 1 } else { 0 }
    }
  }
}

// Whether b.NextError is read as an error of its own.
fn keeps_next(text: Str) -> Bool {
  find_traces(text).any(one => one.errors.any(error => error.kind == "b.NextError"))
}

test "no heading takes a name across a blank line or a log's entry, or without a colon" {
  (place, margin) = each(places)
  next = "\n{margin}b.NextError: z"
  between = each(
    "",
    "12:00 INFO tick",
    "2027-01-08 03:12:44 job started",
    "[03:12:44] job started",
    "INFO: tick",
    "SEVERE: job failed",
    "warn: A.Log[0]",
    `{"level":"info","msg":"tick"}`,
  )
  for message in [": @\n{between}{next}", ": @{next}\n{between}{next}"] {
    text = place.replace("#", message)
    expect in_logs(text).all(logged => keeps_next(logged))
    expect find_traces(text).all(one => not reasons_in(one).has(guess))
  }

  expect keeps_next(place.replace("#", next))
}

test "a blank line above the frames leaves the last name with them" {
  expect keeps_next("a.Top: x\nb.NextError: z\n\n\tat a.A.main(A.java:1)")
  expect keeps_next("{jvm_top}Caused by: a.Low: x\nb.NextError: z\n\n\tat a.A.main(A.java:1)")
}

test "nothing that the log says, or that has ended, takes the next trace's name" {
  above = each(
    "12:00 ERROR a.TopError: x",
    "2027-01-08 03:12:44 retry failed: a.TopError: x",
    "2027-01-08T03:12:44Z retry failed: a.TopError: x",
    "Retrying after a.TopError: x",
    `{"msg":"retry failed: a.TopError: x"}`,
    "a.TopError: x\n2027-01-08T03:12:44Z job started",
    "b.NextError: z\na.TopError: x",
    " ---> A.LowException: y",
    "{jvm_top}Caused by: b.NextError: z",
    "{jvm_top}Caused by: [CIRCULAR REFERENCE: a.Top: x]",
    in_json("{jvm_top}Caused by: a.Low: y"),
    "{node_top} \{\n  [cause]: [RangeError: y]\n}",
    "{node_top} \{\n  [cause]: RangeError: y\n}",
    "Traceback (most recent call last):\n  File \"a.py\", line 1, in f\nKeyError: x",
  )
  next = "b.NextError: z\n\tat a.A.main(A.java:1)"
  found = find_traces("{above}\n{each(next, in_json(next))}")
  expect found.last().map(outline) == ["outermost NextError: main"]
  expect found.all(one => not reasons_in(one).has(guess))
}

test "no message runs on into another string of a JSON entry, or a syslog's next whole trace" {
  expect keeps_next(in_json("{jvm_top}Caused by: a.Low: y") + in_json("b.NextError: z{jvm_stack}"))

  label = "Jan  8 03:12:44 web java[71]: "
  expect keeps_next("{label}a.TopError: x\n{label}b.NextError: z#012#011at a.A.main(A.java:1)")
}

test "a heading that's logged before its trace is no part of the message" {
  heading = "a.Top: x\nb.QuotedError: z\n"
  found = only_trace("{heading}{heading}\tat a.A.main(A.java:1)")
  expect found.errors[0].line == 3 and found.errors[0].message == "x\nb.QuotedError: z"
}

test "a property of Node's that's named like an error doesn't take the next one's" {
  property = each("lastError: null,", "lastError: \{", "lastError: 'a' +")
  expect keeps_next("{node_top} \{\n  {property}\n  b.NextError: z{node_stack}\n}")
}

test "an error in a property of Node's keeps its name above a plain message too" {
  found = only_trace("{node_top} \{\n  original: RangeError: two\n  lines{node_stack}\n}")
  expect outline(found)[1] == "member RangeError: g" and found.errors[1].message == "two\nlines"
}

test "Python's heading is still the last one above its link" {
  link = "The above exception was the direct cause of the following exception:"
  expect keeps_next("KeyError: x\nb.NextError: z\n{link}\nOSError")
}

test "a cut is still doubted when a message names another error further in" {
  (place, margin) = each(places)
  named = "\n{margin} b.QuotedError: z"
  message = each(": @{named}[truncated]", ": @\n{margin}[...]{named}", ": @{named}\n{margin}[...]")
  found = find_traces(place.replace("#", message))
  expect found.any(one => one.verdict() is :doubtful(doubts) and doubts.has(:cut))
}
