// Messages that have a line which begins with another error's name.
import ../helpers { nearest_in, only_trace, outline }
import ../traces { Trace }

const guess = "A message names another error, and the frames may be that error's."

fn reasons_in(found: Trace) -> List<Text> {
  :doubtful(doubts) = found.verdict() else return []
  doubts.map(doubt => "{doubt.reason}")
}

// A JVM printed this.
const remote = """
  Exception in thread "main" java.lang.RuntimeException: job failed
  \tat com.acme.App.job(App.java:6)
  \tat com.acme.App.main(App.java:7)
  Caused by: java.rmi.RemoteException: stock lookup failed; nested exception is:{" "}
  \tjava.net.ConnectException: Connection refused
  \tat com.acme.App.call(App.java:5)
  \t... 2 more
  Caused by: java.net.ConnectException: Connection refused
  \tat com.acme.App.dial(App.java:4)
  \t... 3 more
  """

test "an error that's named further in than the heading is just message" {
  found = only_trace(remote)
  expect outline(found) == [
    "outermost RuntimeException: job main",
    "cause RemoteException: call job main",
    "cause ConnectException: dial call job main",
  ]
  expect found.errors.map(error => error.line) == [1, 4, 8] and found.verdict() == :likely
  expect found.errors[1].message
    == "stock lookup failed; nested exception is:\njava.net.ConnectException: Connection refused"
  expect nearest_in(found) == "App.dial: Frame 1 of ConnectException."
}

test "errors that are named level with a cause are its message, and a reason for doubt" {
  found = only_trace("""
    Exception in thread "main" java.lang.RuntimeException: job failed
    \tat com.acme.App.wrap(App.java:4)
    \tat com.acme.App.main(App.java:9)
    Caused by: java.lang.IllegalStateException: 2 uploads failed:
    java.net.SocketTimeoutException: Read timed out
    java.io.FileNotFoundException: b.csv
    \tat com.acme.App.batch(App.java:3)
    \t... 2 more
    """)
  expect outline(found)
    == ["outermost RuntimeException: wrap main", "cause IllegalStateException: batch wrap main"]
  expect found.errors[1].line == 4 and found.errors[1].message.lines().size == 3
  expect reasons_in(found) == [guess]
  expect nearest_in(found) == "App.batch: Frame 1 of IllegalStateException."
}

test "the first error keeps its name too" {
  node = only_trace("""
    RangeError: 2 checks failed:
    SyntaxError: bad date
        at check (/srv/app/b.js:1:25)
        at node:internal/main/run_main_module:36:49
    """)
  expect outline(node) == ["outermost RangeError: check <anonymous>"] and node.errors[0].line == 1
  expect node.errors[0].message == "2 checks failed:\nSyntaxError: bad date"
  expect reasons_in(node) == [guess]

  dotnet = only_trace("""
    System.InvalidOperationException: 2 uploads failed:
    System.TimeoutException: too slow
       at Acme.Shop.Rules.Run() in /src/Rules.cs:line 21
    """)
  expect outline(dotnet) == ["outermost InvalidOperationException: Run"]
  expect dotnet.errors[0].message == "2 uploads failed:\nSystem.TimeoutException: too slow"
  expect reasons_in(dotnet) == [guess]
}

const closed = "java.lang.IllegalStateException: closed\n\tat com.acme.App.main(App.java:9)"

test "a heading with no colon, a repeated one, or a log's entry doesn't take the next heading" {
  above = each(
    "java.lang.NullPointerException",
    "java.lang.IllegalStateException: closed",
    "2027-01-08 03:12:44 ERROR retry failed after java.io.IOException: Broken pipe",
  )
  found = only_trace("{above}\n{closed}")
  expect outline(found) == ["outermost IllegalStateException: main"] and found.verdict() == :likely
  expect found.errors[0].line == 2 and found.errors[0].message == "closed"
}
