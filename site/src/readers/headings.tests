import ../helpers { only_trace, outline }
import ./logs { read_lines }

// Returns the heading of frames that would follow the text.
fn heading_of(text: Str) -> (Text, Text)? {
  all = read_lines(text)
  above(all, 0, all.size).map(error => (error.kind, error.message))
}

test "a heading has a type, and may have a code and a message" {
  expect heading_of("java.lang.StackOverflowError") == some(("java.lang.StackOverflowError", ""))
  expect heading_of("a.Declined: no: funds") == some(("a.Declined", "no: funds"))
  expect heading_of("Error [ERR_X]: late") == some(("Error", "[ERR_X] late"))
  expect heading_of("AccessDenied: go away") == some(("AccessDenied", "go away"))
}

test "a heading is found after a logger's words" {
  expect heading_of(`Exception in thread "pool 1" a.Declined: no`) == some(("a.Declined", "no"))
  expect heading_of("03:12:44 ERROR Uncaught TypeError: x is 1") == some(("TypeError", "x is 1"))
}

test "a message may have several lines" {
  expect heading_of("INFO up\na.SqlError: bad\n  Detail: key\n500 Server Error")
    == some(("a.SqlError", "bad\nDetail: key\n500 Server Error"))
}

test "other lines aren't headings" {
  expect heading_of(each("", "ERROR: it broke", "INFO see com.acme.Shop", "Main.java:12)")) is none
}

test "an error that a message quotes, or that an earlier entry names, isn't the heading" {
  expect heading_of("a.BadSql:\n### Cause: a.SqlError: x")
    == some(("a.BadSql", "### Cause: a.SqlError: x"))
  expect heading_of("WARN retrying after a.TimeoutException: slow\nINFO done") is none
}

test "a database's ERROR in a message doesn't begin another entry of the log" {
  expect heading_of("a.DuplicateKey:\n; ERROR: taken; nested exception is a.SqlError: x")?.0
    == "a.DuplicateKey"
}

// This takes longer than a test may, if the rest of the line is searched again at each Error.
test "a log entry of 1 MB with the word Error all through it doesn't stall the reading" {
  rows = [`{"id":7,"why":"Internal Server Error on shard 3"}`[..]].repeat(20_000).join(",")
  found = only_trace(
    "2027-01-08 03:12:44 ERROR bulk write failed {rows}\n\tat com.acme.App.main(App.java:9)"
  )
  expect outline(found) == ["outermost Unnamed error: main"]
  expect found.verdict() == :doubtful([:no_start])
}

test "nor does a megabyte of any other words, wherever a heading is looked for" {
  words = each("Error x ", "Error (x ", "Error [x: ", "éError x ", "a-Error: ", ": ", "---> x ")
  line = "see {words.repeat(1_000_000 / words.size)}."
  text = each(
    "{line}\n\tat a.A.main(A.java:1)",
    "a.Top: x\n\tat a.A.main(A.java:1)\nCaused by: a.Low: y\nERROR: {line}\n\t... 1 more",
    "Error: x\n    at f (/a.js:1:1) \{\n  [cause]: URIError: y\n  {line}\n      at g (/a.js:2:1)\n}",
  )
  expect only_trace(text).frame_count(0) == 1
}
