import ../helpers { only_trace, outline }

// This takes longer than a test may, if the rest of the line is searched again at each Error.
test "a log entry of 1 MB with the word Error all through it doesn't stall the reading" {
  rows = [`{"id":7,"why":"Internal Server Error on shard 3"}`[..]].repeat(20_000).join(",")
  found = only_trace(
    "2027-01-08 03:12:44 ERROR bulk write failed {rows}\n\tat com.acme.App.main(App.java:9)"
  )
  expect outline(found) == ["outermost Unnamed error: main"]
  expect found.verdict() == :doubtful([:no_start])
}

test "nor does a megabyte of any other words, wherever a heading is looked for" {
  words = each("Error x ", "Error (x ", "Error [x: ", "éError x ", "a-Error: ", ": ", "---> x ")
  line = "see {words.repeat(1_000_000 / words.size)}."
  text = each(
    "{line}\n\tat a.A.main(A.java:1)",
    "a.Top: x\n\tat a.A.main(A.java:1)\nCaused by: a.Low: y\nERROR: {line}\n\t... 1 more",
    "Error: x\n    at f (/a.js:1:1) \{\n  [cause]: URIError: y\n  {line}\n      at g (/a.js:2:1)\n}",
  )
  expect only_trace(text).frame_count(0) == 1
}
