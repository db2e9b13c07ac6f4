import ./helpers { only_trace }

fn file_of(text: Str) -> Text? { only_trace(text).innermost_frame()?.file }

test "a JVM's file is its place without the line" {
  (place, file) = each(
    ("Tree.java:12", "Tree.java"),
    ("Tree.java:-1", "Tree.java"),
    ("Tree.java", "Tree.java"),
    ("Unknown Source:2", "Unknown Source"),
    ("Native Method", "Native Method"),
    ("file:/srv/tree.js:3", "file:/srv/tree.js"),
    ("file:/srv/tree.js", "file:/srv/tree.js"),
  )
  expect file_of("a.TreeError\n\tat a.Tree.walk({place}) ~[tree.jar:1.0]") == file
}

test "a frame of .NET's or Node's may have no file" {
  expect file_of("Acme.TreeException\n   at Acme.Tree.Walk(Node node)") == ""
  expect file_of("Error: x\n    at async Promise.all (index 2)\n    at f (/a.js:1:2)") == ""
  expect file_of("Error: x\n    at Array.map (<anonymous>)\n    at f (/a.js:1:2)") == "<anonymous>"
}

test "a file keeps its own colons and numbers, in every runtime" (line: u16, column: u16) {
  file = each("/srv/tree", `C:\src\tree`, "cell:7", "http://localhost:3000", "a/node_modules/b")
  for text in [
    "a.TreeError\n\tat a.Tree.walk({file}:{line})",
    "Traceback (most recent call last):\n  File \"{file}\", line {line}, in walk\nValueError",
    "Error: x\n    at walk ({file}:{line}:{column})",
    "Acme.TreeException\n   at Acme.Tree.Walk(Node node) in {file}:line {line}",
  ] {
    expect file_of(text) == file
  }
}
