import ./helpers { only_trace, outline }
import ./samples { Sample }

const java = "a.TopError: x\n\tat a.A.main(A.java:2)\n"
const cause = "Caused by: a.LowError\n\tat a.A.low(A.java:1)\n\t... 1 more\n"
const traceback = "Traceback (most recent call last):\n  File \"a.py\", line 1, in f\nKeyError: 1\n"

test "every trace in a log is found, whatever its layout" {
  found = find_traces(Sample.all.map(sample => "{sample.text}\n").join("12:00 INFO next\n"))
  expect found.map(
    one => "{one.layout.label} {one.errors[one.deepest()].title()} {one.verdict() is :likely}"
  )
    == [
      "Java SocketTimeoutException true",
      "Python JSONDecodeError true",
      "Node.js Error true",
      ".NET PostgresException true",
      "Java DataAccessResourceFailureException false",
    ]
}

test "a mark of a cut counts in a message, and just before or after the trace" {
  text = each(
    "{java}{cause}[truncated 9 KB]",
    "[...]\n{traceback}",
    "{traceback}\n<snip>",
    java + cause.replace("LowError", "LowError: ab...truncated...yz"),
  )
  expect only_trace(text).verdict() is :doubtful(doubts)
    and doubts.count(doubt => doubt == :cut) == 1
}

test "neither half of a trace that another entry interrupts is trusted" {
  found = find_traces("{java}12:00 INFO tick\n{cause}")
  expect found.map(one => one.verdict())
    == [:doubtful([:interrupted]), :doubtful([:no_start, :unrestored])]
}

test "a chain that's printed cause first isn't read as if its last error were the cause" {
  found = find_traces("a.LowError\n\tat a.A.low(A.java:1)\nWrapped by: {java}")
  expect found.size == 2 and found.all(one => one.verdict() != :likely)
}

test "a group isn't the original cause, and Python's members are traces of their own" {
  found = find_traces("""
    + Exception Group Traceback (most recent call last):
    |   File "a.py", line 15, in gather
    | ExceptionGroup: many (1 sub-exception)
    +-+---------------- 1 ----------------
      | Traceback (most recent call last):
      |   File "a.py", line 4, in price
      |     prices[sku]
      | KeyError: 'a'
      +------------------------------------
    """)
  expect found.flat_map(one => outline(one))
    == ["outermost ExceptionGroup: gather", "outermost KeyError: price"]
  expect found[0].verdict() == :doubtful([:grouped])
}

test "any shuffle of the examples' lines, whole or broken, can be read" (picks: List<(u16, u8?)>) {
  tails = Sample.all.map(sample => "{sample.text.last_bytes(3000)}").join("\n")
  pool = tails.lines()
  text = picks
    .map(((at, size)) => "{pool[Int(at) * 7 % pool.size].first_bytes(size else 255)}")
    .join("\n")
  for found in find_traces(text) {
    expect found.chain().first() == found.deepest()
    for error in found.errors { expect 1 <= error.line <= picks.size }
  }
}
