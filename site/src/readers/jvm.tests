import ../finding { find_traces }
import ../helpers { only_trace, outline }

// OpenJDK 17 printed this.
const sale = """
  Exception in thread "main" java.lang.RuntimeException: sale failed
  \tat com.acme.Shop.serve(Shop.java:9)
  \tat com.acme.Shop.main(Shop.java:10)
  Caused by: java.lang.IllegalArgumentException: no price
  \tat com.acme.Shop.load(Shop.java:6)
  \tat com.acme.Shop.buy(Shop.java:7)
  \tat com.acme.Shop.serve(Shop.java:8)
  \t... 1 more
  \tSuppressed: java.lang.IllegalStateException: till stuck
  \t\tat com.acme.Shop$Till.close(Shop.java:3)
  \t\t... 3 more
  \tCaused by: java.lang.ArithmeticException: jam
  \t\tat com.acme.Shop.jam(Shop.java:4)
  \t\t... 4 more
  Caused by: java.io.IOException: disk
  full
  \tat com.acme.Shop.read(Shop.java:5)
  \t... 4 more
  """

const start = "a.Top: x\n\tat a.A.top(A.java:1)\n\tat a.A.main(A.java:2)\n"

fn sale_from_line(number: Int) -> Text { sale.lines()[number - 1..].join("\n") }

test "the restored stacks are those that getStackTrace gave in the same run" {
  found = only_trace(
    each(
      sale,
      sale.replace("\t", "  "),
      sale.replace("\n", "\r\n\r\n"),
      sale.replace(" more", " common frames omitted"),
    )
  )
  expect outline(found) == [
    "outermost RuntimeException: serve main",
    "cause IllegalArgumentException: load buy serve main",
    "suppressed IllegalStateException: close buy serve main",
    "cause ArithmeticException: jam close buy serve main",
    "cause IOException: read load buy serve main",
  ]
  expect found.chain() == [4, 1, 0]
  expect found.errors[4].message == "disk\nfull"
  expect found.verdict() == :likely
}

test "a cut end is noticed, unless it falls just where a stack ends" {
  kept = sale.first_bytes(each(0..sale.size)).trim_end()
  ends_a_stack = kept.ends_with(" more") or kept.ends_with("main(Shop.java:10)")
  for found in find_traces(kept) { expect (found.verdict() == :likely) == ends_a_stack }
}

test "a cut start is always noticed" {
  found = only_trace(sale_from_line(each(2..=18)))
  expect found.verdict() is :doubtful(doubts) and doubts.has(:no_start)
}

test "frames with no heading are restored from only if they line up with the cause" {
  expect outline(only_trace(sale_from_line(2)))[1]
    == "cause IllegalArgumentException: load buy serve main"
  expect outline(only_trace(sale_from_line(3)))[1]
    == "cause IllegalArgumentException: load buy serve ?"

  of_suppressed =
    "\t\tat a.A.close(A.java:1)\nCaused by: a.Low\n\tat a.A.low(A.java:2)\n\t... 1 more"
  expect outline(only_trace(of_suppressed))[1] == "cause Low: low ?"
}

test "without indentation, nothing is restored after a suppressed error" {
  found = only_trace(sale.replace("\t", ""))
  expect [1, 2, 3, 4].map(at => found.restored_count(at)) == [1, 0, 0, 0]
  expect found.verdict() == :doubtful([:flattened, :unrestored])
}

test "nor is it if an editor has taken off just one tab" {
  outdented = sale.replace("\n\t", "\n").replace("3 more", "2 more")
  found = only_trace(each(outdented, outdented.replace("\n", "\n\t")))
  expect [1, 2, 3, 4].map(at => found.restored_count(at)) == [1, 0, 0, 0]
  expect found.verdict() == :doubtful([:flattened, :unrestored])
}

test "a frame that an editor has indented with spaces doesn't stop the restoring" {
  found = only_trace("""
    Exception in thread "main" java.lang.RuntimeException: repo failed
    \tat com.acme.App.repo(App.java:5)
            at com.acme.App.plain(App.java:7)
    \tat com.acme.App.main(App.java:8)
    Caused by: java.lang.ArithmeticException: / by zero
    \tat com.acme.App.db(App.java:4)
    \t... 3 more
    """)
  expect outline(found)[1] == "cause ArithmeticException: db repo plain main"
  expect found.restored_count(1) == 3 and found.verdict() == :likely
}

test "a cut mark at the margin isn't taken for lost indentation" {
  found = only_trace(sale.replace("full\n", "full\n[...]\n"))
  expect [1, 2, 3, 4].map(at => found.restored_count(at)) == [1, 3, 4, 0]
  expect found.verdict() == :doubtful([:cut, :unrestored])
}

test "a paste that begins at the word Suppressed gives none of that error's frames to the cause" {
  found = only_trace("""
    Suppressed: a.Other
    \t\tat java.lang.Thread.run(Thread.java:1)
    Caused by: a.Low
    \tat a.A.low(A.java:2)
    \t... 1 more
    """)
  expect outline(found)[2] == "cause Low: low ?"
}

test "nor does one that begins after that word, or inside the margin" {
  first = each("a.Other", "Caused by: a.Other", "\tat a.A.close(A.java:3)")
  found = only_trace("""
    {first}
    \t\tat java.lang.Thread.run(Thread.java:1)
    Caused by: a.Low
    \tat a.A.low(A.java:2)
    \t... 1 more
    """)
  expect outline(found).last() == "cause Low: low ?" and found.verdict() != :likely
}

test "nor one that begins inside the tabs of a suppressed error's last frame" {
  found = only_trace("""
    \tat java.lang.Thread.run(Thread.java:1)
    Caused by: a.Low
    \tat a.A.low(A.java:2)
    \t... 1 more
    """)
  expect outline(found)[1] == "cause Low: low ?"
}

test "a heading after a cut may have lost some of its tabs too" {
  found = only_trace("""
    {start}[...]
    Caused by: a.Other
    \t\tat java.lang.Thread.run(Thread.java:1)
    Caused by: a.Low
    \tat a.A.low(A.java:2)
    \t... 1 more
    """)
  expect outline(found)[2] == "cause Low: low ?"
}

test "a cut under a suppressed error may have taken the heading of a cause" {
  found = only_trace("""
    {start}\tSuppressed: a.Other
    \t\t... 1 more
    [truncated]
    Caused by: a.Low
    \tat a.A.low(A.java:3)
    \t... 2 more
    """)
  expect outline(found)[2] == "cause Low: low ?"
}

test "so may a cut in a heading or a message" {
  whole = "{start}Caused by: a.Low: y\n\tat a.A.low(A.java:3)\n\t... 2 more"
  message = each(": x", ": y")
  found = only_trace(
    whole.replace(message, message + each("\n[...]", "[truncated]ava:7)", "\n\tat [truncated]"))
  )
  expect found.restored_count(1) == 0 and found.verdict() == :doubtful([:cut, :unrestored])
}

test "a cause whose frames were cut off doesn't take those of the next trace" {
  found = find_traces("{start}Caused by: a.Low: y\n{each("\n", "12:00 ERROR again\n")}{start}")
  expect found.map(one => one.verdict()) == [:doubtful([:no_end]), :likely]
}

test "if nothing parts them, it takes those frames, and is doubted for it" {
  found = only_trace("{start}Caused by: a.Low: y\n{start}")
  expect outline(found)[1] == "cause Low: top main"
  expect found.verdict() == :doubtful([:guessed_name])
}

test "frames that a logger filtered out are a gap, and no reason for doubt" {
  found = only_trace(start.replace("\tat a.A.main", "\t... suppressed 9 lines\n\tat a.A.main"))
  expect outline(found) == ["outermost Top: top ? main"]
  expect found.verdict() == :likely
}

test "a circular reference isn't another cause" {
  expect only_trace("{start}Caused by: [CIRCULAR REFERENCE: a.Top: x]").errors.size == 1
}

// OpenJDK 17 prints each error once, so a cause that close() also wrapped is only referred to.
test "a reference to an error outside the chain is the deepest cause shown" {
  found = only_trace("""
    {start}\tSuppressed: java.lang.IllegalStateException: close
    \t\t... 1 more
    \tCaused by: java.io.IOException: low
    \t\t... 1 more
    Caused by: [CIRCULAR REFERENCE: java.io.IOException: low]
    """)
  expect found.chain().map(at => found.errors[at].headline()) == ["IOException: low", "Top: x"]
  expect found.verdict() == :doubtful([:unprinted_cause])
}

test "a stack that stops at the JVM's limit isn't taken to be cut" {
  depth = each(1023, 1024)
  found = only_trace("java.lang.StackOverflowError" + "\n\tat a.A.f(A.java:1)".repeat(depth))
  expect (found.verdict() == :likely) == (depth == 1024)
}

type Method = f | g
type Throwable { stack: List<Method>, suppressed: List<Throwable>, causes: List<Throwable> }

// This follows Throwable.printEnclosedStackTrace, and also lists each stack in full.
fn print(
  error: Throwable,
  caption: Str,
  margin: Str,
  enclosing: [Method],
  edit text: Text,
  edit stacks: List<Text>,
) {
  var own = error.stack.size, other = enclosing.size
  while own > 0 and other > 0 and error.stack[own - 1] == enclosing[other - 1] {
    own -= 1
    other -= 1
  }

  text.add("{margin}{caption}a.Bad: {stacks.size}\n")
  for method in error.stack[..own] { text.add("{margin}\tat a.A.{method.name}(A.java:1)\n") }
  if own < error.stack.size { text.add("{margin}\t... {error.stack.size - own} more\n") }
  stacks.push(error.stack.map(method => method.name).join(" "))
  for inner in error.suppressed {
    print(inner, "Suppressed: ", "{margin}\t", error.stack, edit text, edit stacks)
  }

  if error.causes.first() is some(cause) {
    print(cause, "Caused by: ", margin, error.stack, edit text, edit stacks)
  }
}

test "any tree of errors that the JVM prints is read back in full" (error: Throwable) {
  (text, stacks) = printed(error)
  expect outline(only_trace(text)).map(line => "{line.cut_text(": ").1 else ""}") == stacks
}

test "whichever error a last cause refers to, that error is in the chain once" (
  error: Throwable,
  choice: u8,
) {
  (text, stacks) = printed(error)
  message = "{Int(choice) % stacks.size}"
  found = only_trace("{text}Caused by: [CIRCULAR REFERENCE: a.Bad: {message}]")
  expect found.chain().count(at => found.errors[at].message == message) == 1
}

// Returns what the JVM prints, where each error's message is its position among the stacks.
fn printed(error: Throwable) -> (Text, List<Text>) {
  var text = "", stacks = List<Text>()
  print(Throwable { ..error, stack: error.stack + [Method.f] }, "", "", [], edit text, edit stacks)
  (text, stacks)
}

fn expect_true_restoring(text: Str, stacks: [Text]) {
  for found in find_traces(text) {
    for at, line in outline(found) {
      if found.restored_count(at) == 0 { continue }
      position = found.errors[at].message.to_int() else panic("that error has no heading")
      expect line.cut_text(": ").1 == stacks[position]
    }
  }
}

type Shift = outdented | indented | flattened | squeezed

fn shifted(text: Str, shift: Shift) -> Text {
  match shift {
    :outdented => text.replace("\n\t", "\n")
    :indented => text.replace("\n", "\n\t")
    :flattened => text.replace("\t", "")
    :squeezed => text.replace("\n\t", "\n ").replace("\t", "")
  }
}

test "whatever happens to a paste's margin or its end, what's restored is what the error had" (
  error: Throwable,
  shifts: List<Shift>,
  lost: u8,
) {
  (whole, stacks) = printed(error)
  var text: Text = whole.first_bytes(max(whole.size - lost, 0))
  for shift in shifts { text = shifted(text, shift) }
  expect_true_restoring(text, stacks)
}

test "however the first error's middle frames are indented, the trace reads the same" (
  error: Throwable,
  first_width: u8,
  other_widths: List<u8>,
) {
  widths = [first_width] + other_widths
  (whole, _) =
    printed(Throwable { ..error, stack: error.stack + [Method.g].repeat(widths.size + 1) })
  var lines: List<Text> = whole.lines().map(line => "{line}")
  for at, width in widths { lines[2 + at] = " ".repeat(width) + lines[2 + at].trim() }
  expect only_trace(lines.join("\n")) == only_trace(whole)
}

test "wherever a paste begins, what's restored is what the error had" (
  error: Throwable,
  is_indented: Bool,
  lost: u16,
) {
  (plain, stacks) = printed(error)
  whole = if is_indented { shifted(plain, :indented) } else { plain }
  from = Int(lost) % whole.size
  for at in from..min(from + 40, whole.size) {
    expect_true_restoring(whole.last_bytes(whole.size - at), stacks)
  }
}

test "whatever a marked cut has taken, what's restored is what the error had" (
  error: Throwable,
  kept: u16,
  lost: u8,
) {
  (whole, stacks) = printed(error)
  from = Int(kept) % whole.size
  rest = whole.last_bytes(max(whole.size - from - lost, 0))
  for mark in ["[truncated]", "\n[...]\n"] {
    expect_true_restoring("{whole.first_bytes(from)}{mark}{rest}", stacks)
  }
}
