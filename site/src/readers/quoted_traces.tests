// Which lines keep a trace that they quote, and which have it read, whatever their words mention.
import ../finding { find_sightings, find_traces }
import ../helpers { only_trace }
import ../log_helpers { Margin, behind, last_messages, rows_of }

const cart =
  `"TypeError: cart is null\n    at total (/srv/app/cart.js:8:5)\n    at run (node:internal/x:1:1)"`

const entries: List<Text> = [
  "error: Database Error: timeout \{\"stack\":{cart}}",
  "2027-01-08 03:12:44 ERROR caught TypeError: cart is null stack={cart}",
  `error: export failed {"stack":"RangeError: too big\n    at write (/srv/app/export.js:3:9)\n    at run (node:internal/x:1:1)"}`,
]

test "an entry's trace is counted though its words mention an error" {
  expect rows_of(entries.join("\n"))
    == ["2 likely TypeError at total", "1 likely RangeError at write"]
}

test "and so it is when the entry is alone" {
  expect rows_of(entries[each(0, 1)]) == ["1 likely TypeError at total"]
}

test "of two entries that quote a trace, just the one that heads a stack keeps it" {
  got = `got "URIError: bad\n    at parse (/srv/app/url.js:2:1)"`
  log = [
    `2027-01-08 03:12:40 ERROR caught TypeError: no cart stack="TypeError: no cart\n    at total (/srv/app/cart.js:8:5)\n    at run (node:internal/x:1:1)"`,
    "2027-01-08 03:12:41 ERROR RangeError: {got}",
    "    at send (/srv/app/api.js:3:9)",
    "    at run (node:internal/x:1:1)",
  ].join("\n")
  expect rows_of(log) == ["1 likely TypeError at total", "1 likely RangeError at send"]
  expect last_messages(log) == ["no cart", got]
  expect find_sightings(log).map(one => one.time?.text() else "none")
    == ["2027-01-08 03:12:40", "2027-01-08 03:12:41"]
}

table Mention | text: Str {
  tag         | "error: Database Error: timeout"
  timed       | "2027-01-08 03:12:44 ERROR caught TypeError: cart is null"
  bare        | "2027-01-08T03:12:44Z saw a.TimeoutException"
  after_tag   | "error: TimeoutError: no reply"
  two_tags    | "Database Error: TimeoutError: no reply"
}

// Each of these has the word "quoted" in it.
table Quoted | text: Str {
  node       | `"TypeError: quoted\n    at f (node:a:1:1)"`
  any_name   | `"AccessDenied: quoted\n    at f (node:a:1:1)"`
  jvm        | `"a.Top: quoted\n\tat a.A.main(A.java:1)"`
  python     | `"Traceback (most recent call last):\n  File \"a.py\", line 1, in f\nKeyError: quoted"`
  shortened  | `"TypeError: quoted\n    at f (node:a:1:1) [truncated]"`
}

// What else a log has. An entry may come straight under any of these, or at a "#".
table Other  | text: Str {
  words      | "worker ready"
  node       | "RangeError: x\n    at g (node:a:2:1)"
  node_words | "RangeError: x\n    at g (node:a:2:1) #"
  brace      | "RangeError: x\n    at g (/a.js:2:1) \{\n  code: 1\n} #"
  unclosed   | "RangeError: x\n    at g (/a.js:2:1) \{\n  code: 1"
  jvm        | "a.Other: x\n\tat a.A.main(A.java:2)\nCaused by: a.Low"
  dotnet     | "A.OtherException: x\n   at A.Main()"
  python     | "Traceback (most recent call last):\n  File \"a.py\", line 2, in g\nOSError: x"
  cut_python | "Traceback (most recent call last):\n  File \"a.py\", line 2, in g"
}

data Logged { above: Other?, mention: Mention, quoted: Quoted }

fn Logged.text(self, words: Str) -> Text {
  entry = "{words} stack={@quoted.text}"
  above = @above?.text else return entry
  if above.has('#') { above.replace("#", entry) } else { "{above}\n{entry}" }
}

test "whatever an entry's words mention, the log reads as it does with plain ones" (
  drawn: List<Logged>,
  margin: Margin,
) {
  // A cut traceback may take the next line for its heading, and then those words are its message.
  logged = drawn.filter(one => one.above != :cut_python).first_items(4)
  mentioning = logged.map(one => one.text(one.mention.text))
  plain = logged.map(
    one => one.text(one.mention.text.replace("Error", " is bad").replace("Exception", ""))
  )
  expect find_sightings(behind(margin.text, mentioning.join("\n")))
    == find_sightings(behind(margin.text, plain.join("\n")))
}

// Here an entry may come anywhere at all, even in another trace, and may begin with a name.
test "a quoted trace is either counted or in an error's message" (
  drawn: List<(Other, u8, Mention?, Quoted)>,
) {
  var log = List<Text>()
  for at, (other, position, mention, quoted) in drawn.first_items(4) {
    var lines = other.text.replace(" #", "").lines().map(line => Text(line))
    entry =
      "{mention?.text else "a.RemoteError: got"} {quoted.text.replace("quoted", "quoted{at}")}"
    lines.insert(Int(position) % (lines.size + 1), entry)
    log.append(lines)
  }

  found = find_traces(log.join("\n"))
  for at in 0..min(drawn.size, 4) {
    expect found.any(one => one.errors.any(error => error.message.contains("quoted{at}")))
  }
}

test "a brace that's left open doesn't swallow an entry's traceback" {
  log = "{Other.unclosed.text}\n{each("failed", Mention.tag.text)} {Quoted.python.text}"
  expect find_traces(log).map(one => one.errors[0].headline())
    == ["RangeError: x", "KeyError: quoted"]
}

test "a line that heads a stack keeps what it quotes in its message, however long that is" {
  quoted = each(Quoted.all.filter(one => one != :shortened)).text
  later = each("", "\nand more", "\nand more\n  Detail: x")
  text = each(
    "12:00 ERROR RangeError: got {quoted}{later}\n    at g (node:a:2:1)",
    "a.Top: x\n\tat a.A.main(A.java:2)\nCaused by: a.Low: got {quoted}{later}\n\t... 1 more",
    "Error: x\n    at g (/a.js:2:1) \{\n  [cause]: URIError: got {quoted}{later}\n      at h (/a.js:3:1)\n}",
    "Traceback (most recent call last):\n  File \"a.py\", line 2, in g\nOSError: got {quoted}{later}",
  )
  found = only_trace(text)
  expect found.errors[found.deepest()].message.starts_with("got {quoted}")
  expect found.verdict() == :likely
}

test "what a property, a line of source or a circular reference quotes doesn't break its trace" {
  quoted = Quoted.jvm.text
  text = each(
    "Error: x\n    at g (/a.js:2:1) \{\n  lastError: {quoted},\n  code: 1\n}",
    "Traceback (most recent call last):\n  File \"a.py\", line 2, in g\n    except OSError: f({quoted})\nOSError",
    "a.TopError: {quoted}\n\tat a.A.main(A.java:2)\nCaused by: [CIRCULAR REFERENCE: a.TopError: {quoted}]",
  )
  expect only_trace(text).verdict() == :likely
}

test "an entry doesn't head the frames that are in the next one's string" {
  next = `{"StackTrace":"   at A.F()\n   at A.Main()"}`
  expect rows_of("{entries[each(0, 1)]}\nworker ready\n{next}")
    == ["1 likely TypeError at total", "1 doubted Unnamed error at no frame of ours"]
}
