// Entries whose parts have tabs between them, as AWS Lambda's do.
import ../errors { Thrown }
import ../finding { find_sightings }
import ../helpers { nearest_in, only_trace }
import ../log_helpers { Margin, behind }
import ../traces { Trace }

const id = "c6af9ac6-7b61-11e6-9a41-93e812345678"

const frames = """
  \n    at go (/srv/app/a.js:1:2)
      at process.processTicksAndRejections (node:internal/process/task_queues:95:5)
  """

test "Lambda's error has its name" {
  found = only_trace("2027-01-08T03:12:40.120Z\t{id}\tERROR\tTypeError: bad{frames}")
  expect found.errors[0].headline() == "TypeError: bad" and found.verdict() == :likely
  expect nearest_in(found) == "go: Frame 1 of TypeError."
}

// The parts of an entry have a "~" after each.
table Start | text: Str {
  lambda    | "2027-01-08T03:12:40.120Z~{id}~ERROR~"
  no_id     | "2027-01-08T03:12:40.120Z~undefined~WARN~"
  spaced    | "2027-01-08 03:12:40~ERROR~"
  level     | "[ERROR]~2027-01-08T03:12:40.120Z~{id}~"
  untimed   | "{id}~INFO~"
  colon     | "INFO:~"
}

table Said | text: Str {
  words    | "going on"
  mention  | "retrying after TimeoutError: no reply"
  error    | "TypeError: a\tb{frames}"
  bare     | "Error: TypeError: x{frames}"
  tagged   | "Database Error: RangeError: x\nand more{frames}"
  any_name | "failed\nAccessDenied: x{frames}"
  unnamed  | "failed{frames}"
  unclosed | "Error: x{frames} \{\n  code: 1"
  quoted   | `caught URIError: x {"stack":"TypeError: y\n    at f (node:a:1:1)"}`
  python   | "failed\nTraceback (most recent call last):\n  File \"a.py\", line 1, in f\nKeyError: x"
}

test "a log reads the same with tabs between its entries' parts as with spaces" (
  entries: List<(Start, Said)>,
  margin: Margin,
) {
  log = entries.first_items(4).map(((start, said)) => start.text + said.text).join("\n")
  tabbed = find_sightings(behind(margin.text, log.replace("~", "\t")))
  spaced = find_sightings(behind(margin.text, log.replace("~", " ")))
  expect tabbed.size == spaced.size
  for at, one in tabbed {
    other = spaced[at]
    expect errors_in(one.trace) == errors_in(other.trace)
    expect one.trace.verdict() == other.trace.verdict()
    expect one.time == other.time and one.service == other.service
  }
}

// An entry that's read as part of a message keeps its tabs there.
fn errors_in(found: Trace) -> List<Thrown> {
  found.errors.map(error => Thrown { ..error, message: error.message.replace("\t", " ") })
}

test "a tab in a message stays a tab" {
  expect only_trace("{id}\tERROR\tTypeError: a\tb{frames}").errors[0].message == "a\tb"
}

test "an entry ends a brace that's left open, even if the whole log is indented" {
  log = "Error: x{frames} \{\n  code: 1\n{id}\tERROR\tTypeError: y{frames}"
  found = find_sightings(behind(each(Margin.bare, Margin.indented).text, log))
  expect found.map(one => one.trace.verdict()) == [:doubtful([:no_end]), :likely]
}
