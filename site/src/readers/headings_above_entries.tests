// A heading or a mention above one of the log's entries, and the stack below that.
import ../finding { find_sightings, find_traces }
import ../helpers { only_trace, outline, unnumbered }
import ../log_helpers { Margin, behind, in_json, last_messages, rows_of, syslog_escaped }

const ticks = "at process.processTicksAndRejections (node:internal/process/task_queues:105:5)"

test "an earlier line of the log doesn't take an error's name" {
  log = """
    Error: cache is cold
    2027-01-08 03:11:00 GET /cart 200
    2027-01-08 03:12:44 request failed: TypeError: cart is null
        at total (/srv/app/cart.js:8:5)
        {ticks}
    2027-01-08 03:13:00 retrying after TimeoutError: no reply
    2027-01-08 03:14:00 GET /cart 200
    AccessDenied: Access Denied
        at upload (/srv/app/s3.js:8:5)
        {ticks}
    Error: job failed, last lines:
    2027-01-08 03:15:00 step 1
        at job (/srv/app/job.js:2:1)
        {ticks}
    """
  expect rows_of(log)
    == ["1 likely TypeError at total", "1 likely AccessDenied at upload", "1 likely Error at job"]
  expect last_messages(log)
    == ["cart is null", "Access Denied", "job failed, last lines:\n2027-01-08 03:15:00 step 1"]
  expect find_sightings(log).map(one => one.time?.text() else "none")
    == ["2027-01-08 03:12:44", "2027-01-08 03:14:00", "none"]
}

// A line that could head a stack, if one came next.
table Earlier | text: Str {
  heading     | "Error: cache is cold"
  bare        | "java.lang.NullPointerException"
  uncaught    | "Exception in thread \"main\" a.Old: x"
  tagged      | "Job failed: TimeoutError: no reply"
  mention     | "retrying after TimeoutError: no reply"
  timed       | "2027-01-08 03:10:00 retrying after TimeoutError: no reply"
  leveled     | "03:10:00 WARN retrying after TimeoutError: no reply"
}

// An entry's own words go at the "#".
table Entry | text: Str {
  dated     | "2027-01-08 03:11:00 #"
  clock     | "[03:11:00] #"
  older     | "Jan 8 03:11:00 #"
  access    | "[08/Jan/2027 03:11:00] #"
  level     | "WARN #"
  dotnet    | "warn: #"
  json      | `{"level":"info","msg":"#"}`
}

// Any later lines of the words go below the entry.
fn Entry.saying(self, words: Str) -> Text {
  first = words.cut('\n').0
  @text.replace("#", first) + words.trim_prefix(first)
}

// How the error is named, in the entry or below it.
table Named   | text: Str {
  in_entry    | "request failed: TypeError: x"
  below       | "GET /\nTypeError: x"
  mention     | "GET /\nand then\nrequest failed TypeError: x\nand more"
  any_name    | "GET /\nAccessDenied: x"
  interrupted | "failed: TypeError: x\n2027-01-08 03:12:00 step 1"
}

table Stack | text: Str {
  node      | "\n    at total (/srv/app/cart.js:8:5)\n    {ticks}"
  jvm       | "\n\tat com.acme.App.main(App.java:9)"
  dotnet    | "\n   at Acme.Program.Main()"
}

// Whether the log's last trace reads just as its own text does alone.
fn ends_with_trace(log: Str, own: Str) -> Bool {
  find_traces(log).last().map(unnumbered) == unnumbered(only_trace(own))
}

test "whatever is above an entry that can head a stack, the trace reads as it does without that" (
  above: List<(Earlier, Entry?)>,
  entry: Entry,
  named: Named,
  stack: Stack,
  margin: Margin,
) {
  var log = ""
  for (earlier, between) in above.first_items(4) {
    log.add("{earlier.text}\n")
    if between is some(line) { log.add("{line.saying("tick")}\n") }
  }

  own = entry.saying(named.text) + stack.text
  text = behind(margin.text, log + own)
  expect ends_with_trace(text, own) and only_trace(text).verdict() == :likely
}

test "an entry may have just a time that the frames don't have, in any label" {
  // A Compose label is only known for one if a frame has it too.
  margin = each(Margin.all.filter(one => one.text.contains("01:00:00") and one != :both)).text
  own = each("request failed: TypeError: x", "AccessDenied: x") + each(Stack.all).text
  expect ends_with_trace("{margin}{each(Earlier.all).text}\n{margin}{own}", own)
}

test "or it may hold a whole escaped trace" {
  own = each("AccessDenied: x", "failed: TypeError: x") + Stack.jvm.text
  (label, entry) = each(("", in_json(own)), (Margin.syslog.text, syslog_escaped(own)))
  expect ends_with_trace(behind(label, "{each(Earlier.all).text}\n{entry}"), own)
}

test "an earlier line doesn't name the error that wraps one of .NET's inner ones" {
  stacks = "\n   at A.F()\n   --- End of inner exception stack trace ---\n   at A.Main()"
  own =
    "03:11:00 failed: A.TopException: x\n ---> A.LowException: y\n  B.QuotedException: z{stacks}"
  expect ends_with_trace("{each(Earlier.all).text}\n{own}", own)
}

test "a cause with no frames doesn't take an entry's stack either" {
  (first, stack) = each(
    ("a.Top: x{Stack.jvm.text}\nCaused by: a.LowError", Stack.jvm),
    ("Error: x{Stack.node.text}\ncaused by: LowError", Stack.node),
  )
  own = each(Entry.all).saying(each(Named.all).text) + stack.text
  found = find_traces("{first}\n{own}")
  expect found.size == 2 and outline(found[0])[1] == "cause LowError: "
  expect found[0].verdict() != :likely and found[1].verdict() == :likely
  expect ends_with_trace("{first}\n{own}", own)
}

test "an entry that can't head the stack is still part of the message above it" {
  entry = each(Entry.all.filter(one => one != :level)).saying("step 1")
  above = each("", "a.Top: x{Stack.jvm.text}\nCaused by: ")
  found = only_trace("{above}a.JobError: last lines:\n{entry}\nand more{Stack.jvm.text}")
  expect found.errors[found.deepest()].message == "last lines:\n{entry}\nand more"
  expect found.verdict() == :likely
}
