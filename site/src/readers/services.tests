import ../errors { Thrown }
import ../finding { find_traces }
import ../helpers { nearest_in, only_trace, outline }
import ../log_helpers { behind }

const together = """
  api-1     | com.acme.ApiException: failed
  api-1     | \tat com.acme.Api.get(Api.java:4)
  api-1     | \tat java.lang.Thread.run(Thread.java:840)
  jobs-1    | com.acme.JobException: late
  jobs-1    | \tat com.acme.Job.go(Job.java:9)
  jobs-1    | \tat com.acme.Job.main(Job.java:2)
  api-1     | Caused by: java.io.IOException: Broken pipe
  api-1     | \tat org.db.Socket.write(Socket.java:1)
  api-1     | \t... 2 more
  """

const checkpoint = "db-1      | 2027-01-08 03:12:44.120 UTC [71] LOG:  checkpoint starting"

const api_outline: List<Text> = [
  "outermost ApiException: get run",
  "cause IOException: write get run",
]

// Returns api's lines, with other text before its cause.
fn api_around(other: Str) -> Text {
  "{together.lines()[..3].join("\n")}\n{other}\n{together.lines()[6..].join("\n")}"
}

fn as_syslog(text: Str) -> Text {
  tagged = text.replace("api-1     |", "api[71]:").replace("jobs-1    |", "jobs[72]:")
  rows = tagged.lines()
  List.filled_by(rows.size, at => "Jan 08 03:12:{at.zero_pad(2)} web {rows[at]}").join("\n")
}

test "two services that failed together each keep their own frames" {
  found = find_traces(each(together, as_syslog(together)))
  expect found.map(one => outline(one)) == [api_outline, ["outermost JobException: go main"]]
  expect found.map(one => one.errors.map(error => error.line)) == [[1, 7], [4]]
  expect found.all(one => one.verdict() == :likely)
  expect nearest_in(found[0])
    == "Api.get: Frame 2 of IOException, restored from the enclosing error."
  expect nearest_in(found[1]) == "Job.go: Frame 1 of JobException."
}

test "two pods that failed together are read as two services are" {
  time = each("", " 2027-01-08T03:12:44.123456789Z")
  text = together
    .replace("api-1     |", "[pod/api-7d9f-x2k4q/api]{time}")
    .replace("jobs-1    |", "[pod/{each("jobs-5c8b-m7n2p/jobs", "api-7d9f-m7n2p/api")}]{time}")
  expect find_traces(text) == find_traces(together)
}

test "another service's entry doesn't interrupt a trace" {
  found = only_trace(api_around(checkpoint))
  expect outline(found) == api_outline and found.verdict() == :likely
  expect found.errors[1].line == 5
}

table Story | text: Str {
  java      | "a.Top: x\nid | name\n\tat a.A.main(A.java:2)\nCaused by: a.Low\n\tat a.A.f(A.java:1)\n\t... 1 more"
  python    | "Traceback (most recent call last):\n  File \"a.py\", line 1, in f\nKeyError: two\nlines\n\ndone"
  node      | "Error: top\n    at f (/a.js:1:1) \{\n  [cause]: URIError: low\n      at g (/a.js:2:1)\n}"
  dotnet    | "A.TopException: x\n ---> A.LowException: y\n   at A.F()\n   --- End of inner exception stack trace ---\n   at A.Main()"
  json      | `{"stack":"b.Quoted: x\n\tat b.B.main(B.java:1)"}`
  cut       | "c.Short: x\n\tat c.C.main(C.java:1)\n[truncated]"
  headless  | "Caused by: d.Low\n\tat d.D.f(D.java:1)\n\t... 1 more"
  lookalike | "f.Bad: items[0]: x\nbad items[1]: y\n\tat f.F.main(F.java:1)\nCaused by: f.Low\nbad input: z\n\t... 1 more"
  chatter   | "12:00 INFO tick\n\n...\ne.QuietException: no stack"
}

type Service = one | two | three
type Time = older | utc | fraction | offset
type Sender = by_host | by_program | by_process | unnumbered
type Labeling = compose | colored | by_pod | by_container | timed_pod | syslog(Time, Sender)

fn stamp(time: Time, number: Int) -> Text {
  clock = "03:12:{(number % 60).zero_pad(2)}"
  match time {
    :older => "Jan  8 {clock}"
    :utc => "2027-01-08T{clock}Z"
    :fraction => "2027-01-08T{clock}.120000+01:00"
    :offset => "2027-01-08T{clock}-0500"
  }
}

fn label(labeling: Labeling, service: Service, number: Int) -> Text {
  match labeling {
    :compose => "{"{service.name}-1".pad_end(8)}| "
    :colored => "\u{1b}[36mapi-{Int(service)} |\u{1b}[0m "
    :by_pod => "[pod/api-7d9f-{service.name}/api] "
    :by_container => "[pod/api-0/{service.name}] "
    :timed_pod => "[pod/api-{Int(service)}/api] {stamp(:fraction, number)} "
    :syslog(time, :by_host) => "{stamp(time, number)} {service.name} api[71]: "
    :syslog(time, :by_program) => "{stamp(time, number)} web {service.name}[71]: "
    :syslog(time, :by_process) => "{stamp(time, number)} web api[{Int(service)}]: "
    :syslog(time, :unnumbered) => "{stamp(time, number)} {service.name} api: "
  }
}

test "however services are mixed, each reads as it does alone, and in the order they begin" (
  chosen: (Story, Story, Story),
  labeling: Labeling,
  turns: List<Service>,
) {
  stories = [chosen.0, chosen.1, chosen.2]
  var mixed = List<Text>(), numbers = List.filled(3, List<Int>())
  for service in turns + Service.all.repeat(7) {
    row = stories[Int(service)].text.lines().get(numbers[Int(service)].size) else continue
    mixed.push(label(labeling, service, mixed.size) + row)
    numbers[Int(service)].push(mixed.size)
  }

  order = [0, 1, 2].filter(at => stories[at] != :chatter).sorted_by(at => numbers[at][0])
  found = find_traces(mixed.join("\n"))
  expect found.size == order.size
  for place, at in order {
    alone = only_trace(stories[at].text)
    expect found[place].stacks == alone.stacks and found[place].verdict() == alone.verdict()
    expect found[place].errors
      == alone.errors.map(error => Thrown { ..error, line: numbers[at][error.line - 1] })
  }
}

test "a first line may lose any part of its label, whoever writes next" {
  rows = together.lines()
  jobs = rows[3..6].join("\n")
  first = rows[0].last_bytes(rows[0].size - each(1..=12))
  found = find_traces(api_around(checkpoint).replace(rows[0], "{first}\n{each(checkpoint, jobs)}"))
  expect outline(found[0]) == api_outline and found[0].errors[0].message == "failed"
  expect found.all(one => one.verdict() == :likely)
}

test "a trace in any layout may lose its first label" {
  story = each(Story.java, :python, :node, :dotnet, :json)
  labeling =
    each(Labeling.compose, :by_pod, :timed_pod, :syslog(:older, :by_host), :syslog(:utc, :by_host))
  prefix = label(labeling, :one, 0)
  found = only_trace(behind(prefix, story.text).trim_prefix(prefix))
  expect found.errors == only_trace(story.text).errors and found.verdict() == :likely
}

test "a first line that could be either of two services' gives its frame to neither" {
  causes = ["api", "jobs"].map(name => "{name} | Caused by: a.Low\n{name} | \t... 1 more")
  found = find_traces("\tat a.A.main(A.java:1)\n{causes.join("\n")}")
  expect found[1..].map(one => outline(one)[1]) == ["cause Low: ?", "cause Low: ?"]
}

test "a table in a plain trace's message isn't a log" {
  rows = "id | name\n7  | a.Quoted\nab | ann"
  text = each(
    "a.Top: x\n{rows}\n\tat a.A.main(A.java:1)",
    "a.Top\n\tat a.A.main(A.java:1)\nCaused by: a.Low: x\n{rows}\n\t... 1 more",
    "Traceback (most recent call last):\n  File \"a.py\", line 1, in f\nKeyError: x\n{rows}",
  )
  found = find_traces(each("", "{together}\n") + text).reversed()[0]
  expect found.errors[found.deepest()].message == "x\n{rows}" and found.verdict() == :likely
}

test "an entry may have a label on its first line alone" {
  prefix = each("Jan 08 03:12:44 web api[71]: ", "api-1 | ", "ERROR | ", "[pod/api-0/api] ")
  found = only_trace("{prefix}a.Declined: no\n\tat a.A.main(A.java:1)")
  expect outline(found) == ["outermost Declined: main"] and found.verdict() == :likely
}

test "numbered lines aren't services" {
  expect outline(only_trace("1 | a.Top\n2 | \tat a.A.f(A.java:1)\n3 | \tat a.A.main(A.java:2)"))
    == ["outermost Top: f main"]
}

test "another service's exit, the kernel and a plain trace leave a trace alone" {
  text = each(
    api_around("jobs-1 exited with code 1"),
    as_syslog(api_around("kernel: eth0 is up")),
    api_around("a.Plain: x\n\tat a.A.f(A.java:1)\n\tat a.A.main(A.java:2)"),
  )
  found = find_traces(text)[0]
  expect outline(found) == api_outline and found.verdict() == :likely
}

test "a plain trace takes no frames from a labeled one that's mixed into it" {
  found = find_traces(together.replace("api-1     | ", ""))
  expect found.map(one => outline(one)) == [api_outline, ["outermost JobException: go main"]]
}

test "a logger that only writes the time as syslog does is one service" {
  found = find_traces("""
    Jan 08 03:12:44 ERROR a.TopError: x
    \tat a.A.main(A.java:1)
    Jan 08 03:12:45 INFO tick: 1
    Caused by: a.Low
    """)
  expect found[0].verdict() == :doubtful([:interrupted])
}

test "a cut that has no label counts against every service" {
  found = find_traces(api_around("{together.lines()[3..6].join("\n")}\n[...]"))
  expect found.map(one => one.verdict())
    == [:doubtful([:cut, :unrestored]), :doubtful([:no_end, :cut])]
}

test "a table's first column isn't taken for a frame or a log's level" {
  row = "{each("at", "ERROR")}  | 5"
  (story, last) = each((Story.java, "a.Low"), (Story.node, "low"))
  found = only_trace(story.text.replace("{last}\n", "{last}\n{row}\n"))
  expect found.stacks == only_trace(story.text).stacks and found.verdict() == :likely
}

test "any lines can be read, whichever have lost their labels" (
  picks: List<(Service?, Story, u8)>,
  labeling: Labeling,
) {
  rows = picks.map(((service, story, at)) => {
    pool = story.text.lines()
    prefix = service.map(one => label(labeling, one, 0)) else ""
    "{prefix}{pool[Int(at) % pool.size]}"
  })

  for found in find_traces(rows.join("\n")) {
    for error in found.errors { expect rows[error.line - 1].contains(error.kind) }
  }
}

test "no trace has two services' frames, however it's broken up or loses its labels" (
  picks: List<(Service?, Story, u8)>,
  labeling: Labeling,
) {
  var text = ""
  for (service, story, at) in picks {
    // Each frame's name or file says which service wrote it.
    mark = "by_{service?.name else "nobody"}"
    signed = story.text.replace("a.", "{mark}.").replace("at A.", "at {mark}.")
    prefix = service.map(one => label(labeling, one, 0)) else ""
    pool = signed.lines()
    for row in pool[Int(at) % pool.size..].first_items(3) { text.add("{prefix}{row}\n") }
  }

  for found in find_traces(text) {
    frames = found.stacks.flat_map(stack => stack.filter_map(entry => entry.frame()))
    expect Service.all.count(one => frames.any(frame => frame.address.contains("by_{one.name}")))
      <= 1
  }
}

test "a line with no label is read just once, unless it's blank or marks a cut" (
  picks: List<(Service?, Story, u8)>,
) {
  var rows = List<Row>()
  for (service, story, skipped) in picks {
    pool = story.text.lines()
    for text in pool[Int(skipped) % pool.size..] {
      rows.push(Row { number: rows.size + 1, text, service: service.map(one => "{one.name}") })
    }
  }

  read = separate(rows).flat_map(part => part)
  for row in rows {
    if row.text is not "" | "..." | "[truncated]" { expect read.count(one => one == row) == 1 }
  }
}

test "a time alone doesn't make a service of the words that follow it" {
  prefix = "{each("", "api-1 | ")}{stamp(:utc, 0)} {each("", "stderr F ")}"
  story = each(Story.java, :python, :node, :dotnet, :lookalike)
  other = each("", "{label(:syslog(:utc, :by_host), :one, 0)}tick")
  found = find_traces("{behind(prefix, story.text)}\n{other}")
  expect found == find_traces(story.text)
}

test "a log that stops at any byte reads as its trace does when it stops there" (
  labeling: Labeling,
) {
  prefix = label(labeling, :one, 0)
  for story in [Story.python, :lookalike] {
    rows = story.text.lines()
    for at in (if story == :python { 2 } else { 3 })..rows.size {
      logged = behind(prefix, rows[..at].join("\n")) + "\n"
      last = label(labeling, :one, 1) + rows[at]
      for size in 0..=last.size {
        alone = "{rows[..at].join("\n")}\n{rows[at].first_bytes(max(size - prefix.size, 0))}"
        expect find_traces(logged + last.first_bytes(size)) == find_traces(alone)
      }
    }
  }
}

test "pods are read as Compose's services are, whichever lines have lost their labels" (
  picks: List<(Service, Bool)>,
  is_cut: Bool,
) {
  var compose = "", pods = "", written = [0, 0, 0]
  story = together.lines().filter_map(line => line.strip_prefix("api-1     | "))
  labeling = each(Labeling.by_pod, :timed_pod)
  for at, (service, is_lost) in picks {
    // Lines come in twos, since a label of Compose's only counts near one that has a trace under
    // it.
    for part in 0..2 {
      row = story[(written[Int(service)] + part) % story.size]
      has_label = not is_lost or part == 1
      compose.add("{if has_label { label(:compose, service, at) } else { "" }}{row}\n")
      pods.add("{if has_label { label(labeling, service, at) } else { "" }}{row}\n")
    }

    written[Int(service)] += 2
    if is_cut and at == 2 {
      compose.add("[...]\n")
      pods.add("[...]\n")
    }
  }

  expect find_traces(pods) == find_traces(compose)
}

test "a pod's first line may lose any part of its label and its time" {
  prefix = label(each(Labeling.by_pod, :timed_pod), :one, 0)
  story = each(Story.java, :python, :node, :dotnet, :headless)
  for size in 0..prefix.size {
    text = prefix.last_bytes(size) + behind(prefix, story.text).trim_prefix(prefix)
    expect find_traces(text) == find_traces(story.text)
  }
}

test "a frame that has the end of one pod's label isn't restored to another pod" {
  found = find_traces("""
    {each("s/main", "k/main")}] \tat a.Jobs.main(Jobs.java:1)
    [pod/api/main] Caused by: a.Low
    [pod/api/main] \tat a.A.f(A.java:1)
    [pod/api/main] \t... 1 more
    [pod/jobs/main] done
    """)
  expect outline(found[1])[1] == "cause Low: f ?"
}

test "a frame that has the end of one service's label isn't restored to another service" {
  found = find_traces(
    "bs | \tat a.Jobs.main(Jobs.java:1)\napi  | Caused by: a.Low\napi  | \t... 1 more\njobs | done"
  )
  expect outline(found[1])[1] == "cause Low: ?"
}

test "a first line that has a pod's whole label keeps it" {
  found = find_traces(
    "[pod/a/b] a.Top: x\n[pod/a/c] \tat a.C.main(C.java:1)\n[pod/a/b] \tat a.B.f(B.java:1)"
  )
  expect found.flat_map(one => outline(one))
    == ["outermost Top: f", "outermost Unnamed error: main"]
}
