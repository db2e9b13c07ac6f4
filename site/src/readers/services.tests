import ../finding { find_traces }
import ../helpers { nearest_in, only_trace, outline }

const together = """
  api-1     | com.acme.ApiException: failed
  api-1     | \tat com.acme.Api.get(Api.java:4)
  api-1     | \tat java.lang.Thread.run(Thread.java:840)
  jobs-1    | com.acme.JobException: late
  jobs-1    | \tat com.acme.Job.go(Job.java:9)
  jobs-1    | \tat com.acme.Job.main(Job.java:2)
  api-1     | Caused by: java.io.IOException: Broken pipe
  api-1     | \tat org.db.Socket.write(Socket.java:1)
  api-1     | \t... 2 more
  """

const checkpoint = "db-1      | 2027-01-08 03:12:44.120 UTC [71] LOG:  checkpoint starting"

const api_outline: List<Text> = [
  "outermost ApiException: get run",
  "cause IOException: write get run",
]

// Returns api's lines, with other text before its cause.
fn api_around(other: Str) -> Text {
  "{together.lines()[..3].join("\n")}\n{other}\n{together.lines()[6..].join("\n")}"
}

fn as_syslog(text: Str) -> Text {
  tagged = text.replace("api-1     |", "api[71]:").replace("jobs-1    |", "jobs[72]:")
  rows = tagged.lines()
  List.filled_by(rows.size, at => "Jan 08 03:12:{at.zero_pad(2)} web {rows[at]}").join("\n")
}

test "two services that failed together each keep their own frames" {
  found = find_traces(each(together, as_syslog(together)))
  expect found.map(one => outline(one)) == [api_outline, ["outermost JobException: go main"]]
  expect found.map(one => one.errors.map(error => error.line)) == [[1, 7], [4]]
  expect found.all(one => one.verdict() == :likely)
  expect nearest_in(found[0])
    == "Api.get: Frame 2 of IOException, restored from the enclosing error."
  expect nearest_in(found[1]) == "Job.go: Frame 1 of JobException."
}

test "another service's entry doesn't interrupt a trace" {
  found = only_trace(api_around(checkpoint))
  expect outline(found) == api_outline and found.verdict() == :likely
  expect found.errors[1].line == 5
}
