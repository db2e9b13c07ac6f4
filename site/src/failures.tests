import ./cases
import ./log_helpers { summary_of }

// Returns the heading, each failure's own line and any last line.
fn outline_of(
  text: Str,
  order: Order = :most_frequent,
  prefixes: [Text] = cases.team,
) -> List<Text> {
  summary_of(text, order, prefixes).split_text("\n\n").map(part => "{part.cut('\n').0}")
}

test "with no prefixes, one failure takes in another's times and services" {
  expect outline_of(cases.incident, prefixes: []) == [
    "4 traces, 2 failures",
    "3 traces · 2 different messages · 2027-01-08 03:12:45 to 2027-01-08 03:13:02 · api-2 (2), api-1 (1)",
    "1 trace · 2027-01-08 03:12:40 · api-1 (1)",
  ]
}

test "a failure with no times or services has just its count, and a doubted one its reasons" {
  expect summary_of(cases.orders, each(Order.all)) == """
    4 traces, 3 failures

    2 traces
    Likely original cause: IOException: closed
      which caused IllegalStateException: order 1
    Our nearest frame: com.acme.Pay.charge Pay.java:4

    1 trace
    Likely original cause: IOException: closed
      which caused RuntimeException: order 3
    Our nearest frame: com.acme.Pay.charge Pay.java:4

    1 trace
    Deepest cause shown: IOException: closed
      which caused IllegalStateException: order 4
    The original cause may be missing. The trace stops with no sign of a proper ending. A line breaks off, or says that text was removed.
    Our nearest frame: com.acme.Pay.charge Pay.java:4
    """
}

test "the earliest time needn't be the first, in any kind of log" {
  expect outline_of(cases.python_jobs)
    == ["2 traces, 2 failures", "1 trace · 2027-01-08 03:12:44", "1 trace"]
  expect outline_of(cases.json_entries)
    == ["2 traces, 1 failure", "2 traces · 2027-01-08 03:12:41 to 2027-01-08 03:12:44"]
  expect outline_of(cases.two_processes) == [
    "2 traces, 1 failure",
    "2 traces · Jan 31 23:59:58 to Feb 1 00:00:05 · web java[71] (1), web java[72] (1)",
  ]
  expect outline_of(cases.two_pods) == [
    "2 traces, 1 failure",
    "2 traces · 2027-01-08 03:11:00 to 2027-01-08 03:15:00 · pod/api-a/api (1), pod/api-b/api (1)",
  ]
}

test "years count, unless a time lacks one" {
  years = cases.two_pods.replace("2027-01-08T03:15:00", "2026-12-31T03:15:00")
  expect outline_of(years)[1].contains("· 2026-12-31 03:15:00 to 2027-01-08 03:11:00 ·")
  expect outline_of("{years}\n{cases.two_processes.replace(":9", ":8")}")[1]
    .contains("· Jan 8 03:11:00 to Dec 31 03:15:00 ·")
}

test "a summary has ten failures, and counts the others" {
  blocks = List
    .filled_by(10, at => """
      1 trace
      Likely original cause: IOException: closed
      Our nearest frame: com.acme.App.main App.java:{at + 1}
      """)
    .join("\n\n")
  expect summary_of(cases.numbered(10)) == "10 traces, 10 failures\n\n{blocks}"
  expect summary_of(cases.numbered(11))
    == "11 traces, 11 failures\n\n{blocks}\n\nAnd 1 more failure, with 1 trace."
  expect summary_of(cases.numbered(12))
    == "12 traces, 12 failures\n\n{blocks}\n\nAnd 2 more failures, with 2 traces."
  expect outline_of("{cases.numbered(12)}\n".repeat(3))[11] == "And 2 more failures, with 6 traces."
}

type Few = Int where 0 <= it <= 2

// One trace of a made-up log. Those with the same `place` are one failure.
type Logged { place: Few, message: Few, second: Few?, service: Few? }

fn Logged.text(self) -> Text {
  label = @service.map(number => "api-{number} | ") else ""
  time = @second.map(second => "2027-01-08 03:12:0{second} ") else ""
  "{label}{time}ERROR a.LowError: x\n{label}{@message}\n{label}\tat a.A.main(A.java:{@place})\n"
}

// Works out a failure's line from the rules in README.md, with none of the page's code.
fn model_line(own: [Logged]) -> Text {
  var line = if own.size == 1 { "1 trace" } else { "{own.size} traces" }
  messages = [0, 1, 2].count(message => own.any(one => one.message == message))
  if messages > 1 { line.add(" · {messages} different messages") }
  seconds = [0, 1, 2].filter(second => own.any(one => one.second == second))
  if seconds is [first, ..] { line.add(" · 2027-01-08 03:12:0{first}") }
  if seconds is [_, .., last] { line.add(" to 2027-01-08 03:12:0{last}") }

  var shares = List<Text>()
  for count in reverse 1..=own.size {
    for logged in own {
      number = logged.service else continue
      share = "api-{number} ({count})"
      if own.count(one => one.service == number) == count and not shares.has(share) {
        shares.push(share)
      }
    }
  }

  if shares.is_empty() { return line }
  unlabeled = own.count(one => one.service is none)
  if unlabeled > 0 { shares.push("no label ({unlabeled})") }
  "{line} · {shares.join(", ")}"
}

test "any log's failures have the figures and the order that a plain model gives" (
  log: List<Logged>,
  order: Order,
) {
  var left = copy log, lines = List<Text>()
  while not left.is_empty() {
    best = match order {
      :most_frequent => left.max_by(one => left.count(other => other.place == one.place))
      :earliest => left.min_by(one => {
        left.filter(other => other.place == one.place).filter_map(other => other.second).min()
          else 3
      })
    }

    place = copy (best?.place else panic("one is left"))
    lines.push(model_line(log.filter(one => one.place == place)))
    left.retain(one => one.place != place)
  }

  expect outline_of(log.map(one => one.text()).join(""), order)[1..] == lines
}
