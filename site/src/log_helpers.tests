import ./cases
import ./failures { Order, failures_in, in_order }
import ./finding { find_sightings, find_traces }
import ./ownership
import ./summary { summarize_list }

// What a log puts before every line. Each time here is 01:00:00.
pub table Margin | text: Str {
  bare           | ""
  indented       | "    "
  compose        | "api-1  | "
  timed          | "2027-01-08T01:00:00.5Z "
  both           | "api-1  | 2027-01-08T01:00:00.5Z "
  log_file       | "2027-01-08T01:00:00.5Z stderr F "
  by_pod         | "[pod/api-a/api] "
  timed_pod      | "[pod/api-a/api] 2027-01-08T01:00:00.5Z "
  syslog         | "Jan  8 01:00:00 web app[71]: "
  iso_syslog     | "2027-01-08T01:00:00+00:00 web app[71]: "
  thread         | "Jan 08 01:00:00 [main]: "
}

pub fn summary_of(text: Str, order: Order = :most_frequent, prefixes: [Text] = cases.team) -> Text {
  sightings = find_sightings(text)
  summarize_list(in_order(failures_in(sightings, prefixes), order), sightings, prefixes)
}

// Returns a line for each row of the list, such as "2 likely TypeError at total".
pub fn rows_of(text: Str) -> List<Text> {
  sightings = find_sightings(text)
  in_order(failures_in(sightings, cases.team), :most_frequent).map(failure => {
    found = sightings[failure.first()].trace
    verdict = if found.verdict() == :likely { "likely" } else { "doubted" }
    frame = ownership.nearest_frame(found, cases.team)?.name else "no frame of ours"
    "{failure.positions.size} {verdict} {found.errors[found.deepest()].title()} at {frame}"
  })
}

pub fn last_messages(text: Str) -> List<Text> {
  find_traces(text).map(found => found.errors[0].message)
}

// Puts the margin before each line of the text.
pub fn behind(margin: Str, text: Str) -> Text { margin + text.replace("\n", "\n{margin}") }

// Writes the text on one line, as a logger does, but leaves its quotes as they are.
pub fn escaped(text: Str) -> Text {
  text.replace("\\", `\\`).replace("\n", `\n`).replace("\t", `\t`)
}

pub fn in_quotes(text: Str, quote: Str = "\"") -> Text {
  quote + escaped(text).replace(quote, "\\{quote}") + quote
}

pub fn in_json(text: Str) -> Text { "\{\"stack\":{in_quotes(text)}}" }

// Writes the text on one line, as a syslog does.
pub fn syslog_escaped(text: Str) -> Text { text.replace("\n", "#012").replace("\t", "#011") }
