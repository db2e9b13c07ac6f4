// A few lines for an incident channel. They carry the same doubts as the screen.
import ./failures { Failure }
import ./ownership
import ./sightings { Sighting }
import ./traces { Trace }
import ./wording

const most_failures = 10

pub fn summarize_list(failures: [Failure], sightings: [Sighting], prefixes: [Text]) -> Text {
  var parts: List<Text> = [wording.list_heading(failures)]
  listed = failures.first_items(most_failures)
  for failure in listed {
    parts.push("{figures(failure)}\n{summarize(sightings[failure.first()].trace, prefixes)}")
  }

  others = failures[listed.size..]
  if not others.is_empty() {
    more = others.size.with_noun("more failure", "more failures")
    parts.push("And {more}, with {wording.traces(others.sum(one => one.positions.size))}.")
  }

  parts.join("\n\n")
}

fn figures(failure: Failure) -> Text {
  var line = wording.traces(failure.positions.size)
  for figure in [wording.messages(failure), wording.times(failure), wording.services(failure)] {
    if figure is some(words) { line.add(" · {words}") }
  }

  line
}

pub fn summarize(found: Trace, prefixes: [Text]) -> Text {
  verdict = found.verdict()
  var lines = List<Text>(), lead = "{wording.cause_label(verdict)}:"
  for at in found.chain() {
    lines.push("{lead} {found.errors[at].headline()}")
    lead = "  {wording.link_phrase(found.errors[at].link)}"
  }

  if verdict is :doubtful(doubts) {
    lines.push("{wording.missing_warning} {doubts.map(doubt => doubt.reason).join(" ")}")
  }

  if ownership.nearest_frame(found, prefixes) is some(frame) {
    lines.push("Our nearest frame: {frame.name} {frame.place}".trim())
  }

  lines.join("\n")
}
