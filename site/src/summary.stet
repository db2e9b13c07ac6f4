// A few lines for an incident channel. They carry the same doubts as the screen.
import ./ownership
import ./traces { Trace }
import ./wording

pub fn summarize(found: Trace, prefixes: [Text]) -> Text {
  verdict = found.verdict()
  var lines = List<Text>(), lead = "{wording.cause_label(verdict)}:"
  for at in found.chain() {
    lines.push("{lead} {found.errors[at].headline()}")
    lead = "  {wording.link_phrase(found.errors[at].link)}"
  }

  if verdict is :doubtful(doubts) {
    lines.push("{wording.missing_warning} {doubts.map(doubt => doubt.reason).join(" ")}")
  }

  if ownership.nearest_frame(found, prefixes) is some(frame) {
    lines.push("Our nearest frame: {frame.name} {frame.place}".trim())
  }

  lines.join("\n")
}
