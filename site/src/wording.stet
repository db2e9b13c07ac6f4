// The sentences that say what was found.
import ./errors { Link }
import ./failures { Failure }
import ./frames { Frame, Gap }
import ./ownership { Spot }
import ./traces { Trace, Verdict }

pub const missing_warning = "The original cause may be missing."

pub const likely_caveat = "Nothing looks cut off, though some cuts leave no mark."

pub const between_times = " to "

pub table cause_label(verdict: Verdict) -> Str {
  :likely      => "Likely original cause"
  :doubtful(_) => "Deepest cause shown"
}

pub table verdict_word(verdict: Verdict) -> Str {
  :likely      => "Likely"
  :doubtful(_) => "Doubted"
}

// Leads from an error to the one that encloses it.
pub table link_phrase(link: Link) -> Str {
  :outermost  => "was reported"
  :cause      => "which caused"
  :context    => "and handling that raised"
  :suppressed => "suppressed by"
  :member     => "held by"
}

pub fn gap_note(gap: Gap) -> Text {
  match gap {
    :unrestored(count) =>
      "{frames(count)} omitted, and not restored: the text doesn't show which they were."
    :shared_with_cause(count) =>
      "{frames(count)} omitted, which Node says are also in this error's cause."
    :filtered(note) => "Left out by the logger: {note}"
    :cut(note) => "Cut here: {note}"
  }
}

pub fn frames(count: Int) -> Text { count.with_noun("frame", "frames") }

pub fn traces(count: Int) -> Text { count.with_noun("trace", "traces") }

pub fn list_heading(failures: [Failure]) -> Text {
  count = failures.sum(failure => failure.positions.size)
  "{traces(count)}, {failures.size.with_noun("failure", "failures")}"
}

pub fn messages(failure: Failure) -> Text? {
  if failure.messages > 1 { "{failure.messages.with_commas()} different messages" } else { none }
}

// A failure's earliest time, and its latest unless that's the same.
pub data TimeSpan { earliest: Text, latest: Text? }

pub fn time_span(failure: Failure) -> TimeSpan? {
  (earliest, latest) = (try failure.earliest, try failure.latest)
  TimeSpan {
    earliest: earliest.text(),
    latest: if earliest == latest { none } else { latest.text() },
  }
}

pub fn times(failure: Failure) -> Text? {
  span = try time_span(failure)
  if span.latest is some(latest) { span.earliest + between_times + latest } else { span.earliest }
}

pub fn services(failure: Failure) -> Text? {
  if failure.shares.all(share => share.service is none) { return none }
  failure.shares
    .map(share => "{share.service else "no label"} ({share.traces.with_commas()})")
    .join(", ")
}

// An anonymous function is better known by its file.
pub fn frame_title(frame: Frame) -> Str {
  if not frame.name.ends_with("<anonymous>") { return frame.short_name() }
  frame.address.cut_last('/').1 else frame.address
}

// Says where the team's nearest frame is.
pub fn whereabouts(spot: Spot, found: Trace) -> Text {
  error = found.errors[spot.error]
  var words = "Frame {found.frame_numbers(spot.error)[spot.depth]} of {error.title()}"
  words.add(
    if spot.depth < error.printed.size { "." } else { ", restored from the enclosing error." }
  )
  if spot.error != found.deepest() { words.add(" No deeper cause shows a frame of yours.") }
  if found.verdict() is :doubtful(_) { words.add(" A nearer one may be missing.") }
  words
}
