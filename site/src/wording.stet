// The sentences that say what was found.
import ./errors { Link }
import ./frames { Frame, Gap }
import ./ownership { Spot }
import ./traces { Trace, Verdict }

pub const missing_warning = "The original cause may be missing."

pub const likely_caveat = "Nothing looks cut off, though some cuts leave no mark."

pub table cause_label(verdict: Verdict) -> Str {
  :likely      => "Likely original cause"
  :doubtful(_) => "Deepest cause shown"
}

// Leads from an error to the one that encloses it.
pub table link_phrase(link: Link) -> Str {
  :outermost  => "was reported"
  :cause      => "which caused"
  :context    => "and handling that raised"
  :suppressed => "suppressed by"
  :member     => "held by"
}

pub fn gap_note(gap: Gap) -> Text {
  match gap {
    :unrestored(count) =>
      "{frames(count)} omitted, and not restored: the text doesn't show which they were."
    :shared_with_cause(count) =>
      "{frames(count)} omitted, which Node says are also in this error's cause."
    :filtered(note) => "Left out by the logger: {note}"
    :cut(note) => "Cut here: {note}"
  }
}

pub fn frames(count: Int) -> Text { count.with_noun("frame", "frames") }

// An anonymous function is better known by its file.
pub fn frame_title(frame: Frame) -> Str {
  if not frame.name.ends_with("<anonymous>") { return frame.short_name() }
  frame.address.cut_last('/').1 else frame.address
}

// Says where the team's nearest frame is.
pub fn whereabouts(spot: Spot, found: Trace) -> Text {
  error = found.errors[spot.error]
  var words = "Frame {found.frame_numbers(spot.error)[spot.depth]} of {error.title()}"
  words.add(
    if spot.depth < error.printed.size { "." } else { ", restored from the enclosing error." }
  )
  if spot.error != found.deepest() { words.add(" No deeper cause shows a frame of yours.") }
  if found.verdict() is :doubtful(_) { words.add(" A nearer one may be missing.") }
  words
}
