import ./cases
import ./errors { Thrown }
import ./finding { find_traces }
import ./frames { Entry, Frame }
import ./ownership
import ./traces { Doubt, Reading, Trace }
import ./wording

// Returns a stack with a frame for each letter.
pub fn stack_of(letters: Str) -> List<Entry> {
  letters.char_list().map(letter => Entry.call(Frame { name: "{letter}", address: "{letter}" }))
}

pub fn trace_of(errors: [Thrown], doubts: [Doubt] = []) -> Trace {
  Trace.of(Reading { layout: :jvm, errors, doubts }) else panic("that's no trace")
}

pub fn only_trace(text: Str) -> Trace {
  found = find_traces(text)
  expect found.size == 1
  found[0]
}

// Returns the trace's errors as they'd be wherever it was pasted.
pub fn unnumbered(found: Trace) -> List<Thrown> {
  found.errors.map(error => Thrown { ..error, line: 1 })
}

// Returns a line for each error, with the last part of each frame's name, and "?" for other rows.
pub fn outline(found: Trace) -> List<Text> {
  List.filled_by(found.errors.size, at => {
    names = found.stacks[at].map(short_name).join(" ")
    "{found.errors[at].link.name} {found.errors[at].title()}: {names}"
  })
}

// Returns what the page says of the team's nearest frame.
pub fn nearest_in(found: Trace) -> Text? {
  spot = try ownership.nearest(found, cases.team)
  frame = try spot.frame_in(found)
  "{wording.frame_title(frame)}: {wording.whereabouts(spot, found)}"
}

fn short_name(entry: Entry) -> Text {
  :call(frame) = entry else return "?"
  frame.name.cut_last('.').1 else frame.name
}
