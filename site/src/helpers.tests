import ./errors { Thrown }
import ./traces { Doubt, Reading, Trace }
import ./frames { Entry, Frame }

// Returns a stack with a frame for each letter.
pub fn stack_of(letters: Str) -> List<Entry> {
  letters.char_list().map(letter => Entry.call(Frame { name: "{letter}", address: "{letter}" }))
}

pub fn trace_of(errors: [Thrown], doubts: [Doubt] = []) -> Trace {
  Trace.of(Reading { layout: :jvm, errors, doubts }) else panic("that's no trace")
}
