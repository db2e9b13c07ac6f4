import ./frames { Entry, Frame }

// Returns a stack with a frame for each letter.
pub fn stack_of(letters: Str) -> List<Entry> {
  letters.char_list().map(letter => Entry.call(Frame { name: "{letter}", address: "{letter}" }))
}
