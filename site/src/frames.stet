// What a stack is made of, in every layout.

pub data Frame {
  name: Text,
  // Only .NET prints these, and they tell one overload from another.
  parameters: Text = "",
  // The file and line, or whatever the runtime printed in their place.
  place: Text = "",
  // The place without its line and column. Only the reader knows which numbers those are.
  file: Text = "",
  // What a team's prefixes are compared with: a qualified name, or the path of a file.
  address: Text = "",
  // The line of source, which only Python prints.
  code: Text = "",
}

// A stretch of a stack whose frames aren't known.
pub type Gap =
  // "... 12 more", where the enclosing error can't supply those frames.
  | unrestored(count: Size)
  // Node's "... 12 lines matching cause stack trace ...".
  | shared_with_cause(count: Size)
  // Frames that a logger left out on purpose, with the line that says so.
  | filtered(note: Text)
  // A line that breaks off, or that says that text was removed.
  | cut(note: Text)

// A stack is a list of entries, with the innermost call first.
pub type Entry =
  | call(Frame)
  | gap(Gap)
  // Node's "Emitted 'error' event at:", which leads to the calls that passed the error on.
  | emitted(note: Text)

pub fn Entry.is_call(self) -> Bool { self is :call(_) }

pub fn Entry.is_cut(self) -> Bool { self is :gap(:cut(_)) }

// The class and the method, without the package before them.
pub fn Frame.short_name(self) -> Str {
  class = @name.cut_last('.').0.trim_suffix(".")
  (package, some(_)) = class.cut_last('.') else return @name
  @name.trim_prefix("{package}.")
}

// Returns the file of a place that may end in a line, but has no column.
pub fn file_in(place: Str) -> Str {
  (file, some(line)) = place.cut_last(':') else return place
  if line.to_int() is none { place } else { file }
}

pub fn Entry.frame(self) -> Frame? {
  if self is :call(frame) { frame } else { none }
}

expect Frame { name: "com.acme.Shop.buy" }.short_name() == "Shop.buy"
expect Frame { name: "Acme.Shop..ctor" }.short_name() == "Shop..ctor"
expect Frame { name: "buy" }.short_name() == "buy"
