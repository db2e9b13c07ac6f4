// Reads the lines of a JVM stack, such as "at com.acme.Shop.buy(Shop.java:12) ~[shop.jar:1.0]".
import ../frames { Entry, Frame }
import ./lines { Line, is_number }

const unnumbered_places: List<Text> = [
  "Native Method", "Unknown Source", "<generated>", "SourceFile",
]

const source_endings: List<Text> = [".java", ".kt", ".scala", ".groovy"]

pub fn read_frame(text: Str) -> Frame? {
  (qualified, some(rest)) = (try text.strip_prefix("at ")).cut('(') else return none
  (place, some(jar)) = rest.cut(')') else return none
  if qualified.ends_with(" ") or not is_place(place) { return none }
  if not jar.is_empty() and not jar.ends_with("]") { return none }
  name = without_module(qualified)
  Frame { name, place, address: name.cut('/').0 }
}

// Reads a frame, or a line that stands for missing ones.
pub fn read_entry(line: Line) -> Entry? {
  if line.marks_cut() { return :gap(:cut(line.text)) }
  if read_frame(line.text) is some(frame) { return :call(frame) }
  if is_filter_note(line.text) { return :gap(:filtered(line.text)) }
  none
}

fn is_place(text: Str) -> Bool {
  if text.cut(':').1 is some(line) { return is_number(line) }
  unnumbered_places.has(text) or source_endings.any(ending => text.ends_with(ending))
}

// Drops "java.base/" or "app//", but not the end of a lambda's class, as in "A$$Lambda/0x01.run".
fn without_module(qualified: Str) -> Str {
  var name = qualified
  while name.cut('/').1 is some(rest) and rest.get(0) is not some('0'..='9') { name = rest }
  name
}

fn is_filter_note(text: Str) -> Bool {
  text.starts_with("...") and ["suppressed", "skipped", "filtered"].any(word => text.contains(word))
}
