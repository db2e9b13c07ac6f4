// Reads the lines of a JVM stack, such as "at com.acme.Shop.buy(Shop.java:12) ~[shop.jar:1.0]".
import ../frames { Entry, Frame, file_in }
import ./lines { Line }

pub fn read_frame(text: Str) -> Frame? {
  (qualified, some(rest)) = (try text.strip_prefix("at ")).cut('(') else return none
  (place, some(jar)) = rest.cut(')') else return none
  if qualified.starts_with("[") or qualified.ends_with(" ") { return none }
  if not qualified.has('.') or not is_place(place) { return none }
  if not jar.is_empty() and not jar.ends_with("]") { return none }
  name = without_module(qualified)
  Frame { name, place, file: file_in(place), address: name.cut('/').0 }
}

// Reads a frame, or a line that stands for missing ones.
pub fn read_entry(line: Line) -> Entry? {
  if line.marks_cut() { return :gap(:cut(line.text)) }
  if read_frame(line.text) is some(frame) { return :call(frame) }
  if is_filter_note(line.text) { return :gap(:filtered(line.text)) }
  none
}

// What .NET has in the brackets is parameters, which are usually empty or have a space in them.
fn is_place(text: Str) -> Bool {
  file = text.cut(':').0
  not text.is_empty() and (not file.has(' ') or file is "Native Method" | "Unknown Source")
}

// Drops "java.base/" or "app//", but not the end of a lambda's class, as in "A$$Lambda/0x01.run".
fn without_module(qualified: Str) -> Str {
  var name = qualified
  while name.cut('/').1 is some(rest) and rest.get(0) is not some('0'..='9') { name = rest }
  name
}

fn is_filter_note(text: Str) -> Bool {
  text.starts_with("...") and ["suppressed", "skipped", "filtered"].any(word => text.contains(word))
}
