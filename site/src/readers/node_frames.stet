// Reads the lines of a V8 stack, such as "at async Shop.buy (/srv/shop.js:12:3)".
import ../frames { Entry, Frame }
import ./lines { Line, is_number }
import ./paths

const emitted = "Emitted 'error' event "
const filter_notes: List<Text> = ["... collapsed ", "[... lines matching original stack trace ...]"]

pub fn read_frame(text: Str) -> Frame? {
  call = (try text.strip_prefix("at ")).trim_suffix(" \{").trim_suffix(",")
  if call.ends_with(")") and call.trim_suffix(")").cut_text(" (") is (name, some(place)) {
    return frame_at(name, place)
  }

  if call.strip_prefix("async ") is some(place) { return frame_at("async <anonymous>", place) }

  // This is a named frame that has lost its closing bracket.
  if call.contains(" (") and call.count("(") > call.count(")") { return none }
  frame_at("<anonymous>", call)
}

// If the line goes on after a closing brace or a whole frame, returns that and the words after it.
pub fn cut_words(line: Line) -> (Str, Line)? {
  own = if line.text.starts_with("}") { "}" } else { try leading_frame(line.text) }
  words = line.text.trim_prefix(own)
  opens_properties = own != "}" and words == " \{"
  if words.is_empty() or opens_properties { none } else { (own, Line.of(line.number, words)) }
}

// The words may end like a frame too, so it's the first place that ends this one.
fn leading_frame(text: Str) -> Str? {
  var rest = try text.strip_prefix("at "), previous: Str = ""
  while rest.cut(' ') is (word, some(after)) {
    if ends_frame(previous, word) {
      frame = text.first_bytes(text.size - after.size - 1)
      return if read_frame(frame) is none { none } else { frame }
    }

    (previous, rest) = (word, after)
  }

  none
}

fn ends_frame(previous: Str, word: Str) -> Bool {
  if word is "(<anonymous>)" | "(native)" or previous == "(index" { return true }
  word.has(':') and frame_at("", word.trim_prefix("(").trim_suffix(")")) is not none
}

pub fn is_emitted(line: Line) -> Bool {
  line.text.starts_with(emitted) and line.text.ends_with(" at:")
}

// Reads a frame, an "Emitted" line, or a line that stands for missing frames.
pub fn read_entry(line: Line) -> Entry? {
  if read_frame(line.text) is some(frame) { return :call(frame) }
  if line.count_between("... ", " lines matching cause stack trace ...") is some(count) {
    return :gap(:shared_with_cause(count))
  }

  if line.starts_with_any(filter_notes) { return :gap(:filtered(line.text)) }
  if is_emitted(line) { return :emitted(line.text) }
  if line.text.starts_with(emitted) or line.breaks_off(emitted) { return :gap(:cut(line.text)) }
  if line.marks_cut() or line.begins_like_frame() { return :gap(:cut(line.text)) }
  none
}

fn frame_at(name: Str, place: Str) -> Frame? {
  if place is "<anonymous>" | "native" { return Frame { name, place, file: place } }

  // This says which promise of several failed, and names no file.
  if place.starts_with("index ") { return Frame { name, place } }

  (rest, column) = place.cut_last(':')
  (path, line) = rest.cut_last(':')

  // A time of day ends in two numbers as well.
  is_path = path.has('.') or path.has('/') or path.get(0) is not some('0'..='9')
  if not is_path or not is_number(try line) or not is_number(try column) { return none }
  Frame { name, place, file: path, address: paths.address_of(path) }
}

expect read_frame("at async /srv/a.js:1:2,") == Frame {
  name: "async <anonymous>",
  place: "/srv/a.js:1:2",
  file: "/srv/a.js",
  address: "/srv/a.js",
}

expect read_frame(`at new A (C:\a (old)\a.js:1:2) {`)?.address == "C:/a (old)/a.js"
expect read_frame("at async Promise.all (index 0)")?.name == "async Promise.all"
expect read_frame("at 03:12:44") is none
