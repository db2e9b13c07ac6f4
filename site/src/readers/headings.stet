// Reads the line that names an error, such as "java.io.IOException: Broken pipe".
import ../errors { Thrown }
import ./lines { Line, blanks }
import ./log_entries
import ./times

// A message may run to this many lines before its frames begin.
pub const longest_message = 200

const name_bytes =
  ascii_set_where(c => c is 'a'..='z' | 'A'..='Z' | '0'..='9' | '_' | '.' | '$' | '+' | '`')

const separators = ascii_set(" \t-|]")

const uncaught = "Exception in thread \""

// Logback's "Wrapped by:" comes after its cause, and the others after the error that encloses them.
const link_starts: List<Text> = [
  "Caused by:", "caused by:", "[cause]:", "cause:", "Suppressed:", "Wrapped by:",
]

const error_endings: List<Text> = ["Exception", "Error", "Throwable"]

// A heading doesn't say what encloses its error. That's for each layout's reader to work out.
pub spec fn stands_alone(error: Thrown) -> Bool { error.enclosing is none and not error.is_aside }

// Reads a line that's known to be a heading. If it names no type, all of it is the message.
pub fn read(text: Str, line: Int) -> Thrown {
  claim stands_alone(result)

  (before, message) = text.cut_text(": ")
  (kind, code) = read_type(before) else return Thrown { message: text, line }
  Thrown { kind, message: "{code} {(message else "").trim()}".trim(), line }
}

// Reads what's before a heading's message. Node and .NET may put a code after the type, as in
// "Error [ERR_HTTP_HEADERS_SENT]: …".
fn read_type(before: Str) -> (Str, Str)? {
  (kind, code) = before.trim_suffix(":").cut(' ')
  has_other_words = code is some(words) and not is_bracketed(words)
  if has_other_words or not is_name(kind) { none } else { (kind, code else "") }
}

// Whether a line, which may be anything, begins by naming an error.
pub fn names_error(text: Str) -> Bool {
  (kind, _) = read_type(text.cut_text(": ").0) else return false
  is_class = kind.cut_last('.').1 is some(last) and is_capitalized(last)
  is_class or has_error_ending(kind)
}

// Finds the heading of the frames that begin at `first_frame`, looking back as far as `from`.
// Python begins a line with its heading, so no name there is a logger's tag.
pub fn above(lines: [Line], from: Int, first_frame: Int, has_tags: Bool = true) -> Thrown? {
  claim if result is some(error) { stands_alone(error) }

  nearby = lines[max(from, first_frame - longest_message)..first_frame]
  last = try nearby.last()
  entry = nearby[(nearby.find_last_where(line => line.has_level()) else 0)..]
  if find_in_entry(entry, has_tags) is some(error) { return error }

  // What looked like an entry may be a message's "ERROR: …", with an indented "Detail: …" under it.
  longer = nearby[(nearby.find_last_where(log_entries.ends_message) else 0)..]
  earlier = if longer[0].begins_with_level() { none } else { find_in_entry(longer, has_tags) }
  if last.indent > entry[0].indent {
    earlier else read_any_name(last)
  } else {
    read_any_name(last) else earlier
  }
}

fn find_in_entry(entry: [Line], has_tags: Bool) -> Thrown? {
  claim if result is some(found) { stands_alone(found) }

  // A message may quote other errors, so a line that begins with one is the better guess.
  position =
    entry.find_last_where(is_heading) else entry.find_last_where(line => find_in(line) is not none)
  at = try position
  text = if has_tags { past_tags(entry[at]) } else { text_in(entry[at]) }
  var error = read(try text, entry[at].number)
  for line in entry[at + 1..] { add_to_message(edit error, line) }
  error
}

// Returns the position of the last line that could head the frames under these lines.
pub fn last_possible(lines: [Line]) -> Int? {
  if read_any_name(try lines.last()) is not none { return lines.size - 1 }
  lines.find_last_where(line => text_in(line) is not none)
}

// Right above the frames, a type may have any name, such as "AccessDenied", even after "ERROR | ".
fn read_any_name(line: Line) -> Thrown? {
  (before, after) = line.text.cut_text(" | ")
  text: Str = if before.has(':') { line.text } else { after else before }
  error = read(text, line.number)
  if is_capitalized(error.kind) or names_error(text) { error } else { none }
}

// Whether the heading that was found in these lines is missing, or follows on from another error.
pub fn lacks_start(opening: Thrown?, lines: [Line]) -> Bool {
  number = opening?.line else return true
  lines.any(line => line.number == number and line.starts_with_any(link_starts))
}

pub fn is_heading(line: Line) -> Bool { names_error(line.text) or line.text.starts_with(uncaught) }

// Whether these lines are the rest of a message: a stack follows them before anything else begins.
pub fn is_message(lines: [Line], is_stack: fn(Line) -> Bool) -> Bool {
  for line in lines[..min(lines.size, longest_message)] {
    if is_stack(line) { return true }
    if is_heading(line) or log_entries.ends_message(line) { break }
  }

  false
}

pub fn add_to_message(edit error: Thrown, line: Line) {
  if not error.message.is_empty() { error.message.add("\n") }
  error.message.add(line.text)
}

// Finds a heading that may follow other words, such as `Exception in thread "main"`.
pub fn find_in(line: Line) -> Thrown? {
  claim if result is some(error) { stands_alone(error) }

  read(try past_tags(line), line.number)
}

// Returns the text of that heading, from its name to the end of the line.
pub fn past_tags(line: Line) -> Str? {
  var text = try text_in(line)
  if line.text.starts_with(uncaught) { return text }
  while text.cut_text(": ") is (name, some(after)) and names_error(after.trim_start()) {
    if not is_tag(name, line.text.first_bytes(line.text.size - text.size), line) { break }
    text = after.trim_start()
  }

  text
}

// A tag is a logger's own words and their colon, as in "Job failed: TypeError". Whether a name that
// another follows is only the end of one, as in "Database Error: TypeError".
fn is_tag(name: Str, before: Str, line: Line) -> Bool {
  if name.get(0) is some('a'..='z') { return not name.cut(' ').0.has('.') }
  words = before.trim_end_chars(separators)
  if name == "Exception" { return not words.is_empty() or line.has_own_preamble }
  name == "Error" and not words.is_empty() and not leads_to_name(last_word(words))
}

fn leads_to_name(word: Str) -> Bool {
  is_time = times.begins_like_time(word) or times.begins_with_stamp(word)
  word == "Uncaught" or word.ends_with(":") or is_time or Line.of(0, word).has_level()
}

fn last_word(text: Str) -> Str {
  start = (text.bytes.find_last_where(byte => blanks.has(byte)) else -1) + 1
  text.last_bytes(text.size - start)
}

// Returns the line from the first word that looks like an error's name, though it may be a tag.
pub fn text_in(line: Line) -> Str? {
  if line.quotes_input() { return none }
  if names_error(line.text) { return line.text }
  if line.text.starts_with(uncaught) and line.text.cut_text("\" ").1 is some(rest) { return rest }

  // `clause` is the rest up to its first ": ", which is too slow to find again for every word.
  var rest: Str = line.text, clause = rest.cut_text(": ").0
  loop {
    // An arrow marks one of .NET's inner errors, which never opens a trace.
    if rest.starts_with("--->") { return none }
    rest = try rest.cut_in(blanks).1
    if rest.size < line.quoted_size { return none }
    clause = clause.cut_in(blanks).1 else rest.cut_text(": ").0
    (kind, _) = read_type(clause) else continue

    // A message's last line may well end in the plain word, as in "Internal Server Error".
    if has_error_ending(kind) and not error_endings.has(rest) { return rest }
  }
}

// Python names a class that's defined in a function as "pay.<locals>.Declined".
fn is_name(text: Str) -> Bool {
  name = text.replace(".<locals>.", ".")
  not name.is_empty() and name.bytes.all(byte => byte >= 128 or name_bytes.has(byte))
}

fn is_capitalized(name: Str) -> Bool {
  name.get(0) is some('A'..='Z') and name.upper_ascii() != name
}

fn has_error_ending(name: Str) -> Bool { error_endings.any(ending => name.ends_with(ending)) }

fn is_bracketed(text: Str) -> Bool { text.bytes is ['[', .., ']'] | ['(', .., ')'] }
