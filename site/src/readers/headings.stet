// Reads the error that one line names, as in "java.io.IOException: Broken pipe". Which line heads a
// stack is for choosing.stet to say.
import ../errors { Thrown }
import ./lines { Line, blanks }
import ./times

const name_bytes =
  ascii_set_where(c => c is 'a'..='z' | 'A'..='Z' | '0'..='9' | '_' | '.' | '$' | '+' | '`')

const separators = ascii_set(" \t-|]")

const uncaught = "Exception in thread \""

const error_endings: List<Text> = ["Exception", "Error", "Throwable"]

// A heading doesn't say what encloses its error. That's for each layout's reader to work out.
pub spec fn stands_alone(error: Thrown) -> Bool { error.enclosing is none and not error.is_aside }

// Reads a line that's known to be a heading. If it names no type, all of it is the message.
pub fn read(text: Str, line: Int) -> Thrown {
  claim stands_alone(result)

  (before, message) = text.cut_text(": ")
  (kind, code) = read_type(before) else return Thrown { message: text, line }
  Thrown { kind, message: "{code} {(message else "").trim()}".trim(), line }
}

// Reads what's before a heading's message. Node and .NET may put a code after the type, as in
// "Error [ERR_HTTP_HEADERS_SENT]: …".
fn read_type(before: Str) -> (Str, Str)? {
  (kind, code) = before.trim_suffix(":").cut(' ')
  has_other_words = code is some(words) and not is_bracketed(words)
  if has_other_words or not is_name(kind) { none } else { (kind, code else "") }
}

// Whether a line, which may be anything, begins by naming an error.
pub fn names_error(text: Str) -> Bool {
  (kind, _) = read_type(text.cut_text(": ").0) else return false
  is_class = kind.cut_last('.').1 is some(last) and is_capitalized(last)
  is_class or has_error_ending(kind)
}

// Whether the line is a heading from its very start.
pub fn is_heading(line: Line) -> Bool { names_error(line.text) or line.text.starts_with(uncaught) }

// Right above the frames, a type may have any name, such as "AccessDenied", even after "ERROR | ".
pub fn read_any_name(line: Line) -> Thrown? {
  (before, after) = line.text.cut_text(" | ")
  text: Str = if before.has(':') { line.text } else { after else before }
  error = read(text, line.number)
  if is_capitalized(error.kind) or names_error(text) { error } else { none }
}

// Whether an error is named anywhere in the line, at its start or after other words.
pub fn mentions_error(line: Line) -> Bool { from_first_name(line) is not none }

// Reads the error that the line mentions, as in `Exception in thread "main" a.Declined`.
pub fn read_anywhere(line: Line) -> Thrown? {
  claim if result is some(error) { stands_alone(error) }

  read(try from_name_after_tags(line), line.number)
}

// Returns the line from the first word that looks like an error's name, though it may be a tag.
pub fn from_first_name(line: Line) -> Str? {
  if line.quotes_input() { return none }
  if names_error(line.text) { return line.text }
  if line.text.starts_with(uncaught) and line.text.cut_text("\" ").1 is some(rest) { return rest }

  // `clause` is the rest up to its first ": ", which is too slow to find again for every word.
  var rest: Str = line.text, clause = rest.cut_text(": ").0
  loop {
    // An arrow marks one of .NET's inner errors, which never opens a trace.
    if rest.starts_with("--->") { return none }
    rest = try rest.cut_in(blanks).1
    if rest.size < line.quoted_size { return none }
    clause = clause.cut_in(blanks).1 else rest.cut_text(": ").0
    (kind, _) = read_type(clause) else continue

    // A message's last line may well end in the plain word, as in "Internal Server Error".
    if has_error_ending(kind) and not error_endings.has(rest) { return rest }
  }
}

// Returns the line from the first name that isn't the end of a logger's tag.
pub fn from_name_after_tags(line: Line) -> Str? {
  var text = try from_first_name(line)
  if line.text.starts_with(uncaught) { return text }
  while text.cut_text(": ") is (name, some(after)) and names_error(after.trim_start()) {
    if not is_tag(name, line.text.first_bytes(line.text.size - text.size), line) { break }
    text = after.trim_start()
  }

  text
}

// A tag is a logger's own words and their colon, as in "Job failed: TypeError". Whether a name that
// another follows is only the end of one, as in "Database Error: TypeError".
fn is_tag(name: Str, before: Str, line: Line) -> Bool {
  if name.get(0) is some('a'..='z') { return not name.cut(' ').0.has('.') }
  words = before.trim_end_chars(separators)
  if name == "Exception" { return not words.is_empty() or line.has_own_preamble }
  name == "Error" and not words.is_empty() and not leads_to_name(last_word(words))
}

fn leads_to_name(word: Str) -> Bool {
  is_time = times.begins_like_time(word) or times.begins_with_stamp(word)
  word == "Uncaught" or word.ends_with(":") or is_time or Line.of(0, word).has_level()
}

fn last_word(text: Str) -> Str {
  start = (text.bytes.find_last_where(byte => blanks.has(byte)) else -1) + 1
  text.last_bytes(text.size - start)
}

// Python names a class that's defined in a function as "pay.<locals>.Declined".
fn is_name(text: Str) -> Bool {
  name = text.replace(".<locals>.", ".")
  not name.is_empty() and name.bytes.all(byte => byte >= 128 or name_bytes.has(byte))
}

fn is_capitalized(name: Str) -> Bool {
  name.get(0) is some('A'..='Z') and name.upper_ascii() != name
}

fn has_error_ending(name: Str) -> Bool { error_endings.any(ending => name.ends_with(ending)) }

fn is_bracketed(text: Str) -> Bool { text.bytes is ['[', .., ']'] | ['(', .., ')'] }
