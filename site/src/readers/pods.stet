// Reads what kubectl puts before each line in the log of several pods: "[pod/api-7d9f/api] ", and
// perhaps a time.
import ./decoration { without_preamble }
import ./times

const path_bytes =
  ascii_set_where(c => c is 'a'..='z' | 'A'..='Z' | '0'..='9' | '_' | '-' | '.' | '/')

// Returns the label, which names the pod and the container, and the entry.
pub fn cut_label(line: Str) -> (Str, Str)? {
  if not is_label_end((try line.strip_prefix("[pod/")).cut(' ').0) { return none }
  (label, entry) = line.cut(' ')
  (label, without_time(entry else ""))
}

// Whether the line has a label, and a time that comes off with it.
pub fn has_time(line: Str) -> Bool {
  cut_label(line) is not none and times.after_iso(line.cut(' ').1 else "") is not none
}

// If the first line begins inside a label or its time, returns what's left of the label, and the
// entry.
pub fn cut_broken_label(pasted: [Text]) -> (Str, Str)? {
  if cut_label(pasted[0]) is not none { return none }
  (word, some(rest)) = pasted[0].cut(' ') else return none
  for line in pasted[1..] {
    (_, entry) = cut_label(line) else continue
    if is_label_end(word) or (word.is_empty() and times.after_iso(rest) is not none) {
      return (word, without_time(rest))
    }

    time_end = line.first_bytes(line.size - entry.size).trim_end().last_bytes(word.size)
    if not word.is_empty() and times.begins_like(time_end, word) { return ("", rest) }
  }

  none
}

fn is_label_end(word: Str) -> Bool {
  word.strip_suffix("]") is some(path) and path.bytes.all(byte => path_bytes.has(byte))
}

fn without_time(entry: Str) -> Str {
  if times.after_iso(entry) is none { entry } else { without_preamble(entry) }
}
