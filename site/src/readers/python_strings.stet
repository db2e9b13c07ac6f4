// The three things that set Python's strings apart: single quotes, the quotes around a frame's
// path, and stack_info. The text here is masked, unless it's called plain.
import ./escapes { quote_mask }
import ./lines { Line, has_escaped_frame }
import ./python

// Rewrites each traceback that's in single quotes, as in a logged dictionary, to be in double ones.
pub fn with_double_quotes(marked: Str) -> Text {
  var written = "", rest = marked, quotes = 0
  while rest.cut('\'') is (before, some(after)) {
    written.add(before)
    quotes += before.count("\"")
    size = if before.ends_with("\\") { none } else { traceback_size(after, quotes % 2 == 1) }
    if size is some(end) {
      written.add("\"" + after.first_bytes(end).replace("\"", quote_mask).replace(`\'`, "'"))
      if end == after.size { return written }
      written.add("\"")
      rest = after.last_bytes(after.size - end - 1)
    } else {
      written.add("'")
      rest = after
    }
  }

  written + rest
}

// If a traceback follows a single quote, returns how far its string runs.
fn traceback_size(text: Str, follows_open_quote: Bool) -> Int? {
  if not text.starts_with(python.banner) and not is_log_stack(text) { return none }
  var size = 0
  while size < text.size and (text[size] != '\'' or text[size - 1] == '\\') { size += 1 }
  inside = text.first_bytes(size)

  // In a double-quoted string, the quotes around a frame's path would be escaped.
  is_own_string = not follows_open_quote or inside.contains(`\n  File "`)
  if is_own_string and has_escaped_frame(inside) { size } else { none }
}

// Outside a string, the quote that opens a frame's path ends the piece before it. This puts that
// quote back, so that the line is a frame that breaks off, and not an error named File.
pub fn with_path_quote(take plain: Text) -> Text {
  if plain.trim_end().ends_with("\n  File") { "{plain.trim_end()} \"" } else { plain }
}

pub fn is_traceback(piece: Str) -> Bool { piece.contains(`\n  File `) and not is_log_stack(piece) }

// With stack_info=True, a logger adds a string that only says where the entry was written.
pub fn is_log_stack(piece: Str) -> Bool { piece.starts_with(python.log_stack_banner) }

pub fn has_cut_in_log_stack(plain: Str) -> Bool {
  plain.lines().any(line => python.cuts_log_stack(Line.of(0, line)))
}
