// Reads the escapes in a logged string, such as "\n".
import json
import ./decoration { without_styling }

const short_escapes: List<(Text, Text)> = [(`\n`, "\n"), (`\r`, ""), (`\t`, "\t"), (`\/`, "/")]

const backslash_mask = "\u{1}"
pub const quote_mask = "\u{2}"

// Hides the line's escaped backslashes and quotes, so that the quotes that remain are real ones.
pub fn masked(line: Str) -> Text { line.replace(`\\`, backslash_mask).replace(`\"`, quote_mask) }

// Returns masked text as it was printed.
pub fn unescaped(text: Str) -> Text {
  var plain = text.replace(quote_mask, "\"")
  for (escape, meaning) in short_escapes { plain = plain.replace(escape, meaning) }
  without_styling(plain.split_text(backslash_mask).map(part => with_characters(part)).join("\\"))
}

// Reads each escape such as "\u00e9". An emoji takes two of them, and a broken one stays as it is.
fn with_characters(text: Str) -> Text {
  var plain = "", rest = text
  while rest.cut_text(`\u`) is (before, some(after)) {
    is_pair = after.first_bytes(4).parse_digits(16) is some(0xd800..=0xdbff)
    digits = after.first_bytes(if is_pair { 10 } else { 4 })
    escape = "\\u{digits}"
    plain.add(before + (json.try_decode<Text>("\"{escape}\"") else escape))
    rest = after.trim_prefix(digits)
  }

  plain + rest
}
