// A Python traceback in single quotes, as a logged dictionary has it.
import ../finding { find_sightings, find_traces }
import ../log_helpers { Margin, behind, in_quotes, last_messages, rows_of }

const saves = [
  `{'event': "can't save", 'exception': 'Traceback (most recent call last):\n  File "/srv/app/a.py", line 4, in save\n    rows["id"]\nKeyError: \'id\'', 'user': 7}`,
  "worker ready",
  `event='failed' exception='Traceback (most recent call last):\n  File "/srv/app/a.py", line 4, in save\n    rows["id"]\nKeyError: \'id\''`,
].join("\n")

test "a traceback in single quotes is read, and ends at its closing quote" {
  expect rows_of(saves) == ["2 likely KeyError at save"]
  expect last_messages(saves) == ["'id'", "'id'"]
}

test "one that stops before its error is named is unnamed and doubted" {
  expect rows_of(saves.cut_last_text(`\nKeyError`).0)
    == ["1 likely KeyError at save", "1 doubted Unnamed error at save"]
}

const banner = "Traceback (most recent call last):"

// A part of a traceback, as it's printed.
table Part  | text: Str {
  frame     | "\n  File \"/srv/app/a.py\", line 4, in save"
  source    | "\n    rows[\"id\"] = it['a'] + '\"'"
  backslash | "\n    path = \"C:\\new\\\\"
  error     | "\nKeyError: 'id'"
  dated     | "\nOSError: it's 2026-12-01 10:00:00"
  remote    | "\nOSError: '{banner}\\n  File \"b.py\", line 1, in f'"
  more      | "\nin row 7\\"
  link      | "\n\nDuring handling of the above exception, another exception occurred:\n\n{banner}"
  shortened | "\n  Fil"
  mark      | "[truncated]"
}

// An entry has its string at the "$".
table Format | text: Str {
  dictionary | `{'event': "can't save", 'exception': $, 'time': '2027-01-08T03:12:44Z'}`
  key_value  | "event='failed' exception=$"
  mention    | "2027-01-08 03:12:44 ERROR caught KeyError: 'id' $"
  stray      | `disk='5"' exception=$ user=7`
  twice      | "[$, $]"
  heading    | "a.RemoteError: got $\n\tat a.A.main(A.java:1)"
}

data Logged { parts: List<Part>, format: Format, is_open: Bool }

fn Logged.text(self, quote: Str, opening: Str = banner) -> Text {
  printed = opening + Part.frame.text + @parts.first_items(6).map(part => part.text).join("")
  string = in_quotes(printed, quote: quote)
  if not @is_open or @format == :heading { return @format.text.replace("$", string) }
  @format.text.cut('$').0 + string.trim_suffix(quote)
}

test "a traceback in single quotes reads just as it does in double quotes" (
  drawn: List<Logged>,
  margin: Margin,
) {
  // A heading's message has the string as it's written, quotes and all.
  logged = drawn.filter(one => one.format != :heading).first_items(3)
  logs = ["'", "\""].map(
    quote => behind(margin.text, logged.map(one => "{one.text(quote)}\nworker ready").join("\n"))
  )
  expect find_sightings(logs[0]) == find_sightings(logs[1])
}

test "it stays in the message of a heading that quotes it" (parts: List<Part>) {
  text = Logged { parts, format: :heading, is_open: false }.text("'")
  expect last_messages(text) == [text.lines()[0].trim_prefix("a.RemoteError: ")]
}

test "no traceback in single quotes gives a likely File, however it begins or is cut" (
  logged: Logged,
) {
  for opening in [banner, "job failed\n{banner}", "\n{banner}", " {banner}", "", "{banner}\n"] {
    text = logged.text("'", opening: opening)
    for written in [text, text.replace("\"", `\"`)] {
      cuts = [written.size] + ends_of("File", written)
      for size in cuts {
        for found in find_traces("{written.first_bytes(size)}\nworker ready") {
          expect found.verdict() != :likely or found.errors.all(error => error.kind != "File")
        }
      }
    }
  }
}

// Returns the position after each place where the word is, and the two after that.
fn ends_of(word: Str, text: Str) -> List<Int> {
  var ends = List<Int>(), size = 0
  for part in text.split_text(word) {
    size += part.size + word.size
    ends.extend([size, size + 1, size + 2])
  }

  ends
}

test "single quotes inside a double-quoted string are only part of its text" {
  inner =
    `got 'Traceback (most recent call last):\n  File \"a.py\", line 1, in f\nKeyError: x' today`
  expect last_messages("\{\"m\":\"{inner}\"}\nworker ready") == ["x' today"]
}

test "a date in a string that's left open isn't the entry's time" {
  parts: List<Part> = [:dated, :frame]
  log = "{Logged { parts: [], format: :stray, is_open: true }.text("'")}\n"
    + Logged { parts, format: :twice, is_open: true }.text("'")
  expect find_sightings(log.replace("\n", "\nworker ready\n")).all(one => one.time is none)
}
