import ./decoration { without_styling }
import ./labels { lines_in, read_rows }
import ./strings

fn indents_and_texts(text: Str) -> List<(Int, Text)> {
  lines_in(read_rows(text)).map(line => (line.indent, line.text))
}

test "lines keep their numbers and their indentation" {
  expect lines_in(read_rows("a\r\n\r\n\t\u{a0} b \n")) == [
    Line { number: 1, indent: 0, text: "a", follows_break: true },
    Line { number: 3, indent: 6, text: "b", follows_break: true },
  ]
}

test "what a log puts before every line is taken off" {
  prefix = each(
    "api-1  | ",
    "\u{1b}[36mapi_1 |\u{1b}[0m ",
    "2027-01-08T03:12:44.1Z ",
    "2027-01-08T03:12:44Z stderr F ",
    "api | 2027-01-08T03:12:44Z ",
    "Jan 08 03:12:44 web api[71]: ",
    "Jan 08 03:12:44 [main]: ",
  )
  expect indents_and_texts("{prefix}E: a | b\n{prefix.trim()}\n{prefix}\tat a.f(A.java:1)")
    == [(0, "E: a | b"), (4, "at a.f(A.java:1)")]
}

test "a trace is taken out of a JSON entry" {
  entry = `{"level":"ERROR","stack":"E: \"C:\\new\"\n\tat f","thread":"main"}`
  expect indents_and_texts(entry) == [(0, `E: "C:\new"`), (4, "at f")]
}

test "a JSON entry may give any character by its number" {
  entry = `{"stack":"E: \u0022caf\u00e9\u0022 \ud83d\ude00\n   at Acme.Shop\u002BTill.Open()"}`
  expect indents_and_texts(entry) == [(0, `E: "café" 😀`), (3, "at Acme.Shop+Till.Open()")]
}

test "any message reads the same when a JSON entry has escaped all of it" (message: Text) {
  var escaped = ""
  for letter in message.chars {
    code = Int(u32(letter))
    units: List<Int> = if code < 0x10000 {
      [code]
    } else {
      [0xd800 + (code - 0x10000) / 0x400, 0xdc00 + code % 0x400]
    }

    for unit in units { escaped.add("\\u{unit.hex(4)}") }
  }

  expect strings.traces_in("\{\"stack\":\"E: {escaped}\\n\\tat f\"}", 1)
      ?.map(excerpt => excerpt.text)
    == [without_styling("E: {message}\n\tat f")]
}

test "a string that's never closed was cut" {
  expect read_lines(`{"stack":"E\n\tat f`)[2].marks_cut()
}

test "a trace that's quoted in an error's message is left there" {
  heading = `Caused by: feign.FeignException: 500 {"trace":"E\n\tat f"}`
  expect indents_and_texts(heading) == [(0, heading)]
}
