import ../finding { find_traces }
import ../helpers { nearest_in, only_trace, outline }
import ../log_helpers { behind, in_json }

const bad_gateway = """
  com.acme.orders.OrderException: Could not read order
  \tat com.acme.orders.OrderService.load(OrderService.java:44)
  \tat java.base/java.lang.Thread.run(Thread.java:840)
  Caused by: com.fasterxml.jackson.core.JsonParseException: Unexpected character ('<' (code 60))
   at [Source: (String)"<html>
  <head><title>502 Bad Gateway</title></head>
  <body>"[truncated 812 chars]; line: 1, column: 2]
  \tat com.fasterxml.jackson.databind.ObjectMapper.readValue(ObjectMapper.java:3740)
  \tat com.acme.orders.OrderService.load(OrderService.java:42)
  \t... 1 more
  """

test "a quoted input of several lines is all message" {
  found = only_trace(bad_gateway)
  expect outline(found)[1] == "cause JsonParseException: readValue load run"
  expect found.errors[1].message.lines()[1..] == bad_gateway.lines()[4..7].map(line => line.trim())
  expect found.restored_count(1) == 1 and found.verdict() == :likely
  expect nearest_in(found) == "OrderService.load: Frame 2 of JsonParseException."
  expect found.stacks[1][1].frame()?.place == "OrderService.java:42"
}

test "a trace that stops inside a quotation is doubted, even if the same error follows" {
  found = find_traces("{bad_gateway.cut_text("<body>").0}{each("", bad_gateway)}")
  expect found[0].verdict() == :doubtful([:no_end, :cut])
}

test "a mark of a cut after a quotation is the only cut" {
  found = only_trace(bad_gateway.replace("column: 2]", "column: 2]\n... [truncated]"))
  expect found.stacks[1].filter(entry => entry.is_cut()) == [:gap(:cut("... [truncated]"))]
  expect found.restored_count(1) == 0 and found.verdict() == :doubtful([:cut, :unrestored])
}

test "a quotation doesn't close after the error's stack has begun, or on other words" {
  ending = each(
    "\n\tat a.A.f(A.java:1)\nline: 1, column: 2]",
    "\n\t... 1 more\nline: 1, column: 2]",
    "line: 1, column: 2",
    "line: x, column: 2]",
    "line: 1, column: ]",
  )
  found = find_traces(bad_gateway.replace("line: 1, column: 2]", ending))[0]
  expect found.errors[1].message.lines().size == 3 and found.errors[1].is_cut()
}

test "a quotation may be of any length, and may show another runtime's frames" {
  page = each(
    "<br>\n".repeat(300),
    "Error: x\n    at f (/a.js:1:1)\n",
    "  File \"a.py\", line 1, in f\n",
  )
  found = only_trace(bad_gateway.replace("<body>", "{page}<body>"))
  expect found.stacks == only_trace(bad_gateway).stacks and found.verdict() == :likely
}

test "a quotation doesn't take the frames of a Node error" {
  found = find_traces("Error: x\nat [Source: y\n    at f (/a.js:1:1)\nline: 1, column: 2]")
  expect found.map(one => outline(one)) == [["outermost Error: f"]]
}

test "a trace that stops just after a quotation is doubted for that alone" {
  found = only_trace(bad_gateway.lines()[..7].join("\n"))
  expect found.errors[1].message.lines().size == 4 and found.verdict() == :doubtful([:no_end])
}

test "a cut at any byte of an error that has a quotation is noticed" {
  start = bad_gateway.cut_text("Caused by").0.size + 1
  expect only_trace(bad_gateway.first_bytes(each(start..bad_gateway.size))).verdict() != :likely
}

test "a quotation reads the same in any log, even if its last line has lost its label" {
  label = each(
    "| ",
    "api-1 | ",
    "[pod/api-0/api] 2027-01-08T03:12:44Z ",
    "2027-01-08T03:12:44Z web java[71]: ",
  )
  text = behind(label, bad_gateway)
  expect find_traces(each(text, text.replace("{label}<body>", "<body>")))
    == find_traces(bad_gateway)
}

test "a quotation's last line is no cut in another service, if it has lost its label" {
  api = behind("api | ", bad_gateway).replace("api | <body>", "<body>")
  found = find_traces("jobs | a.Late\n{api}\njobs | \tat a.A.main(A.java:1)")
  expect found.map(one => one.verdict()) == [:likely, :likely]
}

test "a quotation reads the same in an entry of one line" {
  found = only_trace(
    each(in_json(bad_gateway), "Jan  8 03:12:44 web java[71]: {bad_gateway.replace("\n", "#012")}")
  )
  alone = only_trace(bad_gateway)
  expect found.stacks == alone.stacks and found.verdict() == :likely
  expect found.errors[1].message == alone.errors[1].message
}

test "a quotation that broke off isn't closed by the next one's ending" {
  found = find_traces(bad_gateway.replace("<body>", "[truncated]\nand at [Source: <body>"))[0]
  expect found.errors[1].is_cut() and found.verdict() != :likely
}

test "the line that closes one quotation may open another" {
  found = only_trace(bad_gateway.replace("</head>", "; line: 1, column: 1] and at [Source: <p>"))
  expect found.stacks == only_trace(bad_gateway).stacks and found.verdict() == :likely
}

test "an error that's named inside a quotation isn't the heading" {
  found = only_trace(
    "failed a.TopError: x\nbad at [Source: a.QuotedError: y; line: 1, column: 2]\n\tat a.A.main(A.java:1)"
  )
  expect outline(found) == ["outermost TopError: main"]
}
