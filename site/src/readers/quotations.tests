import ../finding { find_traces }
import ../helpers { nearest_in, only_trace, outline }

const bad_gateway = """
  com.acme.orders.OrderException: Could not read order
  \tat com.acme.orders.OrderService.load(OrderService.java:44)
  \tat java.base/java.lang.Thread.run(Thread.java:840)
  Caused by: com.fasterxml.jackson.core.JsonParseException: Unexpected character ('<' (code 60))
   at [Source: (String)"<html>
  <head><title>502 Bad Gateway</title></head>
  <body>"[truncated 812 chars]; line: 1, column: 2]
  \tat com.fasterxml.jackson.databind.ObjectMapper.readValue(ObjectMapper.java:3740)
  \tat com.acme.orders.OrderService.load(OrderService.java:42)
  \t... 1 more
  """

test "a quoted input of several lines is all message" {
  found = only_trace(bad_gateway)
  expect outline(found)[1] == "cause JsonParseException: readValue load run"
  expect found.errors[1].message.lines()[1..] == bad_gateway.lines()[4..7].map(line => line.trim())
  expect found.restored_count(1) == 1 and found.verdict() == :likely
  expect nearest_in(found) == "OrderService.load: Frame 2 of JsonParseException."
  expect found.stacks[1][1].frame()?.place == "OrderService.java:42"
}

test "a trace that stops inside a quotation is doubted, even if the same error follows" {
  found = find_traces("{bad_gateway.cut_text("<body>").0}{each("", bad_gateway)}")
  expect found[0].verdict() == :doubtful([:no_end, :cut])
}

test "a mark of a cut after a quotation is the only cut" {
  found = only_trace(bad_gateway.replace("column: 2]", "column: 2]\n... [truncated]"))
  expect found.stacks[1].filter(entry => entry.is_cut()) == [:gap(:cut("... [truncated]"))]
  expect found.restored_count(1) == 0 and found.verdict() == :doubtful([:cut, :unrestored])
}

test "a quotation doesn't close after the error's stack has begun, or on other words" {
  ending = each(
    "\n\tat a.A.f(A.java:1)\nline: 1, column: 2]",
    "\n\t... 1 more\nline: 1, column: 2]",
    "line: 1, column: 2",
    "line: x, column: 2]",
    "line: 1, column: ]",
  )
  found = find_traces(bad_gateway.replace("line: 1, column: 2]", ending))[0]
  expect found.errors[1].message.lines().size == 3 and found.errors[1].is_cut()
}
