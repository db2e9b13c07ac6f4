// Messages of several lines, in every layout.
import ../finding { find_traces }
import ../helpers { nearest_in, only_trace, outline }
import ../log_helpers { escaped }

const unparsed = """
  com.acme.orders.OrderException: Could not read order
  \tat com.acme.orders.OrderService.load(OrderService.java:44)
  \tat com.acme.orders.OrderController.get(OrderController.java:20)
  \tat java.base/java.lang.Thread.run(Thread.java:840)
  Caused by: com.fasterxml.jackson.core.JsonParseException: Unexpected character ('<' (code 60))
   at [Source: (String)"<html>"; line: 1, column: 2]
  \tat com.fasterxml.jackson.core.JsonParser._constructError(JsonParser.java:2477)
  \tat com.fasterxml.jackson.databind.ObjectMapper.readValue(ObjectMapper.java:3740)
  \tat com.acme.orders.OrderService.load(OrderService.java:42)
  \t... 2 more
  """

const bad_date = """
  org.springframework.http.converter.HttpMessageNotReadableException: JSON parse error
  \tat org.springframework.http.converter.json.Converter.read(Converter.java:406)
  \tat com.acme.orders.BillingClient.fetch(BillingClient.java:31)
  \tat java.base/java.lang.Thread.run(Thread.java:840)
  Caused by: com.fasterxml.jackson.databind.exc.InvalidFormatException: Cannot deserialize value of type `java.time.LocalDate` from String "x"
   at [Source: (String)"\{"due":"x","notes":"aaaa"[truncated 812 chars]; line: 1, column: 8] (through reference chain: com.acme.orders.Invoice["due"])
  \tat com.fasterxml.jackson.databind.ObjectMapper.readValue(ObjectMapper.java:3740)
  \tat org.springframework.http.converter.json.Converter.read(Converter.java:395)
  \t... 2 more
  Caused by: java.time.format.DateTimeParseException: Text 'x' could not be parsed at index 0
  \tat java.base/java.time.LocalDate.parse(LocalDate.java:430)
  \t... 4 more
  """

test "a parser's position is part of its message" {
  found = only_trace(unparsed)
  expect outline(found)[1] == "cause JsonParseException: _constructError readValue load get run"
  expect found.errors[1].message.lines()
    == ["Unexpected character ('<' (code 60))", `at [Source: (String)"<html>"; line: 1, column: 2]`]
  expect found.restored_count(1) == 2 and found.verdict() == :likely
  expect nearest_in(found) == "OrderService.load: Frame 3 of JsonParseException."
}

test "a real cut after a parser's position is the only cut" {
  found = only_trace(unparsed.cut_text("lue(ObjectMapper").0)
  expect found.verdict() == :doubtful([:no_end, :cut])
  expect found.stacks[1].filter(entry => entry.is_cut())
    == [:gap(:cut("at com.fasterxml.jackson.databind.ObjectMapper.readVa"))]
}

test "input that a parser has truncated is no cut in the trace" {
  found = only_trace(bad_date)
  expect outline(found)[1..] == [
    "cause InvalidFormatException: readValue read fetch run",
    "cause DateTimeParseException: parse readValue read fetch run",
  ]
  expect [1, 2].map(at => found.restored_count(at)) == [2, 4] and found.verdict() == :likely
  expect nearest_in(found)
    == "BillingClient.fetch: Frame 4 of DateTimeParseException, restored from the enclosing error."
}

const refusal = """
  FATAL:  password authentication failed for user "shop"
  FATAL:  no pg_hba.conf entry for user "shop", no encryption
  """

const link = "\n\nThe above exception was the direct cause of the following exception:\n\n"

test "a database's FATAL: doesn't part an error from its link" {
  found = only_trace("""
    Traceback (most recent call last):
      File "/srv/app/venv/lib/python3.11/site-packages/psycopg2/__init__.py", line 122, in connect
        conn = _connect(dsn)
    psycopg2.OperationalError: {refusal}
    {link}Traceback (most recent call last):
      File "/srv/app/orders.py", line 9, in save
        order.save()
    django.db.utils.OperationalError: {refusal}
    """)
  expect outline(found) == ["outermost OperationalError: save", "cause OperationalError: connect"]
  expect found.errors.map(error => error.message) == [refusal, refusal]
  expect found.errors[1].kind == "psycopg2.OperationalError" and found.verdict() == :likely
  expect nearest_in(found)
    == "save: Frame 1 of OperationalError. No deeper cause shows a frame of yours."
}

const traceback = "Traceback (most recent call last):\n  File \"a.py\", line 1, in f\n"

// Each of these has its messages at a "#".
const chains: List<Text> = [
  "a.Top: #\n\tat a.A.main(A.java:2)\nCaused by: a.Low: #\n\tat a.A.f(A.java:1)\n\t... 1 more",
  "12:00 ERROR a.TopError: #\n\tat a.A.main(A.java:2)\n\tSuppressed: a.Low: #\n\t\t... 1 more",
  "Error: #\n    at f (/a.js:1:1) \{\n  [cause]: URIError: #\n      at g (/a.js:2:1)\n}",
  "A.TopException: #\n ---> A.LowException: #\n   at A.F()\n   --- End of inner exception stack trace ---\n   at A.Main()",
  "{traceback}KeyError: #{link}{traceback}OSError",
  "KeyError: #{link}{traceback}OSError",
]

table Remark   | text: Str {
  plain        | "and more"
  detail       | "  Detail: the key is taken"
  position     | ` at [Source: (String)"<html>"; line: 1, column: 2]`
  shortened    | ` at [Source: (String)"aaaa"[truncated 812 chars]; line: 1, column: 8]`
  quotes_call  | ` at [Source: a.f(b); line: 1, column: 2]`
  quotes_error | ` at [Source: (String)"500 ERROR TypeError: x"; line: 1, column: 5]`
  quotes_trace | ` at [Source: (String)"E\n\tat f"; line: 1, column: 2]`
  fatal        | "FATAL:  no entry"
  error        | "ERROR: deadlock"
  warning      | "WARNING: slow"
}

test "more lines in a message change nothing but that message" (remarks: List<Remark>) {
  more = remarks.first_items(20)
  printed = "x" + more.map(remark => "\n{remark.text}").join("")
  shown = "x" + more.map(remark => "\n{remark.text.trim()}").join("")
  for chain in chains {
    (short, long) = (only_trace(chain), only_trace(chain.replace("#", printed)))
    expect outline(long) == outline(short) and long.verdict() == short.verdict()
    expect long.errors.map(error => error.message)
      == short.errors.map(error => error.message.replace("#", shown))
  }
}

test "a message may quote an escaped trace without double quotes" {
  quoted = `upstream said E\n\tat com.acme.Remote.get(Remote.java:1)`
  expect outline(only_trace(chains[0].replace("#", quoted)))[1] == "cause Low: f main"

  reply = `{'trace': 'Traceback (most recent call last):\n  File "b.py", line 2, in g\nOSError'}`
  expect only_trace("{traceback}ValueError: {reply}").errors[0].message == reply
}

test "any trace that's escaped in any heading changes nothing but that message" {
  chain = each(chains)
  quote = each("", "'", "\"")
  message = "got {quote}{escaped(each(chains))}{quote}"
  (short, long) = (only_trace(chain), only_trace(chain.replace("#", message)))
  expect long.stacks == short.stacks and long.verdict() == short.verdict()
  expect long.errors.map(error => error.message)
    == short.errors.map(error => error.message.replace("#", message))
}

test "a parser's position is a cut if it comes among the frames, or if none follows" {
  text = each("{unparsed.lines()[..7].join("\n")}\n at [Sou", unparsed.cut_text("rce:").0)
  expect only_trace(text).verdict() == :doubtful([:no_end, :cut])
}

test "a frame of Node's may begin with a bracket" {
  expect outline(only_trace("Error: x\n    at [eval]:1:7\n    at [kRun] (node:vm:1:1)"))
    == ["outermost Error: <anonymous> [kRun]"]
}

test "Python's last message takes a database's line, but not the log's next entry" {
  chain = "{traceback}KeyError: x\nERROR: deadlock{link}{traceback}OSError: x"
  for line in ["FATAL:  no entry", "ERROR: deadlock"] {
    expect only_trace("{chain}\n{line}").errors[0].message == "x\n{line}"
  }

  for line in ["ERROR: next", "ERROR:    Exception in ASGI application", "ERROR:root:next"] {
    expect only_trace("{chain}\n{line}").errors[0].message == "x"
  }
}

test "an entry that begins with its level doesn't join two traces" {
  text = each(
    "{traceback}KeyError: x\nERROR: again\n{traceback}StopIteration{link}{traceback}OSError",
    "a.Top: x\n\tat a.A.main(A.java:1)\nCaused by: a.Low\nERROR: got a.NextError: y\n\tat a.A.main(A.java:1)",
  )
  found = find_traces(text)
  expect found.size == 2 and found[0].errors[0].message == "x"
}

table Quoted | text: Str {
  markup     | "<p>"
  blank      | ""
  dots       | "..."
  cut        | "[truncated]"
  entry      | "12:00 INFO tick"
  heading    | "b.OtherError: y"
  cause      | "Caused by: b.Other"
  circular   | "[CIRCULAR REFERENCE: b.Other]"
  banner     | "Traceback (most recent call last):"
  near_frame | "at noon"
  escaped    | `"trace": "b.Other\n\tat b.B.f(B.java:1)",`
  gutter     | "| y |"
  rule       | "+--------------------"
  members    | "[errors]: ["
  near_end   | "line: 1, column: 2"
}

test "whatever a parser quotes changes nothing but that message" (input: List<Quoted>) {
  quoted = input.first_items(20).map(line => "{line.text}\n").join("")
  quotation = "at [Source: \"<html>\n{quoted}\"[truncated 8 chars]; line: 1, column: 2]"
  for printed in ["x\n{quotation}", "x (start marker {quotation})\n{quotation}\nand more"] {
    shown = printed.lines().filter(line => not line.is_empty()).join("\n")
    for chain in chains + ["{traceback}KeyError: #"] {
      (short, long) = (only_trace(chain), only_trace(chain.replace("#", printed)))
      expect long.stacks == short.stacks and long.verdict() == short.verdict()
      expect long.errors.map(error => error.message)
        == short.errors.map(error => error.message.replace("#", shown))
    }
  }
}
