// A logger's tag that looks like an error's name, such as "Database Error:".
import ../helpers { only_trace, outline }
import ../log_helpers { Margin, behind, last_messages, rows_of }

const cart = "\n    at total (/srv/app/cart.js:8:5)\n    at run (node:internal/x:1:1)"

test "a tag doesn't take the name of the error after it" {
  log = """
    Database Error: TypeError: cart is null{cart}
    Database Error: RangeError: too big{cart}
    Unhandled Exception: System.NullReferenceException: no rule
       at Acme.Shop.Rules.Run() in C:\\src\\Rules.cs:line 21
       at Acme.Shop.Program.Main(String[] args) in C:\\src\\Program.cs:line 9
    """
  expect rows_of(log) == [
    "1 likely TypeError at total",
    "1 likely RangeError at total",
    "1 likely NullReferenceException at Acme.Shop.Rules.Run",
  ]
  expect last_messages(log) == ["cart is null", "too big", "no rule"]
}

test "nor does one that begins with a small letter" {
  tag = each("Uncaught Exception:", "uncaughtException:", "Error in handleError:")
  expect rows_of("{tag} TypeError: cart is null{cart}") == ["1 likely TypeError at total"]
}

test "one word is the name if it begins with a capital, and not if it doesn't" {
  log = "DatabaseError: TypeError: cart is null{cart}\ndbError: TypeError: cart is null{cart}"
  expect rows_of(log) == ["1 likely DatabaseError at total", "1 likely TypeError at total"]
  expect last_messages(log) == ["TypeError: cart is null", "cart is null"]
}

test "Error is still the name at the start, or after Uncaught, a tag or a level" {
  start =
    each("Error:", "Uncaught Error:", "Job failed: Error:", "2027-01-08 03:12:44 ERROR Error:")
  log = "{start} TypeError: cart is null{cart}"
  expect rows_of(log) == ["1 likely Error at total"]
  expect last_messages(log) == ["TypeError: cart is null"]
}

test "a wrapper whose message is its cause's heading keeps its name" {
  found = only_trace(
    "java.lang.RuntimeException: java.io.IOException: disk full\n\tat a.A.main(A.java:1)"
  )
  expect found.errors[0].headline() == "RuntimeException: java.io.IOException: disk full"
}

table Tag    | text: Str {
  words      | "Job failed: "
  error      | "Database Error: "
  number     | "HTTP 500 Error: "
  exception  | "Unhandled Exception: "
  small      | "uncaughtException: "
  small_last | "Error in handleError: "
}

// What may come before the tags. After each of these, a bare Error is a name.
table Lead | text: Str {
  nothing  | ""
  uncaught | "Uncaught "
  time     | "2027-01-08 03:12:44,120 "
  iso_time | "2027-01-08T03:12:44Z "
  boxed    | "[03:12:44] "
  access   | "[08/Jan/2027:03:12:44] "
  level    | "[ERROR] "
  dashed   | "03:12:44 - ERROR - "
  tag      | "error: "
}

// Errors whose message begins with another's name are among these.
const printed: List<Text> = [
  "TypeError: x{cart}",
  "TypeError{cart}",
  "Error: x{cart}",
  "Error: TypeError: x{cart}",
  "Error [ERR_X]: TypeError: x{cart}",
  "RangeError: lastError: TypeError: x{cart}",
  "a.badError: b.LowError: x\n\tat a.A.main(A.java:1)",
  "A.TopException: x\n ---> A.LowException: y\n   at A.F()\n   --- End of inner exception stack trace ---\n   at A.Main()",
]

test "behind any tag, an error reads as it does alone" (lead: Lead, tag: Tag?, margin: Margin) {
  for text in printed {
    tagged = behind(margin.text, "{lead.text}{tag?.text else ""}{text}")
    expect only_trace(tagged) == only_trace(text)
  }
}

test "one tag may follow another, and a name after them needs no ending" {
  tags = each("Database Error: ", "lastError: Exception: ", "12:00 ERROR Exception: onError: ")
  text = each("a.Declined: x\n\tat a.A.main(A.java:1)", "Error: TypeError: x{cart}")
  expect only_trace(tags + text) == only_trace(text)
}

test "such words are still the name if no other error's comes straight after them" {
  message = each("timeout", "got TypeError: x", "Error connecting", "AccessDenied: x")
  (tag, name) = each(("Database Error", "Error"), ("onError", "onError"))
  expect only_trace("{tag}: {message}{cart}").errors[0].headline() == "{name}: {message}"
}

test "a heading after a tag keeps its name when its message names another error" {
  text = "TypeError: x\nRangeError: y{cart}"
  expect only_trace(each(Tag.all).text + text) == only_trace(text)
}

test "the name of a property that holds one of Node's errors is a tag too" {
  found = only_trace("Error: x{cart} \{\n  originalError: TypeError: y\n      at g (/a.js:1:1)\n}")
  expect found.errors[1].headline() == "TypeError: y"
}

test "what a runtime itself prints as a name is never a tag" {
  link = "\n\nThe above exception was the direct cause of the following exception:\n\nOSError"
  text = each(
    "Traceback (most recent call last):\n  File \"a.py\", line 1, in f\nmyError: KeyError: x",
    "myError: KeyError: x{link}",
    "Exception in thread \"main\" myError: a.LowError: x\n\tat a.A.main(A.java:1)",
    "Error: x{cart} \{\n  [cause]: myError: TypeError: y\n      at g (/a.js:1:1)\n}",
  )
  expect outline(only_trace(text)).any(error => error.contains(" myError:"))
}
