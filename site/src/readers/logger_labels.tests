// A logger's label that looks like an error's name, such as "Database Error:".
import ../helpers { only_trace }
import ./log_helpers { last_messages, rows_of }

const cart = "\n    at total (/srv/app/cart.js:8:5)\n    at run (node:internal/x:1:1)"

test "a label doesn't take the name of the error after it" {
  log = """
    Database Error: TypeError: cart is null{cart}
    Database Error: RangeError: too big{cart}
    Unhandled Exception: System.NullReferenceException: no rule
       at Acme.Shop.Rules.Run() in C:\\src\\Rules.cs:line 21
       at Acme.Shop.Program.Main(String[] args) in C:\\src\\Program.cs:line 9
    """
  expect rows_of(log) == [
    "1 likely TypeError at total",
    "1 likely RangeError at total",
    "1 likely NullReferenceException at Acme.Shop.Rules.Run",
  ]
  expect last_messages(log) == ["cart is null", "too big", "no rule"]
}

test "nor does one that begins with a small letter" {
  label = each("Uncaught Exception:", "uncaughtException:", "Error in handleError:")
  expect rows_of("{label} TypeError: cart is null{cart}") == ["1 likely TypeError at total"]
}

test "Error is still the name at the start, or after Uncaught, a label or a level" {
  start =
    each("Error:", "Uncaught Error:", "Job failed: Error:", "2027-01-08 03:12:44 ERROR Error:")
  log = "{start} TypeError: cart is null{cart}"
  expect rows_of(log) == ["1 likely Error at total"]
  expect last_messages(log) == ["TypeError: cart is null"]
}

test "a wrapper whose message is its cause's heading keeps its name" {
  found = only_trace(
    "java.lang.RuntimeException: java.io.IOException: disk full\n\tat a.A.main(A.java:1)"
  )
  expect found.errors[0].headline() == "RuntimeException: java.io.IOException: disk full"
}
