// An entry that quotes a trace, and whose own words mention an error.
import ./log_helpers { rows_of }

const cart =
  `"TypeError: cart is null\n    at total (/srv/app/cart.js:8:5)\n    at run (node:internal/x:1:1)"`

const entries: List<Text> = [
  "error: Database Error: timeout \{\"stack\":{cart}}",
  "2027-01-08 03:12:44 ERROR caught TypeError: cart is null stack={cart}",
  `error: export failed {"stack":"RangeError: too big\n    at write (/srv/app/export.js:3:9)\n    at run (node:internal/x:1:1)"}`,
]

test "an entry's trace is counted though its words mention an error" {
  expect rows_of(entries.join("\n"))
    == ["2 likely TypeError at total", "1 likely RangeError at write"]
}

test "and so it is when the entry is alone" {
  expect rows_of(entries[each(0, 1)]) == ["1 likely TypeError at total"]
}
