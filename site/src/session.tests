import test_tabs { BrowserTab, css, open_tab, wait }
import ./page_helpers { java_stack, order, untangled }
import ./samples { Sample }

with test_tabs

fn cause(tab: BrowserTab) -> List<Text> { tab.texts(css("#cause .answer")) }

test "a paste into the empty box is read at once" {
  tab = open_tab("/")
  tab.paste("Stack trace", order)
  expect cause(tab) == ["IOException"]
  expect not tab.is_visible("Undo")
}

test "the rest of a cut trace can be pasted after it" {
  tab = untangled(order.first_bytes(100))
  tab.click("Edit text")
  tab.type("Stack trace", order.first_bytes(100))
  tab.paste("Stack trace", order.last_bytes(order.size - 100))
  expect tab.value("Stack trace") == order
}

test "a paste anywhere replaces the trace, and Undo brings it back" {
  tab = untangled(order)
  tab.paste("Edit text", java_stack("a.A.main"))
  expect cause(tab) == ["DeepError"]
  tab.click("Undo")
  expect cause(tab) == ["IOException"]
}

test "after two pastes, Undo goes back just one" {
  tab = untangled(java_stack("a.A.main"))
  tab.paste("Edit text", order)
  tab.paste("Edit text", java_stack("b.B.main"))
  tab.click("Undo")
  expect cause(tab) == ["IOException"]
}

test "a paste that has no trace leaves the screen as it is" {
  tab = untangled(order)
  tab.paste("Edit text", "lunch?")
  expect cause(tab) == ["IOException"]
  expect tab.has_text(css(".toast"), "No stack trace was found")
}

test "half-typed text can be had back after trying an example" {
  tab = open_tab("/")
  tab.type("Stack trace", "my notes")
  tab.click("Python example")
  tab.click("Undo")
  expect tab.value("Stack trace") == "my notes"
}

test "Undo doesn't lose what has been typed since" {
  tab = untangled(order)
  tab.click("New trace")
  tab.type("Stack trace", "my notes")
  tab.click("Undo")
  expect cause(tab) == ["IOException"]
  tab.click("Undo")
  expect tab.value("Stack trace") == "my notes"
}

type Replacing = example | paste | new_trace | undo

test "however typed text is replaced, it can be had back" {
  tab = untangled(order)
  tab.click("New trace")
  typed = java_stack("a.A.main")
  tab.type("Stack trace", typed)
  way = each(Replacing.all)
  if way is :paste | :new_trace { tab.click("Untangle") }
  match way {
    :example => tab.click("Python example")
    :paste => tab.paste("Edit text", order)
    :new_trace => tab.click("New trace")
    :undo => tab.click("Undo")
  }

  tab.click("Undo")
  tab.click("Edit text")
  expect tab.value("Stack trace") == typed
}

test "a dropped file is read, even if it isn't all UTF-8" {
  set_time_limit(120s)
  tab = open_tab("/")
  tab.add_file("app.log", "text/plain", concat([[255, 10], order]))
  tab.drop_files(css(".drop-zone"), ["app.log"])
  expect cause(tab) == ["IOException"]
}

test "a dropped file may have a byte order mark, and Windows's line endings" {
  set_time_limit(120s)
  lines = [
    "\u{feff}TypeError: cart is null",
    "    at total (/srv/app/cart.js:8:5)",
    "    at run (node:internal/x:1:1)",
  ]
  tab = open_tab("/")
  tab.add_file("app.log", "text/plain", lines.map(line => "{line}\r\n").join("").bytes)
  tab.drop_files(css(".drop-zone"), ["app.log"])
  expect tab.texts(css("#cause h2, #cause p"))
    == ["Likely original cause", "TypeError", "cart is null"]
  expect tab.texts(css("article .count, article .line")) == ["2 frames", "Line 1"]
}

test "an empty file leaves the screen as it is" {
  set_time_limit(120s)
  tab = untangled(order)
  tab.add_file("app.log", "text/plain", [])
  tab.drop_files(css(".drop-zone"), ["app.log"])
  expect cause(tab) == ["IOException"]
  expect tab.has_text(css(".toast"), "Nothing could be read")
}

test "each trace of a failure can be chosen, and new text starts from its first" {
  set_time_limit(120s)
  again = order.replace("Broken pipe", "Reset")
  tab = untangled("{order}\n12:00 ERROR again\n{java_stack("a.A.main")}\n{again}")
  tab.click("IOException")
  expect tab.texts(css("#picker option"))
    == ["Line 5 · IOException: Broken pipe", "Line 16 · IOException: Reset"]
  expect tab.texts(css("#cause .message")) == ["Broken pipe"] and tab.is_disabled("Previous trace")
  if each(true, false) {
    tab.click("Next trace")
  } else {
    tab.type("This failure has 2 traces", "Line 16 · IOException: Reset")
  }

  expect tab.texts(css("#cause .message")) == ["Reset"] and tab.is_disabled("Next trace")
  tab.paste("Edit text", order)
  expect cause(tab) == ["IOException"] and tab.count(css("#picker")) == 0
}

test "a file that's too large is refused" {
  set_time_limit(120s)
  tab = open_tab("/")
  tab.add_file("app.log", "text/plain", List.filled(10_000_001, u8('a')))
  tab.drop_files(css(".drop-zone"), ["app.log"])
  expect tab.has_text(css(".toast"), "That file is over 10 MB")
}

test "what was opened in one trace isn't open in the next" {
  tab = untangled(java_stack("java.A.a java.A.b java.A.main"))
  tab.click(css(".tuck"))
  tab.paste("Edit text", java_stack("java.B.a java.B.b java.B.main"))
  expect tab.texts(css(".name")) == ["java.B.a"]
}

test "a new trace is shown from the top, however far down the last was read" {
  set_time_limit(120s)
  tab = open_tab("/")
  tab.click("Java example")
  tab.click(css("nav li:last-child button"))
  tab.paste("Line 2", Sample.python.text)
  wait(1s)
  expect tab.bounding_box(css("#cause")).y > 0.0
}
