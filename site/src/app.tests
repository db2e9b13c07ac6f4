import test_tabs { BrowserTab, becomes_true, css, open_tab, role, wait }
import ./log_helpers { behind }
import ./page_helpers { java_stack, order, untangled }
import ./samples { Sample }

with test_tabs

test "the errors are shown deepest first, with their omitted frames restored" {
  tab = untangled(order)
  expect tab.texts(css("#cause h2, #cause p"))
    == ["Likely original cause", "IOException", "Broken pipe"]
  expect tab.texts(css("article h3, .connector"))
    == ["IOException", "which caused", "ServletException"]
  expect tab.texts(css("article .count")) == ["4 frames", "3 frames"]
  expect tab.texts(css("#error-1 .place"))
    == ["Socket.java:1", "Store.java:2", "Server.java:8", "Thread.java:9"]
  expect tab.texts(css(".restored h4")) == ["2 frames restored from ServletException"]
  expect tab.texts(css(".restored .name")) == ["org.web.Server.serve", "java.lang.Thread.run"]
  expect tab.texts(css(".restored .gutter")) == ["3", "4"]
}

test "README.md's example runs just as it says" {
  tab = open_tab("/")
  tab.paste(
    "Stack trace",
    """
      java.lang.IllegalStateException: checkout failed
          at com.acme.Cart.pay(Cart.java:31)
          at com.acme.App.main(App.java:9)
      Caused by: java.io.IOException: Broken pipe
          at org.db.Socket.write(Socket.java:88)
          at com.acme.Store.save(Store.java:12)
          ... 2 more
      """,
  )
  expect tab.texts(css("#nearest .answer")) == ["Which code is yours?"]
  tab.click("com.acme is ours")
  expect tab.texts(css("#cause :is(h2, p, small)")) == [
    "Likely original cause",
    "IOException",
    "Broken pipe",
    "Nothing looks cut off, though some cuts leave no mark.",
  ]
  expect tab.texts(css("#nearest :is(h2, p, small)"))
    == ["Your nearest frame", "Store.save", "Store.java:12", "Frame 2 of IOException."]
  expect tab.texts(css("article h3, .connector"))
    == ["IOException", "which caused", "IllegalStateException"]
  expect tab.texts(css(".restored h4, .restored .name"))
    == ["2 frames restored from IllegalStateException", "com.acme.Cart.pay", "com.acme.App.main"]
  tab.click("Copy summary")
  expect tab.copied() == """
    Likely original cause: IOException: Broken pipe
      which caused IllegalStateException: checkout failed
    Our nearest frame: com.acme.Store.save Store.java:12
    """
}

test "a trace that's cut short isn't said to show the original cause" {
  tab = untangled(order.cut_text("Store.java").0)
  expect tab.texts(css("#cause h2, #cause strong"))
    == ["Deepest cause shown", "The original cause may be missing."]
  expect tab.texts(css("#cause li")) == [
    "The trace stops with no sign of a proper ending.",
    "A line breaks off, or says that text was removed.",
  ]
  expect tab.texts(css(".gap")) == ["Cut here: at com.acme.Store.save("]
  expect tab.texts(css("nav .unknown")) == ["A deeper cause may be missing"]
}

test "a count that the enclosing error can't meet restores nothing" {
  tab = untangled(order.replace("2 more", "4 more"))
  expect tab.count(css(".restored")) == 0
  expect tab.has_text(css(".gap"), "4 frames omitted, and not restored")
  expect tab.is_visible("Deepest cause shown")
}

test "a suppressed error is shown apart from the chain" {
  tab = untangled("{order}\n\tSuppressed: a.CloseError\n\t\t... 3 more")
  expect tab.texts(css("#cause .answer")) == ["IOException"]
  expect tab.texts(css("article h3")) == ["IOException", "ServletException", "CloseError"]
  expect tab.texts(css("#error-2 .badge, #error-2 h4"))
    == ["suppressed by IOException", "3 frames restored from IOException"]
}

test "a cycle is one row, which unfolds to the original frames and folds again" {
  set_time_limit(120s)
  methods = "a.A.top a.A.f a.A.g a.A.f a.A.g a.A.f a.A.g a.A.f a.A.main"
  tab = untangled(java_stack(methods))
  expect tab.texts(css(".cycle strong, .cycle .names, .cycle small"))
    == ["2 frames × 3", "A.f ← A.g", "Unfold 6 frames"]
  tab.click(css(".cycle button"))
  expect tab.texts(css(".name")).join(" ") == methods
  expect tab.texts(css(".frame .gutter")).join("") == "123456789"
  tab.click(css(".cycle button"))
  expect tab.texts(css(".name")) == ["a.A.top", "a.A.f", "a.A.main"]
}

test "text that has no trace is kept, with a hint until it's changed" {
  tab = untangled("it broke")
  expect tab.has_text(role(:alert), "No stack trace was found")
  expect tab.value("Stack trace") == "it broke"
  tab.type("Stack trace", " ")
  expect tab.count(css(".alert")) == 0 and tab.is_disabled("Untangle")
}

test "the text can be edited, or put aside for a new trace" {
  tab = untangled(order)
  tab.click("Edit text")
  expect tab.value("Stack trace") == order
  tab.type("Stack trace", order.replace("IOException", "EOFException"))
  tab.click("Untangle")
  expect tab.texts(css("#cause .answer")) == ["EOFException"]
  tab.click("New trace")
  expect tab.value("Stack trace") == ""
}

test "the Java example has the frames that it was made from" {
  tab = open_tab("/")
  tab.click("Java example")
  expect tab.texts(css("#cause h2, #cause .answer"))
    == ["Likely original cause", "SocketTimeoutException"]
  expect tab.texts(css("article .count"))
    == ["377 frames", "364 frames", "360 frames", "98 frames", "102 frames"]
  expect tab.texts(css("#error-4 .cycle strong")) == ["3 frames × 84"]
  tab.click("New trace")
  tab.click("Cut short example")
  expect tab.texts(css("#cause h2")) == ["Deepest cause shown"]
}

test "the outline lists the chain, and leads to each error from either tab" {
  set_time_limit(120s)
  tab = untangled(order)
  expect tab.texts(css("nav strong, nav .unknown")) == ["IOException", "ServletException"]
  tab.click("As pasted")
  tab.click(css("nav li:last-child button"))
  expect becomes_true(1s, () => tab.is_focused(css("#error-0")))
}

test "an error leads to its line in the pasted text" {
  set_time_limit(120s)
  tab = open_tab("/")
  tab.click("Java example")
  expect tab.texts(css("article .line"))
    == ["Line 383", "Line 373", "Line 101", "Line 2", "Line 366"]
  tab.click("Line 383")
  wait(1s)
  expect tab.is_visible("Caused by: java.net.SocketTimeoutException: Read timed out")
  expect not tab.is_visible(css("#error-0"))
}

test "every example fits a phone, with all its frames shown" {
  set_time_limit(120s)
  tab = open_tab("/")
  tab.resize(360, 740)
  for sample in Sample.all {
    expect not tab.overflows_horizontally(css("html"))
    tab.click("{sample.title} example")
    tab.click(css("#nearest button"))
    tab.click("Show other people's frames")
    expect not tab.overflows_horizontally(css("html"))
    tab.reload()
  }
}

test "a recursion of 100,000 frames is one row" {
  set_time_limit(120s)
  tab = untangled("""
    Traceback (most recent call last):
      File "a.py", line 2, in f
      [Previous line repeated 99999 more times]
    RecursionError
    """)
  expect tab.texts(css(".cycle strong")) == ["1 frame × 100,000"]
}

test "nothing that's done at random breaks the page" {
  set_time_limit(120s)
  untangled("{order}\n{java_stack("a.A.f a.A.f a.A.main")}").run_random_steps(60)
}

test "Python's two kinds of link read differently, and its source is shown" {
  tab = open_tab("/")
  tab.click("Python example")
  expect tab.texts(css("article h3, .connector"))
    == ["JSONDecodeError", "which caused", "SettingsError", "and handling that raised", "KeyError"]
  expect tab.texts(css("#error-0 .source"))[0] == `print(folder["owner"])`
  expect tab.texts(css(".cycle strong, .varies")) == ["1 frame × 41", "Lines vary"]
}

const address_in_use = """
  Error: listen EADDRINUSE: address already in use :::3000
      at Server.setupListenHandle [as _listen2] (node:net:1941:16)
      at start (/srv/app/server.js:9:8)
      at node:internal/main/run_main_module:36:49
  Emitted 'error' event on Server instance at:
      at emitErrorNT (node:net:1977:8)
      at process.processTicksAndRejections (node:internal/process/task_queues:89:21) \{
    code: 'EADDRINUSE'
  }
  """

test "the frames where an error was emitted follow its own, after a row that says so" {
  tab = untangled(address_in_use)
  expect tab.count(css("#picker")) == 0
  expect tab.texts(css("#cause h2, #cause .answer")) == ["Likely original cause", "Error"]
  tab.click("Mark /srv/app")
  tab.click("Show other people's frames")
  expect tab.texts(css("#nearest .answer, #nearest small")) == ["start", "Frame 2 of Error."]
  expect tab.texts(css("article .count")) == ["5 frames"] and tab.count(css(".gap")) == 0
  expect tab.texts(css(".frame .gutter, .emitted"))
    == ["1", "2", "3", "Emitted 'error' event on Server instance at:", "4", "5"]
}

test "a trace in a syslog or a pod's log is shown as it is alone" {
  set_time_limit(120s)
  quoting =
    order.replace("pipe", "pipe\n at [Source: \"<html>\n\"[truncated 8 chars]; line: 1, column: 2]")
  (label, tab_mark) =
    each(("2027-01-08T03:12:44+01:00 web java[71]: ", "#011"), ("[pod/api-0/api] ", "\t"))
  tab = untangled(behind(label, quoting).replace("\t", tab_mark))
  tab.click("Mark com.acme")
  expect tab.texts(css("#cause h2, #cause .answer")) == ["Likely original cause", "IOException"]
  expect tab.has_text(css("#error-1 .message"), "[truncated 8 chars]; line: 1, column: 2]")
  expect tab.texts(css("article .count, article .line"))
    == ["4 frames", "Line 5", "3 frames", "Line 1"]
  expect tab.texts(css(".restored h4, .gap")) == ["2 frames restored from ServletException"]
  expect tab.texts(css("#nearest p, #nearest small"))
    == ["Store.save", "Store.java:2", "Frame 2 of IOException."]
}

// Checks that the cause's rows account for each of the methods once, under its own number.
fn expect_rows(tab: BrowserTab, methods: [Text]) {
  var depth = 0, names = List<Text>()
  for row in tab.texts(css("#error-1 .frame .gutter, #error-1 .cycle small, #error-1 .size")) {
    if row.to_int() is some(number) {
      names.push(methods[depth])
      depth += 1
      expect number == depth
    } else {
      depth += row.trim_prefix("Unfold ").cut(' ').0.to_int() else panic("a fold gives its count")
    }
  }

  expect depth == methods.size and tab.texts(css("#error-1 .name")) == names
}

test "in any short stack, each frame has its own number, or is counted in a fold" {
  set_time_limit(120s)
  tab = untangled(java_stack("b.B.f"))
  tab.click("Mark b")
  for choice in 0..32 {
    var methods = List<Text>()
    for at in 0..5 {
      methods.push(if ((choice >> at) & 1) == 1 { "b.B.f" } else { "x.X.g{at % 2}" })
    }

    methods.push("b.B.f")
    (own, common) = (methods[..choice % 3], methods[choice % 3..])
    cause = "Caused by: {java_stack(own.join(" "))}\n\t... {common.size} more"
    tab.paste("Edit text", "{java_stack(common.join(" "))}\n{cause}")
    expect_rows(tab, methods)

    nearest = methods.find("b.B.f") else panic("the last call is ours")
    expect tab.has_text(css("#nearest"), "Frame {nearest + 1} of")
    expect tab.count(css(".nearest")) == 1 and tab.count(css("#error-1 .ours.nearest")) == 1
  }
}

test "restored frames that are folded or tucked open to their own names and numbers" {
  set_time_limit(120s)
  common = "x.X.a x.X.b x.X.f b.B.g x.X.f b.B.g x.X.main"
  tab = untangled(
    "{java_stack("x.X.wrap {common}")}\nCaused by: {java_stack("x.X.low x.X.mid")}\n\t... 7 more"
  )
  tab.click("Mark b")
  tab.click(css(".restored .tuck"))
  tab.click(css(".restored .cycle button"))
  expect tab.texts(css(".restored .name")).join(" ") == common
  expect tab.texts(css(".restored .frame .gutter")).join("") == "3456789"
  expect tab.texts(css(".nearest .gutter")) == ["6"]
}

test "Node's matching lines stay a gap, and an error in a property is shown apart" {
  tab = untangled("""
    TypeError: top
        at serve (/srv/a.js:2:40)
        ... 1 lines matching cause stack trace ...
        at run (node:internal/main:36:49) \{
      original: URIError: held
          at decode (/srv/a.js:3:1),
      [cause]: RangeError: low
          at load (/srv/a.js:4:1)
    }
    """)
  expect tab.texts(css("article h3, article .badge"))
    == ["RangeError", "TypeError", "URIError", "held by TypeError"]
  expect tab.texts(css(".gap, .restored"))
    == ["1 frame omitted, which Node says are also in this error's cause."]
}

test "the frames after Node's matching lines are numbered as if those were there" {
  tab = untangled("""
    Error: repo failed
        at repo (/srv/lib/c.js:2:49)
        at a (/srv/lib/c.js:3:15)
        ... 6 lines matching cause stack trace ...
        at start (/srv/app/main.js:5:3)
        at node:internal/main/run_main_module:36:49 \{
      [cause]: TypeError: bad id
          at db (/srv/lib/c.js:1:22)
    }
    """)
  tab.click("Mark /srv/app")
  tab.click("Show other people's frames")
  expect tab.texts(css("#error-0 .frame .gutter")) == ["1", "2", "9", "10"]
  expect tab.texts(css("#error-0 .count")) == ["4 frames"] and tab.count(css("#error-0 .gap")) == 1
  expect tab.texts(css("#nearest .answer, #nearest small"))
    == ["start", "Frame 9 of Error. No deeper cause shows a frame of yours."]
}
