import test_tabs { css }
import ./page_helpers { order, untangled }

with test_tabs

test "the summary has the chain and the team's nearest frame" {
  tab = untangled(order)
  tab.click("Mark com.acme")
  tab.click("Copy summary")
  expect tab.copied() == """
    Likely original cause: IOException: Broken pipe
      which caused ServletException: request failed
    Our nearest frame: com.acme.Store.save Store.java:2
    """
}

test "the summary of a cut trace says that the cause may be missing" {
  tab = untangled(order.lines()[..3].join("\n"))
  tab.click("Copy summary")
  expect tab.copied() == """
    Deepest cause shown: ServletException: request failed
    The original cause may be missing. The trace stops with no sign of a proper ending.
    """
}

test "each member of a group is doubted, on the page and in the summary" {
  set_time_limit(120s)
  tab = untangled("""
    [AggregateError: All promises were rejected] \{
      [errors]: [
        Error: a
            at ask (/srv/app/a.js:7:41)
            at node:internal/main/run_main_module:36:49,
        TypeError: b
            at ask (/srv/app/a.js:7:72)
            at node:internal/main/run_main_module:36:49
      ]
    }
    """)
  reason = "A group of several errors is involved, and any of them could have come first."
  for headline in ["Error: a", "TypeError: b"] {
    expect tab.texts(css("#failures .badge")) == ["Doubted", "Doubted"]
    tab.click(headline.cut(':').0)
    expect tab.texts(css("#cause h2, #cause li")) == ["Deepest cause shown", reason]
    tab.click("Copy summary")
    expect tab.copied()
      == "Deepest cause shown: {headline}\nThe original cause may be missing. {reason}"
    tab.click("All failures")
  }
}

test "a guess at an error's name is owned up to, on the page and in the summary" {
  tab = untangled(order.replace("pipe", "pipe\njava.net.SocketException: reset"))
  reason = "A message names another error, and the frames may be that error's."
  expect tab.texts(css("#cause h2, #cause .answer, #cause li"))
    == ["Deepest cause shown", "IOException", reason]
  expect tab.texts(css(".restored h4")) == ["2 frames restored from ServletException"]
  tab.click("Copy summary")
  expect tab.copied() == """
    Deepest cause shown: IOException: Broken pipe
      which caused ServletException: request failed
    The original cause may be missing. {reason}
    """
}
