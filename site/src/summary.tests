import test_tabs
import ./page_helpers { order, untangled }

with test_tabs

test "the summary has the chain and the team's nearest frame" {
  tab = untangled(order)
  tab.click("Mark com.acme")
  tab.click("Copy summary")
  expect tab.copied() == """
    Likely original cause: IOException: Broken pipe
      which caused ServletException: request failed
    Our nearest frame: com.acme.Store.save Store.java:2
    """
}

test "the summary of a cut trace says that the cause may be missing" {
  tab = untangled(order.lines()[..3].join("\n"))
  tab.click("Copy summary")
  expect tab.copied() == """
    Deepest cause shown: ServletException: request failed
    The original cause may be missing. The trace stops with no sign of a proper ending.
    """
}
