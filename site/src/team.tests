import test_tabs { css, open_tab }
import ./page_helpers { java_stack, order, untangled }

with test_tabs

const field = "Your team's prefixes"

test "marking a prefix highlights the team's frames, and points to the nearest" {
  tab = untangled(order)
  expect tab.count(css(".ours, .nearest")) == 0
  tab.click(each("com.acme is ours", "Mark com.acme"))
  expect tab.texts(css("#nearest p, #nearest small"))
    == ["Store.save", "Store.java:2", "Frame 2 of IOException."]
  expect tab.texts(css(".ours .name")) == ["com.acme.Store.save", "com.acme.Orders.place"]
  expect tab.texts(css(".nearest .name")) == ["com.acme.Store.save"]
  tab.click("Show in stack")
  expect tab.is_focused(css("#nearest-frame"))
}

test "the nearest frame may be a restored one" {
  tab = untangled(order)
  tab.type(field, "org.web.*")
  tab.press("enter")
  expect tab.texts(css("#nearest small"))
    == ["Frame 3 of IOException, restored from the enclosing error."]
  expect tab.texts(css(".nearest .gutter, .restored .nearest .name"))
    == ["3", "org.web.Server.serve"]
}

test "the page says so when the nearest frame is only in a wrapping error" {
  tab = untangled(order)
  tab.type(field, "com.acme.Orders")
  tab.press("enter")
  expect tab.texts(css("#nearest small"))
    == ["Frame 1 of ServletException. No deeper cause shows a frame of yours."]
}

test "a folded cycle points to the nearest frame, which is only in its first turn" {
  set_time_limit(120s)
  tab = untangled(java_stack("java.A.f b.B.g java.A.f b.B.g java.A.main"))
  tab.click("b is ours")
  expect tab.texts(css(".pointer")) == ["Nearest inside"]
  tab.click(css(".cycle button"))
  expect tab.texts(css(".nearest .gutter, .pointer")) == ["2", "Nearest"]
}

test "a prefix that matches nothing says so, and blanks and repeats are dropped" {
  tab = untangled(order)
  for typed in ["com.acm", "*", "com.acm."] {
    tab.type(field, typed)
    tab.press("enter")
  }

  expect tab.count(css(".chip")) == 1
  expect tab.has_text(css("#nearest"), "None of your prefixes matches")
}

test "prefixes outlast a reload and are shared by tabs, but the trace isn't kept" {
  first = untangled(order)
  second = untangled(order)
  first.click("Mark com.acme")
  second.click("Mark org.db")
  expect first.texts(css("#nearest .answer")) == ["Socket.write"]
  first.click(css(".chip + .chip .chip-remove"))
  first.reload()
  expect first.value("Stack trace") == ""
  expect untangled(order).texts(css("#nearest .answer")) == ["Store.save"]
}

test "all that the browser keeps is the prefixes" {
  tab = untangled(order)
  tab.click("Mark com.acme")
  tab.click("Edit text")
  tab.type("Stack trace", "{order}\nhalf typed")
  tab.reload()
  expect tab.stored_keys(:local).filter_map(key => tab.stored(:local, key))
    == [`{"prefixes":["com.acme"]}`]
  expect tab.stored_keys(:session).is_empty() and tab.stored_keys(:unsent).is_empty()
}

test "libraries are tucked away at first, and all other code once the team's is known" {
  tab = untangled(java_stack("java.A.a java.A.b org.apache.A.c x.X.d b.B.e b.B.main"))
  expect tab.texts(css(".tuck .size, .tuck .names")) == ["2 frames", "java, org.apache"]
  tab.click("Mark b")
  expect tab.texts(css(".name, .tuck .size")) == ["java.A.a", "3 frames", "b.B.e", "b.B.main"]
}

test "tucked frames come back by a click, or by the switch" {
  methods = "java.A.a java.A.b java.A.c b.B.main"
  tab = untangled(java_stack(methods))
  if each(true, false) { tab.click(css(".tuck")) } else { tab.click("Show other people's frames") }
  expect tab.texts(css(".name")).join(" ") == methods
  expect tab.texts(css(".frame .gutter")) == ["1", "2", "3", "4"]
}

test "in a cut trace, a nearer frame may be missing" {
  tab = untangled(order.first_bytes(100))
  tab.click("Mark com.acme")
  expect tab.texts(css("#nearest small"))
    == ["Frame 1 of ServletException. A nearer one may be missing."]
}

test "a folder covers those inside it, but not its installed packages" {
  tab = open_tab("/")
  tab.click("Node.js example")
  expect tab.count(css(".offer")) == 3
  tab.type(field, "/srv/shop/")
  tab.press("enter")
  expect tab.texts(css("#nearest p")) == ["prices.js", "/srv/shop/src/shipping/prices.js:14:43"]
  expect tab.count(css(".offer")) == 0
}
