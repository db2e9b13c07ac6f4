import test_tabs { BrowserTab, css, open_tab }
import ../cases
import ../page_helpers { untangled }

with test_tabs

fn marked(text: Str) -> BrowserTab {
  tab = open_tab("/")
  tab.paste("Stack trace", text)
  for prefix in cases.team {
    tab.type("Your team's prefixes", prefix)
    tab.press("enter")
  }

  tab
}

// Returns each frame's place, and what each cycle's row says.
fn rows(tab: BrowserTab, within: Str = "#error-0") -> Text {
  parts = [".place", ".cycle strong", ".varies", ".cycle .names"]
  tab.texts(css(parts.map(part => "{within} {part}").join(", "))).join(" | ")
}

fn depth_at(lines: [Int]) -> Text {
  lines.map(line => "\n\tat com.acme.Tree.depth(Tree.java:{line})").join("")
}

fn no_child(frames: Str) -> Text {
  "java.lang.IllegalStateException: no child{frames}\n\tat com.acme.Main.main(Main.java:5)"
}

const walked: List<Int> = [10, 12, 13, 13, 12, 13, 12]

test "calls from different lines are one row, which unfolds to each call's own line" {
  set_time_limit(120s)
  tab = marked(no_child(depth_at(walked)))
  expect rows(tab) == "Tree.java:10 | 1 frame × 6 | Lines vary | Tree.depth | Main.java:5"
  expect tab.texts(css(".cycle small")) == ["Unfold 6 frames"]
  tab.click(css(".cycle button"))
  expect tab.texts(css(".cycle .place")) == walked[1..].map(line => "Tree.java:{line}")
  expect tab.texts(css(".frame .gutter")).join("") == "12345678"
}

test "five turns whose lines vary are a cycle, and four aren't" {
  expect rows(marked(no_child(depth_at(walked[..6]))))
    == "Tree.java:10 | 1 frame × 5 | Lines vary | Tree.depth | Main.java:5"
  expect rows(untangled(no_child(depth_at(walked[..5]))))
    == "Tree.java:10 | Tree.java:12 | 1 frame × 2 | Tree.depth | Tree.java:12 | Main.java:5"
}

test "a cycle of identical turns doesn't say that its lines vary" {
  tab = marked(no_child(depth_at(walked)).replace(":13", ":12"))
  expect rows(tab) == "Tree.java:10 | 1 frame × 6 | Tree.depth | Main.java:5"
}

test "a frame in another file doesn't match" {
  other = depth_at([13]).replace("Tree.java", "Bush.java")
  tab = marked(no_child(depth_at(walked[..3]) + other + depth_at(walked[4..])))
  expect tab.count(css(".frame")) == 8 and tab.count(css(".cycle")) == 0
}

fn python_frame(name: Str, line: Int, source: Str) -> Text {
  "  File \"/srv/app/tree.py\", line {line}, in {name}\n    {source}\n"
}

test "Python's frames match whatever their source" {
  var text = "Traceback (most recent call last):\n" + python_frame("<module>", 20, "walk(root)")
  for line in [4, 5, 5, 4, 5] {
    text.add(python_frame("walk", line, "visit(node.{if line == 4 { "left" } else { "right" }})"))
    text.add(python_frame("visit", 9, "walk(node)"))
  }

  tab = marked(text + python_frame("check", 15, "raise error") + "ValueError: bad leaf")
  expect rows(tab)
    == "/srv/app/tree.py:15 | 2 frames × 5 | Lines vary | visit ← walk | /srv/app/tree.py:20"
  expect tab.texts(css(".name")) == ["check", "<module>"]
}

test "Node's frames match whatever their column" {
  places = "2:3 3:10 3:27 3:27 3:10 3:27 3:10 3:10 3:10 3:27".words().list()
  frames = places.map(place => "\n    at sum (/srv/app/tree.js:{place})").join("")
  expect rows(marked("RangeError: Maximum call stack size exceeded{frames}"))
    == "/srv/app/tree.js:2:3 | 1 frame × 9 | Lines vary | sum"
}

test "a recursion through Promise.all is one row, whichever promises failed" {
  turn = "\n    at async Promise.all (index N)\n    at async sum (/srv/app/tree.js:3:9)"
  frames = [0, 2, 1, 0, 1].map(index => turn.replace("N", "{index}")).join("")
  expect rows(marked("Error: no child\n    at sum (/srv/app/tree.js:2:3){frames}"))
    == "/srv/app/tree.js:2:3 | 2 frames × 5 | Lines vary | async Promise.all ← async sum"
}

const overloads = """
  System.InvalidOperationException: no child
     at Acme.Tree.Check() in /src/Tree.cs:line 30
     at Acme.Tree.Walk(Node node) in /src/Tree.cs:line 12
     at Acme.Tree.Walk(Node node) in /src/Tree.cs:line 13
     at Acme.Tree.Walk(Leaf leaf) in /src/Tree.cs:line 20
     at Acme.Tree.Walk(Node node) in /src/Tree.cs:line 13
     at Acme.Tree.Walk(Node node) in /src/Tree.cs:line 12
     at Acme.Program.Main() in /src/Program.cs:line 5
  """

test "frames of .NET's match only if their parameters do" {
  tab = marked(overloads)
  expect tab.count(css(".frame")) == 7 and tab.count(css(".cycle")) == 0
  expect rows(untangled(overloads.replace("Leaf leaf", "Node node")))
    == "/src/Tree.cs:30 | 1 frame × 5 | Lines vary | Tree.Walk | /src/Program.cs:5"
}

fn overflow() -> Text {
  var lines: List<Int> = [10]
  for number in 2..=1024 {
    is_prime = List.filled_by(number - 2, at => at + 2).all(factor => number % factor != 0)
    lines.push(if is_prime { 12 } else { 13 })
  }

  "java.lang.StackOverflowError{depth_at(lines)}"
}

test "a stack overflow in a tree walker is two rows" {
  expect rows(marked(overflow())) == "Tree.java:10 | 1 frame × 1,023 | Lines vary | Tree.depth"
}

test "restored frames are folded separately, and hold the top row only if none was printed" {
  (printed, own, restored) = each(
    (0, "", "Tree.java:10 | 1 frame × 6 | Lines vary | Tree.depth | Main.java:5"),
    (1, "Tree.java:10 | ", "1 frame × 7 | Lines vary | Tree.depth | Main.java:5"),
    (
      6,
      "Tree.java:10 | 1 frame × 5 | Lines vary | Tree.depth | ",
      "1 frame × 7 | Lines vary | Tree.depth | Main.java:5",
    ),
  )
  cause = "Caused by: a.LeafError{depth_at(walked[..printed])}\n\t... 8 more"
  tab = marked("{no_child(depth_at(walked))}\n{cause}")
  expect rows(tab, within: "#error-1") == own + restored
  expect rows(tab, within: "#error-1 .restored") == restored
}

test "a phone shows that lines vary, even beside the pointer to the nearest frame" {
  set_time_limit(120s)
  tab = marked(overflow().replace_first("com.acme", "org.lib"))
  tab.resize(360, 740)
  expect tab.is_visible("Lines vary") and tab.is_visible("Nearest inside")
  expect not tab.overflows_horizontally(css("html"))
  expect not tab.overflows_horizontally(css(".cycle button"))
}
