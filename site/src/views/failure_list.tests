import test_tabs { BrowserTab, becomes_true, css, open_tab }
import ../cases
import ../log_helpers { behind, in_quotes }

with test_tabs

// The text is pasted, since a long one is slow to lay out in the box.
fn pasted(text: Str, prefixes: [Text] = cases.team) -> BrowserTab {
  tab = open_tab("/")
  tab.store(
    :local,
    "team",
    "\{\"prefixes\":[{prefixes.map(prefix => in_quotes(prefix)).join(",")}]}",
  )
  tab.paste("Stack trace", text)
  tab
}

fn heading(tab: BrowserTab) -> Text { tab.texts(css("main > header h2")).join("") }

fn rows(tab: BrowserTab) -> List<Text> {
  parts = ".count, .row-link, .badge, .words, small, .outermost, .frame > *, .times, .services"
  List.filled_by(tab.count(css(".row-link")), at => {
    tab.texts(css("tr[aria-rowindex='{at + 2}'] :is({parts})")).join(" | ")
  })
}

// Returns the open trace's line, time and service.
fn opened(tab: BrowserTab) -> List<Text> { tab.texts(css(".seen span, article .line")) }

const incident_rows: List<Text> = [
  "2 traces | ConnectException | Likely | refused by db-1 | 2 different messages | Pay.charge | Pay.java:4 | 2027-01-08 03:12:45 to 2027-01-08 03:12:50 | api-1 (1), api-2 (1)",
  "1 trace | FileNotFoundException | Likely | db.conf | Conf.load | Conf.java:3 | 2027-01-08 03:12:40 | api-1 (1)",
  "1 trace | ConnectException | Likely | refused by db-1 | Stock.count | Stock.java:7 | 2027-01-08 03:13:02 | api-2 (1)",
]

test "a log opens on its failures, each of which opens on its own traces" {
  set_time_limit(120s)
  tab = pasted(cases.incident)
  expect heading(tab) == "4 traces, 3 failures" and rows(tab) == incident_rows
  tab.click("Earliest")
  by_time = [incident_rows[1], incident_rows[0], incident_rows[2]]
  expect rows(tab) == by_time

  tab.click(css("#failure-1"))
  expect opened(tab) == ["2027-01-08 03:12:50", "api-1", "Line 7"]
  expect tab.is_disabled("Previous trace")
  tab.click("Next trace")
  expect opened(tab) == ["2027-01-08 03:12:45", "api-2", "Line 11"]
  expect tab.is_disabled("Next trace")
  tab.click("All failures")
  expect rows(tab) == by_time and tab.attribute("Earliest", "aria-pressed") == "true"

  tab.click(css("#failure-1"))
  expect opened(tab)[2] == "Line 7"
  tab.paste("Edit text", "{cases.incident}\n")
  expect rows(tab) == incident_rows
}

test "a prefix that's marked or removed in the list regroups it at once" {
  set_time_limit(120s)
  tab = pasted(cases.incident, prefixes: [])
  expect heading(tab) == "4 traces, 2 failures"
  expect rows(tab)[0]
    == "3 traces | ConnectException | Likely | refused by db-1 | 2 different messages | No prefix is marked | Thrown in Net.dial | Net.java:9 | 2027-01-08 03:12:45 to 2027-01-08 03:13:02 | api-2 (2), api-1 (1)"

  // The first trace has no frame of org.lib.
  expect tab.texts(css(".offer")) == ["com.acme", "org.lib"]
  tab.click("Mark com.acme")
  expect heading(tab) == "4 traces, 3 failures" and rows(tab) == incident_rows
  expect tab.stored_keys(:local).filter_map(key => tab.stored(:local, key))
    == [`{"prefixes":["com.acme"]}`]
  tab.click(css(".chip-remove"))
  expect heading(tab) == "4 traces, 2 failures"
}

test "an open trace stays open, among the traces of its new failure" {
  set_time_limit(120s)
  tab = pasted(cases.incident, prefixes: [])
  tab.click("ConnectException")
  tab.click("Next trace")
  tab.click("Next trace")
  tab.click("Mark com.acme")
  expect opened(tab) == ["2027-01-08 03:13:02", "api-2", "Line 17"]
  expect tab.is_disabled("Previous trace") and tab.is_disabled("Next trace")
  expect tab.texts(css("#picker option")) == ["Line 17 · ConnectException: refused by db-1"]

  tab.click(css(".chip-remove"))
  expect tab.count(css("#picker option")) == 3
    and tab.count(css("#picker [value='3']:checked")) == 1
  tab.click("Previous trace")
  expect opened(tab)[2] == "Line 11"
}

test "nothing that's done at random breaks the list" {
  set_time_limit(120s)
  pasted("{cases.incident}\n{cases.orders}", prefixes: []).run_random_steps(40)
}

test "a row says whether its failure is doubted, and has no times or services that it lacks" {
  set_time_limit(120s)
  tab = pasted(cases.orders)
  for order in ["Most frequent", "Earliest"] {
    tab.click(order)
    expect rows(tab) == [
      "2 traces | IOException | Likely | closed | led to IllegalStateException: order 1 | Pay.charge | Pay.java:4",
      "1 trace | IOException | Likely | closed | led to RuntimeException: order 3 | Pay.charge | Pay.java:4",
      "1 trace | IOException | Doubted | closed | led to IllegalStateException: order 4 | Pay.charge | Pay.java:4",
    ]
  }

  expect tab.texts(css("thead th")) == ["Traces", "Error", "Nearest frame"]
  tab.point_at(css("tr:has(#failure-3)"), 20.0, 20.0)
  tab.pointer_down()
  tab.pointer_up()
  expect tab.is_visible("Deepest cause shown") and opened(tab) == ["Line 29", "Line 26"]
}

const lookalikes = """
  java.lang.IllegalStateException: order 1
  \tat com.acme.Pay.charge(Pay.java:4)
  \tat com.acme.App.main(App.java:9)
  Caused by: java.io.IOException: closed
  \tat org.lib.Net.send(Net.java:9)
  \t... 2 more

  java.lang.RuntimeException
  \tat com.acme.Pay.charge(Pay.java:4)
  \tat com.acme.App.main(App.java:9)
  Caused by: java.io.IOException: closed
  \tat org.lib.Net.send(Net.java:9)
  \t... 2 more

  java.io.IOException: closed
  \tat org.lib.Net.dial(Net.java:5)
  \tat java.base/java.lang.Thread.run(Thread.java:833)
  """

const closed = "1 trace | IOException | Likely | closed"

test "rows with the same error say what it led to, or where it was thrown" {
  set_time_limit(120s)
  tab = pasted(lookalikes)
  expect heading(tab) == "3 traces, 3 failures"
  expect rows(tab) == [
    "{closed} | led to IllegalStateException: order 1 | Pay.charge | Pay.java:4",
    "{closed} | led to RuntimeException | Pay.charge | Pay.java:4",
    "{closed} | No frame of yours | Thrown in Net.dial | Net.java:5",
  ]
  expect tab.texts(css(".frame strong")) == ["Pay.charge", "Pay.charge"]
  tab.click("Copy summary")
  expect tab.copied() == """
    3 traces, 3 failures

    1 trace
    Likely original cause: IOException: closed
      which caused IllegalStateException: order 1
    Our nearest frame: com.acme.Pay.charge Pay.java:4

    1 trace
    Likely original cause: IOException: closed
      which caused RuntimeException
    Our nearest frame: com.acme.Pay.charge Pay.java:4

    1 trace
    Likely original cause: IOException: closed
    """
}

test "with no prefixes, every row says where its error was thrown, but the summary doesn't" {
  set_time_limit(120s)
  tab = pasted(lookalikes, prefixes: [])
  sent = "No prefix is marked | Thrown in Net.send | Net.java:9"
  expect rows(tab) == [
    "{closed} | led to IllegalStateException: order 1 | {sent}",
    "{closed} | led to RuntimeException | {sent}",
    "{closed} | No prefix is marked | Thrown in Net.dial | Net.java:5",
  ]
  tab.click("Copy summary")
  expect tab.copied() == """
    3 traces, 3 failures

    1 trace
    Likely original cause: IOException: closed
      which caused IllegalStateException: order 1

    1 trace
    Likely original cause: IOException: closed
      which caused RuntimeException

    1 trace
    Likely original cause: IOException: closed
    """
}

test "a row passes over suppressed and middle errors, and its frame may be restored or missing" {
  set_time_limit(120s)
  main = "\n\tat a.A.main(A.java:1)"
  traces: List<Text> = [
    "a.Lone{main}\n\tSuppressed: a.Aside\n\t\tat a.B.close(B.java:2)\n\t\t... 1 more",
    "a.Top: two\nlines{main}\nCaused by: a.Middle\n\t... 1 more\nCaused by: a.Low\n\t... 1 more",
    "a.Top{main}\nCaused by: a.Bare",
  ]
  expect rows(pasted(traces.join("\n\n"))) == [
    "1 trace | Lone | Likely | No frame of yours | Thrown in A.main | A.java:1",
    "1 trace | Low | Likely | led to Top: two | No frame of yours | Thrown in A.main | A.java:1",
    "1 trace | Bare | Doubted | led to Top | No frame of yours",
  ]
}

test "what an error led to takes two lines at most, and it and the thrown frame fit a phone" {
  set_time_limit(120s)
  long = "Long".repeat(30)
  tab = pasted(lookalikes.replace("order 1", "{long} ".repeat(9)).replace("Net", long))
  width = each(360, 1280)
  tab.resize(width, 800)
  [clamped, one_line] = tab.bounding_boxes(css(".outermost")) else panic("two rows have one")
  expect (clamped.height / one_line.height).round() == 2.0
  for box in tab.bounding_boxes(css(".outermost, .frame > *")) {
    expect box.x >= 0.0 and box.x + box.width <= F64(width)
  }

  expect not tab.overflows_horizontally(css("html"))
}

test "the list's summary has its failures in the order shown, and an open trace's has just that" {
  set_time_limit(120s)
  tab = pasted(cases.incident)
  tab.click("Copy summary")
  summary = """
    4 traces, 3 failures

    2 traces · 2 different messages · 2027-01-08 03:12:45 to 2027-01-08 03:12:50 · api-1 (1), api-2 (1)
    Likely original cause: ConnectException: refused by db-1
    Our nearest frame: com.acme.Pay.charge Pay.java:4

    1 trace · 2027-01-08 03:12:40 · api-1 (1)
    Likely original cause: FileNotFoundException: db.conf
    Our nearest frame: com.acme.Conf.load Conf.java:3

    1 trace · 2027-01-08 03:13:02 · api-2 (1)
    Likely original cause: ConnectException: refused by db-1
    Our nearest frame: com.acme.Stock.count Stock.java:7
    """
  expect tab.copied() == summary

  parts = summary.split_text("\n\n")
  tab.click("Earliest")
  tab.click("Copy summary")
  expect tab.copied() == [parts[0], parts[2], parts[1], parts[3]].join("\n\n")
  tab.click("FileNotFoundException")
  tab.click("Copy summary")
  expect tab.copied() == parts[2].cut('\n').1
}

// These are the attributes that the table has in Chromium, and others that it might well gain. Only
// one that HTML doesn't define, such as data-label, needs data_table's waiver.
const attributes = "data-label data-id data-field data-value aria-label title id class style"

fn count_attributes_with(tab: BrowserTab, text: Str) -> Int {
  attributes.words().list().sum(name => tab.count(css("#failures [{name}*='{text}']")))
}

test "no pasted text is in the table's attributes, and a cell's label is just its column's" {
  set_time_limit(120s)
  entry = """
    2027-01-08 03:12:44 ERROR zq
    zq.Topzq: zq" onclick="zq
    \tat com.acme.zq.main(zq.java:1)
    Caused by: zq.Lowzq: <b>zq</b>
    \tat zq.zq.zq(zq.java:2)
    \t... 1 more
    """
  tab = pasted(behind("zq-1 | ", "{entry}\n{entry.replace("com.acme", "zq")}"))
  tab.resize(each(360, 1280), 800)
  expect tab.texts(css(".words")) == ["<b>zq</b>", "<b>zq</b>"]
  for label in ["Traces", "Error", "Nearest frame", "Times", "Services"] {
    expect tab.count(css("#failures [data-label='{label}']")) == 2
  }

  expect tab.count(css("#failures [data-label]")) == 10
  expect count_attributes_with(tab, "Nearest") > 0
  expect count_attributes_with(tab, "zq") == 0 and count_attributes_with(tab, "03:12") == 0
}

test "a text with one trace has no list, and one with a single failure has" {
  set_time_limit(120s)
  tab = pasted("2027-01-08 03:12:44 ERROR failed\n{cases.numbered(1)}")
  expect tab.count(css("#failures, .picker")) == 0 and opened(tab) == ["Line 2"]
  tab.click("Copy summary")
  expect tab.copied()
    == "Likely original cause: IOException: closed\nOur nearest frame: com.acme.App.main App.java:1"
  tab.paste("Edit text", cases.two_pods)
  expect heading(tab) == "2 traces, 1 failure" and tab.count(css("#failures")) == 1
}

test "the keyboard changes the order, opens a failure, and comes back to its row" {
  set_time_limit(120s)
  tab = pasted(cases.incident)
  tab.focus("Most frequent")
  for key in ["tab", "space"] { tab.press(key) }

  // The table itself takes the focus before its rows do.
  for key in ["tab", "tab", "tab", "enter"] { tab.press(key) }
  expect tab.is_focused("All failures")
  for key in ["tab", "tab", "enter"] { tab.press(key) }
  expect opened(tab)[2] == "Line 11"
  for key in ["shift+tab", "enter"] { tab.press(key) }
  expect opened(tab)[2] == "Line 7"
  for key in ["shift+tab", "shift+tab", "enter"] { tab.press(key) }
  expect becomes_true(1s, () => tab.is_focused(css("#failure-1")))
  expect rows(tab)[1] == incident_rows[0]
}

test "each of 2,000 failures can be reached, and going back returns to its row" {
  set_time_limit(120s)
  tab = pasted(cases.numbered(2000))
  expect heading(tab) == "2,000 traces, 2,000 failures"
  tab.focus(css("#failure-0"))
  for _ in 0..40 { tab.press("tab") }
  expect tab.is_focused(css("#failure-40"))
  tab.scroll_by(css("html"), 0.0, 1000000.0)
  expect becomes_true(1s, () => tab.count(css("#failure-1999")) == 1)
  tab.click(css("#failure-1999"))
  expect tab.texts(css("#nearest p")) == ["App.main", "App.java:2000"]
  expect tab.bounding_box(css("#cause")).y > 0.0
  tab.click("All failures")
  expect becomes_true(1s, () => tab.count(css("#failure-1999:focus")) == 1)
}

test "a log of 20,000 traces is counted, ordered, opened and regrouped" {
  set_time_limit(300s)
  tab = pasted("{cases.incident}\n".repeat(5000))
  expect heading(tab) == "20,000 traces, 3 failures"
  expect tab.texts(css(".count")) == ["10,000 traces", "5,000 traces", "5,000 traces"]
  tab.click("Earliest")
  expect tab.texts(css(".services"))
    == ["api-1 (5,000)", "api-1 (5,000), api-2 (5,000)", "api-2 (5,000)"]
  tab.click(css("#failure-1"))
  expect tab.texts(css("#picker-label")) == ["This failure has 10,000 traces"]
  tab.click(css(".picker > button:first-child"))
  tab.click(css(".chip:first-of-type .chip-remove"))
  expect tab.texts(css(".count")) == ["5,000 traces", "15,000 traces"]
}

test "a failure with hundreds of services has them all, and leaves the next row in sight" {
  set_time_limit(120s)
  runs = List.filled_by(150, at => cases.two_processes.replace("[7", "[{at + 1}"))
  tab = pasted("{runs.join("\n")}\n{cases.numbered(1)}")
  expect tab.texts(css(".services"))[0].count("(1)") == 300
  tab.resize(each(360, 1280), 800)
  expect tab.bounding_box(css("#failure-300")).y < 800.0
}

test "the list and an open failure fit a phone, however long their words are" {
  set_time_limit(120s)
  long = "Long".repeat(30)
  tab = pasted(cases.incident.replace("api", long).replace("Conn", long).replace("Pay", long))
  tab.resize(360, 740)
  for box in tab.bounding_boxes(css(".row-link, .words, .frame > *, .times span, .services")) {
    expect box.x >= 0.0 and box.x + box.width <= 360.0
  }

  expect not tab.overflows_horizontally(css("html"))
  tab.click(css("#failure-1"))
  expect not tab.overflows_horizontally(css("html"))
}

test "a JSON log's failure has one message, and an open trace has none of the log's entries" {
  set_time_limit(120s)
  error =
    `Traceback (most recent call last):\n  File \"/srv/app/job.py\", line 4, in run\nKeyError: 'id'`
  entries = List.filled_by(200, at => {
    time = "\{\"time\":\"2027-01-08T03:{(at / 10).zero_pad(2)}:{(at % 10).zero_pad(2)}Z\""
    "{time},\"exc_info\":\"{error}\"}\n" + "{time},\"message\":\"job {at}\"}\n".repeat(10)
  })

  tab = pasted(entries.join(""))
  expect rows(tab) == [
    "200 traces | KeyError | Likely | 'id' | run | /srv/app/job.py:4 | 2027-01-08 03:00:00 to 2027-01-08 03:19:09",
  ]
  tab.click("KeyError")
  expect tab.texts(css("article .message")) == ["'id'"]
}

const worded_log = [
  "Error: cache is cold",
  "2027-01-08 03:12:44 Database Error: TypeError: cart is null",
  "    at total (/srv/app/cart.js:8:5) \{",
  "  code: 'NULL'",
  `} { user: 7 }`,
  "2027-01-08T03:12:45.120Z\tc6af9ac6\tERROR\tTypeError: cart is null",
  "    at total (/srv/app/cart.js:8:5)",
  "    at run (node:internal/x:1:1) retrying",
  `error: Save Error: lost {'exc': 'Traceback (most recent call last):\n  File "/srv/app/a.py", line 4, in save\nKeyError: \'id\'', 'stack': 'Stack (most recent call last):\n  File "/srv/app/a.py", line 9, in run'}`,
  "Exception Info: System.NullReferenceException",
  "   at Acme.Shop.Program.Main(System.String[])",
].join("\n")

test "a logger's own words hide no row, and name none" {
  set_time_limit(120s)
  tab = pasted(worded_log)
  expect heading(tab) == "4 traces, 3 failures"
  expect rows(tab) == [
    "2 traces | TypeError | Likely | cart is null | total | /srv/app/cart.js:8:5 | 2027-01-08 03:12:44 to 2027-01-08 03:12:45",
    "1 trace | KeyError | Likely | 'id' | save | /srv/app/a.py:4",
    "1 trace | NullReferenceException | Likely | Program.Main | ",
  ]
}

const three_ways = [
  `api-1  | 2027-01-08 03:12:44 ERROR {'exc': 'Traceback (most recent call last):\n  File "/srv/app/a.py", line 4, in save\nKeyError: \'id\''}`,
  "api-2  | 2027-01-08 03:12:45 ERROR save failed",
  "api-2  | Traceback (most recent call last):",
  `api-1  | {"exc":"Traceback (most recent call last):\n  File \"/srv/app/a.py\", line 4, in save\nKeyError: 'id'","time":"2027-01-08T03:12:46Z"}`,
  `api-2  |   File "/srv/app/a.py", line 4, in save`,
  "api-2  | KeyError: 'id'",
].join("\n")

test "a traceback is one failure, whether it's bare or in either kind of quote" {
  set_time_limit(120s)
  tab = pasted(three_ways)
  expect heading(tab) == "3 traces, 1 failure"
  expect rows(tab) == [
    "3 traces | KeyError | Likely | 'id' | save | /srv/app/a.py:4 | 2027-01-08 03:12:44 to 2027-01-08 03:12:46 | api-1 (2), api-2 (1)",
  ]

  // Each time is an element of its own, so that the line only breaks between them.
  expect tab.texts(css(".times span")) == ["2027-01-08 03:12:44", "2027-01-08 03:12:46"]
  tab.click("KeyError")
  expect tab.texts(css("#picker option")) == [1, 6, 4].map(line => "Line {line} · KeyError: 'id'")
}
