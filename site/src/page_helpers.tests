import test_tabs { BrowserTab, open_tab }

pub const order = """
  a.web.ServletException: request failed
  \tat com.acme.Orders.place(Orders.java:7)
  \tat org.web.Server.serve(Server.java:8)
  \tat java.lang.Thread.run(Thread.java:9)
  Caused by: java.io.IOException: Broken pipe
  \tat org.db.Socket.write(Socket.java:1)
  \tat com.acme.Store.save(Store.java:2)
  \t... 2 more
  """

pub fn untangled(text: Str) -> BrowserTab {
  tab = open_tab("/")
  tab.type("Stack trace", text)
  tab.click("Untangle")
  tab
}

pub fn java_stack(methods: Str) -> Text {
  "a.DeepError" + methods.words().list().map(name => "\n\tat {name}(A.java:1)").join("")
}
