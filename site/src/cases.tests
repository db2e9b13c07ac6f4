// Logs that several files of tests read.

// The team's prefixes for the JVM, for .NET, and for Python and Node.
pub const team: List<Text> = ["com.acme", "Acme", "/srv/app"]

// Two services fail at once, and their lines are mixed.
pub const incident = """
  api-1  | 2027-01-08 03:12:40 ERROR reload failed
  api-1  | java.io.FileNotFoundException: db.conf
  api-1  | \tat com.acme.Conf.load(Conf.java:3)
  api-1  | \tat java.base/java.lang.Thread.run(Thread.java:833)
  api-1  | 2027-01-08 03:12:50 ERROR request failed
  api-2  | 2027-01-08 03:12:45 ERROR request failed
  api-1  | java.net.ConnectException: refused by db-1
  api-1  | \tat org.lib.Net.dial(Net.java:9)
  api-1  | \tat com.acme.Pay.charge(Pay.java:4)
  api-1  | \tat java.base/java.lang.Thread.run(Thread.java:833)
  api-2  | java.net.ConnectException: refused by db-2
  api-2  | \tat org.lib.Net.dial(Net.java:9)
  api-2  | \tat com.acme.Pay.charge(Pay.java:4)
  api-2  | \tat com.acme.Retry.run(Retry.java:2)
  api-2  | \tat java.base/java.lang.Thread.run(Thread.java:833)
  api-2  | 2027-01-08 03:13:02 ERROR request failed
  api-2  | java.net.ConnectException: refused by db-1
  api-2  | \tat org.lib.Net.dial(Net.java:9)
  api-2  | \tat com.acme.Stock.count(Stock.java:7)
  api-2  | \tat java.base/java.lang.Thread.run(Thread.java:833)
  """

pub const python_jobs = """
  2027-01-08 03:12:44,120 ERROR job failed
  Traceback (most recent call last):
    File "/srv/app/job.py", line 4, in run
      check(token)
  ValueError: expired 2026-12-01 10:00:00
  Traceback (most recent call last):
    File "/srv/app/job.py", line 9, in save
      rows["id"]
  KeyError: 'id'
  """

// Three errors, with each of Python's two links.
pub const python_chain = """
  Traceback (most recent call last):
    File "/srv/a.py", line 9, in load
      price(sku)
    File "/srv/a.py", line 4, in price
      prices[sku]
      ~~~~~~^^^^^
  KeyError: 'a'

  The above exception was the direct cause of the following exception:

  Traceback (most recent call last):
    File "<frozen runpy>", line 7, in run
    File "/srv/a.py", line 11, in load
      raise ValueError(reason) from e
  ValueError: two

  lines

  During handling of the above exception, another exception occurred:

  Traceback (most recent call last):
    File "/srv/a.py", line 20, in <module>
      sleep(9)
  KeyboardInterrupt
  """

pub const json_entries = [
  `{"stack":"TypeError: expired 2026-12-01 10:00:00\n    at check (/srv/app/a.js:1:2)","time":"2027-01-08T03:12:44.120Z"}`,
  `{"time":"2027-01-08T03:12:41.007Z","stack":"TypeError: expired 2026-12-01 10:00:00\n    at check (/srv/app/a.js:1:2)"}`,
].join("\n")

pub const two_processes = """
  Feb  1 00:00:05 web java[71]: java.io.IOException: closed
  Feb  1 00:00:05 web java[71]: #011at com.acme.App.main(App.java:9)
  Jan 31 23:59:58 web java[72]: java.io.IOException: closed
  Jan 31 23:59:58 web java[72]: #011at com.acme.App.main(App.java:9)
  """

pub const two_pods = """
  [pod/api-a/api] 2027-01-08T03:15:00.5Z java.io.IOException: closed
  [pod/api-a/api] 2027-01-08T03:15:00.5Z \tat com.acme.App.main(App.java:9)
  [pod/api-b/api] 2027-01-08T03:11:00.5Z java.io.IOException: closed
  [pod/api-b/api] 2027-01-08T03:11:00.5Z \tat com.acme.App.main(App.java:9)
  """

// The first two are one failure. The third has another wrapper, and the last is cut.
pub const orders = """
  java.lang.IllegalStateException: order 1
  \tat com.acme.Pay.charge(Pay.java:4)
  \tat com.acme.App.main(App.java:9)
  Caused by: java.io.IOException: closed
  \tat org.lib.Net.send(Net.java:9)
  \t... 2 more

  java.lang.IllegalStateException: order 2
  \tat com.acme.Pay.charge(Pay.java:4)
  \tat com.acme.App.main(App.java:9)
  \tSuppressed: java.sql.SQLException: no rollback
  \t\tat org.lib.Db.close(Db.java:2)
  \t\t... 2 more
  Caused by: java.io.IOException: closed
  \tat org.lib.Net.send(Net.java:9)
  \tat com.acme.Pay.charge(Pay.java:4)
  \t... 1 more

  java.lang.RuntimeException: order 3
  \tat com.acme.Pay.charge(Pay.java:4)
  \tat com.acme.App.main(App.java:9)
  Caused by: java.io.IOException: closed
  \tat org.lib.Net.send(Net.java:9)
  \t... 2 more

  java.lang.IllegalStateException: order 4
  \tat com.acme.Pay.charge(Pay.java:4)
  \tat com.acme.App.main(App.java:9)
  Caused by: java.io.IOException: closed
  \tat org.lib.Net.send(Net.java:9)
  \tat com.acme.Pay.charge(Pay.java:4)
  [truncated]
  """

// Each of these traces is a failure of its own.
pub fn numbered(count: Int) -> Text {
  List
    .filled_by(
      count,
      at => "java.io.IOException: closed\n\tat com.acme.App.main(App.java:{at + 1})",
    )
    .join("\n")
}
