# Reviews

## 2027-01-08, at 5b1ec83

I pasted about 120 texts into the released page in Chromium, with the prefixes `com.acme`, `Acme` and `/srv/app`. Most were real output of Java 17, Node 22 and Python 3.11 or 3.13. The .NET ones and the short ones below were written by hand. I also tried about 9,000 cut, mixed and relabeled variants, logs of up to 10 MB, Undo, and scrolling through an unfolded cycle on a desktop and a phone.

Nothing panicked, and I found no fault in a proved rule or in the folding of cycles whose lines vary. All the bugs are in reading the text.

### Bugs, worst first

**1. An earlier line of the log takes the error's name, and it's called likely.**

```
Error: cache is cold
2027-01-08 03:11:00 GET /cart 200
2027-01-08 03:12:44 request failed: TypeError: cart is null
    at total (/srv/app/cart.js:8:5)
    at process.processTicksAndRejections (node:internal/process/task_queues:105:5)
```

The cause is `TypeError: cart is null`, as `console.error(time, "request failed:", err)` prints it. By README.md, a line that begins with a time that the frames don't have is a log's entry, and no message runs across one. The page says "Likely original cause: Error, cache is cold", with no doubt, and gives that error the frames. A blank line under the first makes no difference.

An error that the log only mentions does the same. Here the cause is `AccessDenied`, which the page finds if the first line is deleted. With that line, it says "Likely original cause: TimeoutError".

```
2027-01-08 03:10:00 retrying after TimeoutError: no reply
2027-01-08 03:11:00 GET /cart 200
AccessDenied: Access Denied
    at upload (/srv/app/s3.js:8:5)
    at process.processTicksAndRejections (node:internal/process/task_queues:105:5)
```

**2. Anything after a Node error's closing brace hides the failures that follow.** `console.error("request failed", err, { user: 7 })` prints this shape whenever the error has a property, as every system error does.

```
request failed Error: ENOENT: no such file
    at load (/srv/app/config.js:3:9) {
  code: 'ENOENT'
} { user: 7 }
request failed TypeError: cart is null
    at total (/srv/app/cart.js:8:5)
    at process.processTicksAndRejections (node:internal/process/task_queues:105:5)
request failed TypeError: cart is null
    at total (/srv/app/cart.js:8:5)
    at process.processTicksAndRejections (node:internal/process/task_queues:105:5)
```

That's "3 traces, 2 failures", with the `TypeError` first, which the page says if the fourth line is a bare `}`. Instead there's no list, and just one trace, the `ENOENT`, doubted for having no proper ending. Both `TypeError`s are shown as "Unnamed error, held by Error". `} retrying` does the same, and a 3 MB log of such entries was read as one trace.

**3. A JVM cause with no frames takes the next trace's frames, and it's called likely.** The JVM prints no stack for an exception that's thrown often.

```
java.lang.RuntimeException: checkout failed
	at com.acme.Cart.pay(Cart.java:4)
	at java.lang.Thread.run(Thread.java:840)
Caused by: java.lang.NullPointerException
2027-01-08 03:15:00 export failed: java.io.IOException: disk full
	at com.acme.Export.write(Export.java:9)
	at java.lang.Thread.run(Thread.java:840)
```

These are two traces, since a stamped entry comes between them. The first should be doubted, with `Cart.pay` as its nearest frame. The page shows one trace, with "Likely original cause: NullPointerException" and the nearest frame `Export.write`, which had no part in it. The `IOException` is only in the message.

**4. A line of the message becomes the error's name, and it's called likely.**

```
com.acme.HttpException: server replied:
HTTP/1.1 500 INTERNAL SERVER ERROR
Server: nginx
	at com.acme.Client.post(Client.java:9)
	at java.lang.Thread.run(Thread.java:840)
```

The cause is `HttpException`, or at least the trace should be doubted, since README.md says that "where the page has to guess, it says so". Its limits excuse a line that begins with an error's name, and this is an HTTP header. The page says "Likely original cause: Server, nginx", and `HttpException` isn't in the chain.

**5. A message that quotes a frame breaks a whole chain in two.** Guice's errors have this shape.

```
java.lang.RuntimeException: startup failed
	at com.acme.Main.main(Main.java:5)
Caused by: com.google.inject.ProvisionException: Unable to provision, see the following errors:

1) Error injecting constructor, java.io.IOException: disk full
  at com.acme.Store.<init>(Store.java:3)
  while locating com.acme.Store

1 error
	at com.google.inject.internal.InjectorImpl.getInstance(InjectorImpl.java:1052)
	... 1 more
Caused by: java.io.IOException: disk full
	at com.acme.Store.open(Store.java:9)
	... 2 more
```

This is one trace of three errors, with `Store.open` nearest. The page lists two doubted failures: a `ProvisionException` at `Store.<init>`, and an `IOException` that "led to Unnamed error". A JVM cause's message with a line of just `...` also splits its chain.

**6. Identical Python traces are counted as two failures.** Paste this entry three times. It's what `logging.exception` prints for `raise RuntimeError(…) from OSError(…)`.

```
2027-01-08 03:12:41 ERROR job
OSError: disk full

The above exception was the direct cause of the following exception:

Traceback (most recent call last):
  File "/srv/app/a.py", line 4, in save
RuntimeError: save failed
```

That's one failure with three traces, since nothing is cut and each has an entry of its own. The page says "3 traces, 2 failures", with counts of 2 and 1 in rows that show the same error, message and frame.

**7. Python's banner is taken for an error's name.**

```
Traceback (most recent call last):
  File "/srv/app/a.py", line 4, in save
Traceback (most recent call last):
  File "/srv/app/b.py", line 8, in total
KeyError: 'x'
```

The first trace is cut, so its error is unnamed, and the second is whole. The page lists an error named "Traceback", with the message "(most recent call last)", and doubts the `KeyError`. It happens with no cut too, when a traceback follows the stack that `logging.error(…, stack_info=True)` prints.

### For the owner to decide

README.md names these gaps. I tried each, and each could hurt.

- **A JSON array on one line hangs the tab.** 400 traces (0.5 MB) took 2 s, 1,600 (1.9 MB) took 25 s, and I stopped 8,000 (9.3 MB) after 200 s. As many traces on separate lines took 3 s.
- **A message's line can take the place of a heading that's in a log's entry.** `03:12:44 ERROR RangeError: 2 checks failed`, then `TypeError: bad` and the frames, gives "Likely original cause: TypeError".
- **A line with no stamp or level joins Python's last message.** Python's own `Exception in thread Thread-2 (f):` does, so three threads with the same `KeyError: 'x'` have "3 different messages". With 10 MB of printed lines after a traceback, they all join it, and the page takes 20 s.
- **A traceback in a Python message is a failure of its own.** `RuntimeError("worker failed:\n" + traceback_text)` gives two likely failures, and one calls the wrapper the original cause.
- **Times can come out backward.** A syslog across the new year reads "Jan 1 00:01:00 to Dec 31 23:59:00". And `04:00:00+01:00` is taken to be later than `03:30:00Z`.
- **A JVM trace that's cut just before its last `Caused by:` is called likely,** with the wrapper as the cause. The page does add that some cuts leave no mark.

README.md doesn't name these, but they may be as you want them.

- **A JSON entry with the same trace in two fields counts twice,** as with `message` and `stack_trace`.
- **A JSON entry with a cause in a field of its own gives two likely failures,** as with `err.stack` and `err.cause.stack`. One calls the wrapper the original cause.
- **Docker's own JSON log file gives "No stack trace was found".** It has an entry for each line, as in `{"log":"\tat com.acme.Api.get(Api.java:4)\n","stream":"stderr"}`.
- **A child process's trace in a Node error's message takes that error's heading away.** When `execSync` runs a Python script that fails, the `Error: Command failed` is listed as "Unnamed error".

## 2027-01-08, a second look, at ee1a2d7

I went where the review above didn't, in the released page in Chromium, with the same prefixes. Its seven bugs aren't repeated here.

- About 90 real outputs of Java 17, Node 22 and Python 3.11, from libraries such as requests, Flask, pydantic and the JDK's XML parsers. And about 90 texts written by hand, mostly loggers' formats and .NET.
- A bare Python traceback, cut at every byte from its first frame on.
- 200 generated JVM chains with cycles and suppressed errors. With everything unfolded, every frame, its number and the nearest frame were as expected.
- Suggested prefixes, two tabs, pasting twice, files in other encodings, and 15 large inputs of up to 9 MB, such as a chain of 2,000 causes and 20,000 different failures. None took over 5 s to read.

Nothing panicked, and I found no fault in a proved rule. The inputs below are shortened, or written by hand.

### Bugs, worst first

**1. A log's entry is dropped, trace and all, if its own words mention an error.** The lines are in the shape of winston's simple format.

```
error: Database Error: timeout {"stack":"TypeError: cart is null\n    at total (/srv/app/cart.js:8:5)\n    at run (node:internal/x:1:1)"}
error: Database Error: timeout {"stack":"TypeError: cart is null\n    at total (/srv/app/cart.js:8:5)\n    at run (node:internal/x:1:1)"}
error: export failed {"stack":"RangeError: too big\n    at write (/srv/app/export.js:3:9)\n    at run (node:internal/x:1:1)"}
```

That's three traces and two failures, with the `TypeError` first. The page shows just the `RangeError`, with no list and no warning. The first line alone gives "No stack trace was found", though it's read if it says `Database failed:`. So does `2027-01-08 03:12:44 ERROR caught TypeError: cart is null stack="…"`. README.md keeps a quoted trace in its heading's message, but these lines head no stack, so their traces are nowhere.

**2. A Python traceback in single quotes is called a likely error named "File".** `logging.error({"event": "failed", "exception": traceback.format_exc()})` prints this shape.

```
{'event': 'failed', 'exception': 'Traceback (most recent call last):\n  File "/srv/app/a.py", line 4, in save\n    x()\nValueError: bad'}
```

The cause is `ValueError`, in `save`. If such strings aren't to be read, the page should find no trace, or doubt it. It says "Likely original cause: File", with no frames, and that none of the prefixes matches. `exception='Traceback …'` does the same.

**3. A bare Python traceback that's cut inside the word `File` is called likely.**

```
Traceback (most recent call last):
  File "/srv/app/main.py", line 9, in <module>
    save(order)
  Fil
```

It stops before its error is named, on a line that's indented like a frame, so it should be unnamed and doubted. README.md says so of the same cut in a string. The page says "Likely original cause: Fil" and "Nothing looks cut off", and gives `<module>` as the nearest frame, with no warning that a nearer one may be missing. Every cut from `F` to `File ` does this.

**4. A log's line under "During handling…" makes the wrapper a likely original cause.** Another thread, or stdout, can write one there.

```
Traceback (most recent call last):
  File "/srv/app/a.py", line 4, in load
KeyError: 'x'

During handling of the above exception, another exception occurred:

2027-01-08 03:12:44 INFO GET /health 200
Traceback (most recent call last):
  File "/srv/app/a.py", line 6, in save
RuntimeError: save failed
```

This is one chain, whose cause is the `KeyError`. If it has to be split, both parts should be doubted, as they are when the log's line is above "During handling…". The page lists two failures. The `KeyError` is doubted and "led to Unnamed error", and the `RuntimeError` is "Likely".

**5. A logger's label takes the error's name, and different errors become one failure.** `console.error("Database Error:", err)` prints this shape.

```
Database Error: TypeError: cart is null
    at total (/srv/app/cart.js:8:5)
    at run (node:internal/x:1:1)
Database Error: RangeError: too big
    at total (/srv/app/cart.js:8:5)
    at run (node:internal/x:1:1)
```

These are a `TypeError` and a `RangeError`, as the page says with the label `Database failed:`. README.md says that a heading may follow a label, and that "where the page has to guess, it says so". The page shows "2 traces, 1 failure", a likely `Error`. It also gives likely errors named `uncaughtException`, `handleError` and `lastError`, for the labels `uncaughtException:` and `Error in handleError:`, and for `console.error("failed", { lastError: err, user: 7 })`.

**6. The JDK's error for bad XML isn't recognized.** It prints a semicolon after its name.

```
org.xml.sax.SAXParseException; lineNumber: 1; columnNumber: 1; Premature end of file.
	at com.acme.Feed.parse(Feed.java:3)
	at com.acme.Main.main(Main.java:5)
```

This is a whole trace of a `SAXParseException`. The page shows "Unnamed error", leaves out the message, and says that the start seems to be missing. After `Caused by:` or `Exception in thread "main"`, it says "Likely original cause: Unnamed error". Under the line `2027-01-08 03:12:44 ERROR caught TimeoutException`, it says "Likely original cause: TimeoutException".

**7. For a relative path, the page offers a prefix that can't be marked.** With no prefix marked, paste this.

```
Traceback (most recent call last):
  File "./main.py", line 4, in save
    x()
KeyError: 1
```

The button says ". is ours". Pressing it should make `save` the nearest frame, as typing `./main.py` does. Nothing happens, and nothing says why. Typing `.` or `./` does nothing either. Node frames in `../src` and `../lib` give ".. is ours", which is just as dead.

### For the owner to decide

README.md names these gaps, or their kind.

- **A stray word inside or after a Python stack becomes a likely error.** A traceback that stops after a frame, with the shell's `Killed` under it, gives "Likely original cause: Killed". In a container's log file, `stdout F Ready` among the `stderr F` frames gives "Ready", and the real `KeyError` is lost, though the lines say which stream they're from.
- **A message's second line can replace a name that doesn't end in `Error`.** `Declined: card expired`, then `Reason: too old` and Node's frames, gives "Likely original cause: Reason".

README.md doesn't name these.

- **Other ways of writing a cause make the wrapper a likely original cause,** in a failure of its own. I saw it with `Cause:`, `Caused By:`, `Caused by` with no colon, and Commons Lang's `[wrapped]`.
- **An error with no frames is in no count.** The JVM stops printing the stack of one that's thrown often. A log with one full `NullPointerException` and two bare ones shows just one trace.
- **An inner .NET error with no `--- End of inner exception stack trace ---` takes its wrapper's frames.** The trace is doubted. As I remember it, that's how a `SqlException` prints a timeout, but there's no .NET here to check.
- **.NET's `Stack overflow.` report is read as a JVM's.** `at Acme.Tree.Walk(Int32)` gets the place `Int32`, and `at Acme.Program.Main()` is shown as a cut.
- **Pasting the same text twice takes away Undo.** Paste one trace, and then press Ctrl+V twice with another, and the first can't be had back. A paste after **New trace** does the same, even if it has no trace in it.
- **Some files and entries give "No stack trace was found":** a UTF-16 file, a JSON entry whose stack is an array of lines, and a trace with `ESC[K` at the ends of its lines.
- **Edit text is slow on a long log.** It froze the tab for 7 s with 300,000 lines, and 12 s with 500,000, though each was read in about a second.
