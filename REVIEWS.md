# Reviews

## 2027-01-08, at 5b1ec83

I pasted about 120 texts into the released page in Chromium, with the prefixes `com.acme`, `Acme` and `/srv/app`. Most were real output of Java 17, Node 22 and Python 3.11 or 3.13. The .NET ones and the short ones below were written by hand. I also tried about 9,000 cut, mixed and relabeled variants, logs of up to 10 MB, Undo, and scrolling through an unfolded cycle on a desktop and a phone.

Nothing panicked, and I found no fault in a proved rule or in the folding of cycles whose lines vary. All the bugs are in reading the text.

### Bugs, worst first

**1. An earlier line of the log takes the error's name, and it's called likely.**

```
Error: cache is cold
2027-01-08 03:11:00 GET /cart 200
2027-01-08 03:12:44 request failed: TypeError: cart is null
    at total (/srv/app/cart.js:8:5)
    at process.processTicksAndRejections (node:internal/process/task_queues:105:5)
```

The cause is `TypeError: cart is null`, as `console.error(time, "request failed:", err)` prints it. By README.md, a line that begins with a time that the frames don't have is a log's entry, and no message runs across one. The page says "Likely original cause: Error, cache is cold", with no doubt, and gives that error the frames. A blank line under the first makes no difference.

An error that the log only mentions does the same. Here the cause is `AccessDenied`, which the page finds if the first line is deleted. With that line, it says "Likely original cause: TimeoutError".

```
2027-01-08 03:10:00 retrying after TimeoutError: no reply
2027-01-08 03:11:00 GET /cart 200
AccessDenied: Access Denied
    at upload (/srv/app/s3.js:8:5)
    at process.processTicksAndRejections (node:internal/process/task_queues:105:5)
```

**2. Anything after a Node error's closing brace hides the failures that follow.** `console.error("request failed", err, { user: 7 })` prints this shape whenever the error has a property, as every system error does.

```
request failed Error: ENOENT: no such file
    at load (/srv/app/config.js:3:9) {
  code: 'ENOENT'
} { user: 7 }
request failed TypeError: cart is null
    at total (/srv/app/cart.js:8:5)
    at process.processTicksAndRejections (node:internal/process/task_queues:105:5)
request failed TypeError: cart is null
    at total (/srv/app/cart.js:8:5)
    at process.processTicksAndRejections (node:internal/process/task_queues:105:5)
```

That's "3 traces, 2 failures", with the `TypeError` first, which the page says if the fourth line is a bare `}`. Instead there's no list, and just one trace, the `ENOENT`, doubted for having no proper ending. Both `TypeError`s are shown as "Unnamed error, held by Error". `} retrying` does the same, and a 3 MB log of such entries was read as one trace.

**3. A JVM cause with no frames takes the next trace's frames, and it's called likely.** The JVM prints no stack for an exception that's thrown often.

```
java.lang.RuntimeException: checkout failed
	at com.acme.Cart.pay(Cart.java:4)
	at java.lang.Thread.run(Thread.java:840)
Caused by: java.lang.NullPointerException
2027-01-08 03:15:00 export failed: java.io.IOException: disk full
	at com.acme.Export.write(Export.java:9)
	at java.lang.Thread.run(Thread.java:840)
```

These are two traces, since a stamped entry comes between them. The first should be doubted, with `Cart.pay` as its nearest frame. The page shows one trace, with "Likely original cause: NullPointerException" and the nearest frame `Export.write`, which had no part in it. The `IOException` is only in the message.

**4. A line of the message becomes the error's name, and it's called likely.**

```
com.acme.HttpException: server replied:
HTTP/1.1 500 INTERNAL SERVER ERROR
Server: nginx
	at com.acme.Client.post(Client.java:9)
	at java.lang.Thread.run(Thread.java:840)
```

The cause is `HttpException`, or at least the trace should be doubted, since README.md says that "where the page has to guess, it says so". Its limits excuse a line that begins with an error's name, and this is an HTTP header. The page says "Likely original cause: Server, nginx", and `HttpException` isn't in the chain.

**5. A message that quotes a frame breaks a whole chain in two.** Guice's errors have this shape.

```
java.lang.RuntimeException: startup failed
	at com.acme.Main.main(Main.java:5)
Caused by: com.google.inject.ProvisionException: Unable to provision, see the following errors:

1) Error injecting constructor, java.io.IOException: disk full
  at com.acme.Store.<init>(Store.java:3)
  while locating com.acme.Store

1 error
	at com.google.inject.internal.InjectorImpl.getInstance(InjectorImpl.java:1052)
	... 1 more
Caused by: java.io.IOException: disk full
	at com.acme.Store.open(Store.java:9)
	... 2 more
```

This is one trace of three errors, with `Store.open` nearest. The page lists two doubted failures: a `ProvisionException` at `Store.<init>`, and an `IOException` that "led to Unnamed error". A JVM cause's message with a line of just `...` also splits its chain.

**6. Identical Python traces are counted as two failures.** Paste this entry three times. It's what `logging.exception` prints for `raise RuntimeError(…) from OSError(…)`.

```
2027-01-08 03:12:41 ERROR job
OSError: disk full

The above exception was the direct cause of the following exception:

Traceback (most recent call last):
  File "/srv/app/a.py", line 4, in save
RuntimeError: save failed
```

That's one failure with three traces, since nothing is cut and each has an entry of its own. The page says "3 traces, 2 failures", with counts of 2 and 1 in rows that show the same error, message and frame.

**7. Python's banner is taken for an error's name.**

```
Traceback (most recent call last):
  File "/srv/app/a.py", line 4, in save
Traceback (most recent call last):
  File "/srv/app/b.py", line 8, in total
KeyError: 'x'
```

The first trace is cut, so its error is unnamed, and the second is whole. The page lists an error named "Traceback", with the message "(most recent call last)", and doubts the `KeyError`. It happens with no cut too, when a traceback follows the stack that `logging.error(…, stack_info=True)` prints.

### For the owner to decide

README.md names these gaps. I tried each, and each could hurt.

- **A JSON array on one line hangs the tab.** 400 traces (0.5 MB) took 2 s, 1,600 (1.9 MB) took 25 s, and I stopped 8,000 (9.3 MB) after 200 s. As many traces on separate lines took 3 s.
- **A message's line can take the place of a heading that's in a log's entry.** `03:12:44 ERROR RangeError: 2 checks failed`, then `TypeError: bad` and the frames, gives "Likely original cause: TypeError".
- **A line with no stamp or level joins Python's last message.** Python's own `Exception in thread Thread-2 (f):` does, so three threads with the same `KeyError: 'x'` have "3 different messages". With 10 MB of printed lines after a traceback, they all join it, and the page takes 20 s.
- **A traceback in a Python message is a failure of its own.** `RuntimeError("worker failed:\n" + traceback_text)` gives two likely failures, and one calls the wrapper the original cause.
- **Times can come out backward.** A syslog across the new year reads "Jan 1 00:01:00 to Dec 31 23:59:00". And `04:00:00+01:00` is taken to be later than `03:30:00Z`.
- **A JVM trace that's cut just before its last `Caused by:` is called likely,** with the wrapper as the cause. The page does add that some cuts leave no mark.

README.md doesn't name these, but they may be as you want them.

- **A JSON entry with the same trace in two fields counts twice,** as with `message` and `stack_trace`.
- **A JSON entry with a cause in a field of its own gives two likely failures,** as with `err.stack` and `err.cause.stack`. One calls the wrapper the original cause.
- **Docker's own JSON log file gives "No stack trace was found".** It has an entry for each line, as in `{"log":"\tat com.acme.Api.get(Api.java:4)\n","stream":"stderr"}`.
- **A child process's trace in a Node error's message takes that error's heading away.** When `execSync` runs a Python script that fails, the `Error: Command failed` is listed as "Unnamed error".
