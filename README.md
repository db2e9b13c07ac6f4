# Stack Trace Reader

This page is for an engineer on call who has a long stack trace and needs to know what failed first. It sets out the trace's errors in the order they happened, restores the frames behind `... 42 more`, folds recursion into one row, and points to your team's frame that's nearest to the original failure. For a log with several traces, it lists what's failing, how often, where and since when.

It reads traces from the JVM, Python, Node.js and .NET, alone or inside a log. It has no server. The trace is never sent or saved, and your team's prefixes are kept in the browser.

## Untangle a trace

The page is written in Stet, whose pages are experimental. You need `stet`, and Node 22.15 or later. Run this in the project's folder, and open http://127.0.0.1:8080.

    stet run --watch

Paste this trace anywhere on the page, and it's read at once.

```
java.lang.IllegalStateException: checkout failed
    at com.acme.Cart.pay(Cart.java:31)
    at com.acme.App.main(App.java:9)
Caused by: java.io.IOException: Broken pipe
    at org.db.Socket.write(Socket.java:88)
    at com.acme.Store.save(Store.java:12)
    ... 2 more
```

The page asks "Which code is yours?" Press **com.acme is ours** to mark that prefix. It then gives two answers:

| Likely original cause | Your nearest frame |
|-|-|
| IOException | Store.save |
| Broken pipe | Store.java:12 |
| Nothing looks cut off, though some cuts leave no mark. | Frame 2 of IOException. |

Below them is the chain of causes: `IOException`, "which caused" `IllegalStateException`. In place of `... 2 more`, it says "2 frames restored from IllegalStateException", and shows `com.acme.Cart.pay` and `com.acme.App.main`. **Copy summary** gives you this for an incident channel:

```
Likely original cause: IOException: Broken pipe
  which caused IllegalStateException: checkout failed
Our nearest frame: com.acme.Store.save Store.java:12
```

You can also drop a file of up to 10 MB on the page. To work on the page itself, `stet test` runs the tests, some of which need Chromium, `stet prove` proves the claims, and `stet release` writes the site to site/dist.

## What is proved, and what is only tested

What the page does with the errors and frames that it has read is largely proved. Reading them from the text is only tested. So a misread trace may get the wrong cause and still be called likely, and a trace that's missed is in no count. The known cases are under "Limits" in each subject below. The files named here are in site/src.

### Proved

- **Unfolding a cycle gives back exactly the original frames, in order** (cycles.stet). Cycles are also chosen just as "Cycles" says, and none has a gap in it. Telling a frame's file from its line and column, telling the folding where the top row is, and keeping printed and restored frames apart are only tested.
- **Restored frames come only from the enclosing error, and match the stated count** (restoring.stet). An error gets exactly that many frames from the end of its enclosing error's stack, whenever that stack ends in enough frames and there's no cut in either error or in one between them. Otherwise it gets none, and a gap that gives the count. A cause in the chain is never enclosed by an error that was read as suppressed (readers/jvm.stet). Which error encloses which, and which are suppressed, is only tested.
- **A trace that was cut short is never said to show the original cause for certain** (traces.stet). One that's cut between two errors looks just like a whole one, so the page is never certain. It says "Likely original cause" exactly when the reader has reported no doubt and no cut, and no `... 42 more` is left unrestored. Otherwise the trace is *doubted*, and it says "Deepest cause shown", with just the reasons that apply. Noticing the signs of a cut is only tested.
- **Each service's lines are read as if the others' weren't there,** so frames are never restored from another service (readers/services.stet, finding.stet). Each labeled line goes to its own service alone, once and in order, and the traces found are just those that the services give when each is read by itself. Reading the labels, and placing a line that has none, are only tested.
- **Every trace that's found is in exactly one failure, two traces share one exactly when "Failures" says so, and the counts add up** (grouping.stet, failures.stet). A failure's traces are in pasted order, and its earliest and latest times are those of its own traces, and take in all the others. Each of its services is listed once, with its true count. Each order of the list has every failure once, and puts them as "Failures" says. Finding a trace's time and service, saying which of two times is earlier, the order of services and the count of messages are only tested.
- **A failure's traces are all likely or all doubted** (failures.stet), so one that has a doubted trace is never called likely. That the list and its summary use the first trace's verdict is only tested.
- **Every error is listed once:** in the chain, from the deepest cause to the outermost, or else after it, in the order printed (traces.stet). Its printed and restored rows make up its whole stack, and its frame numbers and counts agree with that stack.
- **The highlighted frame is the team's innermost one, in the deepest error of the chain that has any** (ownership.stet). If the chain has a frame of the team's, one is found. A frame is the team's exactly when one of their prefixes is all of its name or path, or its first whole parts. Tidying a typed prefix and finding a frame's name or path, which is what sets installed packages apart, are only tested.
- **Tucking away other people's frames loses and reorders nothing** (tucking.stet). It never hides the throw, a cycle, a gap or a frame of the team's, and any two or more in a row that may be hidden are tucked together. The guess at which frames are a library's is only tested.

### Only tested

The tests alone check where each trace begins and ends, what each error is called, which frames are its own, and which error caused which (readers/). They alone check all that the page draws and says (views/, summary.stet, wording.stet). No proof rules out a panic.

Each rule that's in bold under "An error's name", "A trace that a line quotes", "Python" and "Node.js" is tested on generated messages or logs, both bare and behind services' labels. Other tests cut traces at every byte or line, and mix services' logs. Those of enclosing errors use a real JVM's output, and generated trees of errors that lose their start, their end, a marked stretch or their indentation. The .NET traces were written by hand.

### Checked by the compiler

No code makes a request, follows a link or loads an address, and only team.stet uses the browser's storage (package.stet, at the top). That it saves nothing but prefixes is tested.

**One check is waived, and no pasted text goes through the waiver.** The list's table, Stet's data_table, needs `markup.attribute_text`, which lets unchecked text into an attribute. The compiler checks that no other code uses it. The table is given only numbers and fixed words, and our own views draw the cells. A test pastes marked text into every part of a row, and finds that each cell's `data-label` is just its column's heading, and that the mark is in none of the attributes that it lists (views/failure_list.tests).

## Words used below

- A **heading** is the line that names an error. A **mention** is an error's name that comes after other words.
- A **label** says which service wrote a line, as `api-1 |` does. A **tag** is a logger's own words and their colon, such as `Job failed:`.
- A **level** is a known word in capitals, such as `ERROR` or `WARN`, near the start of a line.
- A **mark** says that text was cut, as `[truncated]` does.
- A **link** is Python's "During handling…" or "The above exception…".

## Stacks

Every stack has its innermost call first, even Python's. Suppressed errors are shown after the chain, and are never the original cause or the home of the nearest frame. A gap takes one frame number, however many frames it stands for, except for Node's, below.

### Your team's prefixes

A prefix covers whole parts of a name, so `com.acme` doesn't cover `com.acmetools`. A folder such as `/srv/app` doesn't cover the packages installed in it. Mark one of those by its own name, such as `@acme`. A `file://` URL counts as the path that it stands for. A suggested prefix has at most 20 parts.

For a relative path, the page may offer `.` or `..`, which can't be marked, and pressing it does nothing. Type more of the path, such as `./main.py`.

### Cycles

Two frames match if they have the same name, parameters and file, whatever their line, their column, or the source that Python prints. Files are compared as they're printed, and so are words in a file's place, such as `Native Method`. Node's `Promise.all (index 2)` has no file, so it matches whatever its index.

A cycle is a turn of up to 200 frames that comes several times in a row, and it takes one row, such as "2 frames × 5".

- Identical turns make a cycle if there are at least two.
- Turns that only match make one if there are at least five, since fewer are often just overloads that call each other. Its row also says "Lines vary".
- A cycle whose lines vary never takes in the top row of an error's stack, so the line that threw stays in sight. One of identical turns may. The top row is a restored frame if the error printed none.
- Going outward, the page picks the cycle of either kind that takes in the most frames, by its shortest turn. So six calls that alternate between two lines, below the top row, are "1 frame × 6" and not "2 frames × 3".
- Printed and restored frames are folded separately.

### Cuts and doubts

- A mark in an error's message is a cut in that error, since the frames below may be another's.
- Between a heading and its first frame, a line that begins `at [` is message, and no sign of a cut, unless it begins `at [truncated` or `at [snip]`.
- A parser's quotation is all message, and none of it is a sign of a cut. It runs from `at [Source:`, anywhere in a line, to the end of the first line that has `line: N, column: N]`. That has to come before the error's first frame, its count of more, or another `at [Source:`, or else the lines are read like any others. So a JVM error's quotation may show another runtime's frames, but not a JVM's.
- A group of errors, such as an `ExceptionGroup`, and Logback's `Wrapped by:` aren't joined into one chain. Their parts are shown separately and doubted. That goes for every member of a group, but not for an unrelated trace after it.

Limits:

- The page can't tell if someone has deleted whole frames and left no mark. A JVM's trace that's cut just before a `Caused by:` is called likely, with the wrapper as its cause.
- A whole trace may be doubted, as when its thread starts somewhere unusual or its deepest error has no stack.

## Failures

A text with several traces opens on a list of its failures. Two traces are the same failure exactly when they have all of these in common:

- the runtime, and the full names of the errors in the chain of causes, in order
- the deepest error's innermost frame, printed or restored, or the lack of one
- the team's nearest frame, or the lack of one
- the reasons for doubt, or the lack of any.

Frames are compared by name and place, line included. The innermost frame is the first that the stack shows, even if a gap comes before it. Any change of prefixes regroups at once, and a trace that's open stays open.

A row shows its failure's first trace, with the number of traces and of different messages, the earliest and latest time, and each service's count. Messages are compared whole, though a row shows three lines at most. Services with equal counts go by their first trace in that failure. If the chain has several errors, the row shows the outermost and the first line of its message, as in "led to IllegalStateException: order 1", on two lines at most. A row with no nearest frame shows the deepest error's innermost frame, if it has one, as in "Thrown in Net.dial".

The list starts as **Most frequent** for each new text. **Earliest** puts failures with no time last. In both, ties go to the failure whose first trace comes first. Opening a failure goes through its traces alone, in the order they begin, with their line numbers as pasted. From the list, **Copy summary** gives the first ten failures, and counts the others.

Limits:

- Rows look alike if they differ only in what isn't shown, such as an error in the middle of the chain, or the innermost frame when there's a nearest one.
- An error with no frames, as the JVM prints one that's thrown often, is in no count unless it's part of a trace.

### A trace's time is a guess

It's the first date and time on the pasted line where the trace begins, outside the trace's own text. Failing that, it's the first on the nearest earlier line of its service that has one, after the line where that service's previous trace ends. Otherwise it has none. So a line that's read as part of a trace gives no time to the next, and in a labeled log, a trace with no label takes none from a labeled line.

The forms are `2027-01-08 03:12:44`, the same with a `T`, and `Jan  8 03:12:44`, whose `8` may have a zero or just one space before it. A time of day alone, a count of seconds and any other form aren't read. A day or a time that can't be, such as `2027-02-30`, is passed over.

Limits:

- Fractions of a second and zones are ignored, so `04:00:00+01:00` is taken to be later than `03:30:00Z`.
- If any trace's time has no year, all are shown and compared without one. A log across the new year then runs backward, from January to December.
- In a JSON entry, the first date outside its traces wins, even in a `message` that repeats the error's words.
- The earlier line may be about something else, and much older. Any date in it counts, even one that it only mentions.

## Logs and services

| Log | A line of it |
|-|-|
| Docker Compose | `api-1  \| java.io.IOException: Broken pipe` |
| Several pods | `[pod/api-7d9f-x2k4q/api] java.io.IOException: Broken pipe` |
| Several pods, with times | `[pod/api-7d9f-x2k4q/api] 2027-01-08T03:12:44.123456789Z java.io.IOException: Broken pipe` |
| One container, with times | `2027-01-08T03:12:44.123456789Z java.io.IOException: Broken pipe` |
| A container's log file | `2027-01-08T03:12:44.123456789Z stderr F java.io.IOException: Broken pipe` |
| Syslog | `Jan  8 03:12:44 web java[71]: java.io.IOException: Broken pipe` |
| Syslog, with ISO times | `2027-01-08T03:12:44.120000+00:00 web java[71]: #011at com.acme.Api.get(Api.java:4)` |
| AWS Lambda, with tabs or spaces | `2027-01-08T03:12:44.120Z  c6af9ac6-7b61-11e6-9a41-93e812345678  ERROR  TypeError: bad` |
| JSON, with a whole trace in a string | `{"stack":"java.io.IOException: Broken pipe\n\tat com.acme.Api.get(Api.java:4)"}` |

A service is the label in a Compose log, the pod and container in a log of several pods, or the host, program and process number in a syslog.

- In a labeled log, lines with no label go with the line above, unless they make a trace of their own. A mark that has no label counts against every service.
- A first line that has lost its label goes with the service whose trace carries on from it, and whose label has whatever is left of a Compose or pod label there. If two services lack a start and it fits both, neither gets it.
- A last line that stops inside its label is left out.

Limits:

- Lines that are mixed under one label, or under none, can't be told apart. Nor can a container's `stdout F` and `stderr F`.
- No trace is found in Docker's own JSON log file, which has an entry for each line, in a JSON stack that's an array of lines, or in a UTF-16 file. If lines end in `ESC[K`, the trace is missed, or in Python gets stray `K`s.

### Syslog

- An ISO time needs a `Z` or an offset. A level in the host's place, as in `ERROR worker[3]:`, doesn't make a syslog line, though after the older time its processes are kept apart.
- If the program has no process number, a first word such as `api[71]:` is taken for a process that it relays.
- After an ISO time, `web kernel:` looks just like `request failed:`. So a line with no process number is a syslog's only if its host has a number, a frame or an escape such as `#011` somewhere in the paste, or it's among lines of such a host. A number isn't enough if the paste also has frames straight after an ISO time, as a container's log does.
- `#011` is a tab only in the indentation, and `#015` is dropped only at the end. `#012` is a line break only if one in its line is followed by an indented frame or `... 42 more`, and then they all are. The parts all have that line's number, and Python's last message ends with them.

Limits:

- In a line that's split, a message's own `#012` is a break too, so `order #0123` becomes the lines `order` and `3`.
- A container's ISO time, followed by the entry's own date and a quoted trace, is taken for a syslog's line, and gives a service such as `2027-01-08 03`.

## An error's name

These rules are for the JVM, Node and .NET. Python's are under "Python". The text can't always settle which line is the heading, and only the guess in the second rule is doubted.

An **entry** of the log is a line that has a level, begins with a time that the frames don't have, or holds a whole escaped trace. Here .NET's `warn:` and its like, and JSON's `"level":`, count as levels too. But a line that begins with an error's name is only one if a time came before that. Nor is a line that begins with a level such as `ERROR:` and names no error, since a database's message may.

1. **No heading or mention above an entry is given a stack that the entry, or a line below it, could head.** A line could head a stack if it names an error anywhere, or if it's right above the frames and begins with any name, such as `AccessDenied:`. That goes for a cause's heading too, which is then left with no frames, and doubted.
2. **A message's line that begins with an error's name, such as `TypeError: bad`, doesn't take the place of a heading that has a colon after its name,** so long as the stack follows within 200 lines, with no blank line or entry between. If that line is no further in than the heading, the text could as well be two errors, and the trace is doubted. The heading may follow a runtime's words or a tag, as in `Uncaught TypeError: …` or `Job failed: TypeError: …`, but after other words it's only a mention.
3. **A tag that looks like a name doesn't take the place of an error's name that comes straight after its colon.** That other name has to end in `Error`, `Exception` or `Throwable`, or be a class with its package. What the runtime prints after `Exception in thread "main"`, or as a cause, is never a tag. Otherwise there are two kinds:
   - a name that begins with a small letter and has no dot, as in `uncaughtException: TypeError: …`, or in a property of Node's such as `originalError`
   - a bare `Error` or `Exception` after another word, as in `Database Error: TypeError: …`. But `Error` is the name straight after `Uncaught`, a time, a level or another tag.

Limits of the first rule:

- A message may quote a log. If such a line or a later one names an error, or the message's last line is like `Status: failed` or `Done`, that takes the name. So an HTTP reply in a message, from `HTTP/1.1 500 INTERNAL SERVER ERROR` to `Server: nginx`, gives a likely error named `Server`.
- If nothing from the entry down could head the stack, the earlier line does, even if it had no part in it. Only an entry with a level such as `INFO` stops that.
- With no entry between them, or from inside the last entry, a mention wins over a name such as `AccessDenied:`.

Limits of the second:

- Where it doesn't apply, the message's line begins another trace, and may take the real heading's place with no warning. That goes for a line that only repeats the heading, and for a heading that's inside an entry, as in `03:12:44 ERROR RangeError: …`.
- A name such as `AccessDenied:` is only known for one right above its frames. So `Declined: card expired` and then `Reason: too old` give a likely error named `Reason`.
- Under a JVM's cause, a mark, or a parser's quotation that's left open, ends the message, and the trace is doubted as cut.

Limits of the third:

- `request failed Error: TypeError: bad` is a `TypeError`, even if it was an `Error` with that message. So is `dbError: TypeError: bad`, even if the class is called `dbError`.
- `Database Error: AccessDenied: no` is an `Error`, and `Config Error: com.acme.Shop` is a `Shop`.
- Any other tag takes the name, such as `DatabaseError:`, or `Error:` at the start of a line.

## A trace that a line quotes

A line may quote a trace, with `\n` for its line breaks. **Such a trace is never silently lost for what the line's words mention: it's either counted, or in an error's message.**

It stays in the message if the line heads a stack of its own, or names a cause. If the line names an error before the quote, it also stays when the line is inside another trace: in a message that a stack or a link follows, or indented as a property or Python's source is. Otherwise it's read and counted. A trace that isn't in a string that the page knows only stays when the error's own stack is next to that line.

Limits:

- A line that names an error and quotes a trace is taken for the heading of the next frames if they have none, or only a name such as `AccessDenied:`. If it begins with its error's name, it may also be the heading of a message that names another, which is doubted.
- Each of a JSON entry's strings is counted by itself. So the same trace in two fields counts twice, and a cause in a field of its own, such as `err.cause.stack`, leaves the wrapper as a second likely failure.

## The JVM

Only a JVM's traces have counts such as `... 42 more`.

- If a trace has lost indentation, even one tab a line, nothing is restored from its first `Suppressed:` on. The signs are a `Suppressed:` at the margin, or frames that are no further in than their `Suppressed:` or `Caused by:`.
- The first line, or one after a cut, may have lost its tabs or the word `Suppressed:`, so nothing is restored from its error to one that's further out. If the first error's first and last frames line up with its cause's, those between may have any indentation. Nor is anything restored from a lone frame with no heading, which may have lost some of its tabs.
- If a cause is a `[CIRCULAR REFERENCE: …]` to an error outside the chain, it's shown as the deepest cause, with no frames, and doubted. Its frames and its own causes stay where they were printed, among the suppressed errors.

Limits:

- If a paste begins just after the word `Suppressed:`, and has lost all its indentation too, the page can't tell.
- `Cause:`, `Caused By:`, `Caused by` with no colon and Commons Lang's `[wrapped]` aren't read as causes. The wrapper is then a likely failure of its own.
- A cause's message that quotes a frame, as Guice's do, or has a line of just `...`, breaks the chain into two doubted traces.
- A name with a semicolon after it, as in `org.xml.sax.SAXParseException; lineNumber: 1`, isn't read. The error is unnamed, or takes the name of a mention above it, and may be called likely.
- The frames under Reactor's "Original Stack Trace:" count as a suppressed error's, so none of them is the nearest.

## Python

- Straight under a traceback's frames, a name that ends in `error` and has a colon after it, such as `struct.error:`, is the heading, whatever its message says. But a line that begins with a time that the frames don't have is the log's, whatever it says, and the traceback is doubted.
- `[Previous line repeated N more times]` is written out, up to 100,000 frames an error.
- Straight under a last message, `Stack (most recent call last):` and its frames only say where the log was written, and are left out. So is a string that begins with those words, in either kind of quote, after a traceback on the same line. A mark among them is doubted, and so is such a string that's left open. Anywhere else, as on the next line of indented JSON, those frames are a trace with no start.

Limits:

- A stray word in or under a bare stack, such as the shell's `Killed` or a container's `stdout F Ready`, becomes a likely error, and the real one is lost. So does what's left of a cut inside the word `File`, such as `Fil`.
- If another traceback comes straight under a stack's frames, that stack gets an error named `Traceback`, and both are doubted.
- A log's line straight under a link parts the chain, and the wrapper is called likely.
- A message's line that begins with an error's name is taken for the start of another trace, and above a link it may take the real heading's place. A traceback in a message is a failure of its own, and the wrapper is called likely too.
- A chain whose first error has no traceback is doubted. If it comes several times in a row, the last has one reason fewer, and so is a separate failure.

### Where the last message ends

Nothing in a traceback marks the end. So the message ends at a blank line, at another error or trace, at a line with a level, or at a stamped line. **A stamped line after the last error is never part of its message, and nor is any line after that one.** They're the log's, and may give the next trace its time. Another service's line ends nothing.

- A line is stamped if it begins with a date and time, perhaps after `[`. The forms are the three that give a trace its time, and also `08/Jan/2027 03:12:44` and `08/Jan/2027:03:12:44`. It's stamped too if one of those last two comes after its first three words and a `[`, as in an access log.
- A date further into a line doesn't make it stamped. Nor does one that can't be, or one that's indented further than the error's name.
- A service's label, and a time that the trace's frames have too, are set aside first. So if a log has a time on just the first line of each entry, that's a stamp, even in a pod's or a syslog's label.
- A stamped line ends the message even in a parser's quotation, and the rest of the quotation is passed over.
- A line that begins with a level, such as `FATAL:` or `ERROR:`, stays in the message if the cause's message has it too, or it has Postgres's two spaces after the colon.
- A message that a link follows keeps its stamped lines, and those that begin with such a level. Any other level there parts the chain into two doubted traces.

Limits:

- A message's own line that begins with a date and time ends it early. That date may then be taken for the next trace's time, or in a JSON entry for its own. A mark that's below that line is taken for the log's, and so is the end of a string that's left open.
- A log's line with neither a stamp nor a level joins the message, so the same error may be counted as different messages. That goes for `warn: cache is cold`, for Python's own `Exception in thread Thread-2 (f):`, and for a JSON entry under a bare traceback, if no time comes before the entry.

### A traceback in a string

In JSON, logfmt and any other log, a traceback in a double-quoted string ends where that closes. **One in single quotes that begins `Traceback (most recent call last):` reads just as it does in double quotes,** and `\'` is a quote inside it. Inside the string, its message ends as above, though not at a blank line.

- **Nothing beyond the closing quote is ever part of the last message.** The lines after it are the log's, and may give the next trace its time.
- **If the string closes before the error is named, the error is unnamed and doubted, whatever line follows, unless a later string carries it on.** That goes for one that closes inside the word `File`, or inside `Traceback` after a cause, too.
- A mark on the very next line counts against it. Marks further on are the log's.
- A later string that carries it on, with more frames or a link, is joined to it. Lines outside a string never are.
- The log's lines may come before a string with a link, if they could have been the message's, and they're passed over. Words above the link in its own string may name an error that had no name yet, but add nothing to an earlier string's message.
- Before a string with more frames, there may only be marks, which show as gaps, or lines that are indented like source. Otherwise they're two traces, and both are doubted.

Limits:

- A string is only read if it has a frame after a `\n`. So one that holds just a link joins nothing, and the tracebacks on either side of it are two traces.
- A single-quoted string that begins in any other way isn't known for one. Its traceback is usually cut at its first frame, and then it's unnamed and doubted.
- A string that closes inside the error's name or message, or inside a link, looks whole.
- A string that's left open has no end, so it's read like a bare traceback, and doubted as cut. If a line has a quote with no partner, any text that a quote follows is taken for a string.
- If a parser's quotation begins in the string and closes on a later line, the lines up to there are passed over, and give no trace a time.

## Node.js

- `... 5 lines matching cause stack trace ...` stays a gap, since those frames are in the cause and not in the enclosing error. It takes as many frame numbers as it states.
- The frames after `Emitted 'error' event at:` follow the error's own, under a row with those words. They count as its frames, and may hold the nearest.
- `console.error("failed", err, { user: 7 })` prints its last argument on the error's last line. Whatever follows the error's closing brace, or a space after its last whole frame, is the log's. **Words after the brace never hide a trace below it, or make it part of that error.** A mark counts among such words, and on the line under them. If they quote a trace, that's read. If they name an error, they may head the frames below, when no line between can.

Limits:

- A lone `{` after the last frame opens the error's own properties, though it may be the log's object. A `cause` in it is then taken for the error's.
- Inside the error's braces, words after a frame are a cut. They are too if more frames come next, unless they name an error, such as `TimeoutError: no reply`, which then gets those frames. `AccessDenied:` isn't known for a name there.
- A message's line that's a whole frame with words after it begins a stack, unless the real frames come next.
- If the log's words run on to more lines, those are like any others of the log. So one such as `lastError: null` may take the next error's name.
- A child process's trace in a message, as when `execSync` runs a Python script, is listed by itself, and leaves Node's error unnamed.

## .NET

- What a driver prints between an inner error's last frame and its `--- End of inner exception stack trace ---` goes at the end of that error's message, unless it's a mark.
- A frame's parameters need no names, as in the Windows event log's `Main(System.String[])`. With just one, it looks like a JVM's frame that has no line. A stack that begins with such frames goes by its next frame, or if it has no other, is .NET's when a method begins with a capital.

Limits:

- An inner error with no `--- End of inner exception stack trace ---` takes its wrapper's frames, and the trace is doubted.
- A frame with a space in its method's name, as a generic one has in the event log, is a cut. If it comes first, the stack may be taken for a JVM's. Each `Exception Info:` there is a trace of its own, so a wrapper may be called likely.
- A `Stack overflow.` report is unnamed and doubted, and its dashed lines part it into several traces.

## Limits of the page itself

- Pasting the same text twice takes away **Undo**, so the text before it can't be had back. So does a paste after **New trace**, even one that has no trace in it.
- Thousands of traces on one line, as in a JSON array with no line breaks, hang the tab, and 10 MB of them may never finish.
- 10 MB of lines that join a Python message may take 20 seconds to read.
- **Edit text** freezes the tab for about 7 seconds on a log of 300,000 lines.
- A failure's menu has all its traces, so one with over 50,000 takes a few seconds to open.
- A thousand Python errors that each repeat a line 100,000 times take over 1 GB of memory.

## Stet's parts

The page uses the look, icons, tabs, toasts, the combobox's MultiSelect, uploads and code_view, and data_table for the list of failures. It leaves these:

- **data_table** for stacks, since a stack has one order that mustn't be sorted, and its rows are of several kinds with no common columns.
- **tree_view,** since frames aren't selected, and the rows that open sit among each error's heading and message.
- **panes,** since the page scrolls as one document, and its sidebar has nothing that needs resizing.
- **CodeField** for the paste box, since a trace is pasted and not written, and has no language to color or indent.
