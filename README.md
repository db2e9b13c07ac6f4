# Stack Trace Reader

Paste a stack trace, and the page sets out its errors in the order they happened, restores the frames behind `... 42 more`, and folds recursion into one row. Mark your team's prefixes, such as `com.acme` or `/srv/app`, and it points to your frame that's nearest to the original failure.

It reads traces from the JVM, Python, Node.js and .NET, alone or inside Docker Compose, Kubernetes, syslog or JSON logs. Paste anywhere on the page, or drop a file of up to 10 MB. **Copy summary** gives you a few lines for an incident channel. The trace is never sent or saved, and your prefixes are kept in the browser.

A log with several traces opens on a list of its failures, which says what's failing, how often, where and since when.

It's written in Stet, whose pages are experimental. These need Node 22.15 or later, and some tests need Chromium.

    stet run --watch    # serves it at http://127.0.0.1:8080
    stet test           # runs the tests
    stet prove          # proves the claims
    stet release        # writes the site to site/dist

## Logs that it reads

| Log | A line of it |
|-|-|
| Docker Compose | `api-1  \| java.io.IOException: Broken pipe` |
| Several pods | `[pod/api-7d9f-x2k4q/api] java.io.IOException: Broken pipe` |
| Several pods, with times | `[pod/api-7d9f-x2k4q/api] 2027-01-08T03:12:44.123456789Z java.io.IOException: Broken pipe` |
| One container, with times | `2027-01-08T03:12:44.123456789Z java.io.IOException: Broken pipe` |
| A container's log file | `2027-01-08T03:12:44.123456789Z stderr F java.io.IOException: Broken pipe` |
| Syslog | `Jan  8 03:12:44 web java[71]: java.io.IOException: Broken pipe` |
| Syslog, with ISO times | `2027-01-08T03:12:44.120000+00:00 web java[71]: #011at com.acme.Api.get(Api.java:4)` |
| AWS Lambda, with tabs or spaces | `2027-01-08T03:12:44.120Z  c6af9ac6-7b61-11e6-9a41-93e812345678  ERROR  TypeError: bad` |
| JSON | `{"stack":"java.io.IOException: Broken pipe\n\tat com.acme.Api.get(Api.java:4)"}` |

## Failures

Two traces are the same failure exactly when they have all of these in common:

- the runtime, and the full names of the errors in the chain of causes, in order
- the deepest error's innermost frame, printed or restored, or the lack of one
- the team's nearest frame, or the lack of one
- the reasons for doubt, or the lack of any.

Frames are compared by name and place, line included. The innermost frame is the first that the stack shows, even if a gap comes before it. Any change of prefixes regroups at once, and a trace that's open stays open.

A row shows its failure's first trace, with the number of traces and of different messages, the earliest and latest time, and each service's count. Messages are compared whole, though a row shows three lines at most. Services with equal counts go by their first trace in that failure. The list starts as **Most frequent** for each new text. **Earliest** puts failures with no time last. In both, ties go to the failure whose first trace comes first. Opening a failure goes through its traces alone, in pasted order. From the list, **Copy summary** gives the first ten failures, and counts the others.

Two more things help to tell rows apart. If the chain has several errors, the row shows the outermost one and the first line of its message, as in "led to IllegalStateException: order 1", on two lines at most. A row with no nearest frame shows the deepest error's innermost frame, if it has one, as in "Thrown in Net.dial". Rows may still look alike if they differ only in what isn't shown, such as an error in the middle of the chain, or the innermost frame when there's a nearest one.

### A trace's time is a guess

It's the first date and time on the pasted line where the trace begins, outside the trace's own text. Failing that, it's the first on the nearest earlier line of its service that has one, after the line where that service's previous trace ends. Otherwise it has none.

- The forms are `2027-01-08 03:12:44`, the same with a `T`, and `Jan  8 03:12:44`. A time of day alone, a count of seconds and any other form aren't read.
- Fractions of a second and zones are ignored, so services that log in different zones are compared wrongly.
- If any trace's time has no year, all are shown and compared without one. January then comes before the December that it followed.
- A day or a time that can't be, such as `2027-02-30`, is passed over. The `8` of `Jan  8` may have a zero or just one space before it.
- In a JSON entry, the first date outside its traces wins, whichever field has it. That may be a `message` that repeats the error's words.
- A line that's read as part of a trace gives no time to the next one. That goes for a log's line that joins Python's last message, as below.
- In a labeled log, a trace with no label takes no time from a labeled line.
- The earlier line may be about something else, and much older. Any date in it counts, even one that it only mentions.

### Where Python's last message ends

Nothing in a traceback marks the end. So the message ends at a blank line, at another error or trace, at a line with a known level near its start, such as `ERROR`, or at a stamped line. That line and those after it are the log's, and may give the next trace its time.

- A line is stamped if it begins with a date and time, perhaps after `[`. The forms are the three above, and also `08/Jan/2027 03:12:44` and `08/Jan/2027:03:12:44`, which give no trace a time.
- It's stamped too if one of those last two forms comes after its first three words and a `[`, as in an access log.
- A service's label, and a time that the trace's frames have too, are set aside first. So if a log has a time on just the first line of each entry, that's a stamp, even in a pod's or a syslog's label.
- A date further into a line doesn't make it stamped. Nor does one that can't be, or one that's indented further than the error's name.
- A message that's followed by "During handling…" or "The above exception…" keeps its stamped lines.

The rule has its limits:

- A message's own line that begins with a date and time ends it early. That date may then be taken for the next trace's time, or in a JSON entry for its own. A mark of a cut that's below that line is taken for the log's, and so is the end of a string that's left open.
- A log's line with neither a stamp nor a known level still joins the message. That goes for a JSON entry under a bare traceback too, if no time comes before the entry. Another service's line ends nothing, stamped or not.

### A traceback in a string ends at its closing quote

In JSON, logfmt and any other log, a Python traceback that's in a double-quoted string ends where that closes. So does one in a single-quoted string that begins `Traceback (most recent call last):`, as in a logged dictionary, where `\'` is a quote inside it. Inside the string, its message ends as above, though not at a blank line.

- Its last message has nothing from beyond the quote. The lines after it are the log's, and may give the next trace its time.
- If the string closes before the error is named, the error is unnamed and doubted. That goes for one that closes inside the word `File`, or inside `Traceback` after a cause, too.
- A mark of a cut on the very next line counts against it. Marks further on are the log's.
- A later string that carries it on, with more frames, "During handling…" or "The above exception…", is joined to it. Lines outside a string never are.
- The log's lines may come before a string with one of those two phrases, if they could have been the message's. They're passed over. Words above the phrase in its own string may name an error that had no name yet, but add nothing to an earlier string's message.
- Before a string with more frames, there may only be marks of a cut, which show as gaps, or lines that are indented like source. Otherwise they're two traces, and both are doubted.

This rule has its limits too:

- A string is only read if it has a frame after a `\n`. So one that holds just "During handling…" joins nothing, and the tracebacks on either side of it are two traces.
- A single-quoted string that begins in any other way isn't known for one. Its traceback is usually cut at its first frame, and then it's unnamed and doubted.
- A string that closes inside the error's name or message, or inside "During handling…", looks whole.
- A string that's left open has no end, so it's read like a bare traceback, and doubted as cut. If a line has a quote with no partner, any text that a quote follows is taken for a string.
- If a parser's quotation begins in the string and closes on a later line, the lines up to there are passed over, and give no trace a time.

## A logger's own words

### After a Node error

`console.error("failed", err, { user: 7 })` prints its last argument on the error's last line. Whatever follows the error's closing brace, or a space after its last whole frame, is the log's. A mark of a cut still counts there, and on the line under it. If the words quote a trace, that's read. If they name an error, they may head the frames below, when no line between can.

The text can't always settle this:

- A lone `{` after the last frame opens the error's own properties, though it may be the log's object. A `cause` in it is then taken for the error's.
- Inside the error's braces, words after a frame are a cut. They are too if more frames come next, unless they name an error, such as `TimeoutError: no reply`, which then gets those frames. `AccessDenied:` isn't known for a name there.
- A message's line that's a whole frame with words after it begins a stack, unless the real frames come next.
- If the words run on to more lines, those are like any others of the log. So one such as `lastError: null` may take the next error's name.

### A label that looks like a name

For the JVM, Node and .NET, when another error's name comes straight after the colon, these are labels, and that other name is the error's:

- a name that begins with a small letter and has no dot, as in `uncaughtException: TypeError: …`, or in a property of Node's such as `originalError`
- a bare `Error` or `Exception` after another word, as in `Database Error: TypeError: …`. But `Error` is still the name straight after `Uncaught`, a time, a known level, or a label with its colon.

The text can't always settle this, and the guess isn't doubted:

- `request failed Error: TypeError: bad` is a `TypeError`, even if it was an `Error` with that message. So is `dbError: TypeError: bad`, even if the class is called `dbError`.
- The other name has to end in `Error`, `Exception` or `Throwable`, or be a class with its package. So `Database Error: AccessDenied: no` is an `Error`, and `Config Error: com.acme.Shop` is a `Shop`.
- Any other label keeps the name, such as `DatabaseError:`, or `Error:` at the start of a line.
- What the runtime prints after `Exception in thread "main"`, or as a cause, is always the name.

### An entry that quotes a trace

A line may quote a trace, with `\n` for its line breaks. If the line heads a stack of its own, or names a cause, the trace stays in its message. Otherwise it's read and counted, whatever the line's words mention.

- If a line names an error and then quotes a trace, that stays too when the line is inside another trace: in a message that a stack or a link follows, or indented as a property or Python's source is.
- Such a line is still taken for the heading of the next frames if they have none, or only a name such as `AccessDenied:`. If it begins with its error's name, it may also be the first heading of a message that names another, which is doubted.

### A name above one of the log's entries

For the JVM, Node and .NET, a heading or a mention doesn't reach across a log's entry if that entry, or a line below it, could head the stack by itself. An entry is a line that has a level, begins with a time that the frames don't have, or holds a whole escaped trace. A line could head a stack if it names an error anywhere, or if it's right above the frames and begins with any name, such as `AccessDenied:`. That goes for a cause's heading too, which is then left with no frames, and doubted.

The text can't always settle this, and the guess isn't doubted:

- A message may quote a log. If such a line or a later one names an error, or the message's last line is like `Status: failed` or `Done`, that takes the name.
- If nothing from the entry down could head the stack, the earlier line still does, even if it had no part in it. Only an entry with a level such as `INFO` stops that.
- With no entry between them, or from inside the last entry, a mention still wins over a name such as `AccessDenied:`.
- A line that begins with an error's name is only an entry if a time came before that. Nor is one that begins with a level such as `ERROR:` and names no error, since a database's message may.

## Cycles

Two frames match if they have the same name, parameters and file, whatever their line, their column, or the source that Python prints. A cycle is a turn of up to 200 frames that comes several times in a row, and it takes one row, such as "2 frames × 5".

- Identical turns make a cycle if there are at least two.
- Turns that only match make one if there are at least five, since fewer are often just overloads that call each other. Its row also says "Lines vary".
- A cycle whose lines vary never takes in the very top row of an error's stack, so the line that threw stays in sight. One of identical turns may. The top row is a restored frame if the error printed none.
- Going outward, the page picks the cycle of either kind that takes in the most frames, by its shortest turn. So six calls that alternate between two lines, below the top row, are "1 frame × 6" and not "2 frames × 3".
- Printed and restored frames are folded separately.

Files are compared as they're printed, and so are words in a file's place, such as `Native Method`. Node's `Promise.all (index 2)` has no file, so it matches whatever its index.

## The rules

The proofs start from the errors and frames that the page has read. Reading them is only tested: where each trace begins and ends, what each error is called, which frames are its own, and which error caused which (readers/). So a misread trace may get the wrong cause and still be called likely, and a trace that's missed is in no count. All that the page draws and says is only tested too (views/, summary.stet, wording.stet), and no proof rules out a panic. The .NET tests use traces that were written by hand.

The files named here are in site/src.

**Unfolding a cycle gives back exactly the original frames, in order** (cycles.stet). This is proved for every stack. So is the choice of cycles: wherever one could begin a row, the page folds the one that takes in the most frames, by its shortest turn. No cycle has a gap in it.

**Frames with different names, parameters or files never match in a cycle, and a stack with no five matching turns in a row folds only its identical turns** (cycles.stet). This is proved too. So is that a cycle's lines are said to vary exactly when its turns aren't identical, and that such a cycle never takes in the top row. Telling a frame's file from its line and column (readers/, frames.stet), and telling the folding where the top row is (views/), are only tested.

**Restored frames come only from the enclosing error, and match the stated count** (restoring.stet). It's proved that an error gets exactly that many frames from the end of its enclosing error's stack, whenever that stack ends in enough frames and there's no cut in either error or in one between them. In every other case it gets none, and a gap that gives the count.

Only a JVM's traces have such counts. It's proved that a cause in the chain is never enclosed by an error that was read as suppressed (readers/jvm.stet). The tests of which error encloses which, and which are suppressed, use a real JVM's output, and generated trees of errors that lose their start, their end, a marked stretch or their indentation.

**A trace that was cut short is never said to show the original cause for certain** (traces.stet). A trace that's cut between two errors looks just like a whole one, so the page is never certain, and its verdict has no such case. At best it says "Likely original cause". It's proved that it reaches that verdict exactly when the reader has reported no doubt and no cut, and no `... 42 more` is left unrestored. Otherwise it says "Deepest cause shown", with just the reasons that apply. Noticing the signs of a cut is only tested, in part by cutting traces at every byte or line.

**Each service's lines are read as if the others' weren't there** (readers/services.stet, finding.stet), so frames are never restored from another service. A service is the label in a Compose log, the pod and container in a log of several pods, or the host, program and process number in a syslog. It's proved that each labeled line goes to its own service alone, once and in order, and that the traces found are just those that the services give when each is read by itself. Reading the labels, and choosing where a line with no label goes, are only tested, in part on generated mixes of logs.

**No line of a message takes the place of its error's name, and where the page has to guess, it says so** (readers/names.stet), within the limits below. This is only tested, on generated messages under each kind of heading, alone and in logs.

**No heading or mention above a log's entry is given a stack that the entry, or a line below it, could head** (readers/names.stet), within the limits above. This is only tested, on generated logs with each kind of entry, behind each kind of label.

**A stamped line after a Python trace's last error is never part of its message, and nor is any line after that one** (readers/python.stet). This is only tested, on generated logs with each form of stamp, behind each kind of label.

**Nothing beyond a traceback's closing quote is ever part of its last message. If its string closes before its error is named, it's doubted, whatever line follows, unless a later string carries it on** (readers/python.stet, readers/logs.stet). This is only tested, in part on generated logs in several formats and behind each kind of label, where each traceback must read just as it does alone.

**A traceback in single quotes that begins with its banner reads just as it does in double quotes** (readers/logs.stet). This is only tested, on generated tracebacks in several formats and behind each kind of label.

**Words after a Node error's closing brace never hide a trace below it, or make it part of that error** (readers/node.stet). This is only tested, on generated logs behind each kind of label, which must read just as they do without those words.

**A trace that's quoted in a log's entry is never silently lost for what the entry's words mention: it's either counted, or in an error's message** (readers/logs.stet, readers/strays.stet). This is only tested, on generated logs that must read just as they do with plain words, and with entries put anywhere among other traces.

**Every trace that's found is in exactly one failure, two traces share one exactly when "Failures" says so, and the counts add up** (grouping.stet, failures.stet). This is proved for any traces and prefixes, and so is that a failure's traces are in pasted order.

**A failure that has a doubted trace is never called likely** (failures.stet). It's proved that a failure's traces are all likely or all doubted. That the list and its summary use the first one's verdict is only tested.

These are proved too:

- A failure's earliest and latest times are those of its own traces, and take in all the others. Each of its services is listed once, with its true count, and the counts add up. Each order of the list has every failure once, and puts them as "Failures" says. Finding a trace's time and service, saying which of two times is earlier, the order of services and the count of messages are only tested (failures.stet).
- Every error is listed once: in the chain, from the deepest cause to the outermost, or else after it, in the order printed. An error's printed and restored rows make up its whole stack, and its frame numbers and counts agree with that stack (traces.stet).
- A prefix covers a name or a path exactly when it's all of it, or its first whole parts. A frame is the team's exactly when one of their prefixes covers it. Tidying a typed prefix and finding a frame's name or path, which is what sets installed packages apart, are only tested (ownership.stet).
- The highlighted frame is the team's innermost one, in the deepest error of the chain that has any. If the chain has a frame of the team's, one is found (ownership.stet).
- Tucking away other people's frames loses and reorders nothing, and never hides the throw, a cycle, a gap or a frame of the team's. Any two or more in a row that may be hidden are tucked together. The guess at which frames are a library's is only tested (tucking.stet).

The compiler checks that no code makes a request, follows a link or loads an address, and that only team.stet uses the browser's storage (package.stet, at the top). That it saves nothing but prefixes is tested.

**One check is waived, and no pasted text goes through the waiver.** The list's table, Stet's data_table, can't be loaded without `markup.attribute_text`, which lets unchecked text into an attribute. The compiler checks that no other code uses it (package.stet). The table is given only numbers and fixed words, and our own views draw the cells. A test pastes marked text into every part of a row, and finds that each cell's `data-label` is just its column's heading, and that the mark is in none of the attributes that it lists (views/failure_list.tests).

## What you might notice

- Every stack has its innermost call first, even Python's.
- A failure's traces are listed in the order in which they begin, with their line numbers as pasted.
- Lines that are mixed under one label, or under none, can't be told apart.
- In a labeled log, lines with no label go with the line above, unless they make a trace of their own. A mark of a cut that has no label counts against every service.
- A first line that has lost its label goes with the service whose trace carries on from it, and whose label has whatever is left of a Compose or pod label there. If two services lack a start and it fits both, neither gets it.
- A last line that stops inside its label is left out.
- A syslog's time may be ISO, with `Z` or an offset. A level in the host's place, as in `ERROR worker[3]:`, doesn't make a syslog line, though after the older time its processes are still kept apart.
- If a syslog's program has no process number, a first word such as `api[71]:` is taken for a process that it relays.
- After an ISO time, `web kernel:` looks just like `request failed:`. So a line with no process number is a syslog's only if its host has a number, a frame or an escape such as `#011` somewhere in the paste, or it's among lines of such a host. A number isn't enough if the paste also has frames straight after an ISO time, as a container's log does.
- In a syslog line, `#011` in the indentation is a tab, and `#015` at the end is dropped. If a `#012` is followed by an indented frame or `... 42 more`, every `#012` in that line is a line break. The parts all have that line's number, and Python's last message ends with them. Elsewhere these characters stay as written.
- In a line that's split, a message's own `#012` can't be told from a break, so `order #0123` becomes the lines `order` and `3`.
- A prefix covers whole parts of a name, so `com.acme` doesn't cover `com.acmetools`. A folder doesn't cover the packages installed in it. Mark one of those by its own name, such as `@acme`. A `file://` URL counts as the path that it stands for. A suggested prefix has at most 20 parts.
- Suppressed errors are shown after the chain, and are never the original cause or the home of the nearest frame.
- If a JVM's cause is a `[CIRCULAR REFERENCE: …]` to an error outside the chain, it's shown as the deepest cause, with no frames, and doubted. Its frames and its own causes stay where they were printed, among the suppressed errors.
- Node's `... 5 lines matching cause stack trace ...` stays a gap, since those frames are in the cause and not in the enclosing error.
- The frames after Node's `Emitted 'error' event at:` follow the error's own, under a row with those words. They count as its frames, and may hold the nearest.
- Nothing is restored from, to or across an error that has a cut in it. A mark such as `[truncated]` in its message counts, since the frames below may be another error's. But if someone has deleted whole frames and left no mark, the page can't tell.
- If a JVM's trace has lost indentation, even one tab a line, nothing is restored from its first `Suppressed:` on. The signs are a `Suppressed:` at the margin, or frames that are no further in than their `Suppressed:` or `Caused by:`.
- The first line, or one after a cut, may have lost its tabs or the word `Suppressed:`, so nothing is restored from its error to one that's further out. If the first error's first and last frames line up with its cause's, those between may have any indentation. Nor is anything restored from a lone frame with no heading, which may have lost some of its tabs. But if a paste begins just after that word, and has lost all its indentation too, the page can't tell.
- Node's `... 5 lines matching cause stack trace ...` takes as many frame numbers as it states. Any other gap takes one, however many frames it stands for.
- Between a heading and its first frame, a line that begins `at [` is part of the message, and no sign of a cut, unless it begins `at [truncated` or `at [snip]`.
- A parser's quotation is all message, and none of it is a sign of a cut. It runs from `at [Source:`, anywhere in a line, to the end of the first line that has `line: N, column: N]`. That has to come before the error's first frame, its count of more, or another `at [Source:`, or else the lines are read like any others. So a JVM error's quotation may show another runtime's frames, but not a JVM's. A stamped line ends Python's last message even in a quotation, and the rest of the quotation is passed over.
- A later line of a message that begins with an error's name, such as `TypeError: bad`, looks just like the start of another trace. For the JVM, Node and .NET, the first heading wins. If it has a colon after its name, such lines are its message, so long as its stack follows within 200 lines, with no blank line or log entry between. If one of them is no further in than the heading, the text could as well be two errors, and the trace is doubted.
- Otherwise such a line begins another trace, and may take the real heading's place with no warning. That goes for a line that only repeats the heading, for a heading that's inside a log's entry, as in `03:12:44 ERROR RangeError: …`, and for Python's messages. It goes too for a first heading such as `AccessDenied:`, which is only known for one when it's right above its frames. Under a JVM's cause, a mark of a cut or a parser's quotation that's left open ends the message, and the trace is doubted as cut.
- For that rule, a log's entry is as "A name above one of the log's entries" says. A first heading may follow a runtime's words or a label, as in `Uncaught TypeError: …` or `Job failed: TypeError: …`. After other words, it's only a mention.
- If a trace that a heading quotes isn't in a string that the page knows, it only stays in the message when the error's own stack is next to that line.
- A message line may begin with a level, such as `FATAL:` or `ERROR:`. After Python's last error, such a line is taken for the log's next entry, unless the cause's message has it too, or it has Postgres's two spaces after the colon.
- Straight under a traceback's frames, a name that ends in `error` and has a colon after it, such as `struct.error:`, is the heading, whatever its message says. But a line that begins with a time that the frames don't have is the log's, whatever it says, and the traceback is doubted.
- Straight under a traceback's last message, `Stack (most recent call last):` and its frames only say where the log was written, and are left out. So is a string that begins with those words, in either kind of quote, after a traceback on the same line. A mark of a cut among them is still doubted, and so is such a string that's left open. Anywhere else, as on the next line of indented JSON, those frames are a trace with no start.
- What a .NET driver prints between an inner error's last frame and its `--- End of inner exception stack trace ---` goes at the end of that error's message, unless it marks a cut.
- A .NET frame's parameters need no names, as in the Windows event log's `Main(System.String[])`. With just one, it looks like a JVM's frame that has no line. A stack that begins with such frames goes by its next frame, or if it has no other, is .NET's when a method begins with a capital. A frame with a space in its method's name, as a generic one has in the event log, is still a cut, and each `Exception Info:` there is a trace of its own.
- A whole trace may be doubted, as when its thread starts somewhere unusual or its deepest error has no stack.
- A group of errors, such as an `ExceptionGroup`, and Logback's `Wrapped by:` aren't joined into one chain. Their parts are shown separately, and the page says that the cause may be missing. That goes for every member of a group, but not for an unrelated trace after it.
- Python's `[Previous line repeated N more times]` is written out, up to 100,000 frames an error. A log with a thousand errors that deep takes over 1 GB of memory.
- A failure's menu has all its traces, so one with over 50,000 takes a few seconds to open.
- A log that has thousands of traces on one line, such as a JSON array with no line breaks, is slow to read, and at 10 MB may never finish.
- A cycle isn't folded if one turn has over 200 frames.

## Stet's parts

The page uses the look, icons, tabs, toasts, the combobox's MultiSelect, uploads and code_view, and data_table for the list of failures. It leaves these:

- **data_table** for stacks, since a stack has one order that mustn't be sorted, and its rows are of several kinds with no common columns.
- **tree_view,** since frames aren't selected, and the rows that open sit among each error's heading and message.
- **panes,** since the page scrolls as one document, and its sidebar has nothing that needs resizing.
- **CodeField** for the paste box, since a trace is pasted and not written, and has no language to color or indent.
