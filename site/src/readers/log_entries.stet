// Is this line the log's, or part of an error? The text can't settle that, since a message may
// quote a log, and a database's may begin with "ERROR:". So it takes more or less evidence, by what
// a wrong answer would cost, and each way of weighing it has its own question here. The table in
// log_entries.tests shows how their answers differ. Where a level alone decides, use
// Line.has_level.
import ./dotnet
import ./headings
import ./lines { Line }
import ./times

// No database begins a message with one of these.
const routine_levels: List<Text> = ["TRACE:", "DEBUG:", "INFO:"]

// Only a logger begins a line with one of these. Those in lower case are .NET's.
const logger_levels: List<Text> = ["SEVERE:", "trce:", "dbug:", "info:", "warn:", "fail:", "crit:"]

// Whether the line parts a Python error from a "During handling…" below it. The link is good
// evidence that all above it is message, so only a level where no message would have one counts.
pub fn parts_from_link(line: Line) -> Bool { line.has_level() and not line.begins_with_level() }

// Whether the line parts a heading from the stack below it. A line such as "ERROR: deadlock"
// doesn't, but it does if it names an error that the stack could belong to.
pub fn ends_message(line: Line) -> Bool {
  if not line.begins_with_level() { return line.has_level() }
  line.starts_with_any(routine_levels) or headings.mentions_error(line)
}

// Whether the line's text has any sign of a logger. This is for messages that name another error,
// where the text could as well be two traces, so a small sign is enough to part them.
pub fn looks_logged(line: Line) -> Bool {
  ends_message(line)
    or line.starts_with_any(logger_levels)
    or times.begins_like_time(line.text)
    or (line.text.starts_with(`{"`) and line.text.contains(`"level":`))
}

// Whether the line is what README.md calls an entry, in a log whose frames are like this one. It
// counts what was taken off the line too, and bounds the search for the frame's heading.
pub fn is_entry(line: Line, frame: Line) -> Bool {
  if line.has_own_preamble or line.has_stamp_beyond(frame) { return true }

  // After a heading's name, a level or a trace is only part of its message.
  if headings.is_heading(line) or dotnet.begins_inner(line) { return false }
  line.holds_trace or looks_logged(line) or times.begins_with_stamp(line.text)
}

// Whether the line's level ends a Python message that no link follows. Nothing else would end it,
// so any level counts unless it's known to be a database's. So does a stamp, which is asked apart.
pub fn ends_python_message(line: Line, cause_message: Str) -> Bool {
  line.has_level() and not is_from_database(line, cause_message)
}

// Postgres puts just two spaces after its level, and a wrapper often repeats its cause's words.
fn is_from_database(line: Line, cause_message: Str) -> Bool {
  (level, words) = line.text.cut_text(":  ")
  is_postgres = level is "FATAL" | "ERROR" and words is some(rest) and not rest.starts_with(" ")
  is_postgres or (line.begins_with_level() and cause_message.contains("\n{line.text}"))
}

// Whether a line under Python's heading has a stamp of its own. A time that the log puts before the
// whole traceback is before its heading too, and doesn't count.
pub fn has_own_stamp(line: Line, heading: Line) -> Bool {
  line.has_stamp_beyond(heading)
    or (line.indent <= heading.indent and times.is_stamped(line.own_words()))
}

// Whether a line at the margin ends a brace of Node's that was left open. Properties are indented,
// so any level counts, and so does a whole trace, which the brace would swallow.
pub fn ends_properties(line: Line) -> Bool { line.has_level() or line.holds_trace }

// Whether a line that's level with Node's "[errors]: [" ends that list. If the indentation is lost,
// the members' headings are level with it too, so a level in one of those doesn't count.
pub fn ends_group(line: Line) -> Bool { line.has_level() and not headings.is_heading(line) }
