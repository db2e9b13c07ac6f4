// Reads a trace from Java, Kotlin or Scala, as the JVM, Logback or Log4j prints it.
import ../errors { Link, Thrown }
import ../traces { Doubt, Reading }
import ./choosing
import ./headings
import ./jvm_frames { read_entry, read_frame }
import ./lines { Line }
import ./messages

// The JVM keeps no more frames than this, so a deeper stack never shows its thread's start.
const frame_limit = 1024
const thread_starts: List<Text> = [".main", "Thread.run", "CoroutineScheduler$Worker.run"]

// The JVM prints each error once. Wherever it comes again, there's just its heading after this.
const reference_mark = "[CIRCULAR REFERENCE:"

// An error, with the indentation that shows which other error encloses it.
type Block {
  error: Thrown,
  heading_indent: Int,
  // Those of the stack's first and last lines, and the greatest that any of its lines has.
  frame_indent: Int? = none,
  last_indent: Int? = none,
  widest_indent: Int = 0,
  is_reference: Bool = false,
  // Whether all that comes before its stack is message, though some of it looks like a heading.
  has_rival: Bool = false,
  // Whether the log has gone on to another entry before the next stack, which is that entry's.
  is_overtaken: Bool = false,
}

pub fn recognizes(line: Line) -> Bool {
  read_frame(line.text) is not none or omitted_count(line) is not none or is_java_link(line)
}

// Reads the trace that was recognized at `first`. Its heading may be as far back as `from`.
pub fn read(lines: [Line], from: Int, first: Int) -> Reading {
  // An error comes after the one that encloses it, and no error in the chain of causes is enclosed
  // by a suppressed one. So none can be given a suppressed error's frames.
  claim every at, inner in result.errors {
    if inner.enclosing is some(outer) {
      outer < at and (inner.is_aside or not result.errors[outer].is_aside)
    }
  }

  opening = choosing.for_stack(lines, from, first)
  var error = opening else Thrown { line: lines[first].number }
  error.is_message_cut =
    lines[from..first].any(line => line.number >= error.line and line.marks_cut())
  var blocks: List<Block> = [Block { error, heading_indent: -1 }], end = first
  while end < lines.size and read_line(edit blocks, lines[end..]) { end += 1 }

  var doubts = List<Doubt>()

  if choosing.lacks_start(opening, lines[from..first]) {
    doubts.push(:no_start)
    forget_unaligned(edit blocks)
  }

  forget_further_out(edit blocks, first_line: error.line)

  // Until an error is suppressed, each encloses the next, however they're indented.
  branch = blocks.find_where(block => block.error.link == :suppressed)
  if branch is some(suppressed) and blocks.any(is_flattened) {
    doubts.push(:flattened)
    forget_from(edit blocks, suppressed)
  }

  last = blocks[blocks.size - 1]
  if not is_complete(last.error) {
    doubts.push(if last.is_reference { :unprinted_cause } else { :no_end })
  }

  if lines[first..end].any(line => line.marks_cut()) { doubts.push(:cut) }
  Reading { layout: :jvm, errors: blocks.map(block => block.error), doubts, start: first, end }
}

// While it's being read, a cause may be under an aside, but only one that has lost its indentation.
spec fn are_nested(blocks: [Block]) -> Bool {
  every at, block in blocks {
    (not block.error.is_aside or block.error.link == :suppressed or block.heading_indent > 0)
      and if block.error.enclosing is some(outer) {
        outer < at
          and (block.error.is_aside
            or not blocks[outer].error.is_aside
            or blocks[outer].heading_indent <= 0)
      }
  }
}

// Reads the first of the lines, and returns false if it's no part of the trace.
fn read_line(edit blocks: List<Block>, lines: [Line]) -> Bool {
  proved require are_nested(blocks)
  claim are_nested(blocks)

  line = lines[0]
  if read_link(line.text) is some((link, heading)) {
    opened = open_block(blocks, link, heading, lines)
    if not adds_nothing(opened, blocks) { blocks.push(opened) }
    return true
  }

  // An older JVM doesn't say how a reference is linked.
  if has_reference(line) and not line.marks_cut() { return true }

  edit block = blocks[blocks.size - 1]
  is_quotation = line.own_words().is_empty()
  is_message = block.frame_indent is none
    and (is_quotation
      or (not block.is_overtaken
        and (block.has_rival or messages.runs_to_stack(lines, recognizes))))
  if not (is_message and line.quotes_input()) and add_to_stack(edit block.error, line) {
    if block.frame_indent is none { block.frame_indent = line.indent }
    block.last_indent = line.indent
    block.widest_indent = max(block.widest_indent, line.indent)
    return true
  }

  if is_message {
    messages.add_line_noting_guess(edit block.error, block.heading_indent, line)
  }

  is_message
}

fn open_block(blocks: [Block], link: Link, heading: Str, lines: [Line]) -> Block {
  line = lines[0]

  // A cause is level with the error that it caused, and a suppressed error is further in.
  deepest_indent = if link == :cause { line.indent } else { line.indent - 1 }
  enclosing = blocks.find_last_where(block => block.heading_indent <= deepest_indent)
    else panic("the first block encloses every other")
  is_aside = link == :suppressed or (blocks[enclosing].error.is_aside and line.indent > 0)
  is_message_cut = line.marks_cut()
  referred = heading.trim_suffix("]").strip_prefix(reference_mark)
  error = Thrown {
    ..headings.read((referred else heading).trim(), line.number),
    link,
    enclosing,
    is_aside,
    is_message_cut,
  }

  // A parser's quotation that's left open shows that the trace was cut before the next heading.
  has_rival = messages.with_rival(heading, lines[1..], recognizes) is some(message)
    and not message.any(later => later.quotes_input() and not later.text.has(']'))
  is_overtaken = choosing.has_entry_with_stack(lines[1..], recognizes)
  Block {
    error,
    heading_indent: line.indent,
    is_reference: referred is not none,
    has_rival,
    is_overtaken,
  }
}

// A reference only matters if it leads the chain on to an error that was printed outside it.
fn adds_nothing(block: Block, earlier: [Block]) -> Bool {
  if not block.is_reference or block.error.is_cut() { return false }
  if block.error.is_aside { return true }
  named = earlier.filter(other => other.error.headline() == block.error.headline())
  not named.is_empty() and named.all(other => not other.error.is_aside)
}

fn add_to_stack(edit error: Thrown, line: Line) -> Bool {
  // "... 12 more" ends a stack, so any frames after it have lost their heading.
  if error.omitted > 0 and recognizes(line) { return false }
  if omitted_count(line) is some(count) {
    error.omitted = count
  } else if read_entry(line) is some(entry) {
    error.printed.push(entry)
  } else if is_broken(line) {
    error.printed.push(:gap(:cut(line.text)))
  } else {
    return false
  }

  true
}

fn read_link(text: Str) -> (Link, Str)? {
  if text.strip_prefix("Caused by:") is some(heading) { return (Link.cause, heading.trim()) }
  (Link.suppressed, (try text.strip_prefix("Suppressed:")).trim())
}

// Other runtimes' loggers say "Caused by:" too, but not before a qualified name.
pub fn is_java_link(line: Line) -> Bool {
  read_link(line.text) is some((_, heading)) and headings.read(heading, 0).kind.has('.')
}

pub fn has_reference(line: Line) -> Bool { line.own_words().contains(reference_mark) }

fn omitted_count(line: Line) -> Size? {
  line.count_between("... ", " more") else line.count_between("... ", " common frames omitted")
}

fn is_broken(line: Line) -> Bool {
  line.begins_like_frame() or line.breaks_off("Caused by:") or line.breaks_off("Suppressed:")
}

// A whole stack ends with a count, at the bottom of its thread, or at the JVM's limit.
fn is_complete(error: Thrown) -> Bool {
  if error.omitted > 0 or error.printed.size == frame_limit { return true }
  error.printed.last() is some(:call(frame))
    and thread_starts.any(start => frame.name.ends_with(start))
}

// As it's printed, a suppressed error is indented, and any error's frames are further in than it.
fn is_flattened(block: Block) -> Bool {
  is_level = block.frame_indent is some(indent) and indent <= block.heading_indent
  if block.error.link == :suppressed { return is_level or block.heading_indent <= 0 }

  // What's level with this heading may only be the mark of a cut.
  is_level and not block.error.is_cut()
}

fn forget_from(edit blocks: List<Block>, first: Size) {
  proved require are_nested(blocks)
  claim are_nested(blocks)
  claim every at, block in blocks {
    if at < first { block == (old blocks)[at] } else { block.error.enclosing is none }
  }

  for at in first..blocks.size { blocks[at].error.enclosing = none }
}

// Frames with no heading may be a suppressed error's. They only enclose what's lined up with them.
fn forget_unaligned(edit blocks: List<Block>) {
  proved require are_nested(blocks)
  claim are_nested(blocks)

  // The first may have lost some of its margin, so it takes a second to show where they line up.
  first_indent = if blocks[0].error.printed.size > 1 { copy blocks[0].frame_indent } else { none }
  for at in 0..blocks.size {
    if blocks[at].error.enclosing == 0 and blocks[at].aligned_indent() != first_indent {
      blocks[at].error.enclosing = none
    }
  }
}

// The first line, or one after a cut, may have lost its margin, and even the word "Suppressed". So
// its error doesn't enclose what's further out than its frames.
fn forget_further_out(edit blocks: List<Block>, first_line: Int) {
  proved require are_nested(blocks)
  claim are_nested(blocks)

  for at in 0..blocks.size {
    outer = blocks[at].error.enclosing else continue
    indent = blocks[at].aligned_indent() else continue
    follows_cut = outer > 0 and blocks[outer - 1].error.is_cut()

    // A suppressed error's last frame would be further in, so any odd frame above is an editor's.
    lines_up = blocks[outer].frame_indent == indent and blocks[outer].last_indent == indent
    is_unsure = (blocks[outer].error.line == first_line and not lines_up) or follows_cut
    if is_unsure and indent < blocks[outer].widest_indent { blocks[at].error.enclosing = none }
  }
}

// The indentation that lines up with the enclosing error's frames.
fn Block.aligned_indent(self) -> Int? {
  if @error.link == :suppressed { some(@heading_indent) } else { @frame_indent }
}
