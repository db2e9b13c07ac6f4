// Reads a .NET exception. All the headings come first, from the outermost in, and then all the
// stacks, from the innermost out.
import ../errors { Thrown }
import ../frames { Entry, Frame, file_in }
import ../traces { Doubt, Reading }
import ./choosing
import ./headings
import ./jvm
import ./layouts
import ./lines { Line, is_number }
import ./messages

pub const arrow = "---> "
const end_of_inner = "--- End of inner exception stack trace ---"

pub fn recognizes(line: Line) -> Bool {
  line.text == end_of_inner or read_frame(line.text) is not none
}

// A frame such as "at Shop.Buy(Order)" looks just like a JVM's that has no line. Whether the lines
// begin with such frames, and the next frame or a method's capital letter shows them to be .NET's.
pub fn owns_stack(lines: [Line]) -> Bool {
  size = lines.find_where(line => method_with_bare_type(line) is none) else lines.size
  if size == 0 { return false }
  if lines.get(size) is some(next) and (jvm.recognizes(next) or recognizes(next)) {
    return not jvm.recognizes(next)
  }

  lines[..size].filter_map(method_with_bare_type)
    .any(method => method.trim_prefix("<").get(0) is some('A'..='Z'))
}

fn method_with_bare_type(line: Line) -> Text? {
  frame = try read_frame(line.text)
  if not is_bare_type(frame.parameters.trim_chars(ascii_set("()"))) { return none }
  try frame.name.cut_last('.').1
}

pub fn read(lines: [Line], from: Int, first: Int) -> Reading {
  var errors = read_headings(lines, from, first), end = first
  stacks = read_stacks(lines, edit end, edit errors)
  while errors.size < stacks.size { errors.insert(0, Thrown { line: errors[0].line }) }
  for at, stack in stacks { errors[errors.size - 1 - at].printed = stack }
  for at in 1..errors.size {
    errors[at].link = :cause
    errors[at].enclosing = at - 1
  }

  var doubts = List<Doubt>()
  if errors[0].kind.is_empty() { doubts.push(:no_start) }
  if errors[0].printed.is_empty() { doubts.push(:no_end) }
  if lines[first..end].any(line => line.marks_cut()) { doubts.push(:cut) }
  Reading { layout: :dotnet, errors, doubts, start: first, end }
}

// An arrow comes before each inner heading, on a new line or, in .NET Framework, on the same one.
fn read_headings(lines: [Line], from: Int, first: Int) -> List<Thrown> {
  opening = choosing.for_stack(lines, from, first)
  var errors: List<Thrown> = [opening else Thrown { line: lines[first].number }]
  errors[0].message = split_at_arrows(errors[0].message)[0].trim()
  var inner_indent = 0
  for line in lines[from..first] {
    if line.number < (opening?.line else 0) { continue }
    parts = split_at_arrows(line.text)
    if errors.size > 1 and not parts[0].is_empty() {
      words = Line { ..Line.of(line.number, parts[0]), indent: line.indent }
      messages.add_line_noting_guess(edit errors[errors.size - 1], inner_indent, words)
    }

    if parts.size > 1 { inner_indent = line.indent }
    for heading in parts[1..] { errors.push(headings.read(heading.trim(), line.number)) }
  }

  errors
}

// Returns the heading after the line's last arrow, and after the number that a group's member has.
pub fn inner_heading(line: Line) -> Text? {
  [_, .., last] = split_at_arrows(line.text) else return none
  heading = if last.starts_with("(Inner Exception #") {
    try last.cut_text(") ").1
  } else {
    last[..]
  }

  if headings.names_error(heading) { heading } else { none }
}

// An arrow after an escaped line break is in a trace that the message quotes.
fn split_at_arrows(text: Str) -> List<Text> {
  var parts = List<Text>()
  for part in text.split_text(arrow) {
    if parts.last() is some(previous) and previous.ends_with(`\n `) {
      parts[parts.size - 1].add(arrow + part)
    } else {
      parts.push(part)
    }
  }

  parts
}

// Any details after an inner error's frames are added to its message.
fn read_stacks(lines: [Line], edit at: Int, edit errors: List<Thrown>) -> List<List<Entry>> {
  var stacks = List<List<Entry>>(), stack = List<Entry>()
  while lines.get(at) is some(line) {
    if line.text == end_of_inner {
      stacks.push(replace(edit stack, []))
    } else if read_frame(line.text) is some(frame) {
      stack.push(:call(frame))
    } else if line.marks_cut() or line.begins_like_frame() {
      stack.push(:gap(:cut(line.text)))
    } else if not line.text.starts_with("--- End of stack trace from previous location") {
      inner = errors.size - 1 - stacks.size
      if inner <= 0 { break }
      details = details_in(lines[at..]) else break
      for detail in details {
        if detail.marks_cut() {
          stack.push(:gap(:cut(detail.text)))
        } else {
          messages.add_line(edit errors[inner], detail)
        }
      }

      at += details.size
      continue
    }

    at += 1
  }

  stacks + [stack]
}

// Returns the lines before the inner error's end, unless another trace begins first.
fn details_in(lines: [Line]) -> [Line]? {
  end = try lines.find_where(line => layouts.recognizes(line) or opens_inner(line))
  if lines[end].text == end_of_inner { lines[..end] } else { none }
}

pub fn begins_inner(line: Line) -> Bool { line.text.starts_with(arrow) and opens_inner(line) }

fn opens_inner(line: Line) -> Bool {
  line.text.cut_text(arrow).1 is some(rest) and headings.is_heading(Line.of(line.number, rest))
}

// Reads "at Acme.Shop.Buy(Int32 id) in /src/Shop.cs:line 12".
fn read_frame(text: Str) -> Frame? {
  (name, rest) = (try text.strip_prefix("at ")).trim_suffix("<---").cut('(')
  (parameters, some(after)) = (try rest).cut(')') else return none
  is_unnamed = name.has('.') and is_bare_type(parameters) and not after.ends_with("]")
  has_parameters =
    parameters.is_empty() or parameters.has(' ') or is_unnamed or is_lambda(name, parameters)
  if name.has(' ') or not has_parameters { return none }
  place = after.trim_prefix(" in ").replace(":line ", ":")
  Frame { name, parameters: "({parameters})", place, file: file_in(place), address: name }
}

// The event log gives just a parameter's type, such as "System.String[]". A JVM has a file there,
// whose ending is in small letters, or "SourceFile" if that's been hidden.
fn is_bare_type(text: Str) -> Bool {
  if text.has(' ') or text.has(':') or text == "SourceFile" { return false }
  qualified = text.cut_in(ascii_set("<[")).0
  (qualified.cut_last('.').1 else qualified).get(0) is some('A'..='Z' | '_')
}

// A compiled expression's parameter has no name, as in "lambda_method5(Closure)".
fn is_lambda(name: Str, parameters: Str) -> Bool {
  number = name.strip_prefix("lambda_method") else return false
  parameters == "Closure" and (number.is_empty() or is_number(number))
}
