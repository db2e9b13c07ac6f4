// One error of a trace, as it was printed.
import ./frames { Entry }

// How an error is related to the one that encloses it.
pub type Link =
  | outermost
  | cause
  // It was being handled when the enclosing error was thrown.
  | context
  // It was thrown while cleaning up after the enclosing error.
  | suppressed
  // The enclosing error holds it, as one of a group or in a property.
  | member

pub data Thrown {
  // The error's type, or "" if the text doesn't give it.
  kind: Text = "",
  message: Text = "",
  // Whether a JVM's heading or message has the mark of a cut. What follows may be another error's.
  is_message_cut: Bool = false,
  // Whether a line of the message could as well be the heading of another error.
  is_name_guessed: Bool = false,
  // The line of the pasted text that names it, counting from 1.
  line: Int = 1,
  link: Link = :outermost,
  // The position of the enclosing error in the trace, if the text shows which one that is.
  enclosing: Size? = none,
  // Suppressed errors, members and their own causes are no part of the chain of causes.
  is_aside: Bool = false,
  printed: List<Entry> = [],
  // The count in "... 12 more".
  omitted: Size = 0,
}

pub fn Thrown.is_cut(self) -> Bool { @is_message_cut or @printed.any(entry => entry.is_cut()) }

// The error's type without its package.
pub fn Thrown.title(self) -> Str {
  if @kind.is_empty() { return "Unnamed error" }
  @kind.cut_last('.').1 else @kind
}

// The error's type and the first line of its message.
pub fn Thrown.headline(self) -> Text {
  if @message.is_empty() { @title() } else { "{@title()}: {@message.cut('\n').0}" }
}

expect Thrown { kind: "java.io.IOException" }.title() == "IOException"
expect Thrown { kind: "KeyError" }.title() == "KeyError"
