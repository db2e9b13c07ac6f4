// The text that's being read. It's never saved, since a trace may have secrets in it.
import widgets/toasts
import ./finding { find_traces }
import ./traces { Trace }

const largest_file_mb = 10

// What's in the paste box, and what was last read from it.
pub var draft = ""
pub var text = ""

pub var is_editing = true

// The position of the trace that's shown.
pub var chosen = 0

pub live traces = find_traces(@text)
pub live shown: Trace? = if @is_editing { none } else { @traces.get(@chosen) }
pub live is_refused = @draft == @text and @traces.is_empty() and not @text.is_blank()

pub fn set_draft(typed: Str) { @draft = typed }

pub fn read_draft() {
  if @text != @draft { @chosen = 0 }
  @text = @draft
  @is_editing = @traces.is_empty()
  Window.scroll_to("top")
}

pub fn choose(at: Int) { @chosen = at }

pub fn edit_text() { @is_editing = true }

// Reads other text in place of this, and offers to bring this back.
pub action start_over(other: Text) {
  restart if running

  // Undo may itself put away something that was typed in the meantime.
  var next = other
  loop {
    previous = replace(edit @draft, next)
    read_draft()
    if previous.is_blank() or previous == other { return }
    if not await toasts.show_with_button("The earlier text was put away.", "Undo") { return }
    next = previous
  }
}

// A stray paste mustn't take away the trace that's on the screen.
pub fn offer(other: Text) {
  if @is_editing or not find_traces(other).is_empty() {
    start_over(other)
  } else {
    toasts.show("No stack trace was found in that text.", kind: :warning)
  }
}

pub action open_file(file: File) {
  restart if running

  if Files.size(file) > largest_file_mb * 1_000_000 {
    toasts.show(
      "That file is over {largest_file_mb} MB. Paste the part with the trace.",
      kind: :warning,
    )
  } else if await Files.read_bytes(file) is some(bytes) and not bytes.is_empty() {
    offer(bytes.utf8_lossy().trim_prefix("\u{feff}"))
  } else {
    toasts.show("Nothing could be read from that file.", kind: :error)
  }
}
