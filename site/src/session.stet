// The text that's being read. It's never saved, since a trace may have secrets in it.
import widgets/toasts
import ./failures { Failure, Order, failures_in, in_order }
import ./finding { find_sightings, find_traces }
import ./packages
import ./team
import ./traces { Trace }

const largest_file_mb = 10

// What's in the paste box, and what was last read from it.
pub var draft = ""
pub var text = ""

pub var is_editing = true

// The position of the trace that was last opened, which keeps it open however they're regrouped.
pub var chosen = 0
var is_open = false

pub var order = Order.most_frequent

pub live sightings = find_sightings(@text)
pub live suggestions = packages.suggestions(@sightings.map(one => one.trace))
live grouped = failures_in(@sightings, team.prefixes)
pub live failures = in_order(@grouped, @order)
pub live chosen_failure: Failure? = @grouped.first_where(one => one.positions.has(@chosen))

pub live shows_list = not @is_editing and not @is_open and @sightings.size > 1

pub live shown: Trace? = if @is_editing or @shows_list {
  none
} else {
  @sightings.get(@chosen)?.trace
}

pub live is_refused = @draft == @text and @sightings.is_empty() and not @text.is_blank()

pub fn set_draft(typed: Str) { @draft = typed }

pub fn read_draft() {
  if @text != @draft { (@chosen, @is_open, @order) = (0, false, :most_frequent) }
  @text = @draft
  @is_editing = @sightings.is_empty()
  Window.scroll_to("top")
}

pub fn choose(at: Int) { @chosen = at }

pub fn open(at: Int) {
  (@chosen, @is_open) = (at, true)
  Window.scroll_to("top")
}

// Goes back to the row of the trace that was open, which may be far down a long list.
pub action show_list() {
  restart if running

  @is_open = false
  first = @chosen_failure?.first() else return
  await next_draw()
  Window.reveal_row("failures", "{first}")
  Window.focus("failure-{first}")
}

pub fn set_order(wanted: Order) { @order = wanted }

pub fn edit_text() { @is_editing = true }

// Reads other text in place of this, and offers to bring this back.
pub action start_over(other: Text) {
  restart if running

  // Undo may itself put away something that was typed in the meantime.
  var next = other
  loop {
    previous = replace(edit @draft, next)
    read_draft()
    if previous.is_blank() or previous == other { return }
    if not await toasts.show_with_button("The earlier text was put away.", "Undo") { return }
    next = previous
  }
}

// A stray paste mustn't take away the trace that's on the screen.
pub fn offer(other: Text) {
  if @is_editing or not find_traces(other).is_empty() {
    start_over(other)
  } else {
    toasts.show("No stack trace was found in that text.", kind: :warning)
  }
}

pub action open_file(file: File) {
  restart if running

  if Files.size(file) > largest_file_mb * 1_000_000 {
    toasts.show(
      "That file is over {largest_file_mb} MB. Paste the part with the trace.",
      kind: :warning,
    )
  } else if await Files.read_bytes(file) is some(bytes) and not bytes.is_empty() {
    offer(bytes.utf8_lossy().trim_prefix("\u{feff}"))
  } else {
    toasts.show("Nothing could be read from that file.", kind: :error)
  }
}
