// The text that's being read. It's never saved, since a trace may have secrets in it.
import ./finding { find_traces }

pub var text = ""
pub var is_editing = true

pub live traces = find_traces(@text)

pub fn read(pasted: Str) {
  @text = pasted
  @is_editing = @traces.is_empty()
}

pub fn edit_text() { @is_editing = true }
