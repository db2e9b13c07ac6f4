// Chooses among the traces of a text that has several.
import icons { Icon }
import ../session
import ../traces { Trace }

pub view Picker() {
  <div class="picker">
    <label for="picker">"This text has {session.traces.size.with_commas()} traces"</label>
    <select id="picker" value={session.chosen} on.change={session.choose(value)}>
      for at, found in session.traces key at { <option value="{at}">{describe(found)}</option> }
    </select>
    <button
      class="icon"
      aria-label="Previous trace"
      disabled={session.chosen == 0}
      on.click={session.choose(session.chosen - 1)}
    >
      <Icon name={icons.chevron_left}/>
    </button>
    <button
      class="icon"
      aria-label="Next trace"
      disabled={session.chosen == session.traces.size - 1}
      on.click={session.choose(session.chosen + 1)}
    >
      <Icon name={icons.chevron_right}/>
    </button>
  </div>
}

fn describe(found: Trace) -> Text {
  error = found.errors[found.deepest()]
  "Line {error.line} · {error.headline().first_chars(100)}"
}
