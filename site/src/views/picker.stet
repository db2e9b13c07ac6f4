// Chooses among the traces of one failure, and leads back to the list of them all.
import icons { Icon }
import ../session
import ../traces { Trace }
import ../wording

pub view Picker() {
  positions = session.chosen_failure?.positions else return
  place = positions.find(session.chosen) else return
  seen = session.sightings[session.chosen]

  <div class="picker">
    <button autofocus on.click={session.show_list()}>
      <Icon name={icons.arrow_left}/>"All failures"
    </button>
    <label id="picker-label" for="picker">
      "This failure has {wording.traces(positions.size)}"
    </label>
    <Menu positions={positions}/>
    <button
      class="icon"
      aria-label="Previous trace"
      disabled={place == 0}
      on.click={session.choose(positions[place - 1])}
    >
      <Icon name={icons.chevron_left}/>
    </button>
    <button
      class="icon"
      aria-label="Next trace"
      disabled={place == positions.size - 1}
      on.click={session.choose(positions[place + 1])}
    >
      <Icon name={icons.chevron_right}/>
    </button>
    <p class="seen muted" aria-live="polite">
      if seen.time is some(time) { <span><Icon name={icons.clock}/>{time.text()}</span> }
      if seen.service is some(service) { <span><Icon name={icons.server}/>{service}</span> }
    </p>
  </div>
}

view Menu(positions: [Int]) {
  <select
    id="picker"
    aria-labelledby="picker-label"
    value={session.chosen}
    on.change={session.choose(value)}
  >
    for at in positions {
      <option value="{at}">{describe(session.sightings[at].trace)}</option>
    }
  </select>
}

fn describe(found: Trace) -> Text {
  error = found.errors[found.deepest()]
  "Line {error.line} · {error.headline().first_chars(100)}"
}
