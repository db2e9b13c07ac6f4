// The screen that shows a trace.
import ../ownership
import ../packages
import ../team
import ../traces { Trace }
import ../tucking { Tucking }
import ./chain { Chain }
import ./findings { Cause, Nearest }
import ./team_panel { TeamPanel }

pub view Reader(found: Trace) {
  var shows_all = false
  live suggestions = packages.suggestions(found)
  live nearest = ownership.nearest(found, team.prefixes)
  live tucked: Tucking = if @shows_all {
    :nothing
  } else if @nearest is none {
    :libraries
  } else {
    :all_others
  }

  <main>
    <div class="findings">
      <Cause found={found}/>
      <Nearest
        found={found}
        nearest={@nearest}
        suggestions={@suggestions}
        on.show={show_nearest()}
      />
    </div>
    <aside><TeamPanel suggestions={@suggestions}/></aside>
    <div class="details stack">
      <label>
        <input type="checkbox" role="switch" checked={edit @shows_all}/>"Show other people's frames"
      </label>
      <Chain found={found} nearest={@nearest} tucked={@tucked}/>
    </div>
  </main>
}

fn show_nearest() {
  Window.scroll_to("nearest-frame")
  Window.focus("nearest-frame")
}
