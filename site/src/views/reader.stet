// The screen that shows a trace.
import ../ownership
import ../packages
import ../team
import ../traces { Trace }
import ./chain { Chain }
import ./findings { Cause, Nearest }
import ./team_panel { TeamPanel }

pub view Reader(found: Trace) {
  live suggestions = packages.suggestions(found)
  live nearest = ownership.nearest(found, team.prefixes)

  <main>
    <div class="findings">
      <Cause found={found}/>
      <Nearest
        found={found}
        nearest={@nearest}
        suggestions={@suggestions}
        on.show={show_nearest()}
      />
    </div>
    <aside><TeamPanel suggestions={@suggestions}/></aside>
    <div class="details"><Chain found={found} nearest={@nearest}/></div>
  </main>
}

fn show_nearest() {
  Window.scroll_to("nearest-frame")
  Window.focus("nearest-frame")
}
