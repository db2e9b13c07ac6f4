// The screen that shows a trace.
import extra/code_view
import widgets/tabs
import ../ownership
import ../packages
import ../session
import ../team
import ../traces { Trace }
import ../tucking { Tucking }
import ./chain { Chain }
import ./findings { Cause, Nearest }
import ./outline { Outline }
import ./team_panel { TeamPanel }

table Tab   | label: Str {
  untangled | "Untangled"
  pasted    | "As pasted"
}

pub view Reader(found: Trace) {
  var tab = Tab.untangled
  var shows_all = false
  var marked_line: Int? = none

  live suggestions = packages.suggestions([found])
  live nearest = ownership.nearest(found, team.prefixes)
  live tucked: Tucking = if @shows_all {
    :nothing
  } else if @nearest is none {
    :libraries
  } else {
    :all_others
  }

  action show(id: Text) {
    restart if running

    @tab = :untangled
    await next_draw()
    Window.scroll_to(id)
    Window.focus(id)
  }

  action show_line(line: Int) {
    restart if running

    @tab = :pasted
    @marked_line = line
    await next_draw()
    Window.scroll_to("details")
    Window.scroll_to_row("pasted", "{line}", -120.0)
  }

  <main>
    <div class="findings">
      <Cause found={found}/>
      <Nearest
        found={found}
        nearest={@nearest}
        suggestions={@suggestions}
        on.show={show("nearest-frame")}
      />
    </div>
    <aside>
      <Outline found={found} on.choose={show("error-{value}")}/>
      <TeamPanel suggestions={@suggestions}/>
    </aside>
    <div id="details" tabindex="-1">
      <div class="tools">
        <tabs.Tabs
          id="views"
          aria-label="Views"
          items={Tab.all}
          selected={@tab}
          on.select={@tab = value}
        >
          view label(choice) { {choice.label} }
        </tabs.Tabs>
        if @tab == :untangled {
          <small class="muted">"{found.layout.label}, with the innermost call first"</small>
          <label>
            <input type="checkbox" role="switch" checked={edit @shows_all}/>
            "Show other people's frames"
          </label>
        }
      </div>
      <tabs.Panel id="views">
        // The chain is only hidden, so that what's been unfolded stays that way.
        <div hidden={@tab != :untangled}>
          <Chain found={found} nearest={@nearest} tucked={@tucked} on.show_line={show_line(value)}/>
        </div>
        if @tab == :pasted {
          <code_view.Code
            id="pasted"
            title="Pasted text"
            text={session.text}
            marked={@marked_line.map(line => (line, line))}
          />
        }
      </tabs.Panel>
    </div>
  </main>
}
