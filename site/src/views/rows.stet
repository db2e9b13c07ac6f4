// The rows of a stack. `nearest` is the depth of the team's nearest frame, if it's in this stack.
// `numbers` has the number to show for each depth.
import icons { Icon }
import ../cycles { Run }
import ../frames { Entry, Frame }
import ../ownership { is_ours }
import ../team
import ../tucking { Stretch }
import ../wording

pub view RunRow(run: Run, depth: Int, numbers: [i128], nearest: Int?) {
  has_nearest = nearest is some(at) and depth <= at < depth + run.size()

  <div
    id={if has_nearest { "nearest-frame" } else { none }}
    tabindex={if has_nearest { -1 } else { none }}
  >
    if run.is_cycle() {
      <Cycle
        run={run}
        depth={depth}
        numbers={numbers}
        nearest={if has_nearest { nearest } else { none }}
      />
    } else {
      for i, entry in run.unfold() key i {
        <Row entry={entry} number={numbers[depth + i]} is_nearest={nearest == depth + i}/>
      }
    }
  </div>
}

pub view TuckRow(stretch: Stretch, edit is_open: Bool) {
  <button class="plain fold tuck" aria-expanded={@is_open} on.click={@is_open = not @is_open}>
    <span class="gutter"><Icon name={icons.chevron_right}/></span>
    <span class="size">{wording.frames(stretch.runs.size)}</span>
    <span class="names">{stretch.packages().join(", ")}</span>
  </button>
}

view Cycle(run: Run, depth: Int, numbers: [i128], nearest: Int?) {
  var is_open = false
  live frames = run.turn.filter_map(entry => entry.frame())
  live hides_nearest = nearest is not none and not @is_open

  <div class="cycle">
    <button
      class="plain fold"
      class.ours={run.turn.any(entry => is_ours(entry, team.prefixes))}
      class.nearest={@hides_nearest}
      aria-expanded={@is_open}
      on.click={@is_open = not @is_open}
    >
      <span class="gutter"><Icon name={icons.chevron_right}/></span>
      <Icon name={icons.repeat}/>
      <span class="turns">
        <strong>"{wording.frames(run.turn.size)} × {run.times.with_commas()}"</strong>
        if run.lines_vary() { <span class="varies">"Lines vary"</span> }
      </span>
      <span class="mono names">{@frames.map(frame => "{frame.short_name()}").join(" ← ")}</span>
      if @hides_nearest { <span class="pointer">"Nearest inside"</span> }
      <small>"{if @is_open { "Fold" } else { "Unfold" }} {wording.frames(run.size())}"</small>
    </button>
    if @is_open {
      <div>
        for i, entry in run.unfold() key i row_height 28 {
          <Row entry={entry} number={numbers[depth + i]} is_nearest={nearest == depth + i}/>
        }
      </div>
    }
  </div>
}

view Row(entry: Entry, number: i128, is_nearest: Bool) {
  match entry {
    :gap(gap) => <p class="gap">
      <span class="gutter"><Icon name={icons.scissors}/></span>{wording.gap_note(gap)}
    </p>
    :emitted(note) => <p class="emitted">
      <span class="gutter"><Icon name={icons.corner_down_right}/></span>{note}
    </p>
    :call(frame) => <div
      class="frame mono"
      class.ours={is_ours(entry, team.prefixes)}
      class.nearest={is_nearest}
    >
      <span class="gutter">"{number}"</span>
      <Call frame={frame} is_nearest={is_nearest}/>
    </div>
  }
}

view Call(frame: Frame, is_nearest: Bool) {
  <div class="call">
    <span class="name">
      <span class="package">{frame.name.trim_suffix(frame.short_name())}</span>
      {frame.short_name()}
      <span class="package">{frame.parameters}</span>
    </span>
    if is_nearest { <span class="pointer">"Nearest"</span> }
    <span class="place">{frame.place}</span>
    if not frame.code.is_empty() { <span class="source">{frame.code}</span> }
  </div>
}
