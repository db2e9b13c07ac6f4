// A list of frames, with its cycles folded.
import icons { Icon }
import ../cycles { Run, fold }
import ../frames { Entry }
import ../wording

pub view Stack(entries: [Entry], first_depth: Int) {
  live runs = fold(entries)

  <div>
    for run in @runs {
      depth = first_depth + run.start
      if run.is_cycle() {
        <Cycle run={run} depth={depth}/>
      } else {
        <Rows entries={run.unfold()} first_depth={depth}/>
      }
    }
  </div>
}

view Cycle(run: Run, depth: Int) {
  var is_open = false
  live names =
    run.turn.filter_map(entry => entry.frame()).map(frame => "{frame.short_name()}").join(" ← ")

  <div class="cycle">
    <button class="plain fold" aria-expanded={@is_open} on.click={@is_open = not @is_open}>
      <span class="gutter"><Icon name={icons.chevron_right}/></span>
      <strong>"{wording.frames(run.turn.size)} × {run.times.with_commas()}"</strong>
      <span class="mono names">{@names}</span>
      <small>"{if @is_open { "Fold" } else { "Unfold" }} {wording.frames(run.size())}"</small>
    </button>
    if @is_open {
      <div>
        for i, entry in run.unfold() key i row_height 28 { <Row entry={entry} depth={depth + i}/> }
      </div>
    }
  </div>
}

view Rows(entries: [Entry], first_depth: Int) {
  for i, entry in entries key i { <Row entry={entry} depth={first_depth + i}/> }
}

view Row(entry: Entry, depth: Int) {
  match entry {
    :gap(gap) => <p class="gap">
      <span class="gutter"><Icon name={icons.scissors}/></span>{wording.gap_note(gap)}
    </p>
    :call(frame) => <div class="frame mono">
      <span class="gutter">"{depth + 1}"</span>
      <div class="call">
        <span class="name">
          <span class="package">{frame.name.trim_suffix(frame.short_name())}</span>
          {frame.short_name()}
          <span class="package">{frame.parameters}</span>
        </span>
        <span class="place">{frame.place}</span>
        if not frame.code.is_empty() { <span class="source">{frame.code}</span> }
      </div>
    </div>
  }
}
