// The answers at the top of the screen.
import icons { Icon }
import ../ownership { Spot }
import ../packages { Suggestion }
import ../team
import ../traces { Trace }
import ../wording

pub view Cause(found: Trace) {
  error = found.errors[found.deepest()]
  verdict = found.verdict()

  <section id="cause" class="panel finding" class.doubtful={verdict is :doubtful(_)}>
    <h2 class="eyebrow">
      <Icon name={if verdict is :likely { icons.flame } else { icons.scissors }}/>
      {wording.cause_label(verdict)}
    </h2>
    <p class="answer">{error.title()}</p>
    if not error.message.is_empty() { <p class="mono message">{error.message}</p> }
    match verdict {
      :likely => <small class="muted">{wording.likely_caveat}</small>
      :doubtful(doubts) => <div class="doubts">
        <strong>{wording.missing_warning}</strong>
        <ul>
          for i, doubt in doubts key i { <li>{doubt.reason}</li> }
        </ul>
      </div>
    }
  </section>
}

pub view Nearest(found: Trace, nearest: Spot?, suggestions: [Suggestion], on.show) {
  <section
    id="nearest"
    class="panel finding"
    class.found={nearest is not none}
    tabindex="-1"
    aria-live="polite"
  >
    <h2 class="eyebrow"><Icon name={icons.crosshair}/>"Your nearest frame"</h2>
    if nearest is some(spot) and spot.frame_in(found) is some(frame) {
      <p class="answer">{wording.frame_title(frame)}</p>
      <p class="mono">{frame.place}</p>
      if not frame.code.is_empty() { <p class="mono muted">{frame.code}</p> }
      <div class="foot">
        <small class="muted">{wording.whereabouts(spot, found)}</small>
        <button class="primary" on.click={on.show()}>
          <Icon name={icons.arrow_down}/>"Show in stack"
        </button>
      </div>
    } else {
      <Unmarked suggestions={suggestions}/>
    }
  </section>
}

view Unmarked(suggestions: [Suggestion]) {
  <p class="answer">"Which code is yours?"</p>
  <p class="muted">
    if team.prefixes.is_empty() {
      "Mark your team's prefixes to see your frame that's nearest to the failure."
    } else {
      "None of your prefixes matches a frame in the chain of causes."
    }
  </p>
  if suggestions.first_where(one => one.is_worth_offering(team.prefixes)) is some(guess) {
    <div class="foot">
      <button class="primary" on.click={team.mark(guess.prefix)}>"{guess.prefix} is ours"</button>
    </div>
  }
}
