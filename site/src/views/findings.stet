// The answers at the top of the screen.
import icons { Icon }
import ../traces { Trace }
import ../wording

pub view Cause(found: Trace) {
  error = found.errors[found.deepest()]
  verdict = found.verdict()

  <section id="cause" class="panel finding" class.doubtful={verdict is :doubtful(_)}>
    <h2 class="eyebrow">
      <Icon name={if verdict is :likely { icons.flame } else { icons.scissors }}/>
      {wording.cause_label(verdict)}
    </h2>
    <p class="answer">{error.title()}</p>
    if not error.message.is_empty() { <p class="mono message">{error.message}</p> }
    match verdict {
      :likely => <small class="muted">{wording.likely_caveat}</small>
      :doubtful(doubts) => <div class="doubts">
        <strong>{wording.missing_warning}</strong>
        <ul>
          for i, doubt in doubts key i { <li>{doubt.reason}</li> }
        </ul>
      </div>
    }
  </section>
}
