// The errors of a trace, in the order in which they happened.
import icons { Icon }
import ../ownership { Spot }
import ../traces { Trace }
import ../tucking { Tucking }
import ../wording
import ./stack { Stack }

pub view Chain(found: Trace, nearest: Spot?, tucked: Tucking, on.show_line: Int) {
  <div>
    for at in found.chain() {
      <ErrorCard
        found={found}
        at={at}
        nearest={nearest}
        tucked={tucked}
        on.show_line={on.show_line(value)}
      />
      if at > 0 {
        <p class="connector">
          <Icon name={icons.arrow_down}/>{wording.link_phrase(found.errors[at].link)}
        </p>
      }
    }
    if not found.asides().is_empty() {
      <h2 class="eyebrow asides">"Also thrown, outside the chain of causes"</h2>
      <div class="stack">
        for at in found.asides() {
          <ErrorCard
            found={found}
            at={at}
            nearest={nearest}
            tucked={tucked}
            on.show_line={on.show_line(value)}
          />
        }
      </div>
    }
  </div>
}

view ErrorCard(found: Trace, at: Int, nearest: Spot?, tucked: Tucking, on.show_line: Int) {
  error = found.errors[at]
  depth = if nearest?.error == at { nearest?.depth } else { none }
  numbers = found.frame_numbers(at)
  restored = found.restored_count(at)
  enclosing = if error.enclosing is some(outer) {
    found.errors[outer].title()
  } else {
    "an unknown error"
  }

  <article id="error-{at}" class="panel" tabindex="-1">
    <header>
      <div class="title">
        <h3>{error.title()}</h3>
        if error.is_aside {
          <span class="badge">"{wording.link_phrase(error.link)} {enclosing}"</span>
        }
        <small class="muted count">{wording.frames(found.frame_count(at))}</small>
        <button class="link line" on.click={on.show_line(error.line)}>"Line {error.line}"</button>
      </div>
      if error.kind.has('.') { <p class="mono muted">{error.kind}</p> }
      if not error.message.is_empty() { <p class="mono message">{error.message}</p> }
    </header>
    <Stack
      entries={error.printed}
      first_depth={0}
      numbers={numbers}
      nearest={depth}
      tucked={tucked}
    />
    <div class.restored={restored > 0}>
      if restored > 0 {
        <h4><Icon name={icons.history}/>"{wording.frames(restored)} restored from {enclosing}"</h4>
      }
      <Stack
        entries={found.left_out(at)}
        first_depth={error.printed.size}
        numbers={numbers}
        nearest={depth}
        tucked={tucked}
      />
    </div>
  </article>
}
