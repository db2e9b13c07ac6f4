// The chain of causes at a glance. Each error in it leads to its stack.
import icons { Icon }
import ../traces { Trace }

pub view Outline(found: Trace, on.choose: Int) {
  <nav class="stack" aria-label="Chain of causes">
    <h2 class="eyebrow"><Icon name={icons.link}/>"Chain of causes"</h2>
    <ol>
      if found.verdict() is :doubtful(_) {
        <li class="unknown">"A deeper cause may be missing"</li>
      }
      for at in found.chain() {
        <li>
          <button class="plain" on.click={on.choose(at)}>
            <strong>{found.errors[at].title()}</strong>
            <small class="muted">{found.errors[at].message}</small>
          </button>
        </li>
      }
    </ol>
  </nav>
}
