// The screen that shows a trace.
import ../traces { Trace }
import ./chain { Chain }
import ./findings { Cause }

pub view Reader(found: Trace) {
  <main class="stack">
    <Cause found={found}/>
    <Chain found={found}/>
  </main>
}
