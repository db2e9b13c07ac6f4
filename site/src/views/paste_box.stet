// The first screen, which is also where the text is edited.
import icons { Icon }
import uploads
import ../samples { Sample }
import ../session

pub view PasteBox() {
  <main>
    <hgroup>
      <h2>"Four hundred lines. " <mark>"One of them is yours."</mark></h2>
      <p>"Paste a stack trace to see what failed first, and where your team's code comes in."</p>
    </hgroup>
    <form class="panel" on.submit={session.read_draft()}>
      <textarea
        class="mono"
        aria-label="Stack trace"
        placeholder="Paste a trace, or drop a log file."
        autofocus
        spellcheck="false"
        wrap="off"
        value={session.draft}
        on.input={session.set_draft(value)}
      ></textarea>
      <div class="actions">
        <small class="muted"><Icon name={icons.lock}/>"The trace stays in this tab."</small>
        <uploads.FileButton
          class="ghost"
          multiple={false}
          on.files={for file in value { session.open_file(file) }}
        >
          "Open a file"
        </uploads.FileButton>
        <button class="primary" disabled={session.draft.is_blank()}>"Untangle"</button>
      </div>
    </form>
    if session.is_refused {
      <p class="alert warning" role="alert">
        "No stack trace was found in that text. Include the lines that list the calls, which begin with “at” or “File”."
      </p>
    }
    <Samples/>
  </main>
}

view Samples() {
  <section class="stack">
    <h3 class="eyebrow">"Or try an example"</h3>
    <div class="samples">
      for sample in Sample.all {
        <button
          class="plain panel"
          aria-label="{sample.title} example"
          on.click={session.start_over(sample.text)}
        >
          <strong>{sample.title}</strong>
          <small class="muted">{sample.detail}</small>
        </button>
      }
    </div>
  </section>
}
