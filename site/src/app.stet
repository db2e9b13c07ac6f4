import icons { Icon }
import uploads
import widgets/toasts
import ./session
import ./summary { summarize, summarize_list }
import ./team
import ./views/failure_list { FailureList }
import ./views/paste_box { PasteBox }
import ./views/picker { Picker }
import ./views/reader { Reader }

view Page() {
  <div on.paste={take_paste(event)}>
    <uploads.DropZone
      class="page"
      on.files={if value.first() is some(file) { session.open_file(file) }}
    >
      <Bar/>
      if session.shown is some(found) {
        if session.sightings.size > 1 { <Picker/> }
        <Reader found={found} key={(session.chosen, session.text)}/>
      } else if session.shows_list {
        <FailureList key={session.text}/>
      } else {
        <PasteBox/>
      }
    </uploads.DropZone>
    <toasts.ToastList/>
  </div>
}

view Bar() {
  <header id="top" class="bar">
    <h1><Icon name={icons.layers}/>"Stack Trace Reader"</h1>
    if not session.is_editing {
      <div class="row">
        <button class="ghost" on.click={copy_summary(summary_of_screen())}>
          <Icon name={icons.clipboard_copy}/>"Copy summary"
        </button>
        <button class="ghost" on.click={session.edit_text()}>
          <Icon name={icons.pencil}/>"Edit text"
        </button>
        <button on.click={session.start_over("")}><Icon name={icons.plus}/>"New trace"</button>
      </div>
    }
  </header>
}

fn summary_of_screen() -> Text {
  found =
    session.shown else return summarize_list(session.failures, session.sightings, team.prefixes)
  summarize(found, team.prefixes)
}

action copy_summary(summary: Text) {
  skip if running

  if await Clipboard.write(summary) {
    toasts.show("The summary was copied.", kind: :success)
  } else {
    toasts.show("This browser wouldn't copy the summary.", kind: :error)
  }
}

// A paste is read at once, unless it adds to some text or goes to the field for prefixes.
fn take_paste(event: TextEvent) {
  is_box_empty = session.is_editing and session.draft.is_blank()
  if event.text.is_blank() or (event.in_text_field and not is_box_empty) { return }
  event.prevent_default()
  session.offer(event.text)
}
