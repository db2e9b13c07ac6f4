import icons { Icon }
import ./session
import ./views/paste_box { PasteBox }
import ./views/reader { Reader }

view Page() {
  <div class="page">
    <header class="bar">
      <h1><Icon name={icons.layers}/>"Stack Trace Reader"</h1>
      if not session.is_editing {
        <div class="row">
          <button class="ghost" on.click={session.edit_text()}>
            <Icon name={icons.pencil}/>"Edit text"
          </button>
          <button on.click={session.read("")}><Icon name={icons.plus}/>"New trace"</button>
        </div>
      }
    </header>
    if not session.is_editing and session.traces.first() is some(found) {
      <Reader found={found} key={session.text}/>
    } else {
      <PasteBox key={session.text}/>
    }
  </div>
}
