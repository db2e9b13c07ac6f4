// The screen that a text with several traces opens on.
import fields
import extra/data_table
import ../failures { Failure, Order }
import ../ownership
import ../session
import ../team
import ../wording
import ./team_panel { TeamPanel }

// A longer list of services scrolls in a box.
const longest_unboxed = 160

// A row of the table, which is known by the position of its failure's first trace.
data Listed { first: Int, traces: Int, messages: Text?, times: Text?, services: Text? }
Listed is fields.Fields

pub view FailureList() {
  live rows = session.failures.map(listed)
  live columns = columns_for(@rows)
  live table = data_table.table(@rows, row => "{row.first}", @columns, is_paged: false)

  <main>
    <TeamPanel suggestions={session.suggestions} is_strip={true}/>
    <header>
      <h2 aria-live="polite">{wording.list_heading(session.failures)}</h2>
      <div class="segmented" role="group" aria-label="Order">
        for order in Order.all {
          <button aria-pressed={session.order == order} on.click={session.set_order(order)}>
            {order.label}
          </button>
        }
      </div>
    </header>
    <div class="panel">
      <data_table.Table id="failures" table={@table} label="Failures" class="in-pane">
        view cell(row, field) {
          match field {
            "traces" => <strong class="count">{wording.traces(row.traces)}</strong>
            "error" => <ErrorCell row={row}/>
            "nearest" => <NearestCell first={row.first}/>
            "times" => if row.times is some(times) { <TimesCell times={times}/> }
            else => if row.services is some(services) { <ServicesCell services={services}/> }
          }
        }
      </data_table.Table>
    </div>
  </main>
}

view ErrorCell(row: Listed) {
  found = session.sightings.get(row.first)?.trace else return
  error = found.errors[found.deepest()]

  <div class="error">
    <button id="failure-{row.first}" class="plain row-link" on.click={session.open(row.first)}>
      {error.title()}
    </button>
    <span class="badge" class.warning={found.verdict() is :doubtful(_)}>
      {wording.verdict_word(found.verdict())}
    </span>
    if not error.message.is_empty() { <p class="mono words">{error.message}</p> }
    if row.messages is some(messages) { <small class="muted">{messages}</small> }
    if found.chain().size > 1 {
      <p class="muted outermost">"led to {found.errors[0].headline()}"</p>
    }
  </div>
}

view NearestCell(first: Int) {
  found = session.sightings.get(first)?.trace else return

  if ownership.nearest_frame(found, team.prefixes) is some(frame) {
    <div class="frame">
      <strong>{wording.frame_title(frame)}</strong>
      <span class="mono">{frame.place}</span>
    </div>
  } else {
    <div class="frame muted">
      <span>
        if team.prefixes.is_empty() { "No prefix is marked" } else { "No frame of yours" }
      </span>
      if found.innermost_frame() is some(frame) {
        <span class="thrown">"Thrown in {wording.frame_title(frame)}"</span>
        <span class="mono">{frame.place}</span>
      }
    </div>
  }
}

// The line only breaks between the two times.
view TimesCell(times: Str) {
  (earliest, latest) = times.cut_text(" to ")

  <span class="times">
    <span>{earliest}</span>
    if latest is some(time) { " to " <span>{time}</span> }
  </span>
}

// A job that's a new process at each run has hundreds, which would push the other rows out of
// sight.
view ServicesCell(services: Str) {
  if services.size > longest_unboxed {
    <div class="services boxed" role="region" aria-label="Services" tabindex="0">{services}</div>
  } else {
    <span class="services">{services}</span>
  }
}

fn listed(failure: Failure) -> Listed {
  Listed {
    first: failure.first(),
    traces: failure.positions.size,
    messages: wording.messages(failure),
    times: wording.times(failure),
    services: wording.services(failure),
  }
}

fn columns_for(rows: [Listed]) -> List<data_table.Column> {
  var all: List<data_table.Column> = [
    column("traces", "Traces", width: 116),
    column("error", "Error"),
    column("nearest", "Nearest frame"),
  ]
  if rows.any(row => row.times is not none) { all.push(column("times", "Times", width: 176)) }
  if rows.any(row => row.services is not none) { all.push(column("services", "Services")) }
  all
}

// The switch sets the order, so no column sorts.
fn column(field: Str, label: Str, width: data_table.Width? = none) -> data_table.Column {
  data_table.column(
    field,
    label,
    sortable: false,
    width: width,
    cell_class: "wrap",
    has_data: false,
  )
}
