// The screen that a text with several traces opens on.
import fields
import extra/data_table
import ../failures { Failure, Order }
import ../ownership
import ../session
import ../team
import ../wording
import ./team_panel { TeamPanel }

// A longer list of services scrolls in a box.
const longest_unboxed = 160

// A row of the table, by its failure's place in the list and the position of its first trace. It
// must hold no text, since data_table may put what it's given in attributes, with no check.
data Listed { place: Int, first: Int }
Listed is fields.Fields

pub view FailureList() {
  live rows = listed(session.failures)
  live columns = columns_for(session.failures)
  live table = data_table.table(@rows, row => "{row.first}", @columns, is_paged: false)

  <main>
    <TeamPanel suggestions={session.suggestions} is_strip={true}/>
    <header>
      <h2 aria-live="polite">{wording.list_heading(session.failures)}</h2>
      <div class="segmented" role="group" aria-label="Order">
        for order in Order.all {
          <button aria-pressed={session.order == order} on.click={session.set_order(order)}>
            {order.label}
          </button>
        }
      </div>
    </header>
    <div class="panel">
      <data_table.Table id="failures" table={@table} label="Failures" class="in-pane">
        view cell(row, field) {
          if session.failures.get(row.place) is some(failure) {
            <Cell failure={failure} field={field}/>
          }
        }
      </data_table.Table>
    </div>
  </main>
}

view Cell(failure: Failure, field: Str) {
  match field {
    "traces" => <strong class="count">{wording.traces(failure.positions.size)}</strong>
    "error" => <ErrorCell first={failure.first()} messages={wording.messages(failure)}/>
    "nearest" => <NearestCell first={failure.first()}/>
    "times" => if wording.time_span(failure) is some(span) { <TimesCell span={span}/> }
    else => if wording.services(failure) is some(services) { <ServicesCell services={services}/> }
  }
}

view ErrorCell(first: Int, messages: Text?) {
  found = session.sightings.get(first)?.trace else return
  error = found.errors[found.deepest()]

  <div class="error">
    <button id="failure-{first}" class="plain row-link" on.click={session.open(first)}>
      {error.title()}
    </button>
    <span class="badge" class.warning={found.verdict() is :doubtful(_)}>
      {wording.verdict_word(found.verdict())}
    </span>
    if not error.message.is_empty() { <p class="mono words">{error.message}</p> }
    if messages is some(count) { <small class="muted">{count}</small> }
    if found.chain().size > 1 {
      <p class="muted outermost">"led to {found.errors[0].headline()}"</p>
    }
  </div>
}

view NearestCell(first: Int) {
  found = session.sightings.get(first)?.trace else return

  if ownership.nearest_frame(found, team.prefixes) is some(frame) {
    <div class="frame">
      <strong>{wording.frame_title(frame)}</strong>
      <span class="mono">{frame.place}</span>
    </div>
  } else {
    <div class="frame muted">
      <span>
        if team.prefixes.is_empty() { "No prefix is marked" } else { "No frame of yours" }
      </span>
      if found.innermost_frame() is some(frame) {
        <span class="thrown">"Thrown in {wording.frame_title(frame)}"</span>
        <span class="mono">{frame.place}</span>
      }
    </div>
  }
}

// The line only breaks between the two times.
view TimesCell(span: wording.TimeSpan) {
  <span class="times">
    <span>{span.earliest}</span>
    if span.latest is some(latest) { {wording.between_times} <span>{latest}</span> }
  </span>
}

// A job that's a new process at each run has hundreds, which would push the other rows out of
// sight.
view ServicesCell(services: Str) {
  if services.size > longest_unboxed {
    <div class="services boxed" role="region" aria-label="Services" tabindex="0">{services}</div>
  } else {
    <span class="services">{services}</span>
  }
}

fn listed(failures: [Failure]) -> List<Listed> {
  List.filled_by(failures.size, place => Listed { place, first: failures[place].first() })
}

fn columns_for(failures: [Failure]) -> List<data_table.Column> {
  var all: List<data_table.Column> = [
    column("traces", "Traces", width: 116),
    column("error", "Error"),
    column("nearest", "Nearest frame"),
  ]
  if failures.any(one => wording.time_span(one) is not none) {
    all.push(column("times", "Times", width: 176))
  }

  if failures.any(one => wording.services(one) is not none) {
    all.push(column("services", "Services"))
  }

  all
}

// The switch sets the order, so no column sorts.
fn column(field: Str, label: Str, width: data_table.Width? = none) -> data_table.Column {
  data_table.column(
    field,
    label,
    sortable: false,
    width: width,
    cell_class: "wrap",
    has_data: false,
  )
}
