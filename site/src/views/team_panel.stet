// Where the reader says which code is her team's.
import icons { Icon }
import widgets/combobox { MultiSelect, Option }
import ../packages { Suggestion }
import ../team

const most_offered = 5

pub view TeamPanel(suggestions: [Suggestion], is_strip: Bool = false) {
  var search = ""
  live chosen = team.prefixes.map(prefix => option(prefix))
  live options = choices(@search, suggestions).map(prefix => option(prefix))
  live offered = suggestions.filter(one => one.is_worth_offering(team.prefixes))

  <section class="stack" class.strip={is_strip} tabindex="-1">
    <h2 class="eyebrow"><Icon name={icons.users}/>"Your team's code"</h2>
    <MultiSelect
      aria-label="Your team's prefixes"
      placeholder="Add a prefix"
      allows_custom={true}
      chosen={@chosen}
      options={@options}
      on.search={@search = value}
      on.change={team.set_prefixes(value.map(one => one.value))}
    />
    <div class="offers">
      for one in @offered[..min(@offered.size, most_offered)] {
        <button
          class="plain offer mono"
          aria-label="Mark {one.prefix}"
          on.click={team.mark(one.prefix)}
        >
          <Icon name={icons.plus}/>{one.prefix}
        </button>
      }
    </div>
    <small class="muted">"A package, a namespace or a folder. This browser remembers them."</small>
  </section>
}

// Enter picks the first choice, so that has to be just what was typed.
fn choices(search: Str, suggestions: [Suggestion]) -> List<Text> {
  typed: Text = search.trim()
  all = suggestions.map(one => one.prefix)
  if typed.is_empty() { return all }
  [typed]
    + all.filter(prefix => prefix != typed and prefix.lower_ascii().contains(typed.lower_ascii()))
}

fn option(prefix: Str) -> Option { Option { value: prefix, label: prefix } }
