// The prefixes that belong to the reader's team, which this browser remembers.
import storage
import ./ownership { tidy_prefix }

live saved = storage.slot("team-prefixes", List<Text>())

pub live prefixes = @saved.value

pub fn set_prefixes(typed: [Text]) {
  var tidy = List<Text>()
  for prefix in typed.map(one => tidy_prefix(one)) {
    if not prefix.is_empty() and not tidy.has(prefix) { tidy.push(prefix) }
  }

  @saved.set(tidy)
}

pub fn mark(prefix: Text) { set_prefixes(@prefixes + [prefix]) }
