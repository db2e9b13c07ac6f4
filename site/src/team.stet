// The prefixes that belong to the reader's team, which this browser remembers.
import json { Json }
import storage
import ./ownership { tidy_prefix }

data Team { prefixes: List<Text> = [] }
Team is Json

live saved = storage.slot("team", Team {})

pub live prefixes = @saved.value.prefixes

pub fn set_prefixes(typed: [Text]) {
  var tidy = List<Text>()
  for prefix in typed.map(one => tidy_prefix(one)) {
    if not prefix.is_empty() and not tidy.has(prefix) { tidy.push(prefix) }
  }

  @saved.set(Team { prefixes: tidy })
}

pub fn mark(prefix: Text) { set_prefixes(@prefixes + [prefix]) }
