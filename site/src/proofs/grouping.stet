// Why grouping by signatures follows the rule, and keeps the pasted order.
part of grouping

spec fn describes(made: Signature, found: Trace, prefixes: [Text]) -> Bool {
  nearest = ownership.nearest_frame(found, prefixes)
  made.layout == found.layout
    and made.kinds == chain_names(found)
    and made.innermost?.name == innermost_in(found)?.name
    and made.innermost?.place == innermost_in(found)?.place
    and made.nearest?.name == nearest?.name
    and made.nearest?.place == nearest?.place
    and made.doubts.size == Doubt.all.size
    and every at, reason in Doubt.all { made.doubts[at] == found.is_doubted_for(reason) }
}

proof fn signatures_decide(
  first: Signature,
  one: Trace,
  second: Signature,
  other: Trace,
  prefixes: [Text],
) {
  require describes(first, one, prefixes) and describes(second, other, prefixes)
  claim (first == second) == is_same_failure(one, other, prefixes)
}

proof fn stays_rising(all: [Int], keep: fn(Int) -> Bool) {
  require every at, position in all { position == at }
  claim is_rising(all.filter(keep))
  claim every at in all.filter(keep) { 0 <= at < all.size }

  if all.size > 0 { stays_rising(all[..all.size - 1], keep) }
}
