// How each of a check's pairs ends, and what its counts should then be. These terms call `compare`,
// whose claims tie it to comparisons.stet.

part of telltale

// A pair that's the same has the step from which it really differs.
type Ending = same(differs_from: Size) | leaked | discarded | unchanged | stopped | not_hidden

// How each of these pairs ends.
spec fn endings_of<World: System>(
  start: World,
  pairs: [Pair<World>],
  viewer: World.Viewer,
  script: [World.Action],
) -> List<Ending?> {
  pairs.map(pair => pair.ending(start, viewer, script))
}

spec fn Pair.ending(self, start: World, viewer: World.Viewer, script: [World.Action]) -> Ending? {
  ending_of(start, world_after_changes(start, @changes), viewer, script, @variations)
}

// Whether every pair has an ending, and these are the counts of `before` with each ending added to
// its own count. A pair that a NaN stopped has none.
spec fn Counts.tallies(self, endings: [Ending?], before: Counts) -> Bool {
  endings.count_of(none) == 0
    and @same == before.same + endings.count(ending => ending is some(:same(_)))
    and @leaked == before.leaked + endings.count_of(:leaked)
    and @discarded == before.discarded + endings.count_of(:discarded)
    and @unchanged == before.unchanged + endings.count_of(:unchanged)
    and @set_aside == before.set_aside + endings.count_of(:not_hidden)
}

// The first of these pairs that leaks.
spec fn first_leaking<World: System>(
  start: World,
  pairs: [Pair<World>],
  viewer: World.Viewer,
  script: [World.Action],
) -> Pair<World>? {
  last = pairs.last() else return none
  if first_leaking(start, pairs[..pairs.size - 1], viewer, script) is some(first) { return first }

  if last.ending(start, viewer, script) == :leaked { last } else { none }
}

// The earliest step from which one of the pairs that are the same really differs.
spec fn earliest_difference(endings: [Ending?]) -> Size? {
  claim if result is some(step) {
    any ending in endings { ending == :same(step) }
  }

  claim every ending in endings {
    if ending is some(:same(step)) { result is some(earliest) and earliest <= step }
  }

  last = endings.last() else return none
  others = earliest_difference(endings[..endings.size - 1])
  if last is some(:same(step)) { earlier_of(others, step) } else { others }
}

spec fn earlier_of(a: Size?, b: Size?) -> Size? {
  first = a else return b
  if b is some(second) and second < first { b } else { a }
}

// Whether a variation leaves its action out, or replaces it with one that prints differently.
spec fn is_another_action<Action: Shown>(varied: VariedStep<Action>, script: [Action]) -> Bool {
  :replaced(action) = varied.variation else return true
  script.get(varied.step - 1) is some(written) and text_of(action) != text_of(written)
}

// These are ordinary functions with optional results, for the reason that offers.stet gives.

fn text_of<T: Shown>(value: T) -> Text? { "{value}" }

fn ending_of<World: System>(
  start: World,
  changed: World,
  viewer: World.Viewer,
  script: [World.Action],
  variations: [VariedStep<World.Action>],
) -> Ending? {
  match compare(start, changed, viewer, script, variations) {
    :same(_) => if first_difference(start, changed, script, variations) is some(step) {
      :same(step)
    } else {
      :unchanged
    }
    :leaked(_) => :leaked
    :discarded(_) => :discarded
    :known_not_comparable => :stopped
    :not_hidden => :not_hidden
  }
}
