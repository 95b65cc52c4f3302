// The terms for claims about counts: which pairs a check has to run, and how each of them ends.

part of telltale

// How many hidden changes a pair has.
spec fn Pair.size(self) -> Int { @changes.size + @variations.size }

// Whether a pair's changes are all on offer for this viewer, with at most one at each step.
spec fn Pair.is_offered(self, start: World, viewer: World.Viewer, script: [World.Action]) -> Bool {
  are_changes_offered(start, @changes, viewer)
    and are_variations_offered<World>(@variations, viewer, script)
    and every at in 1..@variations.size { @variations[at - 1].step < @variations[at].step }
}

// Every pair of 1 to `max_changes` changes on offer, those with the fewest first.
spec fn pairs_up_to<World: System>(
  start: World,
  viewer: World.Viewer,
  script: [World.Action],
  max_changes: Int,
) -> List<Pair<World>> {
  if max_changes <= 0 { return [] }
  pairs_up_to(start, viewer, script, max_changes - 1) + pairs_of(start, viewer, script, max_changes)
}

spec fn pairs_of<World: System>(
  start: World,
  viewer: World.Viewer,
  script: [World.Action],
  size: Int,
) -> List<Pair<World>> {
  if size <= 0 { return [Pair {}] }
  variations = variations_offered_in<World>(viewer, script)
  extensions_of_all(start, pairs_of(start, viewer, script, size - 1), viewer, variations)
}

spec fn extensions_of_all<World: System>(
  start: World,
  pairs: [Pair<World>],
  viewer: World.Viewer,
  variations: [VariedStep<World.Action>],
) -> List<Pair<World>> {
  last = pairs.last() else return []
  extensions_of_all(start, pairs[..pairs.size - 1], viewer, variations)
    + extensions(start, last, viewer, variations)
}

spec fn extensions<World: System>(
  start: World,
  earlier: Pair<World>,
  viewer: World.Viewer,
  variations: [VariedStep<World.Action>],
) -> List<Pair<World>> {
  opaque

  if earlier.variations.last() is some(last) {
    return earlier.followed_by_each(later_than(last.step, variations))
  }

  changes = changes_offered_in(world_after_changes(start, earlier.changes), viewer) else []
  changes.map(change => earlier.with_change(change)) + earlier.followed_by_each(variations)
}

spec fn later_than<Action>(
  step: Int,
  variations: [VariedStep<Action>],
) -> List<VariedStep<Action>> {
  variations.filter(varied => varied.step > step)
}

spec fn Pair.followed_by_each(self, variations: [VariedStep<World.Action>]) -> List<Pair<World>> {
  variations.map(varied => @with_variation(varied))
}

// A proof's lists have no limit, but a Pair's are code's, which never get this long.
const most_items = 1 << 48

spec fn Pair.with_change(self, change: World.Change) -> Pair<World> {
  if @changes.size < most_items { Pair { ..self, changes: @changes + [change] } } else { self }
}

spec fn Pair.with_variation(self, varied: VariedStep<World.Action>) -> Pair<World> {
  if @variations.size < most_items {
    Pair { ..self, variations: @variations + [varied] }
  } else {
    self
  }
}

// Every variation that's on offer for one of the script's actions.
spec fn variations_offered_in<World: System>(
  viewer: World.Viewer,
  script: [World.Action],
) -> List<VariedStep<World.Action>> {
  if script.size == 0 or script.size > most_items { return [] }
  of_action = variations_offered_for<World>(viewer, script[script.size - 1]) else []
  variations_offered_in<World>(viewer, script[..script.size - 1])
    + of_action.map(variation => VariedStep { step: script.size, variation })
}

// Whether a variation leaves its action out, or replaces it with one that prints differently.
spec fn is_another_action<Action: Shown>(varied: VariedStep<Action>, script: [Action]) -> Bool {
  :replaced(action) = varied.variation else return true
  script.get(varied.step - 1) is some(written) and text_of(action) != text_of(written)
}

// A pair that's the same has the step from which it really differs.
type Ending = same(differs_from: Size) | leaked | discarded | unchanged | stopped | not_hidden

// How each of these pairs ends.
spec fn endings_of<World: System>(
  start: World,
  pairs: [Pair<World>],
  viewer: World.Viewer,
  script: [World.Action],
) -> List<Ending?> {
  pairs.map(pair => pair.ending(start, viewer, script))
}

spec fn Pair.ending(self, start: World, viewer: World.Viewer, script: [World.Action]) -> Ending? {
  ending_of(start, world_after_changes(start, @changes), viewer, script, @variations)
}

// The first of these pairs that leaks.
spec fn first_leaking<World: System>(
  start: World,
  pairs: [Pair<World>],
  viewer: World.Viewer,
  script: [World.Action],
) -> Pair<World>? {
  last = pairs.last() else return none
  if first_leaking(start, pairs[..pairs.size - 1], viewer, script) is some(first) { return first }

  if last.ending(start, viewer, script) == :leaked { last } else { none }
}

// The earliest step from which one of the pairs that are the same really differs.
spec fn earliest_difference(endings: [Ending?]) -> Size? {
  claim if result is some(step) {
    any ending in endings { ending == :same(step) }
  }

  claim every ending in endings {
    if ending is some(:same(step)) { result is some(earliest) and earliest <= step }
  }

  last = endings.last() else return none
  others = earliest_difference(endings[..endings.size - 1])
  if last is some(:same(step)) { earlier_of(others, step) } else { others }
}

spec fn earlier_of(a: Size?, b: Size?) -> Size? {
  first = a else return b
  if b is some(second) and second < first { b } else { a }
}

// Whether every pair has an ending, and these are the counts of `before` with each ending added to
// its own count. A pair that a NaN stopped has none.
spec fn Counts.tallies(self, endings: [Ending?], before: Counts) -> Bool {
  endings.count_of(none) == 0
    and @same == before.same + endings.count(ending => ending is some(:same(_)))
    and @leaked == before.leaked + endings.count_of(:leaked)
    and @discarded == before.discarded + endings.count_of(:discarded)
    and @unchanged == before.unchanged + endings.count_of(:unchanged)
    and @set_aside == before.set_aside + endings.count_of(:not_hidden)
}

// These are ordinary functions with optional results, which a proof takes to be none if the call
// doesn't return. That lets a recursion or a `map` use them. No code calls them.

fn changes_offered_in<World: System>(world: World, viewer: World.Viewer) -> List<World.Change>? {
  world.hidden_changes(viewer)
}

fn variations_offered_for<World: System>(
  viewer: World.Viewer,
  action: World.Action,
) -> List<Variation<World.Action>>? {
  World.variations(viewer, action)
}

fn text_of<T: Shown>(value: T) -> Text? { "{value}" }

fn ending_of<World: System>(
  start: World,
  changed: World,
  viewer: World.Viewer,
  script: [World.Action],
  variations: [VariedStep<World.Action>],
) -> Ending? {
  match compare(start, changed, viewer, script, variations) {
    :same(_) => if first_difference(start, changed, script, variations) is some(step) {
      :same(step)
    } else {
      :unchanged
    }
    :leaked(_) => :leaked
    :discarded(_) => :discarded
    :known_not_comparable => :stopped
    :not_hidden => :not_hidden
  }
}
