// Which hidden changes are on offer, and so which pairs a check has to run, in their order.

part of telltale

// Whether a pair's changes are all on offer for this viewer, with at most one at each step.
spec fn Pair.is_offered(self, start: World, viewer: World.Viewer, script: [World.Action]) -> Bool {
  are_changes_offered(start, @changes, viewer)
    and are_variations_offered<World>(@variations, viewer, script)
    and every at in 1..@variations.size { @variations[at - 1].step < @variations[at].step }
}

spec fn are_changes_offered<World: System>(
  start: World,
  changes: [World.Change],
  viewer: World.Viewer,
) -> Bool {
  every at, change in changes {
    is_among(change, world_after_changes(start, changes[..at]).hidden_changes(viewer))
  }
}

// Whether each variation is on offer for its step's action.
spec fn are_variations_offered<World: System>(
  variations: [VariedStep<World.Action>],
  viewer: World.Viewer,
  script: [World.Action],
) -> Bool {
  every varied in variations { is_variation_offered<World>(varied, viewer, script) }
}

spec fn is_variation_offered<World: System>(
  varied: VariedStep<World.Action>,
  viewer: World.Viewer,
  script: [World.Action],
) -> Bool {
  1 <= varied.step <= script.size
    and is_among(
      varied.variation,
      variations_offered_for<World>(viewer, script[varied.step - 1]) else [],
    )
}

spec fn is_among<T: Exact>(item: T, items: [T]) -> Bool {
  any other in items { identical(other, item) }
}

// How many hidden changes a pair has.
spec fn Pair.size(self) -> Int { @changes.size + @variations.size }

// Every pair of 1 to `max_changes` changes on offer, those with the fewest first.
spec fn pairs_up_to<World: System>(
  start: World,
  viewer: World.Viewer,
  script: [World.Action],
  max_changes: Int,
) -> List<Pair<World>> {
  if max_changes <= 0 { return [] }
  pairs_up_to(start, viewer, script, max_changes - 1) + pairs_of(start, viewer, script, max_changes)
}

spec fn pairs_of<World: System>(
  start: World,
  viewer: World.Viewer,
  script: [World.Action],
  size: Int,
) -> List<Pair<World>> {
  if size <= 0 { return [Pair {}] }
  variations = variations_offered_in<World>(viewer, script)
  extensions_of_all(start, pairs_of(start, viewer, script, size - 1), viewer, variations)
}

spec fn extensions_of_all<World: System>(
  start: World,
  pairs: [Pair<World>],
  viewer: World.Viewer,
  variations: [VariedStep<World.Action>],
) -> List<Pair<World>> {
  last = pairs.last() else return []
  extensions_of_all(start, pairs[..pairs.size - 1], viewer, variations)
    + extensions(start, last, viewer, variations)
}

spec fn extensions<World: System>(
  start: World,
  earlier: Pair<World>,
  viewer: World.Viewer,
  variations: [VariedStep<World.Action>],
) -> List<Pair<World>> {
  if earlier.variations.last() is some(last) {
    return earlier.followed_by_each(later_than(last.step, variations))
  }

  changes = changes_offered_in(world_after_changes(start, earlier.changes), viewer) else []
  changes.map(change => earlier.with_change(change)) + earlier.followed_by_each(variations)
}

spec fn later_than<Action>(
  step: Int,
  variations: [VariedStep<Action>],
) -> List<VariedStep<Action>> {
  variations.filter(varied => varied.step > step)
}

spec fn Pair.followed_by_each(self, variations: [VariedStep<World.Action>]) -> List<Pair<World>> {
  variations.map(varied => @with_variation(varied))
}

// A proof's lists have no limit, but a Pair's are code's, which never get this long.
const most_items = 1 << 48

spec fn Pair.with_change(self, change: World.Change) -> Pair<World> {
  if @changes.size < most_items { Pair { ..self, changes: @changes + [change] } } else { self }
}

spec fn Pair.with_variation(self, varied: VariedStep<World.Action>) -> Pair<World> {
  if @variations.size < most_items {
    Pair { ..self, variations: @variations + [varied] }
  } else {
    self
  }
}

// Every variation that's on offer for one of the script's actions.
spec fn variations_offered_in<World: System>(
  viewer: World.Viewer,
  script: [World.Action],
) -> List<VariedStep<World.Action>> {
  if script.size == 0 or script.size > most_items { return [] }
  of_action = variations_offered_for<World>(viewer, script[script.size - 1]) else []
  variations_offered_in<World>(viewer, script[..script.size - 1])
    + of_action.map(variation => VariedStep { step: script.size, variation })
}

// These are ordinary functions with optional results, which a proof takes to be none if the call
// doesn't return. That lets a recursion or a `map` use them.

fn changes_offered_in<World: System>(world: World, viewer: World.Viewer) -> List<World.Change>? {
  world.hidden_changes(viewer)
}

fn variations_offered_for<World: System>(
  viewer: World.Viewer,
  action: World.Action,
) -> List<Variation<World.Action>>? {
  World.variations(viewer, action)
}
