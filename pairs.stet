// Listing the pairs that a check runs, in their order.

part of telltale

// The hidden changes that make one pair. Its variations are in the order of their steps.
type Pair<World: System> {
  changes: List<World.Change> = [],
  variations: List<VariedStep<World.Action>> = [],
}

// Every variation of the script's actions, by step and then as they're listed.
fn gather_variations<World: System>(
  viewer: World.Viewer,
  script: [World.Action],
) -> List<VariedStep<World.Action>> {
  claim identical(result, variations_offered_in<World>(viewer, script))

  var variations = List<VariedStep<World.Action>>()
  for done, action in script {
    // The order is kept, since it settles which leak is reported.
    invariant identical(variations, variations_offered_in<World>(viewer, script[..done]))

    of_action = World.variations(viewer, action)
    variations.append(of_action.map(variation => VariedStep { step: done + 1, variation }))
  }

  variations
}

// Follows each pair's changes with each one that can come next.
fn extend_all<World: System>(
  start: World,
  pairs: [Pair<World>],
  viewer: World.Viewer,
  variations: [VariedStep<World.Action>],
) -> List<Pair<World>> {
  claim identical(result, extensions_of_all(start, pairs, viewer, variations))

  var longer = List<Pair<World>>()
  for done, earlier in pairs {
    // The order is kept, so the pairs are run in the order that the claims list them.
    invariant identical(longer, extensions_of_all(start, pairs[..done], viewer, variations))

    longer.append(extend(start, earlier, viewer, variations))
  }

  longer
}

// The pairs with one more change. Only a variation at a later step can follow a variation, so no
// pair is reached in two ways.
fn extend<World: System>(
  start: World,
  earlier: Pair<World>,
  viewer: World.Viewer,
  variations: [VariedStep<World.Action>],
) -> List<Pair<World>> {
  claim identical(result, extensions(start, earlier, viewer, variations))

  if earlier.variations.last() is some(last) {
    return with_each_variation(earlier, variations.filter(varied => varied.step > last.step))
  }

  changes = make_changes(start, earlier.changes).hidden_changes(viewer)
  changes.map(change => Pair<World> { changes: earlier.changes + [change] })
    + with_each_variation(earlier, variations)
}

fn with_each_variation<World: System>(
  earlier: Pair<World>,
  variations: [VariedStep<World.Action>],
) -> List<Pair<World>> {
  claim identical(result, earlier.followed_by_each(variations))

  variations.map(varied => Pair<World> {
    changes: earlier.changes,
    variations: earlier.variations + [varied],
  })
}

// The world that a sequence of data changes leads to.
fn make_changes<World: System>(start: World, changes: [World.Change]) -> World {
  claim identical(result, world_after_changes(start, changes))

  var world = copy start
  for change in changes { world.apply(change) }

  world
}
