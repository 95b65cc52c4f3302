// Listing the pairs that a check runs, in their order.

part of telltale

// The hidden changes that make one pair. Its variations are in the order of their steps.
type Pair<World: System> {
  changes: List<World.Change> = [],
  variations: List<VariedStep<World.Action>> = [],
}

// Every variation of the script's actions, by step and then as they're listed.
fn offered_variations<World: System>(
  viewer: World.Viewer,
  script: [World.Action],
) -> List<VariedStep<World.Action>> {
  claim identical(result, variations_of<World>(viewer, script))

  var offers = List<VariedStep<World.Action>>()
  for done, action in script {
    // The order is kept, since it settles which leak is reported.
    invariant identical(offers, variations_of<World>(viewer, script[..done]))

    listed = World.variations(viewer, action)
    offers.append(listed.map(variation => VariedStep { step: done + 1, variation }))
  }

  offers
}

// Follows each pair's changes with each one that can come next.
fn extend_all<World: System>(
  start: World,
  pairs: [Pair<World>],
  viewer: World.Viewer,
  offers: [VariedStep<World.Action>],
) -> List<Pair<World>> {
  claim identical(result, extensions_of_all(start, pairs, viewer, offers))

  var longer = List<Pair<World>>()
  for done, earlier in pairs {
    // The order is kept, so the pairs are run in the order that the claims list them.
    invariant identical(longer, extensions_of_all(start, pairs[..done], viewer, offers))

    longer.append(extend(start, earlier, viewer, offers))
  }

  longer
}

// The pairs with one more change. Only a variation at a later step can follow a variation, so no
// pair is reached in two ways.
fn extend<World: System>(
  start: World,
  earlier: Pair<World>,
  viewer: World.Viewer,
  offers: [VariedStep<World.Action>],
) -> List<Pair<World>> {
  claim identical(result, extensions(start, earlier, viewer, offers))

  if earlier.variations.last() is some(last) {
    return with_each_variation(earlier, offers.filter(offer => offer.step > last.step))
  }

  changes = vary(start, earlier.changes).hidden_changes(viewer)
  changes.map(change => Pair<World> { changes: earlier.changes + [change] })
    + with_each_variation(earlier, offers)
}

fn with_each_variation<World: System>(
  earlier: Pair<World>,
  offers: [VariedStep<World.Action>],
) -> List<Pair<World>> {
  claim identical(result, earlier.followed_by_each(offers))

  offers.map(offer => Pair<World> {
    changes: earlier.changes,
    variations: earlier.variations + [offer],
  })
}

// The world that a sequence of data changes leads to.
fn vary<World: System>(start: World, changes: [World.Change]) -> World {
  claim identical(result, varied(start, changes))

  var world = copy start
  for change in changes { world.apply(change) }

  world
}
