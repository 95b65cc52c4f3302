// Why `pairs_up_to` lists just the pairs that are on offer.

part of telltale

proof fn variations_are_listed<World: System>(viewer: World.Viewer, script: [World.Action]) {
  decreases script.size
  claim are_listed<World>(variations_of<World>(viewer, script), viewer, script)

  if script.size > 0 {
    variations_are_listed<World>(viewer, script[..script.size - 1])
  }
}

proof fn no_variation_is_missed<World: System>(
  offer: VariedStep<World.Action>,
  viewer: World.Viewer,
  script: [World.Action],
) {
  require is_listed_for<World>(offer, viewer, script) and script.size <= most_items
  decreases script.size
  claim is_among(offer, variations_of<World>(viewer, script))

  if offer.step < script.size {
    no_variation_is_missed<World>(offer, viewer, script[..script.size - 1])
  }
}

// Whether all of these pairs are on offer, and have from one change to this many.
spec fn are_offered<World: System>(
  pairs: [Pair<World>],
  start: World,
  viewer: World.Viewer,
  script: [World.Action],
  most: Int,
) -> Bool {
  every pair in pairs {
    1 <= pair.size() <= most and pair.is_offered(start, viewer, script)
  }
}

proof fn extensions_are_offered<World: System>(
  earlier: Pair<World>,
  start: World,
  viewer: World.Viewer,
  script: [World.Action],
) {
  spec offers = variations_of<World>(viewer, script)

  require earlier.is_offered(start, viewer, script)

  claim are_offered(
    extensions(start, earlier, viewer, offers),
    start,
    viewer,
    script,
    earlier.size() + 1,
  )

  variations_are_listed<World>(viewer, script)
  prove every offer in offers {
    if earlier.variations.size == 0
        or offer.step > earlier.variations[earlier.variations.size - 1].step {
      earlier.with_variation(offer).is_offered(start, viewer, script)
    }
  }

  if offers_of(varied(start, earlier.changes), viewer) is some(changes) {
    prove every change in changes {
      earlier.with_change(change).is_offered(start, viewer, script)
    } by {
      stays_on_offer(start, earlier.changes, change, viewer)
    }
  }
}

proof fn stays_on_offer<World: System>(
  start: World,
  earlier: [World.Change],
  change: World.Change,
  viewer: World.Viewer,
) {
  require is_on_offer(start, earlier, viewer)
  require is_among(change, varied(start, earlier).hidden_changes(viewer))
  claim is_on_offer(start, earlier + [change], viewer)
}

proof fn all_extensions_are_offered<World: System>(
  pairs: [Pair<World>],
  start: World,
  viewer: World.Viewer,
  script: [World.Action],
  most: Int,
) {
  spec longer = extensions_of_all(start, pairs, viewer, variations_of<World>(viewer, script))

  require every pair in pairs {
    pair.size() < most and pair.is_offered(start, viewer, script)
  }

  decreases pairs.size

  claim are_offered(longer, start, viewer, script, most)

  if pairs.last() is some(last) {
    all_extensions_are_offered(pairs[..pairs.size - 1], start, viewer, script, most)
    extensions_are_offered(last, start, viewer, script)
  }
}

proof fn is_listed<World: System>(
  pair: Pair<World>,
  start: World,
  viewer: World.Viewer,
  script: [World.Action],
  max_changes: Int,
) {
  require pair.is_offered(start, viewer, script) and 1 <= pair.size() <= max_changes
  require script.size <= most_items
  decreases max_changes
  claim is_among(pair, pairs_up_to(start, viewer, script, max_changes))

  if pair.size() < max_changes {
    is_listed(pair, start, viewer, script, max_changes - 1)
  } else {
    is_listed_by_size(pair, start, viewer, script)
  }
}

// Each pair on offer is a smaller one and one more change.
proof fn is_listed_by_size<World: System>(
  pair: Pair<World>,
  start: World,
  viewer: World.Viewer,
  script: [World.Action],
) {
  require pair.is_offered(start, viewer, script) and script.size <= most_items
  decreases pair.size()
  claim is_among(pair, pairs_of(start, viewer, script, pair.size()))

  if pair.size() == 0 { return }
  (earlier, offers) = (pair.without_last(), variations_of<World>(viewer, script))
  if pair.variations.last() is some(last) {
    no_variation_is_missed<World>(last, viewer, script)
    follows_by_variation(pair, start, viewer, offers)
  } else {
    follows_by_change(pair, start, viewer, offers)
  }

  is_listed_by_size(earlier, start, viewer, script)
  is_extended(start, pairs_of(start, viewer, script, earlier.size()), earlier, pair, viewer, offers)
}

spec fn Pair.without_last(self) -> Pair<World> {
  if @variations.size > 0 {
    return Pair { ..self, variations: @variations[..@variations.size - 1] }
  }

  if @changes.size > 0 { Pair { changes: @changes[..@changes.size - 1] } } else { self }
}

proof fn follows_by_change<World: System>(
  pair: Pair<World>,
  start: World,
  viewer: World.Viewer,
  offers: [VariedStep<World.Action>],
) {
  require pair.variations.size == 0 and pair.changes.size > 0
  require is_on_offer(start, pair.changes, viewer)
  claim is_among(pair, extensions(start, pair.without_last(), viewer, offers))

  (earlier, last) = (pair.without_last(), pair.changes[pair.changes.size - 1])
  prove identical(pair.changes, earlier.changes + [last])
  prove identical(pair, earlier.with_change(last))
  changes = offers_of(varied(start, earlier.changes), viewer) else []
  prove is_among(last, changes)
  if changes.find_where(change => identical(change, last)) is some(at) {
    prove identical(extensions(start, earlier, viewer, offers)[at], pair)
  }
}

proof fn follows_by_variation<World: System>(
  pair: Pair<World>,
  start: World,
  viewer: World.Viewer,
  offers: [VariedStep<World.Action>],
) {
  spec count = pair.variations.size

  require count > 0 and is_among(pair.variations[count - 1], offers)
  require count == 1 or pair.variations[count - 2].step < pair.variations[count - 1].step

  claim is_among(pair, extensions(start, pair.without_last(), viewer, offers))

  (earlier, last) = (pair.without_last(), pair.variations[count - 1])
  prove identical(pair.variations, earlier.variations + [last])
  prove identical(pair, earlier.with_variation(last))
  if count == 1 {
    is_among_followers(earlier, last, offers)
  } else {
    is_among_followers(earlier, last, later_than(pair.variations[count - 2].step, offers))
  }
}

proof fn is_among_followers<World: System>(
  earlier: Pair<World>,
  offer: VariedStep<World.Action>,
  offers: [VariedStep<World.Action>],
) {
  require is_among(offer, offers)
  claim is_among(earlier.with_variation(offer), earlier.followed_by_each(offers))
}

proof fn is_extended<World: System>(
  start: World,
  pairs: [Pair<World>],
  earlier: Pair<World>,
  pair: Pair<World>,
  viewer: World.Viewer,
  offers: [VariedStep<World.Action>],
) {
  require is_among(earlier, pairs) and is_among(pair, extensions(start, earlier, viewer, offers))
  decreases pairs.size
  claim is_among(pair, extensions_of_all(start, pairs, viewer, offers))

  if not identical(pairs[pairs.size - 1], earlier) {
    is_extended(start, pairs[..pairs.size - 1], earlier, pair, viewer, offers)
  }
}
