// Why `pairs_up_to` lists just the pairs that are on offer.

part of telltale

proof fn gathered_variations_are_offered<World: System>(
  viewer: World.Viewer,
  script: [World.Action],
) {
  decreases script.size
  claim are_variations_offered<World>(variations_offered_in<World>(viewer, script), viewer, script)

  if script.size > 0 {
    gathered_variations_are_offered<World>(viewer, script[..script.size - 1])
  }
}

proof fn no_variation_is_missed<World: System>(
  varied: VariedStep<World.Action>,
  viewer: World.Viewer,
  script: [World.Action],
) {
  require is_variation_offered<World>(varied, viewer, script) and script.size <= most_items
  decreases script.size
  claim is_among(varied, variations_offered_in<World>(viewer, script))

  if varied.step < script.size {
    no_variation_is_missed<World>(varied, viewer, script[..script.size - 1])
  }
}

// Whether all of these pairs are on offer, and have from one change to this many.
spec fn are_pairs_offered<World: System>(
  pairs: [Pair<World>],
  start: World,
  viewer: World.Viewer,
  script: [World.Action],
  most: Int,
) -> Bool {
  every pair in pairs {
    1 <= pair.size() <= most and pair.is_offered(start, viewer, script)
  }
}

proof fn extensions_are_offered<World: System>(
  earlier: Pair<World>,
  start: World,
  viewer: World.Viewer,
  script: [World.Action],
) {
  spec variations = variations_offered_in<World>(viewer, script)

  require earlier.is_offered(start, viewer, script)

  claim are_pairs_offered(
    extensions(start, earlier, viewer, variations),
    start,
    viewer,
    script,
    earlier.size() + 1,
  )

  gathered_variations_are_offered<World>(viewer, script)
}

proof fn all_extensions_are_offered<World: System>(
  pairs: [Pair<World>],
  start: World,
  viewer: World.Viewer,
  script: [World.Action],
  most: Int,
) {
  spec longer =
    extensions_of_all(start, pairs, viewer, variations_offered_in<World>(viewer, script))

  require every pair in pairs {
    pair.size() < most and pair.is_offered(start, viewer, script)
  }

  decreases pairs.size

  claim are_pairs_offered(longer, start, viewer, script, most)

  if pairs.last() is some(last) {
    all_extensions_are_offered(pairs[..pairs.size - 1], start, viewer, script, most)
    extensions_are_offered(last, start, viewer, script)
  }
}

proof fn no_pair_is_missed<World: System>(
  pair: Pair<World>,
  start: World,
  viewer: World.Viewer,
  script: [World.Action],
  max_changes: Int,
) {
  require pair.is_offered(start, viewer, script) and 1 <= pair.size() <= max_changes
  require script.size <= most_items
  decreases max_changes
  claim is_among(pair, pairs_up_to(start, viewer, script, max_changes))

  if pair.size() < max_changes {
    no_pair_is_missed(pair, start, viewer, script, max_changes - 1)
  } else {
    no_pair_of_a_size_is_missed(pair, start, viewer, script)
  }
}

// Each pair on offer is a smaller one and one more change.
proof fn no_pair_of_a_size_is_missed<World: System>(
  pair: Pair<World>,
  start: World,
  viewer: World.Viewer,
  script: [World.Action],
) {
  require pair.is_offered(start, viewer, script) and script.size <= most_items
  decreases pair.size()
  claim is_among(pair, pairs_of(start, viewer, script, pair.size()))

  if pair.size() == 0 { return }
  (earlier, variations) = (pair.without_last(), variations_offered_in<World>(viewer, script))
  if pair.variations.last() is some(last) {
    no_variation_is_missed<World>(last, viewer, script)
    follows_by_variation(pair, start, viewer, variations)
  } else {
    follows_by_change(pair, start, viewer, variations)
  }

  no_pair_of_a_size_is_missed(earlier, start, viewer, script)
  no_extension_is_missed(
    start,
    pairs_of(start, viewer, script, earlier.size()),
    earlier,
    pair,
    viewer,
    variations,
  )
}

spec fn Pair.without_last(self) -> Pair<World> {
  if @variations.size > 0 {
    return Pair { ..self, variations: @variations[..@variations.size - 1] }
  }

  if @changes.size > 0 { Pair { changes: @changes[..@changes.size - 1] } } else { self }
}

proof fn follows_by_change<World: System>(
  pair: Pair<World>,
  start: World,
  viewer: World.Viewer,
  variations: [VariedStep<World.Action>],
) {
  require pair.variations.size == 0 and pair.changes.size > 0
  require are_changes_offered(start, pair.changes, viewer)
  claim is_among(pair, extensions(start, pair.without_last(), viewer, variations))
}

proof fn follows_by_variation<World: System>(
  pair: Pair<World>,
  start: World,
  viewer: World.Viewer,
  variations: [VariedStep<World.Action>],
) {
  spec count = pair.variations.size

  require count > 0 and is_among(pair.variations[count - 1], variations)
  require count == 1 or pair.variations[count - 2].step < pair.variations[count - 1].step

  claim is_among(pair, extensions(start, pair.without_last(), viewer, variations))
}

proof fn no_extension_is_missed<World: System>(
  start: World,
  pairs: [Pair<World>],
  earlier: Pair<World>,
  pair: Pair<World>,
  viewer: World.Viewer,
  variations: [VariedStep<World.Action>],
) {
  require is_among(earlier, pairs)
    and is_among(pair, extensions(start, earlier, viewer, variations))
  decreases pairs.size
  claim is_among(pair, extensions_of_all(start, pairs, viewer, variations))

  if not identical(pairs[pairs.size - 1], earlier) {
    no_extension_is_missed(start, pairs[..pairs.size - 1], earlier, pair, viewer, variations)
  }
}
