// Why the search misses nothing: it counts the pairs of `pairs_up_to`, and each pair on
// offer is among those.

part of telltale

// Whether this search is `before` once these pairs have been added to it.
spec fn Search.accounts_for(
  self,
  before: Search<World>,
  start: World,
  pairs: [Pair<World>],
  viewer: World.Viewer,
  script: [World.Action],
) -> Bool {
  endings = endings_of(start, pairs, viewer, script)
  @counts.tallies(endings, before.counts)
    and @differs_from == earlier_of(before.differs_from, earliest_difference(endings))
    and @has_stopped == (before.has_stopped or endings.count_of(:stopped) > 0)
    and identical(@first_leak, before.first_leak else first_leaking(start, pairs, viewer, script))
}

// Adding some pairs and then others is the same as adding them all.
proof fn accounts_join<World: System>(
  first: Search<World>,
  middle: Search<World>,
  last: Search<World>,
  start: World,
  a: [Pair<World>],
  b: [Pair<World>],
  viewer: World.Viewer,
  script: [World.Action],
) {
  require middle.accounts_for(first, start, a, viewer, script)
  require last.accounts_for(middle, start, b, viewer, script)
  claim last.accounts_for(first, start, a + b, viewer, script)

  (of_a, of_b) = (endings_of(start, a, viewer, script), endings_of(start, b, viewer, script))
  prove identical(endings_of(start, a + b, viewer, script), of_a + of_b)
  first_leaking_joins(start, a, b, viewer, script)
  differences_join(of_a, of_b)
}

proof fn differences_join(a: [Ending?], b: [Ending?]) {
  decreases b.size
  claim earliest_difference(a + b) == earlier_of(earliest_difference(a), earliest_difference(b))

  if b.size > 0 { differences_join(a, b[..b.size - 1]) }
}

proof fn first_leaking_joins<World: System>(
  start: World,
  a: [Pair<World>],
  b: [Pair<World>],
  viewer: World.Viewer,
  script: [World.Action],
) {
  decreases b.size
  claim identical(
    first_leaking(start, a + b, viewer, script),
    first_leaking(start, a, viewer, script) else first_leaking(start, b, viewer, script),
  )

  if b.size > 0 {
    first_leaking_joins(start, a, b[..b.size - 1], viewer, script)
  }
}

// Whether the changes that were kept, if any, are on offer and leak.
spec fn keeps_a_leak<World: System>(
  found: Search<World>,
  start: World,
  viewer: World.Viewer,
  script: [World.Action],
) -> Bool {
  opaque  // Without this, the proof of check_viewer reaches the prover's limit.

  if found.first_leak is some(pair) {
    pair.is_offered(start, viewer, script)
      and changes_are_offered_and_leak(start, pair.changes, viewer, script, pair.variations)
  }
}

// Whether a leak is kept exactly if one was counted, and the viewer's observations have been
// counted rightly if a pair was the same.
spec fn is_sound<World: System>(
  found: Search<World>,
  start: World,
  viewer: World.Viewer,
  script: [World.Action],
) -> Bool {
  (found.first_leak is none) == (found.counts.leaked == 0)
    and if found.counts.same > 0 { is_total_seen(found.observations, start, viewer, script) }
}

// Once no pair can be extended, the search may stop.
proof fn none_longer<World: System>(
  start: World,
  viewer: World.Viewer,
  script: [World.Action],
  size: Int,
  max_changes: Int,
) {
  require 1 <= size <= max_changes and pairs_of(start, viewer, script, size).size == 0
  decreases max_changes
  claim pairs_of(start, viewer, script, max_changes).size == 0
  claim identical(
    pairs_up_to(start, viewer, script, max_changes),
    pairs_up_to(start, viewer, script, size),
  )

  if size < max_changes { none_longer(start, viewer, script, size, max_changes - 1) }
}

// What holds of every pair that was counted holds of every pair on offer.
proof fn endings_cover_every_pair<World: System>(
  start: World,
  viewer: World.Viewer,
  script: [World.Action],
  max_changes: Int,
) {
  spec endings = endings_of(start, pairs_up_to(start, viewer, script, max_changes), viewer, script)

  require endings.count_of(none) == 0 and script.size <= most_items

  claim if endings.count_of(:not_hidden) == 0 {
    all_pairs_are_hidden(start, viewer, script, max_changes)
  }

  claim if endings.count_of(:leaked) == 0 { no_pair_leaks(start, viewer, script, max_changes) }

  prove every pair: Pair<World> {
    if 1 <= pair.size() <= max_changes and pair.is_offered(start, viewer, script) {
      is_among(pair.ending(start, viewer, script), endings)
    }
  } by {
    no_pair_is_missed(pair, start, viewer, script, max_changes)
  }
}

// Names the pair that shows that not all of them are hidden.
proof fn one_is_not_hidden<World: System>(
  pair: Pair<World>,
  start: World,
  viewer: World.Viewer,
  script: [World.Action],
  max_changes: Int,
) {
  require 1 <= pair.size() <= max_changes and pair.is_offered(start, viewer, script)
  require compare(start, world_after_changes(start, pair.changes), viewer, script, pair.variations)
    is :not_hidden
  claim not all_pairs_are_hidden(start, viewer, script, max_changes)
  claim not keep_what_is_known(start, viewer, script)
}

// The earliest step from which a pair differs settles whether she observed anything after any.
proof fn earliest_is_the_witness<World: System>(
  start: World,
  viewer: World.Viewer,
  script: [World.Action],
  endings: [Ending?],
) {
  require endings.count(ending => ending is some(:same(_))) > 0
  claim earliest_difference(endings) is some(step)
    and has_witness(start, viewer, script, endings) == sees_from(start, viewer, script, step)
}

// She observes something from a step on exactly if her observations don't all come before it.
proof fn counting_finds_later_observations<World: System>(
  total: Int,
  start: World,
  viewer: World.Viewer,
  script: [World.Action],
  from: Int,
) {
  spec earlier = count_seen(start, viewer, script, from)

  require 0 <= from <= script.size + 1 and is_total_seen(total, start, viewer, script)
  decreases script.size + 1 - from

  claim earlier <= total and sees_from(start, viewer, script, from) == (earlier < total)

  if from <= script.size {
    counting_finds_later_observations(total, start, viewer, script, from + 1)
  }
}
