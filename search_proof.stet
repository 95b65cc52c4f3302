// Why the search misses nothing: it counts the pairs of `sequences_up_to`, and each sequence on
// offer is among those.

part of telltale

// Whether `found` is `before` once the pairs of these sequences have been added to it.
spec fn is_record_after<World: System>(
  found: Search<World.Change>,
  before: Search<World.Change>,
  start: World,
  sequences: [List<World.Change>],
  viewer: World.Viewer,
  script: [World.Action],
) -> Bool {
  opaque

  found.counts.tallies(endings_of(start, sequences, viewer, script), before.counts)
    and identical(
      found.first_leak,
      before.first_leak else first_leaking(start, sequences, viewer, script),
    )
}

// Adding some pairs and then others is the same as adding them all.
proof fn records_join<World: System>(
  first: Search<World.Change>,
  middle: Search<World.Change>,
  last: Search<World.Change>,
  start: World,
  a: [List<World.Change>],
  b: [List<World.Change>],
  viewer: World.Viewer,
  script: [World.Action],
) {
  require is_record_after(middle, first, start, a, viewer, script)
  require is_record_after(last, middle, start, b, viewer, script)
  claim is_record_after(last, first, start, a + b, viewer, script)

  first_leaking_joins(start, a, b, viewer, script)
}

proof fn first_leaking_joins<World: System>(
  start: World,
  a: [List<World.Change>],
  b: [List<World.Change>],
  viewer: World.Viewer,
  script: [World.Action],
) {
  decreases b.size
  claim identical(
    first_leaking(start, a + b, viewer, script),
    first_leaking(start, a, viewer, script) else first_leaking(start, b, viewer, script),
  )

  if b.size > 0 {
    first_leaking_joins(start, a, b[..b.size - 1], viewer, script)
  }
}

// Whether the changes that were kept, if any, are on offer and leak.
spec fn keeps_a_leak<World: System>(
  found: Search<World.Change>,
  start: World,
  viewer: World.Viewer,
  script: [World.Action],
) -> Bool {
  opaque

  if found.first_leak is some(changes) { is_offered_leak(start, changes, viewer, script, []) }
}

// Whether a leak is kept exactly if one was counted, and `has_observed` is true to its name. In a
// pair that's the same, the viewer sees just what she does of `start`.
spec fn is_sound<World: System>(
  found: Search<World.Change>,
  start: World,
  viewer: World.Viewer,
  script: [World.Action],
) -> Bool {
  (found.first_leak is none) == (found.counts.leaked == 0)
    and found.has_observed == (found.counts.same > 0 and sees_anything(start, viewer, script))
}

// Once no sequence can be extended, the search may stop.
proof fn none_longer<World: System>(
  start: World,
  viewer: World.Viewer,
  size: Int,
  max_changes: Int,
) {
  require 1 <= size <= max_changes and sequences_of(start, viewer, size).size == 0
  decreases max_changes
  claim sequences_of(start, viewer, max_changes).size == 0
  claim identical(sequences_up_to(start, viewer, max_changes), sequences_up_to(start, viewer, size))

  if size < max_changes { none_longer(start, viewer, size, max_changes - 1) }
}

// Each sequence on offer is a shorter one and one more change.
proof fn is_listed_by_size<World: System>(
  start: World,
  changes: [World.Change],
  viewer: World.Viewer,
  size: Int,
) {
  require is_on_offer(start, changes, viewer) and 0 <= size <= changes.size
  decreases size
  claim is_among(changes[..size], sequences_of(start, viewer, size))

  if size > 0 {
    is_listed_by_size(start, changes, viewer, size - 1)
    earlier = changes[..size - 1]
    prove identical(changes[..size], earlier + [changes[size - 1]])
    is_extended(start, sequences_of(start, viewer, size - 1), earlier, changes[..size], viewer)
  }
}

proof fn is_extended<World: System>(
  start: World,
  sequences: [List<World.Change>],
  earlier: [World.Change],
  changes: [World.Change],
  viewer: World.Viewer,
) {
  require is_among(earlier, sequences) and is_among(changes, extensions(start, earlier, viewer))
  decreases sequences.size
  claim is_among(changes, extensions_of_all(start, sequences, viewer))

  if not identical(sequences[sequences.size - 1], earlier) {
    is_extended(start, sequences[..sequences.size - 1], earlier, changes, viewer)
  }
}

proof fn is_listed<World: System>(
  start: World,
  changes: [World.Change],
  viewer: World.Viewer,
  max_changes: Int,
) {
  require is_on_offer(start, changes, viewer) and 1 <= changes.size <= max_changes
  decreases max_changes
  claim is_among(changes, sequences_up_to(start, viewer, max_changes))

  if changes.size < max_changes {
    is_listed(start, changes, viewer, max_changes - 1)
  } else {
    is_listed_by_size(start, changes, viewer, max_changes)
  }
}

// What holds of every pair that was counted holds of every sequence on offer.
proof fn none_is_missed<World: System>(
  start: World,
  viewer: World.Viewer,
  script: [World.Action],
  max_changes: Int,
) {
  spec endings = endings_of(start, sequences_up_to(start, viewer, max_changes), viewer, script)

  require endings.count_of(none) == 0

  claim all_are_hidden(start, viewer, max_changes)
  claim if endings.count_of(:leaked) == 0 { none_leaks(start, viewer, script, max_changes) }

  prove every changes: List<World.Change> {
    if 1 <= changes.size <= max_changes and is_on_offer(start, changes, viewer) {
      is_among(ending_of(start, varied(start, changes), viewer, script), endings)
    }
  } by {
    is_listed(start, changes, viewer, max_changes)
  }
}

proof fn stays_on_offer<World: System>(
  start: World,
  earlier: [World.Change],
  change: World.Change,
  viewer: World.Viewer,
) {
  require is_on_offer(start, earlier, viewer)
  require is_among(change, varied(start, earlier).hidden_changes(viewer))
  claim is_on_offer(start, earlier + [change], viewer)
}

// Names the sequence that shows that not all of them are hidden.
proof fn one_is_not_hidden<World: System>(
  start: World,
  changes: List<World.Change>,
  viewer: World.Viewer,
  script: [World.Action],
) {
  require changes.size >= 1 and is_on_offer(start, changes, viewer)
  require compare(start, varied(start, changes), viewer, script) is :not_hidden
  claim not all_are_hidden(start, viewer, changes.size)
}
