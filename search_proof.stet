// Why the search misses nothing: it counts the pairs of `sequences_up_to`, and each sequence on
// offer is among those.

part of telltale

// Whether a leak is kept exactly if one was counted, and really is one, and `has_observed` is true
// to its name. In a pair that's the same, the viewer sees just what she does of `start`.
spec fn is_sound<World: System>(
  found: Search<World.Change>,
  start: World,
  viewer: World.Viewer,
  script: [World.Action],
) -> Bool {
  (found.first_leak is none) == (found.counts.leaked == 0)
    and found.has_observed == (found.counts.same > 0 and sees_anything(start, viewer, script))
    and if found.first_leak is some(changes) {
      leaks(start, varied(start, changes), viewer, script)
    }
}

// Once no sequence can be extended, the search may stop.
proof fn none_longer<World: System>(
  start: World,
  viewer: World.Viewer,
  size: Int,
  max_changes: Int,
) {
  require 1 <= size <= max_changes and sequences_of(start, viewer, size).size == 0
  decreases max_changes
  claim sequences_of(start, viewer, max_changes).size == 0
  claim identical(sequences_up_to(start, viewer, max_changes), sequences_up_to(start, viewer, size))

  if size < max_changes { none_longer(start, viewer, size, max_changes - 1) }
}

// Each sequence on offer is a shorter one and one more change.
proof fn is_listed_by_size<World: System>(
  start: World,
  changes: [World.Change],
  viewer: World.Viewer,
  size: Int,
) {
  require is_on_offer(start, changes, viewer) and 0 <= size <= changes.size
  decreases size
  claim is_among(changes[..size], sequences_of(start, viewer, size))

  if size > 0 {
    is_listed_by_size(start, changes, viewer, size - 1)
    earlier = changes[..size - 1]
    prove identical(changes[..size], earlier + [changes[size - 1]])
    prove is_among(changes[size - 1], varied(start, earlier).hidden_changes(viewer))
    prove is_among(changes[..size], extensions(start, earlier, viewer))
    is_extended(start, sequences_of(start, viewer, size - 1), earlier, changes[..size], viewer)
  }
}

proof fn is_extended<World: System>(
  start: World,
  sequences: [List<World.Change>],
  earlier: [World.Change],
  changes: [World.Change],
  viewer: World.Viewer,
) {
  require is_among(earlier, sequences) and is_among(changes, extensions(start, earlier, viewer))
  decreases sequences.size
  claim is_among(changes, extensions_of_all(start, sequences, viewer))

  if not identical(sequences[sequences.size - 1], earlier) {
    is_extended(start, sequences[..sequences.size - 1], earlier, changes, viewer)
  }
}

proof fn is_listed<World: System>(
  start: World,
  changes: [World.Change],
  viewer: World.Viewer,
  max_changes: Int,
) {
  require is_on_offer(start, changes, viewer) and 1 <= changes.size <= max_changes
  decreases max_changes
  claim is_among(changes, sequences_up_to(start, viewer, max_changes))

  if changes.size < max_changes {
    is_listed(start, changes, viewer, max_changes - 1)
  } else {
    is_listed_by_size(start, changes, viewer, max_changes)
  }
}

proof fn none_is_missed<World: System>(
  start: World,
  viewer: World.Viewer,
  script: [World.Action],
  max_changes: Int,
) {
  spec endings = endings_of(start, sequences_up_to(start, viewer, max_changes), viewer, script)

  claim if endings.count_of(:leaked) == 0 { none_leaks(start, viewer, script, max_changes) }

  prove every changes: List<World.Change> {
    if 1 <= changes.size <= max_changes and is_on_offer(start, changes, viewer) {
      is_among(ending_of(start, changes, viewer, script), endings)
    }
  } by {
    is_listed(start, changes, viewer, max_changes)
  }
}
