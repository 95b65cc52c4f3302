// Why the search misses nothing: each sequence on offer is a shorter one and one more change.

part of telltale

// Whether a leak is kept exactly if one was counted, and really is one, and `has_observed` is true
// to its name. In a pair that's the same, the viewer sees just what she does of `start`.
spec fn is_sound<World: System>(
  found: Search<World.Change>,
  start: World,
  viewer: World.Viewer,
  script: [World.Action],
) -> Bool {
  (found.first_leak is none) == (found.counts.leaked == 0)
    and found.has_observed == (found.counts.same > 0 and sees_anything(start, viewer, script))
    and if found.first_leak is some(changes) {
      leaks(start, varied(start, changes), viewer, script)
    }
}

spec fn no_extension_leaks<World: System>(
  start: World,
  earlier: [World.Change],
  viewer: World.Viewer,
  script: [World.Action],
) -> Bool {
  opaque

  every change in varied(start, earlier).hidden_changes(viewer) {
    not leaks(start, varied(start, earlier + [change]), viewer, script)
  }
}

spec fn has_all_on_offer<World: System>(
  sequences: [List<World.Change>],
  start: World,
  viewer: World.Viewer,
  size: Int,
) -> Bool {
  every changes: List<World.Change> {
    if 0 <= size <= changes.size and is_on_offer(start, changes, viewer) {
      is_among(changes[..size], sequences)
    }
  }
}

proof fn one_longer<World: System>(
  shorter: [List<World.Change>],
  start: World,
  viewer: World.Viewer,
  script: [World.Action],
  size: Int,
) {
  require size >= 1 and none_leaks(start, viewer, script, size - 1)
  require has_all_on_offer(shorter, start, viewer, size - 1)
  require every earlier in shorter { no_extension_leaks(start, earlier, viewer, script) }
  claim none_leaks(start, viewer, script, size)
}
