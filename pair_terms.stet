// The terms for claims about counts: which pairs a check has to run, and how each of them ends.

part of telltale

// Every sequence of 1 to `max_changes` changes on offer, shortest first. Each makes one pair.
spec fn sequences_up_to<World: System>(
  start: World,
  viewer: World.Viewer,
  max_changes: Int,
) -> List<List<World.Change>> {
  if max_changes <= 0 { return [] }
  sequences_up_to(start, viewer, max_changes - 1) + sequences_of(start, viewer, max_changes)
}

spec fn sequences_of<World: System>(
  start: World,
  viewer: World.Viewer,
  size: Int,
) -> List<List<World.Change>> {
  if size <= 0 { return [[]] }
  extensions_of_all(start, sequences_of(start, viewer, size - 1), viewer)
}

spec fn extensions_of_all<World: System>(
  start: World,
  sequences: [List<World.Change>],
  viewer: World.Viewer,
) -> List<List<World.Change>> {
  last = sequences.last() else return []
  extensions_of_all(start, sequences[..sequences.size - 1], viewer)
    + extensions(start, last, viewer)
}

spec fn extensions<World: System>(
  start: World,
  earlier: [World.Change],
  viewer: World.Viewer,
) -> List<List<World.Change>> {
  followed_by_each(earlier, offers_of(varied(start, earlier), viewer) else [])
}

spec fn followed_by_each<T>(earlier: [T], items: [T]) -> List<List<T>> {
  claim result.size == items.size
  claim every at, item in items { identical(result[at], earlier + [item]) }

  last = items.last() else return []
  followed_by_each(earlier, items[..items.size - 1]) + [earlier + [last]]
}

type Ending = same | leaked | discarded | unchanged

// How the pair that each sequence makes ends.
spec fn endings_of<World: System>(
  start: World,
  sequences: [List<World.Change>],
  viewer: World.Viewer,
  script: [World.Action],
) -> List<Ending?> {
  sequences.map(changes => ending_of(start, varied(start, changes), viewer, script))
}

// The first of these sequences whose pair leaks.
spec fn first_leaking<World: System>(
  start: World,
  sequences: [List<World.Change>],
  viewer: World.Viewer,
  script: [World.Action],
) -> List<World.Change>? {
  last = sequences.last() else return none
  if first_leaking(start, sequences[..sequences.size - 1], viewer, script) is some(first) {
    return first
  }

  if ending_of(start, varied(start, last), viewer, script) == :leaked { last } else { none }
}

// Whether every pair has an ending, and these are the counts of `before` with each ending added to
// its own count.
spec fn Counts.tallies(self, endings: [Ending?], before: Counts) -> Bool {
  endings.count_of(none) == 0
    and @same == before.same + endings.count_of(:same)
    and @leaked == before.leaked + endings.count_of(:leaked)
    and @discarded == before.discarded + endings.count_of(:discarded)
    and @unchanged == before.unchanged + endings.count_of(:unchanged)
}

// These are ordinary functions with optional results, which a proof takes to be none if the call
// doesn't return. That lets a recursion or a `map` use them. No code calls them.

fn offers_of<World: System>(world: World, viewer: World.Viewer) -> List<World.Change>? {
  world.hidden_changes(viewer)
}

fn text_of<Change: Shown>(change: Change) -> Text? { "{change}" }

fn ending_of<World: System>(
  start: World,
  changed: World,
  viewer: World.Viewer,
  script: [World.Action],
) -> Ending? {
  match compare(start, changed, viewer, script) {
    :same(_) => if changed == start { :unchanged } else { :same }
    :leaked(_) => :leaked
    :discarded(_) => :discarded
    :not_hidden | :known_not_comparable => none
  }
}
