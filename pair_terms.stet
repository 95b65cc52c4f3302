// The terms for claims about counts: which pairs a check has to run, and how each of them ends.

part of telltale

// Every sequence of 1 to `max_changes` changes on offer, shortest first. Each makes one pair.
spec fn sequences_up_to<World: System>(
  start: World,
  viewer: World.Viewer,
  max_changes: Int,
) -> List<List<World.Change>> {
  if max_changes <= 0 { return [] }
  sequences_up_to(start, viewer, max_changes - 1) + sequences_of(start, viewer, max_changes)
}

spec fn sequences_of<World: System>(
  start: World,
  viewer: World.Viewer,
  size: Int,
) -> List<List<World.Change>> {
  if size <= 0 { return [[]] }
  extensions_of_all(start, sequences_of(start, viewer, size - 1), viewer)
}

spec fn extensions_of_all<World: System>(
  start: World,
  sequences: [List<World.Change>],
  viewer: World.Viewer,
) -> List<List<World.Change>> {
  last = sequences.last() else return []
  extensions_of_all(start, sequences[..sequences.size - 1], viewer)
    + extensions(start, last, viewer)
}

spec fn extensions<World: System>(
  start: World,
  earlier: [World.Change],
  viewer: World.Viewer,
) -> List<List<World.Change>> {
  followed_by_each(earlier, offers_of(varied(start, earlier), viewer) else [])
}

spec fn followed_by_each<T>(earlier: [T], items: [T]) -> List<List<T>> {
  claim result.size == items.size
  claim every at, item in items { identical(result[at], earlier + [item]) }

  last = items.last() else return []
  followed_by_each(earlier, items[..items.size - 1]) + [earlier + [last]]
}

type Ending = same | leaked | discarded | unchanged | not_hidden

// How the pair that some changes make ends.
spec fn ending_of<World: System>(
  start: World,
  changes: [World.Change],
  viewer: World.Viewer,
  script: [World.Action],
) -> Ending {
  match compare(start, varied(start, changes), viewer, script) {
    :same(_) => if varied(start, changes) == start { :unchanged } else { :same }
    :leaked(_) => :leaked
    :discarded(_) => :discarded
    :not_hidden => :not_hidden
  }
}

spec fn endings_of<World: System>(
  start: World,
  sequences: [List<World.Change>],
  viewer: World.Viewer,
  script: [World.Action],
) -> List<Ending> {
  sequences.map(changes => ending_of(start, changes, viewer, script))
}

// Whether these are the counts of `before`, with each of the endings added to its own count.
spec fn Counts.tallies(self, endings: [Ending], before: Counts) -> Bool {
  @same == before.same + endings.count_of(:same)
    and @leaked == before.leaked + endings.count_of(:leaked)
    and @discarded == before.discarded + endings.count_of(:discarded)
    and @unchanged == before.unchanged + endings.count_of(:unchanged)
}

// To a proof, this is none if the call doesn't return, so a recursive term can use it. No code
// calls it.
fn offers_of<World: System>(world: World, viewer: World.Viewer) -> List<World.Change>? {
  world.hidden_changes(viewer)
}
