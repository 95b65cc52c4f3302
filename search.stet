// Trying each way to vary what's hidden from one viewer.

part of telltale

// The most hidden changes to combine in one pair. With n on offer, 2 runs about n * n pairs.
pub type MaxChanges = Int where it >= 1

// How many pairs ended in each way.
pub data Counts {
  same: Size = 0,
  leaked: Size = 0,
  discarded: Size = 0,

  // Pairs whose changes did nothing, or undid each other. That they look the same shows nothing.
  unchanged: Size = 0,
}

// A mistake in the System: hidden_changes offered a change to something that may_know includes.
pub data NotHidden { viewer: Text, change: Text }

NotHidden is Shown {
  fn text(self) -> Text {
    "the change {@change} isn't hidden: it alters what {@viewer} may know"
  }
}

type Search<Change: Copy + Owned> {
  counts: Counts = Counts {},

  // Whether the viewer observed anything in a pair that was the same.
  has_observed: Bool = false,

  // The changes of the first pair that leaked. No pair with fewer did.
  first_leak: List<Change>? = none,
}

// Pairs `start` with the world that each sequence of hidden changes leads to, shortest first.
fn search<World: System>(
  start: World,
  viewer: World.Viewer,
  script: [World.Action],
  max_changes: MaxChanges,
) -> Search<World.Change> fails NotHidden {
  spec sequences = sequences_up_to(start, viewer, max_changes)

  claim if succeeds {
    is_record_after(result, Search {}, start, sequences, viewer, script)
  }

  claim if succeeds { is_sound(result, start, viewer, script) }
  claim if succeeds { keeps_a_leak(result, start, viewer, script) }
  claim if fails { not all_are_hidden(start, viewer, max_changes) }

  // Sequences are kept and not their worlds, which may be large. The longest are by far the most,
  // so they're never all held at once.
  var found = Search<World.Change> {}, shorter: List<List<World.Change>> = [[]], size = 1
  loop {
    spec tried = sequences_up_to(start, viewer, size - 1)

    // Every shorter sequence has been counted, and `shorter` has all of those that can be extended.
    invariant is_record_after(found, Search {}, start, tried, viewer, script)
    invariant identical(shorter, sequences_of(start, viewer, size - 1))
    invariant every earlier in shorter {
      earlier.size == size - 1 and is_on_offer(start, earlier, viewer)
    }

    invariant 1 <= size <= max_changes
    decreases max_changes - size

    spec before = found
    for done, earlier in shorter {
      spec longer = extensions_of_all(start, shorter[..done], viewer)

      invariant is_record_after(found, before, start, longer, viewer, script)

      // What the verdict is later read from stays true to the counts.
      invariant is_sound(found, start, viewer, script)
      invariant keeps_a_leak(found, start, viewer, script)

      spec middle = found
      spec added = extensions(start, earlier, viewer)
      try_extensions(edit found, start, earlier, viewer, script)
      proof records_join(before, middle, found, start, longer, added, viewer, script)
    }

    spec latest = sequences_of(start, viewer, size)
    proof records_join(Search {}, before, found, start, tried, latest, viewer, script)

    if size == max_changes { return found }

    // A pair that was discarded is extended too, since another change may restore its facts.
    shorter = extend_all(start, shorter, viewer)
    if shorter.is_empty() {
      proof none_longer(start, viewer, size, max_changes)
      return found
    }

    size += 1
  }
}

// Runs a pair for each change that's on offer after the earlier ones.
fn try_extensions<World: System>(
  edit found: Search<World.Change>,
  start: World,
  earlier: [World.Change],
  viewer: World.Viewer,
  script: [World.Action],
) fails NotHidden {
  spec longer = extensions(start, earlier, viewer)

  proved require is_on_offer(start, earlier, viewer)
  claim if succeeds {
    is_record_after(found, old found, start, longer, viewer, script)
  }

  claim if fails { not all_are_hidden(start, viewer, earlier.size + 1) }
  claim if is_sound(old found, start, viewer, script) { is_sound(found, start, viewer, script) }
  claim if keeps_a_leak(old found, start, viewer, script) {
    keeps_a_leak(found, start, viewer, script)
  }

  for done, change in vary(start, earlier).hidden_changes(viewer) {
    invariant is_record_after(found, old found, start, longer[..done], viewer, script)

    changes = earlier + [change]
    changed = vary(start, changes)
    proof stays_on_offer(start, earlier, change, viewer)

    // Equal worlds are run too, since == overlooks some things, such as a Map's order.
    match compare(start, changed, viewer, script) {
      :same(_) if changed == start => found.counts.unchanged += 1
      :same(observations) => {
        found.counts.same += 1
        if observations > 0 { found.has_observed = true }
      }
      :leaked(_) => {
        found.counts.leaked += 1
        if found.first_leak is none { found.first_leak = changes }
      }
      :discarded(_) => found.counts.discarded += 1
      :not_hidden => {
        proof one_is_not_hidden(start, changes, viewer, script)
        fail NotHidden {
          viewer: "{viewer}",
          change: describe_changes(changes, List<VariedStep<World.Action>>()),
        }
      }
      :known_not_comparable => panic("check_viewer doesn't search for such a viewer")
    }
  }
}

// Follows each sequence with each change that's then on offer.
fn extend_all<World: System>(
  start: World,
  sequences: [List<World.Change>],
  viewer: World.Viewer,
) -> List<List<World.Change>> {
  proved require every earlier in sequences {
    is_on_offer(start, earlier, viewer) and earlier.size == sequences[0].size
  }

  claim identical(result, extensions_of_all(start, sequences, viewer))
  claim every changes in result {
    is_on_offer(start, changes, viewer) and changes.size == sequences[0].size + 1
  }

  var longer = List<List<World.Change>>()
  for done, earlier in sequences {
    // The order is kept, so the pairs are run in the order that the claims list them.
    invariant identical(longer, extensions_of_all(start, sequences[..done], viewer))

    spec before = longer
    for at, change in vary(start, earlier).hidden_changes(viewer) {
      invariant identical(longer, before + extensions(start, earlier, viewer)[..at])

      longer.push(earlier + [change])
    }
  }

  longer
}

// The world that a sequence of changes leads to.
fn vary<World: System>(start: World, changes: [World.Change]) -> World {
  claim identical(result, varied(start, changes))

  var world = copy start
  for change in changes { world.apply(change) }

  world
}
