// Trying each way to vary what's hidden from one viewer.

part of telltale

// The most hidden changes to combine in one pair. With n on offer, 2 runs about n * n pairs.
pub type MaxChanges = Int where it >= 1

// How many pairs ended in each way.
pub data Counts {
  same: Size = 0,
  leaked: Size = 0,
  discarded: Size = 0,

  // Pairs whose changes did nothing, or undid each other. That they look the same shows nothing.
  unchanged: Size = 0,
}

// A mistake in the System: hidden_changes offered a change to something that may_know includes.
pub data NotHidden { viewer: Text, change: Text }

NotHidden is Shown {
  fn text(self) -> Text {
    "the change {@change} isn't hidden: it alters what {@viewer} may know"
  }
}

type Search<Change: Copy + Owned> {
  counts: Counts = Counts {},

  // Whether the viewer observed anything in a pair that was the same.
  has_observed: Bool = false,

  // The changes of the first pair that leaked. No pair with fewer did.
  first_leak: List<Change>? = none,
}

// Pairs `start` with the world that each sequence of hidden changes leads to, shortest first.
fn search<World: System>(
  start: World,
  viewer: World.Viewer,
  script: [World.Action],
  max_changes: MaxChanges,
) -> Search<World.Change> fails NotHidden {
  claim if succeeds and result.first_leak is some(changes) {
    leaks(start, vary(start, changes), viewer, script)
  }

  // Sequences are kept and not their worlds, which may be large.
  var found = Search<World.Change> {}, sequences: List<List<World.Change>> = [[]]
  for size in 1..=max_changes {
    var longer = List<List<World.Change>>()
    for earlier in sequences {
      for change in vary(start, earlier).hidden_changes(viewer) {
        changes = earlier + [change]
        changed = vary(start, changes)

        // Equal worlds are run too, since == overlooks some things, such as a Map's order.
        match compare(start, changed, viewer, script) {
          :same(_) if changed == start => found.counts.unchanged += 1
          :same(observations) => {
            found.counts.same += 1
            if observations > 0 { found.has_observed = true }
          }
          :leaked(_) => {
            found.counts.leaked += 1
            if found.first_leak is none { found.first_leak = changes }
          }
          :discarded(_) => found.counts.discarded += 1
          :not_hidden => fail NotHidden { viewer: "{viewer}", change: describe(changes) }
        }

        // A pair that was discarded is extended too, since another change may restore its facts.
        if size < max_changes { longer.push(changes) }
      }
    }

    if longer.is_empty() { break }
    sequences = longer
  }

  found
}

// The world that a sequence of changes leads to.
fn vary<World: System>(start: World, changes: [World.Change]) -> World {
  var world = copy start
  for change in changes { world.apply(change) }
  world
}

fn describe<Change: Shown>(changes: [Change]) -> Text {
  changes.map(change => "{change}").join(", then ")
}
