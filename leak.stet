// A pair of runs that a viewer can tell apart, reduced to what it takes to show that.

part of telltale

import ./reduce { cut_is_subsequence, is_subsequence, reduce, subsequences_chain, without }

pub type Leak<World: System> {
  pub readonly viewer: World.Viewer,

  // The hidden changes that showed through. They lead from `original.start` to `changed.start`.
  pub readonly changes: List<World.Change>,

  // The actions that both worlds ran. They're from the script that was checked, and in its order.
  pub readonly script: List<World.Action>,

  // The first step at which the observations differ, counted in this reduced script. It's 0 if they
  // differ before any action.
  pub readonly step: Size,
  pub readonly original: Run<World>,
  pub readonly changed: Run<World>,
}

// Reduces changes and a script that leak.
fn reduce_leak<World: System>(
  start: World,
  changes: [World.Change],
  viewer: World.Viewer,
  script: [World.Action],
) -> Leak<World> {
  proved require is_offered_leak(start, changes, viewer, script)
  claim identical(result.original.start, start) and identical(result.viewer, viewer)
  claim result.is_real() and result.is_reduced()
  claim is_subsequence(result.script, script) and is_subsequence(result.changes, changes)
  claim is_on_offer(start, result.changes, viewer)

  // With fewer actions, a change may no longer be needed, and the other way around.
  var kept_changes = copy changes, kept_script = copy script
  loop {
    // What's kept always leaks, which is why the panic below can't happen.
    invariant leaks(start, varied(start, kept_changes), viewer, kept_script)

    // Things are only ever left out, and a change only if the rest are then on offer.
    invariant is_subsequence(kept_script, script) and is_subsequence(kept_changes, changes)
    invariant identical(kept_changes, changes) or are_offered(start, kept_changes, viewer)
    decreases kept_changes.size

    spec script_before = kept_script
    changed = vary(start, kept_changes)
    kept_script = reduce(kept_script, actions => leaks(start, changed, viewer, actions))
    fewer = reduce(kept_changes, rest => leaks_through(start, rest, viewer, kept_script))
    proof subsequences_chain(kept_script, script_before, script)
    proof subsequences_chain(fewer, kept_changes, changes)
    if fewer.size < kept_changes.size {
      kept_changes = fewer
      continue
    }

    :leaked(step) =
      compare(start, changed, viewer, kept_script) else panic("reducing lost the leak")
    return Leak {
      viewer,
      changes: kept_changes,
      script: kept_script,
      step,
      original: run(start, viewer, kept_script),
      changed: run(changed, viewer, kept_script),
    }
  }
}

fn leaks<World: System>(
  original: World,
  changed: World,
  viewer: World.Viewer,
  script: [World.Action],
) -> Bool {
  compare(original, changed, viewer, script) is :leaked(_)
}

// Whether these changes can be made, and then leak.
fn leaks_through<World: System>(
  start: World,
  changes: [World.Change],
  viewer: World.Viewer,
  script: [World.Action],
) -> Bool {
  are_offered(start, changes, viewer) and leaks(start, vary(start, changes), viewer, script)
}

// Whether each change is on offer when its turn comes. It may not be once an earlier one is left
// out, and `apply` is promised only those that are.
fn are_offered<World: System>(start: World, changes: [World.Change], viewer: World.Viewer) -> Bool {
  claim result == every at, change in changes {
    varied(start, changes[..at]).hidden_changes(viewer).has(change)
  }

  var world = copy start
  for done, change in changes {
    invariant identical(world, varied(start, changes[..done]))

    if not world.hidden_changes(viewer).has(change) { return false }
    world.apply(change)
  }

  true
}
