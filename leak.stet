// A pair of runs that a viewer can tell apart, reduced to what it takes to show that.

part of telltale

import ./reduce { reduce, reduce_thoroughly, without }
import ./subsequence {
  cut_is_subsequence, is_subsequence, mapping_keeps_a_subsequence, subsequence_adds_nothing,
  subsequences_chain,
}

pub type Leak<World: System> {
  pub readonly viewer: World.Viewer,

  // The data changes that showed through. They lead from `original.start` to `changed.start`.
  pub readonly changes: List<World.Change>,

  // The original run's actions. They're from the script that was checked, and in its order.
  pub readonly script: List<World.Action>,

  // What the changed run did in place of some of them. Their steps are counted in this script.
  pub readonly variations: List<VariedStep<World.Action>>,

  // The first step at which the observations differ, counted in this reduced script. It's 0 if they
  // differ before any action.
  pub readonly step: Size,
  pub readonly original: Run<World>,
  pub readonly changed: Run<World>,
}

// Reduces changes and a script that leak.
fn reduce_leak<World: System>(
  start: World,
  changes: [World.Change],
  viewer: World.Viewer,
  script: [World.Action],
  variations: [VariedStep<World.Action>],
) -> Leak<World> {
  proved require changes_are_offered_and_leak(start, changes, viewer, script, variations)
  proved require are_variations_offered<World>(variations, viewer, script)
  claim identical(result.original.start, start) and identical(result.viewer, viewer)
  claim result.is_real() and result.is_reduced()
  claim is_subsequence(result.script, script)
  claim is_subsequence(texts_of(result.changes), texts_of(changes))
  claim are_changes_offered(start, result.changes, viewer)
  claim are_variations_offered<World>(result.variations, viewer, result.script)

  proof cut_is_subsequence(texts_of(changes), 0, 0)

  // With fewer actions, a change may no longer be needed, and the other way around.
  var kept_changes = copy changes, kept_script = copy script, kept_variations = copy variations
  loop {
    // What's kept is always on offer and leaks, so it has a match, and the panic can't happen.
    invariant changes_are_offered_and_leak(
      start, kept_changes, viewer, kept_script, kept_variations,
    )
    invariant are_variations_offered<World>(kept_variations, viewer, kept_script)

    // Things are only ever left out.
    invariant is_subsequence(kept_script, script)
    invariant is_subsequence(texts_of(kept_changes), texts_of(changes))
    decreases kept_changes.size + kept_variations.size

    spec script_before = kept_script
    changed = make_changes(start, kept_changes)
    (kept_script, kept_variations) =
      reduce_steps(start, changed, viewer, kept_script, kept_variations)
    proof subsequences_chain(kept_script, script_before, script)

    needed = reduce(kept_variations, rest => leaks(start, changed, viewer, kept_script, rest))
    if needed.size < kept_variations.size {
      proof subsequence_adds_nothing(needed, kept_variations)
      kept_variations = needed
      continue
    }

    // Leaving out a change alters what's on offer after it, and `apply` is promised only what is.
    // So the rest are looked up again among the changes on offer.
    fewer =
      reduce(kept_changes, rest => leaks_through(start, rest, viewer, kept_script, kept_variations))
    offered = leaking_matches(start, fewer, viewer, kept_script, kept_variations)[0]
    if offered.size < kept_changes.size {
      proof mapping_keeps_a_subsequence(fewer, kept_changes, change => text_of(change))
      proof subsequences_chain(texts_of(fewer), texts_of(kept_changes), texts_of(changes))
      kept_changes = offered
      continue
    }

    :leaked(step) = compare(start, changed, viewer, kept_script, kept_variations)
      else panic("reducing lost the leak")
    return Leak {
      viewer,
      changes: kept_changes,
      script: kept_script,
      variations: kept_variations,
      step,
      original: run(start, viewer, kept_script),
      changed: run(changed, viewer, kept_script, kept_variations),
    }
  }
}

fn leaks<World: System>(
  original: World,
  changed: World,
  viewer: World.Viewer,
  script: [World.Action],
  variations: [VariedStep<World.Action>],
) -> Bool {
  run_pair(original, changed, viewer, script, variations) is :leaked(_)
}

// Whether these changes, or others that print as they do, can be made and then leak.
fn leaks_through<World: System>(
  start: World,
  changes: [World.Change],
  viewer: World.Viewer,
  script: [World.Action],
  variations: [VariedStep<World.Action>],
) -> Bool {
  claim if changes_are_offered_and_leak(start, changes, viewer, script, variations) { result }

  not leaking_matches(start, changes, viewer, script, variations).is_empty()
}
