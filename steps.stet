// Dropping steps from both runs of a pair, each along with its variation.

part of telltale

// Reduces a script that leaks. Returns what's left, and its variations numbered by that.
fn reduce_steps<World: System>(
  original: World,
  changed: World,
  viewer: World.Viewer,
  script: [World.Action],
  variations: [VariedStep<World.Action>],
) -> (List<World.Action>, List<VariedStep<World.Action>>) {
  proved require leaks(original, changed, viewer, script, variations)
  proved require are_variations_offered<World>(variations, viewer, script)
  claim leaks(original, changed, viewer, result.0, result.1)
  claim needs_every_step(original, changed, viewer, result.0, result.1)
  claim is_subsequence(result.0, script)
  claim are_variations_offered<World>(result.1, viewer, result.0)
    and result.1.size <= variations.size

  // With nothing to renumber, each try makes one list and not two.
  if variations.is_empty() {
    needed = reduce_thoroughly(
      script,
      action => "{action}",
      actions => leaks(original, changed, viewer, actions, []),
    )

    return (needed, [])
  }

  all_steps = List.filled_by(script.size, at => at + 1)
  kept = reduce_thoroughly(
    all_steps,
    step => "{script[step - 1]}",
    steps => {
      leaks(original, changed, viewer, actions_of(script, steps), renumber(variations, steps))
    },
  )

  (actions, moved) = (actions_of(script, kept), renumber(variations, kept))
  proof kept_steps_rise(kept, all_steps)
  proof actions_are_subsequence(actions, script, kept)
  proof renumbered_stay_offered<World>(variations, viewer, script, actions, kept)

  // If no step went, this is the pair that was given, which leaks.
  prove if kept.size == script.size {
    identical(actions, script) and identical(moved, variations)
  } by {
    all_steps_keep_numbers(variations, kept)
  }

  // Dropping a step from the result gives a pair that `reduce` has already tried.
  prove every at in 0..kept.size {
    identical(renumbered(variations, without(kept, at, at + 1)), without_step(moved, at + 1))
  } by {
    renumbering_drops_a_step(variations, kept, at)
  }

  (actions, moved)
}

fn actions_of<Action: Copy + Owned>(script: [Action], steps: [Int]) -> List<Action> {
  require every step in steps { 1 <= step <= script.size }
  claim are_actions_of(result, script, steps)

  steps.map(step => script[step - 1])
}

// The variations of these steps, numbered by a script that has no others.
fn renumber<Action: Copy + Owned>(
  variations: [VariedStep<Action>],
  steps: [Int],
) -> List<VariedStep<Action>> {
  claim identical(result, renumbered(variations, steps))

  var kept = List<VariedStep<Action>>()
  for varied in variations {
    if steps.find(varied.step) is some(at) { kept.push(VariedStep { ..varied, step: at + 1 }) }
  }

  kept
}
