// Dropping steps from both runs of a pair, each along with its variation.

part of telltale

// Reduces a script that leaks. Returns what's left, and its variations numbered by that.
fn reduce_steps<World: System>(
  original: World,
  changed: World,
  viewer: World.Viewer,
  script: [World.Action],
  variations: [VariedStep<World.Action>],
) -> (List<World.Action>, List<VariedStep<World.Action>>) {
  // With nothing to renumber, each try makes one list and not two.
  if variations.is_empty() {
    return (reduce(script, actions => leaks(original, changed, viewer, actions, [])), [])
  }

  all_steps = List.filled_by(script.size, at => at + 1)
  kept = reduce(all_steps, steps => {
    leaks(original, changed, viewer, actions_of(script, steps), renumber(variations, steps))
  })

  (actions_of(script, kept), renumber(variations, kept))
}

fn actions_of<Action: Copy + Owned>(script: [Action], steps: [Int]) -> List<Action> {
  steps.map(step => script[step - 1])
}

// The variations of these steps, numbered by a script that has no others.
fn renumber<Action: Copy + Owned>(
  variations: [VariedStep<Action>],
  steps: [Int],
) -> List<VariedStep<Action>> {
  var kept = List<VariedStep<Action>>()
  for varied in variations {
    if steps.find(varied.step) is some(at) { kept.push(VariedStep { ..varied, step: at + 1 }) }
  }

  kept
}
