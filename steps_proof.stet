// Why reducing a list of step numbers reduces the script and its variations.

part of telltale

spec fn are_actions_of<Action>(actions: [Action], script: [Action], steps: [Int]) -> Bool {
  actions.size == steps.size and every at, step in steps {
    1 <= step <= script.size and identical(actions[at], script[step - 1])
  }
}

spec fn renumbered<Action>(
  variations: [VariedStep<Action>],
  steps: [Int],
) -> List<VariedStep<Action>> {
  claim result.size <= variations.size

  last = variations.last() else return []
  others = renumbered(variations[..variations.size - 1], steps)
  at = steps.find_where(step => step == last.step) else return others
  if at < most_items { others + [VariedStep { ..last, step: at + 1 }] } else { others }
}

spec fn is_rising(steps: [Int]) -> Bool {
  every later in 0..steps.size {
    every earlier in 0..later { steps[earlier] < steps[later] }
  }
}

proof fn kept_steps_rise(kept: [Int], all_steps: [Int]) {
  require is_subsequence(kept, all_steps) and every at, step in all_steps { step == at + 1 }
  decreases all_steps.size
  claim is_rising(kept) and every step in kept { 1 <= step <= all_steps.size }

  if kept.size == 0 { return }
  rest = all_steps[..all_steps.size - 1]
  if is_subsequence(kept, rest) {
    kept_steps_rise(kept, rest)
  } else {
    kept_steps_rise(kept[..kept.size - 1], rest)
  }
}

proof fn actions_are_subsequence<Action>(actions: [Action], script: [Action], steps: [Int]) {
  require are_actions_of(actions, script, steps) and is_rising(steps)
  decreases script.size
  claim is_subsequence(actions, script)

  if steps.size == 0 { return }
  (last, rest) = (steps.size - 1, script[..script.size - 1])
  if steps[last] == script.size {
    actions_are_subsequence(actions[..last], rest, steps[..last])
  } else {
    actions_are_subsequence(actions, rest, steps)
  }
}

// A variation stays with its action.
proof fn renumbered_stay_offered<World: System>(
  variations: [VariedStep<World.Action>],
  viewer: World.Viewer,
  script: [World.Action],
  actions: [World.Action],
  steps: [Int],
) {
  require are_variations_offered<World>(variations, viewer, script)
    and are_actions_of(actions, script, steps)
  decreases variations.size
  claim are_variations_offered<World>(renumbered(variations, steps), viewer, actions)

  if variations.size > 0 {
    renumbered_stay_offered<World>(
      variations[..variations.size - 1],
      viewer,
      script,
      actions,
      steps,
    )
  }
}

proof fn all_steps_keep_numbers<Action>(variations: [VariedStep<Action>], all_steps: [Int]) {
  require all_steps.size <= most_items and every at, step in all_steps { step == at + 1 }
  require every varied in variations { 1 <= varied.step <= all_steps.size }
  decreases variations.size
  claim identical(renumbered(variations, all_steps), variations)

  if variations.last() is some(last) {
    prove all_steps[last.step - 1] == last.step
    all_steps_keep_numbers(variations[..variations.size - 1], all_steps)
  }
}

proof fn renumbering_drops_a_step<Action>(variations: [VariedStep<Action>], steps: [Int], at: Int) {
  require is_rising(steps) and 0 <= at < steps.size <= most_items
  decreases variations.size
  claim identical(
    renumbered(variations, steps[..at] + steps[at + 1..]),
    without_step(renumbered(variations, steps), at + 1),
  )

  if variations.last() is some(last) {
    renumbering_drops_a_step(variations[..variations.size - 1], steps, at)
    later_steps_move_up(steps, at, last.step)
  }
}

proof fn later_steps_move_up(steps: [Int], at: Int, wanted: Int) {
  spec rest = steps[..at] + steps[at + 1..]
  spec before = steps.find_where(step => step == wanted)
  spec after = rest.find_where(step => step == wanted)

  require is_rising(steps) and 0 <= at < steps.size

  claim if before is some(place) and place != at {
    after is some(moved) and moved == if place < at { place } else { place - 1 }
  } else {
    after is none
  }
}
