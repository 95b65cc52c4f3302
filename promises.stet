// What follows from the claims of `check`, in the words of the developer who relies on it.

part of telltale

// A check that compared nothing never says that all is well.
pub proof fn clean_means_compared<World: System>(
  start: World,
  viewers: [World.Viewer],
  script: [World.Action],
  max_changes: MaxChanges,
) {
  claim every when_not_hidden: WhenNotHidden {
    if check(start, viewers, script, max_changes, when_not_hidden) returns report
        and report.is_clean() {
      viewers.size > 0
        and every viewer in viewers { was_compared(start, viewer, script, max_changes) }
    }
  } by {
    if check(start, viewers, script, max_changes, when_not_hidden) returns report
        and report.is_clean() {
      prove every at, viewer in viewers { was_compared(start, viewer, script, max_changes) } by {
        no_leak_means_compared(report.findings[at], start, viewer, script, max_changes)
      }
    }
  }
}

// Whether some pair looks the same to the viewer at every step, though she observes something once
// it really differs.
spec fn was_compared<World: System>(
  start: World,
  viewer: World.Viewer,
  script: [World.Action],
  max_changes: Int,
) -> Bool {
  any pair in pairs_up_to(start, viewer, script, max_changes) {
    changed = world_after_changes(start, pair.changes)
    agrees_before(start, changed, viewer, script, pair.variations, script.size + 1)
      and any step in 0..=script.size {
        differs_by(start, changed, script, pair.variations, step)
          and sees_from(start, viewer, script, step)
      }
  }
}

// Whether two runs start from other worlds, or have taken other actions by this step.
spec fn differs_by<World: System>(
  a: World,
  b: World,
  script: [World.Action],
  variations: [VariedStep<World.Action>],
  step: Int,
) -> Bool {
  not identical(a, b)
    or any varied in variations { varied.step <= step and is_another_action(varied, script) }
}

proof fn no_leak_means_compared<World: System>(
  finding: Finding<World>,
  start: World,
  viewer: World.Viewer,
  script: [World.Action],
  max_changes: Int,
) {
  require finding.is_right(start, viewer, script, max_changes) and finding.verdict is :no_leak
  claim was_compared(start, viewer, script, max_changes)

  pairs = pairs_up_to(start, viewer, script, max_changes)
  endings = endings_of(start, pairs, viewer, script)
  found = endings.find_where(
    ending => ending is some(:same(from)) and sees_from(start, viewer, script, from)
  )
  if found is some(at) and endings[at] is some(:same(step)) {
    (changed, variations) = (world_after_changes(start, pairs[at].changes), pairs[at].variations)
    prove agrees_before(start, changed, viewer, script, variations, script.size + 1)
  }
}

// Whatever else is set aside, a viewer is told of a leak if any of her pairs has one.
pub proof fn setting_aside_hides_no_leak<World: System>(
  start: World,
  viewers: [World.Viewer],
  script: [World.Action],
  max_changes: MaxChanges,
) {
  claim if check(start, viewers, script, max_changes, :set_aside) returns report {
    every at, viewer in viewers {
      if is_known_comparable(start, viewer)
          and some_pair_leaks(start, viewer, script, max_changes) {
        report.findings[at].verdict is :leak(_)
      }
    }
  }
}

spec fn some_pair_leaks<World: System>(
  start: World,
  viewer: World.Viewer,
  script: [World.Action],
  max_changes: Int,
) -> Bool {
  any pair: Pair<World> {
    1 <= pair.size() <= max_changes
      and pair.is_offered(start, viewer, script)
      and compare(start, world_after_changes(start, pair.changes), viewer, script, pair.variations)
        is :leaked(_)
  }
}

// A leak's script ends at the step that leaks, so no published fact differs anywhere in its runs.
// The `if` only supposes that the developer's code returns on the script without its last action.
pub proof fn leak_ends_its_script<World: System>(leak: Leak<World>) {
  spec (original, changed, viewer, script) =
    (leak.original.start, leak.changed.start, leak.viewer, leak.script)

  require leak.is_real() and leak.is_reduced() and script.size > 0

  claim if leaks(
    original,
    changed,
    viewer,
    without(script, script.size - 1, script.size),
    without_step(leak.variations, script.size),
  ) returns _ {
    leak.step == script.size
  }

  // Otherwise it could lose its last action.
  if leak.step < script.size {
    shorter = script[..script.size - 1]
    prove identical(without(script, script.size - 1, script.size), shorter)
    fewer = without_step(leak.variations, script.size)
    prove every step in 1..script.size {
      identical(variation_at(fewer, step), variation_at(leak.variations, step))
    } by {
      earlier_variation_stays(leak.variations, script.size, step)
    }

    earlier_steps_stay(original, viewer, script, [], [], leak.step)
    earlier_steps_stay(changed, viewer, script, leak.variations, fewer, leak.step)
    prove every step in 0..=leak.step {
      is_hidden_at(original, changed, viewer, shorter, fewer, step)
        == is_hidden_at(original, changed, viewer, script, leak.variations, step)
    }

    prove first_leaks_at(original, changed, viewer, shorter, fewer, leak.step)
  }
}

proof fn earlier_variation_stays<Action>(
  variations: [VariedStep<Action>],
  dropped: Int,
  step: Int,
) {
  require 0 < step < dropped
  decreases variations.size
  claim identical(
    variation_at(without_step(variations, dropped), step),
    variation_at(variations, step),
  )

  if variations.size > 0 {
    earlier_variation_stays(variations[..variations.size - 1], dropped, step)
  }
}

// Dropping the last step changes none of those before it.
proof fn earlier_steps_stay<World: System>(
  start: World,
  viewer: World.Viewer,
  script: [World.Action],
  variations: [VariedStep<World.Action>],
  fewer: [VariedStep<World.Action>],
  step: Int,
) {
  spec shorter = script[..script.size - 1]

  require 0 <= step < script.size
  require every earlier in 1..script.size {
    identical(variation_at(fewer, earlier), variation_at(variations, earlier))
  }

  decreases step

  claim every earlier in 0..=step {
    identical(
      world_at(start, shorter, fewer, earlier),
      world_at(start, script, variations, earlier),
    )
      and seen_at(start, viewer, shorter, fewer, earlier)
        == seen_at(start, viewer, script, variations, earlier)
  }

  if step > 0 {
    earlier_steps_stay(start, viewer, script, variations, fewer, step - 1)
  }
}
