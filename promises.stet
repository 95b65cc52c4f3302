// What follows from the claims of `check`, in the words of the developer who relies on it.

part of telltale

// A leak's script ends at the step that leaks, so no published fact differs anywhere in its runs.
pub proof fn leak_ends_its_script<World: System>(leak: Leak<World>) {
  spec (original, changed, viewer, script) =
    (leak.original.start, leak.changed.start, leak.viewer, leak.script)

  require leak.is_real() and leak.is_reduced() and script.size > 0

  claim if leaks(
    original,
    changed,
    viewer,
    without(script, script.size - 1, script.size),
  ) returns _ {
    leak.step == script.size
  }

  // Otherwise it could lose its last action.
  if leak.step < script.size {
    shorter = script[..script.size - 1]
    prove identical(without(script, script.size - 1, script.size), shorter)
    earlier_steps_stay(original, viewer, script, leak.step)
    earlier_steps_stay(changed, viewer, script, leak.step)
    prove first_leaks_at(original, changed, viewer, shorter, leak.step)
  }
}

proof fn earlier_steps_stay<World: System>(
  start: World,
  viewer: World.Viewer,
  script: [World.Action],
  step: Int,
) {
  spec shorter = script[..script.size - 1]

  require 0 <= step < script.size
  decreases step

  claim every earlier in 0..=step {
    identical(world_at(start, shorter, earlier), world_at(start, script, earlier))
      and seen_at(start, viewer, shorter, earlier) == seen_at(start, viewer, script, earlier)
  }

  if step > 0 { earlier_steps_stay(start, viewer, script, step - 1) }
}
