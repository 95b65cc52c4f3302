// What it means for a leak to be real and reduced. Being reduced is defined by the code's `leaks`,
// which run_pair's claims tie to comparisons.stet.

part of telltale

// Whether a Leak's fields all tell the truth about its two worlds.
spec fn Leak.is_real(self) -> Bool {
  first_leaks_at(@original.start, @changed.start, @viewer, @script, @variations, @step)
    and identical(@changed.start, world_after_changes(@original.start, @changes))
    and is_record_of(@original, @viewer, @script, [])
    and is_record_of(@changed, @viewer, @script, @variations)
}

// Whether dropping any one step, variation or data change would lose the leak.
spec fn Leak.is_reduced(self) -> Bool {
  opaque  // Without this, the proofs of check and check_viewer take several times as long.

  needs_every_step(@original.start, @changed.start, @viewer, @script, @variations)
    and (every at in 0..@variations.size {
      not leaks(@original.start, @changed.start, @viewer, @script, without(@variations, at, at + 1))
    })
    and every at in 0..@changes.size {
      rest = without(@changes, at, at + 1)

      // The `if` only supposes that this call returns, as it did when reducing made it.
      if leaks_through(@original.start, rest, @viewer, @script, @variations) returns _ {
        not changes_are_offered_and_leak(@original.start, rest, @viewer, @script, @variations)
      }
    }
}

// Whether a pair wouldn't leak if any one step were dropped, along with its variation.
spec fn needs_every_step<World: System>(
  a: World,
  b: World,
  viewer: World.Viewer,
  script: [World.Action],
  variations: [VariedStep<World.Action>],
) -> Bool {
  every at in 0..script.size {
    not leaks(a, b, viewer, without(script, at, at + 1), without_step(variations, at + 1))
  }
}

// The variations once a step has been dropped. Its own goes, and the later ones move up.
spec fn without_step<Action>(
  variations: [VariedStep<Action>],
  step: Int,
) -> List<VariedStep<Action>> {
  claim result.size <= variations.size

  last = variations.last() else return []
  others = without_step(variations[..variations.size - 1], step)
  if last.step == step { return others }
  others + [if 0 < step < last.step { VariedStep { ..last, step: last.step - 1 } } else { last }]
}

// Whether these very data changes are on offer, and leak along with the variations.
spec fn changes_are_offered_and_leak<World: System>(
  start: World,
  changes: [World.Change],
  viewer: World.Viewer,
  script: [World.Action],
  variations: [VariedStep<World.Action>],
) -> Bool {
  are_changes_offered(start, changes, viewer)
    and leaks(start, world_after_changes(start, changes), viewer, script, variations)
}

// How each of these changes prints.
spec fn texts_of<Change: Shown>(changes: [Change]) -> List<Text?> {
  changes.map(change => text_of(change))
}
