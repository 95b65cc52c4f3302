// Running each of one viewer's pairs, and counting how they end.

part of telltale

// The most hidden changes to combine in one pair. With n on offer, 2 runs about n * n pairs.
pub type MaxChanges = Int where it >= 1

// What a check does with a pair whose data or variation alters what the viewer may know.
pub type WhenNotHidden = fail_check | set_aside

// How many pairs ended in each way.
pub data Counts {
  same: Size = 0,
  leaked: Size = 0,
  discarded: Size = 0,

  // Pairs that never really differed: their worlds started equal, and their actions printed alike.
  // That they look the same shows nothing.
  unchanged: Size = 0,

  // Pairs that weren't hidden, in a check that was asked to go on. They have no say in the verdict.
  set_aside: Size = 0,
}

// A mistake in the System: hidden_changes or variations offered a change to something that may_know
// includes.
pub data NotHidden { viewer: Text, change: Text }

NotHidden is Shown {
  fn text(self) -> Text {
    "the change {@change} isn't hidden: it alters what {@viewer} may know"
  }
}

type Search<World: System> {
  counts: Counts = Counts {},

  // How many observations the viewer makes in the original run. Each pair that's the same counts
  // them all, so this is known once there has been one.
  observations: Size = 0,

  // The earliest step from which a pair that was the same really differed.
  differs_from: Size? = none,

  // Whether a pair stopped at a varied step, since what she may know wasn't == to itself there.
  has_stopped: Bool = false,

  // The first pair that leaked. No pair with fewer changes did.
  first_leak: Pair<World>? = none,
}

// Runs each pair of up to `max_changes` hidden changes, those with the fewest first.
fn search<World: System>(
  start: World,
  viewer: World.Viewer,
  script: [World.Action],
  max_changes: MaxChanges,
  when_not_hidden: WhenNotHidden,
) -> Search<World> fails NotHidden {
  spec pairs = pairs_up_to(start, viewer, script, max_changes)

  claim if succeeds { result.accounts_for(Search {}, start, pairs, viewer, script) }

  claim if succeeds { is_sound(result, start, viewer, script) }
  claim if succeeds { keeps_a_leak(result, start, viewer, script) }
  claim if when_not_hidden is :set_aside { succeeds } else { fails or result.counts.set_aside == 0 }
  claim if fails { not all_pairs_are_hidden(start, viewer, script, max_changes) }
  claim if fails { not keep_what_is_known(start, viewer, script) }

  variations = gather_variations<World>(viewer, script)

  // Changes are kept and not their worlds, which may be large. The longest are by far the most, so
  // they're never all held at once.
  var found = Search<World> {}, shorter: List<Pair<World>> = [Pair {}], size = 1
  loop {
    spec tried = pairs_up_to(start, viewer, script, size - 1)

    // Every shorter pair has been counted, and `shorter` has all of those that can be extended.
    invariant found.accounts_for(Search {}, start, tried, viewer, script)
    invariant identical(shorter, pairs_of(start, viewer, script, size - 1))
    invariant every earlier in shorter {
      earlier.size() < size and earlier.is_offered(start, viewer, script)
    }

    invariant 1 <= size <= max_changes
    decreases max_changes - size

    spec before = found
    for done, earlier in shorter {
      spec longer = extensions_of_all(start, shorter[..done], viewer, variations)

      invariant found.accounts_for(before, start, longer, viewer, script)

      // What the verdict is later read from stays true to the counts.
      invariant is_sound(found, start, viewer, script)

      spec middle = found
      added = extend(start, earlier, viewer, variations)
      proof extensions_are_offered(earlier, start, viewer, script)
      try_pairs(edit found, start, added, viewer, script, when_not_hidden, proof_only(max_changes))
      proof accounts_join(before, middle, found, start, longer, added, viewer, script)
    }

    spec latest = pairs_of(start, viewer, script, size)
    proof accounts_join(Search {}, before, found, start, tried, latest, viewer, script)

    if size == max_changes { return found }

    proof all_extensions_are_offered(shorter, start, viewer, script, size)

    // A pair that was discarded or set aside is extended too, since another change may restore its
    // facts, or what the viewer may know.
    shorter = extend_all(start, shorter, viewer, variations)
    if shorter.is_empty() {
      proof none_longer(start, viewer, script, size, max_changes)
      return found
    }

    size += 1
  }
}

// Runs each of these pairs, and adds how it ends to what's been found.
fn try_pairs<World: System>(
  edit found: Search<World>,
  start: World,
  pairs: [Pair<World>],
  viewer: World.Viewer,
  script: [World.Action],
  when_not_hidden: WhenNotHidden,
  max_changes: ProofOnly<Int>,
) fails NotHidden {
  proved require are_pairs_offered(pairs, start, viewer, script, max_changes)
  claim if succeeds { found.accounts_for(old found, start, pairs, viewer, script) }

  claim if when_not_hidden is :set_aside {
    succeeds
  } else {
    found.counts.set_aside == (old found).counts.set_aside
  }

  claim if fails { not all_pairs_are_hidden(start, viewer, script, max_changes) }
  claim if fails { not keep_what_is_known(start, viewer, script) }
  claim if is_sound(old found, start, viewer, script) { is_sound(found, start, viewer, script) }
  claim if keeps_a_leak(old found, start, viewer, script) {
    keeps_a_leak(found, start, viewer, script)
  }

  for done, pair in pairs {
    invariant found.accounts_for(old found, start, pairs[..done], viewer, script)

    changed = make_changes(start, pair.changes)

    // Equal worlds are run too, since == overlooks some things, such as a Map's order.
    match compare(start, changed, viewer, script, pair.variations) {
      :same(observations) => if first_difference(start, changed, script, pair.variations)
          is some(step) {
        found.counts.same += 1
        found.differs_from = min(step, found.differs_from else step)
        found.observations = observations
      } else {
        found.counts.unchanged += 1
      }
      :leaked(_) => {
        found.counts.leaked += 1
        if found.first_leak is none { found.first_leak = pair }
      }
      :discarded(_) => found.counts.discarded += 1
      :not_hidden if when_not_hidden is :set_aside => found.counts.set_aside += 1
      :not_hidden => {
        proof one_is_not_hidden(pair, start, viewer, script, max_changes)
        fail NotHidden {
          viewer: "{viewer}",
          change: describe_changes(pair.changes, pair.variations),
        }
      }
      :known_not_comparable => found.has_stopped = true
    }
  }
}

// The step from which a pair really differs, if it ever does.
fn first_difference<World: System>(
  original: World,
  changed: World,
  script: [World.Action],
  variations: [VariedStep<World.Action>],
) -> Size? {
  spec at = variations.find_where(varied => is_another_action(varied, script))

  claim if changed != original { result == 0 }
  claim if changed == original and at is none { result is none }
  claim if changed == original and at is some(first) { result == variations[first].step }

  if changed != original { return 0 }
  first = try variations.first_where(varied => match varied.variation {
    :left_out => true
    :replaced(action) => "{action}" != "{script[varied.step - 1]}"
  })

  first.step
}
