// What the changed run of a pair may do in place of the script's actions.

part of telltale

// What becomes of an action. Where it's left out, the step keeps its number, nothing happens, and
// the viewer observes only what she can see at any time.
pub type Variation<Action> = left_out | replaced(Action)

// A variation of the script's nth action, which is step n.
pub data VariedStep<Action> { step: Size, variation: Variation<Action> }

// Whether each variation is at a step of its own, in a script of this size.
fn fit_script<Action>(variations: [VariedStep<Action>], size: Size) -> Bool {
  variations.all(varied => {
    1 <= varied.step <= size and variations.count(other => other.step == varied.step) == 1
  })
}

fn find_variation<Action: Copy + Owned>(
  variations: [VariedStep<Action>],
  step: Int,
) -> Variation<Action>? {
  claim identical(result, variation_at(variations, step))

  varied = try variations.first_where(other => other.step == step)
  varied.variation
}
