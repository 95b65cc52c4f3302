// State machines made at random, for the tests against a model. All that they do is in tables.

import random
import telltale { Observation, Outcome, System, Variation }

pub const action_count = 3
pub const viewer_count = 3
const state_count = 6
const change_count = 4

// A step that's refused still moves.
pub data Move { to: Int, reply: List<Observation>, is_refused: Bool }

// One viewer's side of a machine. The first three tables are indexed by the state.
pub data View {
  known: List<Int>,
  shown: List<List<Observation>>,
  facts: List<List<Text>>,
  own_actions: List<Int>,
  changes: List<Int>,
}

pub data Machine {
  state: Int,
  moves: List<List<Move>>,

  // Where each change leads from each state, if it's on offer there.
  jumps: List<List<Int?>>,
  views: List<View>,
}

pub data Refused {}

pub Machine is System {
  fn step(edit self, action: Int) -> List<Observation> fails Refused {
    move = @moves[@state][action % action_count]
    @state = move.to
    if move.is_refused { fail Refused {} }
    move.reply
  }

  fn observe_step(
    self,
    viewer: Int,
    action: Int,
    outcome: Outcome<List<Observation>, Refused>,
  ) -> List<Observation> {
    if not @views[viewer].own_actions.has(action) { return [] }
    if outcome is :replied(reply) { reply } else { [:error("refused")] }
  }

  fn observe_world(self, viewer: Int) -> List<Observation> { @views[viewer].shown[@state] }
  fn may_know(self, viewer: Int) -> Int { @views[viewer].known[@state] }
  fn published(self, viewer: Int) -> List<Text> { @views[viewer].facts[@state] }

  fn hidden_changes(self, viewer: Int) -> List<Int> {
    @views[viewer].changes.filter(change => @jumps[@state][change] is not none)
  }

  fn apply(edit self, change: Int) {
    @state = @jumps[@state][change] else panic("this change wasn't offered")
  }

  fn variations(viewer: Int, action: Int) -> List<Variation<Int>> {
    offered_variations(viewer, action)
  }
}

// Actions move alike if they're equal modulo `action_count`, but only those past it have
// variations.
pub const varied_action_count = 3 * action_count

pub fn offered_variations(viewer: Int, action: Int) -> List<Variation<Int>> {
  if action < action_count { return [] }
  match (action + viewer) % 6 {
    0 => [:left_out]
    1 => [:replaced(action + 1), :left_out]
    2 => [:left_out, :replaced(action + 2)]
    3 => [:replaced(action)]
    4 => [:replaced(action + action_count)]
    else => []
  }
}

pub fn random_machine(edit rng: random.Rng) -> Machine {
  replies: List<Observation> = [:reply("a"), :reply("b"), :error("a")]
  size = rng.below(3)
  Machine {
    state: rng.below(state_count),
    moves: List.filled_by(state_count, _ => List.filled_by(action_count, _ => Move {
      to: rng.below(state_count),
      reply: mostly_first(edit rng, replies, size),
      is_refused: rng.below(20) == 0,
    })),
    jumps: List.filled_by(state_count, _ => List.filled_by(change_count, _ => {
      if rng.below(4) == 0 { none } else { some(rng.below(state_count)) }
    })),
    views: List.filled_by(viewer_count, _ => random_view(edit rng)),
  }
}

fn random_view(edit rng: random.Rng) -> View {
  counts: List<Observation> = [:count("m", 0), :count("n", 0), :count("m", 1)]
  facts: List<Text> = ["a", "b", "c"]
  (shown_size, facts_size) = (rng.below(3), rng.below(3))
  View {
    known: List.filled_by(state_count, _ => if rng.below(20) == 0 { 1 } else { 0 }),
    shown: List.filled_by(state_count, _ => mostly_first(edit rng, counts, shown_size)),
    facts: List.filled_by(state_count, _ => mostly_first(edit rng, facts, facts_size)),
    own_actions: List.filled_by(rng.below(4), _ => rng.below(action_count)),
    changes: List.filled_by(rng.below(4), _ => rng.below(change_count)),
  }
}

// Mostly the first few items, so that many pairs agree for a while. Otherwise they differ from
// those in one way: their order, their number, or one value.
fn mostly_first<T: Copy + Owned>(edit rng: random.Rng, items: [T], size: Int) -> List<T> {
  usual = copy items[..size]
  match rng.below(24) {
    0 => usual.reversed()
    1 => usual + [items[0]]
    2 if size > 0 => copy usual[..size - 1]
    3 if size > 0 => [items[2]].list() + usual[1..]
    else => usual
  }
}
