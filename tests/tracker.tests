// A tracker that suggests one customer's last search to another, for the tests of variations.

import telltale { Observation, Outcome, System, Variation, VariedStep }

pub type Customer = ann | bo

// Ann's gifts go to Bo. If she shares, he gets a copy of each of her notes.
pub type Action = search(Customer, Text) | ask(Customer) | add_note(Customer) | give | share

// The extra note is Ann's.
pub type Change = extra_note | add_to_bo(Int)

// Asking is answered with the last word, or with it only if it's "cats" and Ann has a note.
pub type Flaw = last_word | cats_with_note

pub data Tracker {
  notes: [Int; 2] = [0, 0],
  last_word: Text = "",
  flaw: Flaw? = :last_word,

  // How many searches there have been, if everyone can see that.
  searches: Int? = none,
  is_count_published: Bool = false,
  offers: List<Change> = [],
}

pub const mended = Tracker { flaw: none }

pub const two_searches: List<Action> = [
  :search(:ann, "pay"),
  :search(:ann, "layoffs"),
  :add_note(:bo),
  :ask(:bo),
]

pub fn left_out(step: Size) -> VariedStep<Action> { VariedStep { step, variation: :left_out } }

pub fn cats(step: Size) -> VariedStep<Action> {
  VariedStep { step, variation: :replaced(:search(:ann, "cats")) }
}

fn Action.sender(self) -> Customer {
  match self {
    :search(customer, _) | :ask(customer) | :add_note(customer) => customer
    :give | :share => :ann
  }
}

pub Tracker is System {
  fn step(edit self, action: Action) -> Text {
    match action {
      :search(_, word) => {
        if @flaw is not none { @last_word = word }
        @searches = @searches.map(count => count + 1)
      }
      :ask(_) => {
        is_told = @flaw != :cats_with_note or (@last_word == "cats" and @notes[0] > 0)
        return if is_told { @last_word } else { "" }
      }
      :add_note(customer) => @notes[Int(customer)] += 1
      :give => @notes[1] += 1
      :share => {
        @notes[1] += @notes[0]
        if @flaw is not none { @last_word = "shared" }
      }
    }

    "ok"
  }

  fn observe_step(
    self,
    viewer: Customer,
    action: Action,
    outcome: Outcome<Text, Self.Failure>,
  ) -> List<Observation> {
    if action.sender() == viewer { [outcome.observation()] } else { [] }
  }

  fn observe_world(self, _viewer: Customer) -> List<Observation> {
    if @searches is some(count) { [:count("searches", count)] } else { [] }
  }

  fn may_know(self, viewer: Customer) -> Int { @notes[Int(viewer)] }

  fn published(self, viewer: Customer) -> List<Text> {
    if @is_count_published { ["{@notes[Int(viewer)]} notes"] } else { [] }
  }

  fn hidden_changes(self, _viewer: Customer) -> List<Change> { @offers }

  fn apply(edit self, change: Change) {
    match change {
      :extra_note => @notes[0] += 1
      :add_to_bo(count) => @notes[1] += count
    }
  }

  // A search for "dogs" can only be repeated, and the others can be left out too.
  fn variations(viewer: Customer, action: Action) -> List<Variation<Action>> {
    if action.sender() == viewer { return [] }
    match action {
      :search(_, "dogs") => [:replaced(action)]
      :search(customer, _) => [:left_out, :replaced(:search(customer, "cats"))]
      :give | :share => [:left_out]
      :ask(_) | :add_note(_) => []
    }
  }
}
