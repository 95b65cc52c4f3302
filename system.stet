// What a developer tells the package about her system.

part of telltale

// One thing that a viewer sees. A reply or an error is the text that would reach her, since values
// that are equal can still look different, as two Maps do when their entries are in another order.
pub type Observation = reply(Text) | error(Text) | count(name: Text, value: Int)

// How a step ended. A failure is compared like a reply, and the script goes on after it.
pub type Outcome<Reply, Failure> = replied(Reply) | failed(Failure)

// What a viewer observes if she's sent the whole reply or failure. A failure whose type is std's
// error.Error is observed by `error_observation`, and anything else as it prints.
pub fn Outcome.observation<Reply: Shown, Failure: Observable>(self) -> Observation {
  match self {
    :replied(reply) => :reply("{reply}")
    :failed(failure) => Observable.observed(failure)
  }
}

// A value of this type is a world: all of the system's state. No member can reach a port that it
// doesn't provide itself, so a difference between two runs can only come from a hidden change.
//
// A world's == is only used to notice changes that did nothing. If some part of it has no ==, give
// it a line for Equal that compares the parts that `apply` can change.
pub trait System: Copy + Owned + Equal {
  type Viewer: Copy + Owned + Shown
  type Action: Copy + Owned + Shown
  type Change: Copy + Owned + Shown
  type Reply
  type Failure
  type Known: Equal

  // Carries out one action, for whoever makes it.
  step(edit self, action: Self.Action) -> Self.Reply fails Self.Failure uses nothing

  // What the viewer sees of a step that has just been taken, which may be someone else's.
  observe_step(
    self,
    viewer: Self.Viewer,
    action: Self.Action,
    outcome: Outcome<Self.Reply, Self.Failure>,
  ) -> List<Observation> uses nothing

  // What the viewer can see at any time, such as a dashboard's counts. It's read at the start, and
  // after each step.
  observe_world(self, _viewer: Self.Viewer) -> List<Observation> uses nothing { [] }

  // Everything in this world that the viewer may know. Paired worlds have to start out equal in it.
  may_know(self, viewer: Self.Viewer) -> Self.Known uses nothing

  // The facts that depend on hidden data, but that the viewer is told on purpose, such as an
  // auction's winner once it has closed. They're read at the start, and after each step.
  published(self, _viewer: Self.Viewer) -> List<Text> uses nothing { [] }

  // The ways to change the data that's hidden from the viewer in this world. It's asked again of a
  // world that has been changed, so that changes can be combined.
  hidden_changes(self, viewer: Self.Viewer) -> List<Self.Change> uses nothing

  // Makes one of the changes that hidden_changes lists for this world.
  apply(edit self, change: Self.Change) uses nothing

  // The ways to vary an action that's hidden from the viewer. It has no `self`, since the list
  // depends on nothing else. Varying an action that she makes herself gives a false leak.
  variations(
    _viewer: Self.Viewer,
    _action: Self.Action,
  ) -> List<Variation<Self.Action>> uses nothing {
    []
  }
}
