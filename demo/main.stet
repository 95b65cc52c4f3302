// Checks a notes service, first as it should be, and then with each of three bugs.

import telltale { Observation, Outcome, System }
import ./notes { Bug, Customer, Note, Refusal, Request, Service }

type World { service: Service }
type Change = retitle(at: Int, title: Text) | extra_note(Customer) | no_notes(Customer)

World is System {
  fn step(edit self, request: Request) -> Text fails Refusal { @service.handle(request) }

  // A customer sees the replies and refusals to her own requests.
  fn observe_step(
    self,
    viewer: Customer,
    request: Request,
    outcome: Outcome<Text, Refusal>,
  ) -> List<Observation> {
    if request.sender() == viewer { [outcome.observation()] } else { [] }
  }

  fn may_know(self, viewer: Customer) -> List<Note> { @service.notes_of(viewer) }

  // The home page says how many customers have notes, and that's on purpose.
  fn observe_world(self, _viewer: Customer) -> List<Observation> {
    [:count("active", @active_customers())]
  }

  fn published(self, _viewer: Customer) -> List<Text> { ["{@active_customers()} active"] }

  fn hidden_changes(self, viewer: Customer) -> List<Change> {
    var changes = List<Change>()
    for at, note in @service.notes {
      if note.owner != viewer { changes.push(:retitle(at, "merger")) }
    }

    for customer in Customer.all {
      if customer != viewer { changes.extend([:extra_note(customer), :no_notes(customer)]) }
    }

    changes
  }

  fn apply(edit self, change: Change) {
    match change {
      :retitle(at, title) => @service.notes[at].title = title
      :extra_note(owner) => {
        number = @service.notes_of(owner).size + 1
        @service.notes.push(Note { owner, number, title: "extra {number}" })
      }
      :no_notes(owner) => @service.notes.retain(note => note.owner != owner)
    }
  }
}

fn World.active_customers(self) -> Int {
  Customer.all.count(customer => not @service.notes_of(customer).is_empty())
}

const script: List<Request> = [
  :add(:bo, "holiday"),
  :read(:ann, 1),
  :read(:bo, 1),
  :search(:bo, "merge"),
  :add(:bo, "merger"),
  :read(:bo, 7),
  :search(:ann, "plan"),
]

fn show(heading: Str, bug: Bug?, viewers: [Customer]) {
  notes: List<Note> = [
    Note { owner: :ann, number: 1, title: "plans" },
    Note { owner: :bo, number: 1, title: "lunch" },
  ]

  report = telltale.check(World { service: Service { notes, bug } }, viewers, script)
  Console.print("== {heading}\n{report}")
}

fn main() {
  show("no bug", none, Customer.all)

  // Only Bo's requests probe for these.
  for bug in Bug.all { show(bug.name, bug, [:bo]) }
}
