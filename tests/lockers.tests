// A small system for the other tests. Each tenant keeps items in a locker, and each flaw lets one
// tenant's items show to another in a different way.

import telltale { Observation, Outcome, System }

pub type Tenant = ann | bo | cy
pub type Action = store(Tenant) | look(Tenant) | clear_cache
pub type Flaw = shared_ids | shared_quota | shared_count | shared_cache
pub type Refusal = full

pub data Lockers { items: [Int; 3] = [0, 0, 0], flaw: Flaw? = none, cache: Int? = none }

const quota = 4

// How many items a tenant is taken to have, which is everyone's if the lockers have this flaw.
fn Lockers.held(self, tenant: Tenant, flaw: Flaw) -> Int {
  if @flaw == flaw { @items.sum() } else { @items[Int(tenant)] }
}

pub Lockers is System {
  fn step(edit self, action: Action) -> Text fails Refusal {
    match action {
      :store(tenant) => {
        if @held(tenant, :shared_quota) >= quota { fail :full }
        @items[Int(tenant)] += 1
        "item {@held(tenant, :shared_ids)}"
      }
      :look(tenant) => {
        count = @cache else @items[Int(tenant)]
        if @flaw == :shared_cache { @cache = count }
        "{count} stored"
      }
      :clear_cache => {
        @cache = none
        "cleared"
      }
    }
  }

  fn observe_step(
    self,
    viewer: Tenant,
    action: Action,
    outcome: Outcome<Text, Refusal>,
  ) -> List<Observation> {
    if action == :store(viewer) or action == :look(viewer) { [outcome.observation()] } else { [] }
  }

  fn observe_world(self, viewer: Tenant) -> List<Observation> {
    [:count("items", @held(viewer, :shared_count))]
  }
}
