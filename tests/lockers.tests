// A small system for the other tests. Each tenant keeps items in a locker, and each flaw lets one
// tenant's items show to another in a different way.

import telltale { Observation, Outcome, System }

pub type Tenant = ann | bo | cy
pub type Action = store(Tenant) | look(Tenant) | clear_cache | publish_total
pub type Change = add(Tenant) | remove(Tenant)
pub type Flaw = shared_ids | shared_quota | shared_count | shared_cache
pub type Refusal = full

pub data Lockers {
  items: [Int; 3] = [0, 0, 0],
  flaw: Flaw? = none,
  cache: Int? = none,
  is_total_public: Bool = false,
}

const quota = 4

// How many items a tenant is taken to have, which is everyone's if the lockers have this flaw.
fn Lockers.held(self, tenant: Tenant, flaw: Flaw) -> Int {
  if @flaw == flaw { @items.sum() } else { @items[Int(tenant)] }
}

pub Lockers is System {
  fn step(edit self, action: Action) -> Text fails Refusal {
    match action {
      :store(tenant) => {
        if @held(tenant, :shared_quota) >= quota { fail :full }
        @items[Int(tenant)] += 1
        "item {@held(tenant, :shared_ids)}"
      }
      :look(tenant) => {
        count = @cache else @items[Int(tenant)]
        if @flaw == :shared_cache { @cache = count }
        "{count} stored"
      }
      :clear_cache => {
        @cache = none
        "cleared"
      }
      :publish_total => {
        @is_total_public = true
        "published"
      }
    }
  }

  fn observe_step(
    self,
    viewer: Tenant,
    action: Action,
    outcome: Outcome<Text, Refusal>,
  ) -> List<Observation> {
    if action == :store(viewer) or action == :look(viewer) { [outcome.observation()] } else { [] }
  }

  fn observe_world(self, viewer: Tenant) -> List<Observation> {
    own: List<Observation> = [:count("items", @held(viewer, :shared_count))]
    if @is_total_public { own + [:count("total", @items.sum())] } else { own }
  }

  fn may_know(self, viewer: Tenant) -> Int { @items[Int(viewer)] }

  fn published(self, _viewer: Tenant) -> List<Text> {
    if @is_total_public { ["{@items.sum()} in all"] } else { [] }
  }

  fn hidden_changes(self, viewer: Tenant) -> List<Change> {
    var changes = List<Change>()
    for tenant in Tenant.all {
      if tenant == viewer { continue }
      changes.push(:add(tenant))
      if @items[Int(tenant)] > 0 { changes.push(:remove(tenant)) }
    }

    changes
  }

  fn apply(edit self, change: Change) {
    match change {
      :add(tenant) => @items[Int(tenant)] += 1
      :remove(tenant) => {
        if @items[Int(tenant)] == 0 { panic("this change wasn't offered") }
        @items[Int(tenant)] -= 1
      }
    }
  }
}
