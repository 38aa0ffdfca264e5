// The relays that a copy crossed, and which of those records are worth keeping.
import bitset { BitSet }

// Every siren is also a relay. They're numbered from 0.
pub type RelayId = Size

// The relays between the source and a receiver, in order. It's empty for a copy that came directly.
pub type Route {
  pub readonly relays: List<RelayId>,
  members: BitSet,  // The same relays, for comparing routes quickly.
}
  claim every relay in @relays { @members.has(relay) }
  claim every relay: Int {
    if @members.has(relay) {
      any each in @relays { each == relay }
    }
  }

// Every one of `relays` is among `others`, in whatever order.
pub spec fn is_within(relays: [RelayId], others: [RelayId]) -> Bool {
  every relay in relays { others.has(relay) }
}

pub fn Route.new(take relays: List<RelayId>) -> Route {
  claim result.relays == old relays

  Route { members: BitSet.of(relays), relays }
}

pub spec fn Route.direct() -> Route { Route { relays: [], members: BitSet() } }

pub fn Route.is_direct(self) -> Bool { @relays.is_empty() }

pub fn Route.shares_relay_with(self, other: Route) -> Bool {
  claim result == any relay in @relays { other.relays.has(relay) }

  @members.has_any(other.members)
}

// A detour crosses every relay that `other` does, so `other` can take its place in any evidence.
fn Route.is_detour_of(self, other: Route) -> Bool {
  claim result == is_within(other.relays, @relays)

  @members.has_all(other.members)
}

// Adds `route` unless it's a detour of one that's kept, and drops its own detours. Returns whether
// it was added.
pub fn keep_if_useful(edit kept: List<Route>, route: Route) -> Bool {
  claim result == not any earlier in old kept { is_within(earlier.relays, route.relays) }
  claim result or identical(kept, old kept)

  // No route is made up, and none is dropped unless a kept one can take its place.
  claim every each in kept {
    identical(each, route) or any earlier in old kept { identical(earlier, each) }
  }

  claim if result {
    any each in kept { identical(each, route) }
  }

  claim any each in kept { route.is_detour_of(each) }
  claim every earlier in old kept {
    any each in kept { earlier.is_detour_of(each) }
  }

  if kept.any(each => route.is_detour_of(each)) { return false }
  kept.retain(each => not each.is_detour_of(route))
  kept.push(route)
  true
}
