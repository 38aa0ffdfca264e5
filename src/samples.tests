// Values that the tests of several modules use.
import ./notice { Notice }
import ./route { Route }

pub fn warning(number: Int) -> Notice {
  Notice { kind: :warning, area: "ridge", number, text: "Leave now" }
}

pub fn cancellation(number: Int) -> Notice {
  Notice { kind: :cancellation, area: "ridge", number, text: "All clear" }
}

// Generated routes draw on few relays, so that they often overlap.
pub type SmallId = Int where 0 <= it < 9
pub type FewRelays = List<SmallId> where 1 <= it.size <= 4

pub fn route_of(relays: FewRelays) -> Route { Route(relays.map(relay => Size(relay))) }

// The size of the largest subset in which no relay is on two routes, by trying every subset.
pub fn most_by_brute_force(routes: [FewRelays]) -> Int {
  var most = 0
  for subset in 0..1 << routes.size {
    var uses = [0; 9], size = 0
    for at, relays in routes {
      if ((subset >> at) & 1) == 0 { continue }
      size += 1
      for relay in Set.of(relays) { uses[relay] += 1 }
    }

    if uses.all(count => count <= 1) { most = max(most, size) }
  }

  most
}
