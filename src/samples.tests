// Values that the tests of several modules use.
import ./notice { Notice }
import ./route { Route }

pub fn warning(number: Int) -> Notice {
  Notice { kind: :warning, area: "ridge", number, text: "Leave now" }
}

pub fn cancellation(number: Int) -> Notice {
  Notice { kind: :cancellation, area: "ridge", number, text: "All clear" }
}

// Generated routes draw on few relays, so that they often overlap.
pub type SmallId = Int where 0 <= it < 9
pub type FewRelays = List<SmallId> where 1 <= it.size <= 4

pub fn route_of(relays: FewRelays) -> Route { Route(relays.map(relay => Size(relay))) }
