// What a simulation is given: the sirens, their radio links, and what happens when.
import ./fault { Fault }
import ./notice { Notice }
import ./route { RelayId }

pub const source_name = "source"

pub data Site { name: Text, area: Text, neighbors: List<RelayId> = [] }
pub data Scheduled { at: Duration, notice: Notice }

pub data Scenario {
  fault_limit: Size,
  sites: List<Site> = [],  // A RelayId is an index into this list.
  source_neighbors: List<RelayId> = [],
  issues: List<Scheduled> = [],
  faulty: Map<RelayId, List<Fault>> = Map(),
  delays: Map<RelayId, Duration> = Map(),  // How long a siren waits before it sounds a warning.
}

pub fn Scenario.is_within_limit(self) -> Bool { @faulty.size <= @fault_limit }

pub fn Scenario.delay_of(self, id: RelayId) -> Duration { @delays.get(id) else 0s }

pub spec fn Scenario.faulty_send_nothing(self) -> Bool {
  every _, faults in @faulty { fault.sends_nothing(faults) }
}

pub fn Scenario.is_issued(self, notice: Notice) -> Bool {
  @issues.any(issue => issue.notice == notice)
}

pub spec fn Scenario.is_issued_before(self, first: Notice, second: Notice) -> Bool {
  any one in @issues {
    any other in @issues {
      one.notice == first and other.notice == second and one.at < other.at
    }
  }
}

// Sirens go by numbers alone, so this is what lets them tell which notice was issued later.
pub spec fn numbers_agree_with_times(issues: [Scheduled]) -> Bool {
  every later in issues {
    every earlier in issues { not is_out_of_order(later, earlier) }
  }
}

// Of two notices for one area at different times, the later must have a higher number, or be a
// cancellation with the same number as the earlier warning.
pub spec fn is_out_of_order(later: Scheduled, earlier: Scheduled) -> Bool {
  (next, last) = (later.notice, earlier.notice)
  is_its_cancellation =
    next.kind == :cancellation and last.kind == :warning and next.number == last.number
  next.area == last.area
    and later.at > earlier.at
    and not (next.number > last.number or is_its_cancellation)
}
