// What a simulation is given: the sirens, their radio links, and what happens when.
import ./fault { Fault }
import ./notice { Notice }
import ./route { RelayId }

pub const source_name = "source"

pub data Site { name: Text, area: Text, neighbors: List<RelayId> = [] }
pub data Scheduled { at: Duration, notice: Notice }

pub data Scenario {
  fault_limit: Size,
  sites: List<Site> = [],  // A RelayId is an index into this list.
  source_neighbors: List<RelayId> = [],
  issues: List<Scheduled> = [],
  faulty: Map<RelayId, List<Fault>> = Map(),
}

pub fn Scenario.is_within_limit(self) -> Bool { @faulty.size <= @fault_limit }

pub fn Scenario.is_issued(self, notice: Notice) -> Bool {
  @issues.any(issue => issue.notice == notice)
}
