// What a simulation is given: the sirens, their radio links, and what happens when.
import ./notice { Notice }
import ./route { RelayId }

pub const source_name = "source"

pub data Site { name: Text, area: Text, neighbors: List<RelayId> = [] }
pub data Scheduled { at: Duration, notice: Notice }

pub data Scenario {
  fault_limit: Size,
  sites: List<Site> = [],  // A RelayId is an index into this list.
  source_neighbors: List<RelayId> = [],
  issues: List<Scheduled> = [],
}
