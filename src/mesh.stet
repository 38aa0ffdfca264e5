// Finds where a scenario's links are narrowest, without simulating anything.
import graph
import ./route { RelayId }
import ./scenario { Scenario }

// The links as a flow network, in which each unit of flow is a route. A siren is two nodes, its
// receiver and its transmitter. The edge between them carries one route, so no two can share a
// relay. No link leads to a faulty relay. The source is numbered after the sirens.
pub type Mesh { source: Size, network: graph.Network, capacities: List<u32> }

fn receiver(id: Size) -> Size { 2 * id }
fn transmitter(id: Size) -> Size { 2 * id + 1 }

pub fn Mesh.new(plan: Scenario) -> Mesh {
  source = plan.sites.size
  var edges = List<(Int, Int)>()
  for id in 0..=source {
    for neighbor in if id == source { plan.source_neighbors } else { plan.sites[id].neighbors } {
      if not plan.faulty.has(neighbor) { edges.push((transmitter(id), receiver(neighbor))) }
    }
  }

  // A link never fills up, so the narrowest place is always a set of relays.
  var capacities = List.filled(edges.size, u32.max_value())
  for id in 0..source {
    edges.push((receiver(id), transmitter(id)))
    capacities.push(1)
  }

  network = graph.Network.from_edges(transmitter(source) + 1, edges) else panic("too many links")
  Mesh { source, network, capacities }
}

// Returns the fewest relays whose loss leaves no route to a siren that isn't linked to the source.
// By Menger's theorem, it has that many independent routes. Of several such sets this is the
// nearest to the source, so its loss cuts off every siren that another's would.
pub fn Mesh.bottleneck(self, target: RelayId) -> List<RelayId> {
  is_near = @flow(@source, target).is_source_side
  var relays = List<RelayId>()
  for id in 0..@source {
    if is_near[receiver(id)] and not is_near[transmitter(id)] { relays.push(id) }
  }

  relays
}

fn Mesh.flow(self, from: Size, to: Size) -> graph.Flow {
  @network.max_flow(transmitter(from), receiver(to), @capacities)
}
