// Finds where a scenario's links are narrowest, without simulating anything.
import graph
import ./route { RelayId, Route }
import ./scenario { Scenario }
import ./witness { Cut }

// The links as a flow network, in which each unit of flow is a route. A siren is two nodes, its
// receiver and its transmitter. The edge between them carries one route, so no two can share a
// relay. No link leads to a faulty relay. The source is numbered after the sirens.
pub type Mesh {
  pub readonly plan: Scenario,
  source: Size,
  network: graph.Network,
  capacities: List<u32>,
}
  claim @source == @plan.sites.size

fn receiver(id: Size) -> Size { 2 * id }
fn transmitter(id: Size) -> Size { 2 * id + 1 }
fn owner(node: Size) -> Size { node / 2 }

pub fn Mesh.new(plan: Scenario) -> Mesh {
  claim identical(result.plan, plan)

  source = plan.sites.size
  var edges = List<(Int, Int)>()
  for id in 0..=source {
    for neighbor in if id == source { plan.source_neighbors } else { plan.sites[id].neighbors } {
      if not plan.faulty.has(neighbor) { edges.push((transmitter(id), receiver(neighbor))) }
    }
  }

  for neighbor in plan.source_neighbors { edges.push((transmitter(neighbor), receiver(source))) }

  // A link never fills up, so the narrowest place is always a set of relays.
  var capacities = List.filled(edges.size, u32.max_value())
  for id in 0..source {
    edges.push((receiver(id), transmitter(id)))
    capacities.push(1)
  }

  network = graph.Network.from_edges(transmitter(source) + 1, edges) else panic("too many links")
  Mesh { plan, source, network, capacities }
}

// Returns the fewest relays whose loss leaves no route to a siren that isn't linked to the source.
// By Menger's theorem, it has that many independent routes. Of several such sets this is the
// nearest to the source, so its loss cuts off every siren that another's would.
pub fn Mesh.bottleneck(self, target: RelayId) -> List<RelayId> {
  claim witness.is_bottleneck(@plan, result, target)

  cut = @first_cut(target)
  proof witness.cut_blocks_every_route(@plan, cut, target)
  cut.relays
}

// The healthy sirens before the first of a siren's narrowest places, and those after the last.
pub data Sides { near: List<RelayId>, far: List<RelayId> }

// A new link adds a route only by passing all of those places, so it has to join the source or a
// near siren to a far one.
pub fn Mesh.sides(self, target: RelayId) -> Sides {
  claim witness.only_joining_helps(@plan, result.near, result.far, target)

  (first, last) = (@first_cut(target), @last_cut(target))
  near = @sirens()
    .filter(id => not (first.is_beyond[id] or first.relays.has(id) or @plan.faulty.has(id)))
  far = @sirens().filter(id => last.is_beyond[id])
  if last.relays.size != first.relays.size or near.any(id => last.is_beyond[id]) {
    panic("the last cut is as narrow as the first, and doesn't come before it")
  }

  proof witness.link_has_to_pass_both_cuts(@plan, first, last, near, far, target)
  Sides { near, far }
}

fn Mesh.first_cut(self, target: RelayId) -> Cut {
  claim result.separates(@plan, target) and witness.has_routes(@plan, target, result.relays.size)

  flow = @flow(@source, target)
  is_near = flow.is_source_side
  cut = Cut {
    relays: @full_relays(flow),
    is_beyond: @sirens().map(id => not is_near[receiver(id)] and not @plan.faulty.has(id)),
  }

  routes = @routes(flow, target)
  if not cut.separates(@plan, target) { panic("a maximum flow ends at a cut") }
  if routes.size != cut.relays.size or not witness.confirms_routes(@plan, routes, target) {
    panic("a maximum flow has a route through each relay of its cut")
  }

  cut
}

// Links work both ways, so this is the first cut on the way back.
fn Mesh.last_cut(self, target: RelayId) -> Cut {
  claim result.separates(@plan, target)

  flow = @flow(target, @source)
  cut = Cut {
    relays: @full_relays(flow),
    is_beyond: @sirens().map(id => flow.is_source_side[transmitter(id)]),
  }

  if not cut.separates(@plan, target) { panic("a maximum flow ends at a cut") }
  cut
}

// The relays that stop any more from flowing.
fn Mesh.full_relays(self, flow: graph.Flow) -> List<RelayId> {
  is_reached = flow.is_source_side
  @sirens().filter(id => is_reached[receiver(id)] and not is_reached[transmitter(id)])
}

fn Mesh.routes(self, flow: graph.Flow, target: RelayId) -> List<Route> {
  var routes = List<Route>()
  for first in @next_hops(flow, @source) {
    var relays = List<RelayId>(), next = first
    while next != target {
      relays.push(next)
      next = @next_hops(flow, next)[0]
    }

    routes.push(Route(relays))
  }

  routes
}

fn Mesh.next_hops(self, flow: graph.Flow, id: Size) -> List<RelayId> {
  var hops = List<RelayId>()
  receivers = @network.successors(transmitter(id))
  for at, edge in @network.out_edges(transmitter(id)) {
    if flow.edge_flows[edge] > 0 { hops.push(owner(receivers[at])) }
  }

  hops
}

fn Mesh.sirens(self) -> List<RelayId> { List.filled_by(@source, id => Size(id)) }

fn Mesh.flow(self, from: Size, to: Size) -> graph.Flow {
  @network.max_flow(transmitter(from), receiver(to), @capacities)
}
