// Assigns all the patches of a single day together, as a minimum-cost flow.
//
//     source --snow--> patch --push--> pile --room--> sink
//                        `------------truck------------'
import graph
import ./plans { Job, Plan, Split }
import ./unit_costs { push_cost, truck_cost }
import ./yard { Amount }

const source = 0
const sink = 1

// The network's edges, in the form that the library takes them.
type Edges {
  node_count: Size = 2,
  ends: List<(Int, Int)> = [],
  capacities: List<u32> = [],
  costs: List<u32> = [],
}

fn Edges.new_node(edit self) -> Int {
  @node_count += 1
  @node_count - 1
}

// Returns the new edge's number.
fn Edges.add(edit self, from: Int, to: Int, capacity: Amount, cost: u32) -> ignorable Size {
  @ends.push((from, to))
  @capacities.push(u32(capacity))
  @costs.push(cost)
  @ends.size - 1
}

// The edges that leave one patch. `pushes` has none for a pile that's out of reach.
type PatchEdges { pushes: List<Size?>, truck: Size }

// `rooms` has each pile's room. The library's solver, and the order of the nodes and edges, choose
// among equally good plans. So changing either would change the reports that people already get.
pub fn solve(job: Job, rooms: [Int]) -> Plan {
  var edges = Edges {}
  pile_nodes = List.filled_by(rooms.size, _ => edges.new_node())
  for at, room in rooms { edges.add(pile_nodes[at], sink, room, 0) }
  by_patch = edges.add_patches(job, pile_nodes)

  network = graph.Network.from_edges(edges.node_count, edges.ends)
    else panic("the library's solver can't take more than 2^30 edges")
  units =
    network.min_cost_flow(source, sink, edges.capacities, edges.costs, Int.max_value()).edge_flows

  Plan { splits: by_patch.map(patch => patch.split(units)) }
}

fn Edges.add_patches(edit self, job: Job, pile_nodes: [Int]) -> List<PatchEdges> {
  var by_patch = List<PatchEdges>()
  for patch in job.patches {
    node = @new_node()
    @add(source, node, patch.snow, 0)
    pushes = List.filled_by(pile_nodes.size, pile => {
      patch.distances[pile].map(steps => @add(node, pile_nodes[pile], patch.snow, push_cost(steps)))
    })

    by_patch.push(PatchEdges {
      pushes,
      truck: @add(node, sink, patch.snow, truck_cost(job.truck_price)),
    })
  }

  by_patch
}

// `units` has the flow on each edge.
fn PatchEdges.split(self, units: [u32]) -> Split {
  Split {
    piled: @pushes.map(push => if push is some(edge) { Amount(units[edge]) } else { 0 }),
    hauled: units[@truck],
  }
}
