// Assigns all the patches of all the falls together, as a minimum-cost flow.
//
//     source --snow--> patch --push--> pile --room--> sink
//                        `------------truck------------'
//
// That's today's part. At a later fall, a unit takes room that this fall's thaw frees, or room that
// the fall before left unused. Together they're limited to the room of an empty pile, which is how
// only snow that's there can melt.
//
//     pile --capacity--> thawing --thaw--> sink
//                           `--> the pile at the fall before
import graph
import ./melting
import ./plans { Job, Plan, Split }
import ./unit_costs { push_cost, truck_cost }
import ./winters { Winter }
import ./yard { Amount }

const source = 0
const sink = 1

// The network's edges, in the form that the solver takes them.
type Edges {
  node_count: Size = 2,
  ends: List<(Int, Int)> = [],
  capacities: List<u32> = [],
  costs: List<u32> = [],
}

fn Edges.new_node(edit self) -> Int {
  @node_count += 1
  @node_count - 1
}

// Returns the new edge's number.
fn Edges.add(edit self, from: Int, to: Int, capacity: Amount, cost: u32) -> ignorable Size {
  @ends.push((from, to))
  @capacities.push(u32(capacity))
  @costs.push(cost)
  @ends.size - 1
}

// The edges that leave one patch. `pushes` has none for a pile that's out of reach.
type Routes { pushes: List<Size?>, truck: Size }

// The order of the nodes and edges chooses among equally good plans, so changing it for today's
// snow would change the reports that people already get.
pub fn solve(winter: Winter) -> List<Plan> {
  var edges = Edges {}, routes = List<List<Routes>>(), earlier = List<Int>()
  for fall, job in winter.jobs {
    thaw = winter.thaws[fall]
    pile_nodes = List.filled_by(winter.piles.size, _ => edges.new_node())
    for at, pile in winter.piles {
      if fall == 0 {
        edges.add(pile_nodes[at], sink, melting.room_after_thaw(pile, pile.room, thaw), 0)
      } else {
        thawing = edges.new_node()
        edges.add(pile_nodes[at], thawing, pile.capacity(), 0)
        edges.add(thawing, sink, thaw, 0)
        edges.add(thawing, earlier[at], pile.capacity(), 0)
      }
    }

    routes.push(edges.add_patches(job, pile_nodes))
    earlier = pile_nodes
  }

  network = graph.Network.from_edges(edges.node_count, edges.ends)
    else panic("the flow solver can't take more than 2^30 routes")
  units =
    network.min_cost_flow(source, sink, edges.capacities, edges.costs, Int.max_value()).edge_flows

  routes.map(patches => Plan { splits: patches.map(each => each.split(units)) })
}

fn Edges.add_patches(edit self, job: Job, pile_nodes: [Int]) -> List<Routes> {
  var routes = List<Routes>()
  for patch in job.patches {
    node = @new_node()
    @add(source, node, patch.snow, 0)
    pushes = List.filled_by(pile_nodes.size, pile => {
      patch.distances[pile].map(steps => @add(node, pile_nodes[pile], patch.snow, push_cost(steps)))
    })

    routes.push(Routes { pushes, truck: @add(node, sink, patch.snow, truck_cost(job.truck_price)) })
  }

  routes
}

// `units` has the flow on each edge.
fn Routes.split(self, units: [u32]) -> Split {
  Split {
    piled: @pushes.map(push => if push is some(edge) { Amount(units[edge]) } else { 0 }),
    hauled: units[@truck],
  }
}
