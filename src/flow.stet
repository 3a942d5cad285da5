// Assigns all the patches together, as a minimum-cost flow.
//
//     source --snow--> patch --push--> pile --room--> sink
//                        `------------truck------------'
import graph
import ./plans { Plan, Split }
import ./winters { Winter }
import ./yard { Amount }

const source = 0
const sink = 1
const first_pile = 2

// The network's edges, in the form that the solver takes them.
type Edges { ends: List<(Int, Int)> = [], capacities: List<u32> = [], costs: List<u32> = [] }

// Returns the new edge's number.
fn Edges.add(edit self, from: Int, to: Int, capacity: Amount, cost: u32) -> ignorable Size {
  @ends.push((from, to))
  @capacities.push(u32(capacity))
  @costs.push(cost)
  @ends.size - 1
}

// The edges that leave one patch. `pushes` has none for a pile that's out of reach.
type Routes { pushes: List<Size?>, truck: Size }

// Doubling every cost leaves room to charge the truck half a step extra. That gives a tie to the
// piles, and can't outweigh a real saving, since rerouting a unit changes the hauling by at most
// one unit.
fn push_cost(steps: Amount) -> u32 { u32(2 * steps) }
fn truck_cost(price: Amount) -> u32 { u32(2 * price + 1) }

pub fn solve(winter: Winter) -> List<Plan> {
  [job] = winter.jobs else panic("only one fall can be planned so far")
  var edges = Edges {}, routes = List<Routes>()
  for at, pile in winter.piles { edges.add(first_pile + at, sink, pile.room, 0) }

  first_patch = first_pile + winter.piles.size
  for at, patch in job.patches {
    node = first_patch + at
    edges.add(source, node, patch.snow, 0)
    pushes = List.filled_by(winter.piles.size, pile => {
      patch.distances[pile].map(
        steps => edges.add(node, first_pile + pile, patch.snow, push_cost(steps))
      )
    })

    routes.push(Routes {
      pushes,
      truck: edges.add(node, sink, patch.snow, truck_cost(job.truck_price)),
    })
  }

  network = graph.Network.from_edges(first_patch + job.patches.size, edges.ends)
    else panic("the flow solver can't take more than 2^30 routes")
  units =
    network.min_cost_flow(source, sink, edges.capacities, edges.costs, Int.max_value()).edge_flows

  [Plan { splits: routes.map(each => each.split(units)) }]
}

// `units` has the flow on each edge.
fn Routes.split(self, units: [u32]) -> Split {
  Split {
    piled: @pushes.map(push => if push is some(edge) { Amount(units[edge]) } else { 0 }),
    hauled: units[@truck],
  }
}
