// Assigns all the patches together, as a minimum-cost flow.
//
//     source --snow--> patch --push--> pile --room--> sink
//                        `------------truck------------'
//
// That's a single day's network. A long winter's would take minutes to solve, so winter_flow.stet
// uses a smaller one.
import graph
import ./melting
import ./plans { Job, Plan, Split }
import ./unit_costs { push_cost, truck_cost }
import ./winter_flow
import ./winters { Winter }
import ./yard { Amount }

const source = 0
const sink = 1

// The network's edges, in the form that the solver takes them.
type Edges {
  node_count: Size = 2,
  ends: List<(Int, Int)> = [],
  capacities: List<u32> = [],
  costs: List<u32> = [],
}

fn Edges.new_node(edit self) -> Int {
  @node_count += 1
  @node_count - 1
}

// Returns the new edge's number.
fn Edges.add(edit self, from: Int, to: Int, capacity: Amount, cost: u32) -> ignorable Size {
  @ends.push((from, to))
  @capacities.push(u32(capacity))
  @costs.push(cost)
  @ends.size - 1
}

// The edges that leave one patch. `pushes` has none for a pile that's out of reach.
type Routes { pushes: List<Size?>, truck: Size }

pub fn solve(winter: Winter) -> List<Plan> {
  [today] = winter.jobs else return winter_flow.solve(winter)
  rooms = winter.piles.map(pile => melting.room_after_thaw(pile, pile.room, winter.thaws[0]))
  [solve_day(today, rooms)]
}

// The solver, and the order of the nodes and edges, choose among equally good plans. So changing
// either would change the reports that people already get.
fn solve_day(job: Job, rooms: [Int]) -> Plan {
  var edges = Edges {}
  pile_nodes = List.filled_by(rooms.size, _ => edges.new_node())
  for at, room in rooms { edges.add(pile_nodes[at], sink, room, 0) }
  routes = edges.add_patches(job, pile_nodes)

  network = graph.Network.from_edges(edges.node_count, edges.ends)
    else panic("the flow solver can't take more than 2^30 routes")
  units =
    network.min_cost_flow(source, sink, edges.capacities, edges.costs, Int.max_value()).edge_flows

  Plan { splits: routes.map(each => each.split(units)) }
}

fn Edges.add_patches(edit self, job: Job, pile_nodes: [Int]) -> List<Routes> {
  var routes = List<Routes>()
  for patch in job.patches {
    node = @new_node()
    @add(source, node, patch.snow, 0)
    pushes = List.filled_by(pile_nodes.size, pile => {
      patch.distances[pile].map(steps => @add(node, pile_nodes[pile], patch.snow, push_cost(steps)))
    })

    routes.push(Routes { pushes, truck: @add(node, sink, patch.snow, truck_cost(job.truck_price)) })
  }

  routes
}

// `units` has the flow on each edge.
fn Routes.split(self, units: [u32]) -> Split {
  Split {
    piled: @pushes.map(push => if push is some(edge) { Amount(units[edge]) } else { 0 }),
    hauled: units[@truck],
  }
}
