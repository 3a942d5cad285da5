// Assigns all the patches of all the falls together, as a minimum-cost flow.
//
// A long winter has millions of ways from a patch to a pile, so the patches aren't nodes here. Each
// fall has a node for each pile and one for the truck, and snow passes between them at the least
// detour of any patch. A pile's room is what the fall's thaw frees, and what the fall before left
// unused. Together they're limited to the room of an empty pile, which is how only snow that's
// there can melt.
//
//     truck -------------------------> sink
//       | detour
//     pile --freed-------------------> sink
//       `----capacity, less freed----> the pile at the fall before
//
// Each node has a toll, as in bound.stet, and no unit could ever lower its cost plus its toll by
// moving. Snow that hasn't reached the sink is a node's surplus. Tolls rise until it has all moved
// on, and the plan is then a cheapest one. So that tolls never have far to rise, that's done first
// with only the costs' highest bit, and then again with each further bit.
import ./allotments { Allotment, Bits, truck_place }
import ./melting
import ./plans { Plan }
import ./unit_costs { truck_cost }
import ./winters { Winter }

// An edge that costs nothing. Links come in pairs, so link `number ^ 1` undoes link `number`.
type Link { to: Int, spare: Int }

// The nodes are numbered through each fall's places in turn, and then comes the sink.
type Nodes { fall_count: Size, place_count: Size }

fn Nodes.at(self, fall: Int, place: Int) -> Int { fall * @place_count + place }

fn Nodes.sink(self) -> Int { @fall_count * @place_count }

// The sink has neither.
fn Nodes.fall_and_place(self, node: Int) -> (Int, Int)? {
  if node == @sink() { none } else { (node / @place_count, node % @place_count) }
}

// A node whose surplus is negative has a shortage: it has passed on more than it now gets, or it's
// the sink and is still waiting.
type Network {
  nodes: Nodes,
  falls: List<Allotment>,
  links: List<Link> = [],
  links_from: List<List<Int>>,
  tolls: List<Int>,
  surplus: List<Int>,
}

pub fn solve(winter: Winter) -> List<Plan> {
  dearest = winter.jobs.map(job => truck_cost(job.truck_price)).max() else return []

  var network = Network(winter)
  for rough_bits in reverse 0..32 {
    if dearest >> rough_bits == 0 { continue }
    network.refine(rough_bits)
    while network.surplus.any(units => units > 0) { network.pass_surplus_on() }
  }

  network.falls.map(fall => fall.plan())
}

fn Network.new(winter: Winter) -> Network {
  truck = truck_place(winter.piles.size)
  nodes = Nodes { fall_count: winter.jobs.size, place_count: truck + 1 }
  sink = nodes.sink()
  var network = Network {
    nodes,
    falls: winter.jobs.map(job => Allotment(job, winter.piles.size)),
    links_from: List.filled(sink + 1, []),
    tolls: List.filled(sink + 1, 0),
    surplus: List.filled(sink + 1, 0),
  }

  for fall, thaw in winter.thaws {
    for at, pile in winter.piles {
      node = nodes.at(fall, at)
      if fall == 0 {
        network.link(node, sink, melting.room_after_thaw(pile, pile.room, thaw))
      } else {
        freed = melting.room_after_thaw(pile, 0, thaw)
        network.link(node, sink, freed)
        network.link(node, nodes.at(fall - 1, at), pile.capacity() - freed)
      }
    }

    snow = network.falls[fall].load(truck)
    network.link(nodes.at(fall, truck), sink, Int.max_value())
    network.surplus[nodes.at(fall, truck)] = snow
    network.surplus[sink] -= snow
  }

  network
}

fn Network.link(edit self, from: Int, to: Int, capacity: Int) {
  if capacity == 0 { return }
  @links_from[from].push(@links.size)
  @links.push(Link { to, spare: capacity })
  @links_from[to].push(@links.size)
  @links.push(Link { to: from, spare: 0 })
}

// Takes one more bit of the costs into account, which doubles their scale.
fn Network.refine(edit self, rough_bits: Bits) {
  for edit toll in @tolls { toll *= 2 }
  count = @nodes.place_count
  for fall, edit allotment in @falls {
    for place in 0..count { @surplus[@nodes.at(fall, place)] -= allotment.load(place) }
    allotment.reprice(rough_bits, @tolls[@nodes.at(fall, 0)..@nodes.at(fall, count)])
    for place in 0..count { @surplus[@nodes.at(fall, place)] += allotment.load(place) }
  }
}

// Raises each toll just enough to open a way to a shortage, and sends the surplus as far along
// those ways as it fits. The farthest nodes go first, so that each needs only one turn.
fn Network.pass_surplus_on(edit self) {
  search = @search_from_shortages()
  for node, edit toll in @tolls {
    toll += min(search.distances[node].rise, search.highest_rise)
  }

  for node in reverse search.reached {
    if @surplus[node] > 0 { @pass_along_links(node, search.distances) }
    if @surplus[node] > 0 { @pass_by_detours(node, search.distances) }
  }
}

fn Network.pass_along_links(edit self, node: Int, distances: [Distance]) {
  for number in @links_from[node] {
    to = @links[number].to
    if distances[to] >= distances[node] or @tolls[to] != @tolls[node] { continue }

    units = min(@surplus[node], @links[number].spare)
    @links[number].spare -= units
    @links[number ^ 1].spare += units
    @surplus[node] -= units
    @surplus[to] += units
  }
}

fn Network.pass_by_detours(edit self, node: Int, distances: [Distance]) {
  (fall, place) = @nodes.fall_and_place(node) else return
  edit allotment = @falls[fall]
  for other in 0..@nodes.place_count {
    to = @nodes.at(fall, other)
    if distances[to] >= distances[node] { continue }
    if allotment.detour(place, other) != @tolls[node] - @tolls[to] { continue }

    units = allotment.divert(place, other, most: @surplus[node])
    @surplus[node] -= units
    @surplus[to] += units
    if @surplus[node] == 0 { return }
  }
}

// How much a node's toll has to rise to open a way to a shortage, and how many edges that way has.
// Counting the edges keeps snow from going in circles where the rises are equal.
data Distance { rise: Int, edges: Int }

Distance is Ordered

// `reached` has the nodes whose distances are final, nearest first.
type Search {
  distances: List<Distance>,
  queue: Heap<(Distance, Int)> = Heap(),
  reached: List<Int> = [],
  highest_rise: Int = 0,
}

fn Search.offer(edit self, node: Int, rise: Int, edges: Int) {
  distance = Distance { rise, edges }
  if distance >= @distances[node] { return }
  @distances[node] = distance
  @queue.push((distance, node), (a, b) => a < b)
}

// This is Dijkstra's search, against the edges' direction. It stops once it has reached every
// surplus.
fn Network.search_from_shortages(self) -> Search {
  unreached = Distance { rise: Int.max_value(), edges: 0 }
  var search = Search { distances: List.filled(@tolls.size, unreached) }
  for node, units in @surplus {
    if units < 0 { search.offer(node, rise: 0, edges: 0) }
  }

  var waiting = @surplus.count(units => units > 0)
  while waiting > 0 {
    (distance, node) =
      search.queue.pop((a, b) => a < b) else panic("the truck can take any surplus")
    if distance != search.distances[node] { continue }

    search.reached.push(node)
    search.highest_rise = distance.rise
    if @surplus[node] > 0 { waiting -= 1 }
    @offer_ways_into(node, distance, edit search)
  }

  search
}

fn Network.offer_ways_into(self, node: Int, distance: Distance, edit search: Search) {
  toll = @tolls[node] + distance.rise
  edges = distance.edges + 1
  for number in @links_from[node] {
    from = @links[number].to
    if @links[number ^ 1].spare > 0 { search.offer(from, toll - @tolls[from], edges) }
  }

  (fall, place) = @nodes.fall_and_place(node) else return
  allotment = @falls[fall]
  for other in 0..@nodes.place_count {
    from = @nodes.at(fall, other)
    detour = allotment.detour(other, place) else continue
    search.offer(from, detour + toll - @tolls[from], edges)
  }
}
