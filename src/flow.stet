// Chooses between the two solvers.
//
// The day's network would take minutes to solve for a long winter. The winter's solver could plan a
// single day, but among equally good plans it might not choose the one that people already get.
import ./day_flow
import ./melting
import ./plans { Plan }
import ./winter_flow
import ./winters { Winter }

pub fn solve(winter: Winter) -> List<Plan> {
  [today] = winter.jobs else return winter_flow.solve(winter)
  rooms = winter.piles.map(pile => melting.room_after_thaw(pile, pile.room, winter.thaws[0]))
  [day_flow.solve(today, rooms)]
}
