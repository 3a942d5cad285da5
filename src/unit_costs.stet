// What the solvers charge for a unit of snow.
//
// Doubling every cost leaves room to charge the truck half a step extra. That gives a tie to the
// piles, and can't outweigh a real saving, since rerouting a unit changes the hauling by at most
// one unit. That holds across falls too, since every truck leads straight to the sink.
import ./yard { Amount }

pub fn push_cost(steps: Amount) -> u32 { u32(2 * steps) }
pub fn truck_cost(price: Amount) -> u32 { u32(2 * price + 1) }
