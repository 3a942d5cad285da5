// Puts the old module's flat tables in this program's terms.
import ./cover { Cover }
import ./grid { Grid }
import ./melting
import ./old_module { OldModule, no_way }
import ./plans { Job, Patch, Plan, Split }
import ./routes
import ./terms
import ./winters { Winter }
import ./yard { Amount, Pile }
import ./yard_file { YardFile }

pub fn measure_winter(file: YardFile) -> Winter {
  claim terms.is_winter_for(file, result)

  Winter {
    piles: file.yard.piles,
    thaws: file.falls.map(fall => fall.thaw),
    jobs: file.falls.map(fall => measure(file.yard.piles, fall.cover, fall.truck_price)),
  }
}

// The job has a patch for each of the cover's `patch_squares`, in the same order.
pub fn measure(piles: [Pile], cover: Cover, truck_price: Amount) -> Job {
  // The job has all of the fall's snow.
  claim result.patches.sum(patch => Int(patch.snow)) == cover.snow.sum()

  // Each patch has its own square's snow and distances, and the truck has its price.
  claim terms.is_job_for(piles, cover, truck_price, result)

  squares = cover.patch_squares()
  blocked = cover.grid.ground.map(ground => if ground is :obstacle { u8(1) } else { 0 })

  // One pile at a time, so that only one list as large as the yard is held.
  by_pile = piles.map(pile => distances_to(cover.grid, blocked, squares, pile.square))
  patches = List.filled_by(squares.size, at => Patch {
    snow: cover.snow[squares[at]],
    distances: by_pile.map(distances => distances[at]),
  })

  Job { patches, truck_price }
}

fn distances_to(grid: Grid, blocked: [u8], squares: [Int], goal: Size) -> List<Amount?> {
  claim result.size == squares.size
  claim every at, square in squares { terms.is_distance(grid, square, goal, result[at]) }

  // The check needs the distance from every square, with snow or without.
  everywhere = List.filled_by(blocked.size, square => Int(square))
  steps = OldModule.measure(blocked, grid.width, everywhere, [goal])
  if not routes.are_distances_to(grid, goal, steps) {
    panic("the old module's distances are wrong")
  }

  squares.map(square => to_distance(steps[square]))
}

// The nearest-pile rule takes each fall in turn, with the room that it has left itself.
pub fn nearest_plans(winter: Winter) -> List<Plan> {
  var room = winter.piles.map(pile => Int(pile.room)), plans = List<Plan>()
  for fall, job in winter.jobs {
    for at, pile in winter.piles {
      room[at] = melting.room_after_thaw(pile, room[at], winter.thaws[fall])
    }

    plan = nearest_plan(job, room)
    for at in 0..room.size { room[at] -= plan.load(at) }
    plans.push(plan)
  }

  plans
}

// The plan by the nearest-pile rule, which hauls whatever it doesn't pile.
fn nearest_plan(job: Job, room: [Int]) -> Plan {
  sent = OldModule.send_nearest(
    job.patches.flat_map(patch => patch.distances.map(from_distance)),
    job.patches.map(patch => Int(patch.snow)),
    room,
  )

  splits = List.filled_by(job.patches.size, at => {
    piled = row_of(sent, at, room.size)
    Split { piled: piled.map(to_amount), hauled: to_amount(job.patches[at].snow - piled.sum()) }
  })

  Plan { splits }
}

fn row_of(entries: [Int], patch: Size, pile_count: Size) -> [Int] {
  entries[patch * pile_count..(patch + 1) * pile_count]
}

fn to_distance(steps: Int) -> Amount? {
  if steps == no_way { none } else { to_amount(steps) }
}

fn from_distance(distance: Amount?) -> Int { distance else no_way }

fn to_amount(number: Int) -> Amount {
  Amount.of(number) else panic("the old module's answer is out of range")
}
