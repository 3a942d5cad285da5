import sim
import tasks
import ./samples { day_of, day_with, plan_of, random_day, random_winter }
import ./sketches { random_sketch }
import ./yard_file

fn day_in(text: Str) -> Winter {
  file = yard_file.parse(text)
  job = measure(file.yard.piles, file.falls[0].cover, file.falls[0].truck_price)
  day_with(job.patches, file.yard.piles.map(pile => pile.room), job.truck_price)
}

test "pushes cross exits, drains and piles, but not obstacles" {
  day = day_in("""
    .#3#7
    =@.##
    pile A at 1 1 room 4
    pile B at 2 3 room 5
    snow 2 at 1 1
    truck 9
    """)
  expect day == day_of([(2, [0, 3]), (3, [4, 1]), (7, [none, none])], [4, 5], 9)
}

test "a yard may have no piles or no snow" {
  expect day_in("12\ntruck 9") == day_of([(1, []), (2, [])], [], 9)
  expect day_in("..\ntruck 9\npile A at 1 1 room 4") == day_of([], [4], 9)
}

test "a yard's job matches a plain search from each pile" (seed: u64) {
  sketch = random_sketch(seed, 30, 99)
  today = sketch.scene_at(0)
  steps = sketch.piles.map(pile => today.steps_to(pile.spot))
  patches = today.snow.keys().filter(spot => today.snow_at(spot) > 0).map(spot => Patch {
    snow: today.snow_at(spot),
    distances: steps.map(to_pile => to_pile.get(spot).map(count => Amount(count))),
  })

  room = sketch.piles.map(pile => Amount(pile.room))
  expect day_in(sketch.file()) == day_with(patches, room, today.truck_price)
}

test "a push along a winding passage may be too long for 16 bits" {
  lane = ".".repeat(400)
  wall = "#".repeat(399)
  map = "{lane}\n{wall}.\n{lane}\n.{wall}\n".repeat(100)
  expect day_in("{map}pile A at 1 1 room 4\nsnow 3 at 400 1\ntruck 9")
    == day_of([(3, [200 * 401 - 1])], [4], 9)
}

test "a wrong distance from C stops the program, even on a square with no snow" {
  yard = ".#3\n...\npile A at 1 1 room 4\ntruck 9"
  OldModule.measure.answer_next([0, no_way, 4, 1, 2, 3])
  expect day_in(yard) == day_of([(3, [4])], [4], 9)

  sim.allow_panics(1)
  OldModule.measure.answer_next(
    each(
      [0, 1, 2, 1, 2, 3],
      [0, no_way, 2, 1, 2, 3],
      [0, no_way, 6, 1, 2, 3],
      [0, no_way, no_way, 1, 2, 3],
      [0, no_way, 4, 3, 2, 3],
    )
  )
  expect tasks.isolated(() => day_in(yard)) fails tasks.StopReport { .. }
}

test "the old rule hauls only what's left, however cheap the truck is" {
  day = day_of([(5, [1, 4]), (3, [2, none])], [4, 9], 0)
  expect nearest_plans(day) == [plan_of([[4, 1, 0], [0, 0, 3]])]
}

fn one_unit_at_a_time(job: Job, edit room: List<Amount>) -> Plan {
  var splits = List<Split>()
  for patch in job.patches {
    var split = Split { piled: List.filled(room.size, 0), hauled: 0 }
    for _ in 0..patch.snow {
      var choices = List<(Int, Int)>()
      for pile, distance in patch.distances {
        if distance is some(steps) and room[pile] > 0 { choices.push((steps, pile)) }
      }

      if choices.min() is some((_, pile)) {
        split.piled[pile] += 1
        room[pile] -= 1
      } else {
        split.hauled += 1
      }
    }

    splits.push(split)
  }

  Plan { splits }
}

test "the old plan matches sending one unit at a time" (seed: u64) {
  winter = each(random_day(seed, 12, 5, 9), random_winter(seed, 6, 12, 5, 9))
  var room = winter.piles.map(pile => pile.room), plans = List<Plan>()
  for fall, job in winter.jobs {
    for at, pile in winter.piles {
      held = pile.holds + pile.room - room[at]
      room[at] += min(winter.thaws[fall], held)
    }

    plans.push(one_unit_at_a_time(job, edit room))
  }

  expect nearest_plans(winter) == plans
  expect winter.is_valid(plans) and winter.sends_to_nearest(plans)
}

test "the old plan passes its check, however long the pushes" (winter: Winter) {
  plans = nearest_plans(winter)
  expect winter.is_valid(plans) and winter.sends_to_nearest(plans)
}

test "an impossible answer from C stops the program" {
  sim.allow_panics(1)
  OldModule.send_nearest.answer_next([each(-1, 6)])
  expect tasks.isolated(() => nearest_plans(day_of([(5, [1])], [9], 3))) fails tasks.StopReport {
    ..,
  }
}
