import sim
import tasks
import ./samples { job_of, plan_of, random_job }
import ./yard_file

fn job_in(text: Str) -> Job {
  file = yard_file.parse(text)
  measure(file.yard, file.truck_price)
}

test "pushes cross exits, drains and piles, but not obstacles" {
  job = job_in("""
    .#3#7
    =@.##
    pile A at 1 1 room 4
    pile B at 2 3 room 5
    snow 2 at 1 1
    truck 9
    """)
  expect job == job_of([(2, [0, 3]), (3, [4, 1]), (7, [none, none])], [4, 5], 9)
}

test "a yard may have no piles or no snow" {
  expect job_in("12\ntruck 9") == job_of([(1, []), (2, [])], [], 9)
  expect job_in("..\ntruck 9\npile A at 1 1 room 4") == job_of([], [4], 9)
}

test "the old rule hauls only what's left, however cheap the truck is" {
  job = job_of([(5, [1, 4]), (3, [2, none])], [4, 9], 0)
  expect nearest_plan(job) == plan_of([[4, 1, 0], [0, 0, 3]])
}

test "the old plan matches sending one unit at a time" (seed: u64) {
  job = random_job(seed, 12, 5, 9)
  var room = copy job.room, splits = List<Split>()
  for patch in job.patches {
    var split = Split { piled: List.filled(room.size, 0), hauled: 0 }
    for _ in 0..patch.snow {
      var choices = List<(Int, Int)>()
      for pile, distance in patch.distances {
        if distance is some(steps) and room[pile] > 0 { choices.push((steps, pile)) }
      }

      if choices.min() is some((_, pile)) {
        split.piled[pile] += 1
        room[pile] -= 1
      } else {
        split.hauled += 1
      }
    }

    splits.push(split)
  }

  expect nearest_plan(job) == Plan { splits }
  expect nearest_plan(job).is_valid(job)
}

test "an impossible answer from C stops the program" {
  sim.allow_panics(1)
  OldModule.send_nearest.answer_next([each(-1, 6)])
  expect tasks.isolated(() => nearest_plan(job_of([(5, [1])], [9], 3))) fails tasks.StopReport {
    ..,
  }
}
