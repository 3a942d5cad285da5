import ./sketches { random_sketch }
import ./yard_file

fn grid_of(map: Str) -> Grid { yard_file.parse("{map}\ntruck 1").yard.map }

test "a push goes around an obstacle, and not through it" {
  grid = grid_of(".#.\n.=@")
  expect are_distances_to(grid, 0, [0, no_way, 4, 1, 2, 3])
  expect not are_distances_to(grid, 0, [0, no_way, 2, 1, 2, 3])
  expect not are_distances_to(grid, 0, [0, 1, 2, 1, 2, 3])
}

test "a push doesn't cut a corner, or wrap from the end of a row to the next" {
  grid = grid_of("#.\n.#")
  expect are_distances_to(grid, 1, [no_way, 0, no_way, no_way])
  expect not are_distances_to(grid, 1, [no_way, 0, each(1, 2), no_way])
  expect not are_distances_to(grid, 2, [no_way, each(1, 2), 0, no_way])
}

test "walled-off squares can't vouch for each other" {
  expect are_distances_to(grid_of(".#.."), 0, [0, no_way, no_way, no_way])
  expect not are_distances_to(grid_of(".#.."), 0, [0, no_way, each(-3..4), each(0..4)])
}

test "a detour, a search that stopped early and a list of the wrong size are refused" {
  grid = grid_of("..\n..")
  expect not are_distances_to(grid, 0, [0, 1, 3, 2])
  expect not are_distances_to(grid, 0, [0, 1, 1, no_way])
  expect not are_distances_to(grid, 0, [0, 1, 1])
  expect not are_distances_to(grid, 0, [0, 1, 1, 2, 2])
}

test "a plain search's distances pass, and no longer do if one is changed" (
  seed: u64,
  pick: u16,
  wrong: Int,
) {
  sketch = random_sketch(seed, 20, 1)
  grid = yard_file.parse(sketch.file()).yard.map
  spots = sketch.ground.keys()
  goal = Int(seed % u64(spots.size))
  plain = sketch.scene_at(0).steps_to(spots[goal])
  var steps = spots.map(spot => plain.get(spot) else no_way)
  expect are_distances_to(grid, goal, steps)

  square = Int(pick) % steps.size
  right = steps[square]
  for other in [wrong, no_way, right - 1, right + 1, right + 2] {
    steps[square] = other
    expect are_distances_to(grid, goal, steps) == (other == right)
  }
}
