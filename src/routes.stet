// What a pushing distance is, and a check that tells whether a list of them is right.
part proofs/routes

import ./grid { Grid }
import ./old_module { no_way }

// The squares that a push passes through, including the first and the last.
pub spec data Route { squares: List<Int> }

// Each step goes up, down, left or right, and no square is an obstacle or off the map.
pub spec fn Route.leads(self, grid: Grid, from: Int, to: Int) -> Bool {
  @squares.size > 0
    and @squares[0] == from
    and @squares[@squares.size - 1] == to
    and every square in @squares { is_open(grid, square) }
    and every at in 1..@squares.size { is_step(grid, @squares[at - 1], @squares[at]) }
}

pub spec fn Route.steps(self) -> Int { @squares.size - 1 }

pub spec fn is_open(grid: Grid, square: Int) -> Bool {
  0 <= square < grid.ground.size and grid.ground[square] is not :obstacle
}

pub spec fn is_step(grid: Grid, from: Int, to: Int) -> Bool {
  rows = from / grid.width - to / grid.width
  columns = from % grid.width - to % grid.width
  (rows, columns) is (-1 | 1, 0) | (0, -1 | 1)
}

// Some route takes just this many steps, and none takes fewer.
pub spec fn is_shortest(grid: Grid, from: Int, to: Int, steps: Int) -> Bool {
  any route: Route { route.leads(grid, from, to) and route.steps() == steps }
    and every route: Route {
      if route.leads(grid, from, to) { route.steps() >= steps }
    }
}

pub spec fn is_cut_off(grid: Grid, from: Int, to: Int) -> Bool {
  every route: Route { not route.leads(grid, from, to) }
}

// `steps` has each square's distance to `goal`, or `no_way` if it has none.
pub spec fn are_right(grid: Grid, goal: Int, steps: [Int]) -> Bool {
  steps.size == grid.ground.size
    and every square in 0..steps.size { is_right(grid, goal, square, steps[square]) }
}

pub spec fn is_right(grid: Grid, goal: Int, square: Int, distance: Int) -> Bool {
  if distance == no_way {
    is_cut_off(grid, square, goal)
  } else {
    is_shortest(grid, square, goal, distance)
  }
}

// This needs no search. It's enough that each square is a step farther than its nearest neighbor.
pub fn are_distances_to(grid: Grid, goal: Size, steps: [Int]) -> Bool {
  claim result == are_right(grid, goal, steps)

  proof fitting_is_being_right(grid, goal, steps)

  if steps.size != grid.ground.size { return false }
  for square in 0..steps.size {
    if not fits_neighbors(grid, goal, steps, square) { return false }
  }

  true
}

fn fits_neighbors(grid: Grid, goal: Size, steps: [Int], square: Size) -> Bool {
  require square < steps.size and steps.size == grid.ground.size
  claim result == fits(grid, goal, steps, square)

  distance = steps[square]
  if grid.ground[square] is :obstacle { return distance == no_way }
  if square == goal { return distance == 0 }

  width = grid.width
  column = square % width
  var nearest = no_way
  if square >= width { nearest = nearer(nearest, steps[square - width]) }
  if square + width < steps.size { nearest = nearer(nearest, steps[square + width]) }
  if column > 0 { nearest = nearer(nearest, steps[square - 1]) }
  if column < width - 1 { nearest = nearer(nearest, steps[square + 1]) }

  if nearest == no_way { distance == no_way } else { distance > 0 and distance - 1 == nearest }
}

fn nearer(a: Int, b: Int) -> Int {
  if a == no_way { b } else if b == no_way { a } else { min(a, b) }
}
