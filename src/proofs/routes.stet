// Why it's enough to compare each square with its neighbors.
part of routes

spec fn is_neighbor(grid: Grid, square: Int, other: Int) -> Bool {
  width = grid.width
  0 <= other < grid.ground.size
    and (other == square - width
      or other == square + width
      or (other == square - 1 and square % width > 0)
      or (other == square + 1 and square % width < width - 1))
}

spec fn entry(steps: [Int], square: Int) -> Int { steps.get(square) else no_way }

// The square is a step farther than its nearest neighbor, unless it's the goal or an obstacle.
spec fn fits(grid: Grid, goal: Int, steps: [Int], square: Int) -> Bool {
  distance = entry(steps, square)
  if not is_open(grid, square) { return distance == no_way }
  if square == goal { return distance == 0 }

  every other in 0..steps.size {
    if is_neighbor(grid, square, other) and steps[other] != no_way {
      distance != no_way and distance <= steps[other] + 1
    }
  }
    and (distance == no_way
      or (distance > 0 and any other in 0..steps.size {
        is_neighbor(grid, square, other) and steps[other] == distance - 1
      }))
}

spec fn all_fit(grid: Grid, goal: Int, steps: [Int]) -> Bool {
  steps.size == grid.ground.size
    and every square in 0..steps.size { fits(grid, goal, steps, square) }
}

proof fn neighbors_are_a_step_apart(grid: Grid, square: Int, other: Int) {
  require 0 <= square < grid.ground.size, 0 <= other < grid.ground.size
  claim is_neighbor(grid, square, other) == is_step(grid, square, other)
}

proof fn fitting_is_being_right(grid: Grid, goal: Int, steps: [Int]) {
  claim all_fit(grid, goal, steps) == are_right(grid, goal, steps)

  if all_fit(grid, goal, steps) {
    prove every square in 0..steps.size { is_right(grid, goal, square, steps[square]) } by {
      fitting_distance_is_right(grid, goal, steps, square)
    }
  } else if are_right(grid, goal, steps) {
    prove every square in 0..steps.size { fits(grid, goal, steps, square) } by {
      right_distance_fits(grid, goal, steps, square)
    }
  }
}

proof fn fitting_distance_is_right(grid: Grid, goal: Int, steps: [Int], square: Int) {
  require all_fit(grid, goal, steps), 0 <= square < steps.size
  claim is_right(grid, goal, square, steps[square])

  prove every route: Route {
    if route.leads(grid, square, goal) { 0 <= steps[square] <= route.steps() }
  } by {
    no_route_is_shorter(grid, goal, steps, route, square, 0)
  }

  if steps[square] != no_way { a_route_exists(grid, goal, steps, square) }
}

// Along a route, the distance falls by at most 1 a step, and it ends at 0.
proof fn no_route_is_shorter(
  grid: Grid,
  goal: Int,
  steps: [Int],
  route: Route,
  from: Int,
  at: Int,
) {
  require all_fit(grid, goal, steps), route.leads(grid, from, goal)
  require 0 <= at <= route.steps()
  claim 0 <= steps[route.squares[at]] <= route.steps() - at
  decreases route.steps() - at

  if at < route.steps() { no_route_is_shorter(grid, goal, steps, route, from, at + 1) }
}

// Stepping to a neighbor that's 1 nearer, again and again, leads to the goal.
proof fn a_route_exists(grid: Grid, goal: Int, steps: [Int], square: Int) {
  require all_fit(grid, goal, steps), 0 <= square < steps.size, steps[square] != no_way
  claim any route: Route {
    route.leads(grid, square, goal) and route.steps() == steps[square]
  }

  decreases steps[square]

  if square == goal {
    prove Route { squares: [goal] }.leads(grid, square, goal)
  } else if range_list(0, steps.size).first_where(
    other => is_neighbor(grid, square, other) and steps[other] == steps[square] - 1
  ) is some(next) {
    a_route_exists(grid, goal, steps, next)
    neighbors_are_a_step_apart(grid, square, next)
    prove every rest: Route {
      if rest.leads(grid, next, goal) and rest.steps() == steps[next] {
        any route: Route {
          route.leads(grid, square, goal) and route.steps() == steps[square]
        }
      }
    } by {
      prove Route { squares: [square] + rest.squares }.leads(grid, square, goal)
    }
  }
}

proof fn right_distance_fits(grid: Grid, goal: Int, steps: [Int], square: Int) {
  require are_right(grid, goal, steps), 0 <= square < steps.size
  claim fits(grid, goal, steps, square)

  if not is_open(grid, square) { return }
  if square == goal {
    prove Route { squares: [goal] }.leads(grid, square, goal)
    return
  }

  // A neighbor's route, with one more step in front, is a route from here.
  prove every other in 0..steps.size {
    if is_neighbor(grid, square, other) and steps[other] != no_way {
      0 <= steps[square] <= steps[other] + 1
    }
  } by {
    prove every rest: Route {
      if rest.leads(grid, other, goal) { 0 <= steps[square] <= rest.steps() + 1 }
    } by {
      prove Route { squares: [square] + rest.squares }.leads(grid, square, goal)
    }
  }

  // A route from here, without its first step, is a route from a neighbor.
  prove every route: Route {
    if route.leads(grid, square, goal) {
      any other in 0..steps.size {
        is_neighbor(grid, square, other) and 0 <= steps[other] < route.steps()
      }
    }
  } by {
    spec next = route.squares[1]
    prove Route { squares: route.squares[1..] }.leads(grid, next, goal)
  }
}
