// What a pushing distance is, and a check that tells whether a list of them is right.
part proofs/routes

import ./old_module { no_way }
import ./yard { Yard }

// The squares that a push passes through, including the first and the last.
pub spec data Route { squares: List<Int> }

// Each step goes up, down, left or right, and no square is an obstacle or off the map.
pub spec fn Route.leads(self, courtyard: Yard, from: Int, to: Int) -> Bool {
  @squares.size > 0
    and @squares[0] == from
    and @squares[@squares.size - 1] == to
    and every square in @squares { is_open(courtyard, square) }
    and every at in 1..@squares.size { is_step(courtyard, @squares[at - 1], @squares[at]) }
}

pub spec fn Route.steps(self) -> Int { @squares.size - 1 }

pub spec fn is_open(courtyard: Yard, square: Int) -> Bool {
  0 <= square < courtyard.ground.size and courtyard.ground[square] is not :obstacle
}

pub spec fn is_step(courtyard: Yard, from: Int, to: Int) -> Bool {
  rows = from / courtyard.width - to / courtyard.width
  columns = from % courtyard.width - to % courtyard.width
  (rows, columns) is (-1 | 1, 0) | (0, -1 | 1)
}

// Some route takes just this many steps, and none takes fewer.
pub spec fn is_shortest(courtyard: Yard, from: Int, to: Int, steps: Int) -> Bool {
  any route: Route { route.leads(courtyard, from, to) and route.steps() == steps }
    and every route: Route {
      if route.leads(courtyard, from, to) { route.steps() >= steps }
    }
}

pub spec fn is_cut_off(courtyard: Yard, from: Int, to: Int) -> Bool {
  every route: Route { not route.leads(courtyard, from, to) }
}

// `steps` has each square's distance to `goal`, or `no_way` if it has none.
pub spec fn are_right(courtyard: Yard, goal: Int, steps: [Int]) -> Bool {
  steps.size == courtyard.ground.size
    and every square in 0..steps.size { is_right(courtyard, goal, square, steps[square]) }
}

pub spec fn is_right(courtyard: Yard, goal: Int, square: Int, distance: Int) -> Bool {
  if distance == no_way {
    is_cut_off(courtyard, square, goal)
  } else {
    is_shortest(courtyard, square, goal, distance)
  }
}

// This needs no search. It's enough that each square is a step farther than its nearest neighbor.
pub fn are_distances_to(courtyard: Yard, goal: Size, steps: [Int]) -> Bool {
  claim result == are_right(courtyard, goal, steps)

  proof fitting_is_being_right(courtyard, goal, steps)

  if steps.size != courtyard.ground.size { return false }
  for square in 0..steps.size {
    if not fits_neighbors(courtyard, goal, steps, square) { return false }
  }

  true
}

fn fits_neighbors(courtyard: Yard, goal: Size, steps: [Int], square: Size) -> Bool {
  require square < steps.size and steps.size == courtyard.ground.size
  claim result == fits(courtyard, goal, steps, square)

  distance = steps[square]
  if courtyard.ground[square] is :obstacle { return distance == no_way }
  if square == goal { return distance == 0 }

  width = courtyard.width
  column = square % width
  var nearest = no_way
  if square >= width { nearest = nearer(nearest, steps[square - width]) }
  if square + width < steps.size { nearest = nearer(nearest, steps[square + width]) }
  if column > 0 { nearest = nearer(nearest, steps[square - 1]) }
  if column < width - 1 { nearest = nearer(nearest, steps[square + 1]) }

  if nearest == no_way { distance == no_way } else { distance > 0 and distance - 1 == nearest }
}

fn nearer(a: Int, b: Int) -> Int {
  if a == no_way { b } else if b == no_way { a } else { min(a, b) }
}
