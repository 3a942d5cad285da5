import ./samples { small_yard }

test "rows and columns count from 1, and stay on the map" {
  map = small_yard().map
  expect map.square_at(1, 1) == 0 and map.square_at(2, 3) == 5
  expect map.position_of(0) == (1, 1) and map.position_of(5) == (2, 3)
  expect map.square_at(each(0, 3), 1) is none
  expect map.square_at(1, each(0, 4)) is none
}
