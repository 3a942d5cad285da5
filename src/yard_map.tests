import ./samples { plan_of }
import ./yard_file

test "every symbol, and a note for each patch that the map can't show" {
  file = yard_file.parse("""
    1234#
    =@.5.
    pile C at 1 1 room 9
    pile K at 2 5 room 9
    snow 2 at 2 1
    snow 3 at 2 2
    truck 9
    """)
  plan = plan_of([[1, 0, 0], [2, 0, 0], [0, 0, 3], [0, 4, 0], [2, 0, 0], [0, 0, 3], [1, 2, 2]])
  expect draw(file.yard.piles, file.falls[0].cover, plan) == """
       1       5
    1  C c ^ k #
    2  = @ . + K

    {legend}
    Row 1, column 1: 1 to C
    Row 2, column 1: 2 to C
    Row 2, column 2: 3 hauled
    Row 2, column 4: 1 to C, 2 to K, 2 hauled

    """
}

test "the rulers line up past 9" {
  lines = with_rulers(List.filled(110, '.'), 11).lines()
  expect lines[0] == "    1       5        10"
  expect lines[9] == " 9  . . . . . . . . . . ."
  expect lines[10] == "10  . . . . . . . . . . ."
}
