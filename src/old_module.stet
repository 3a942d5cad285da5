// The way in to the caretakers' C module in old/. old_module.c answers the port.
//
// Squares are numbered from 0 in reading order. A table is one flat list, with a row for each patch
// and a column for each pile.

// The distance to a pile that can't be reached.
pub const no_way = -1

// The C code trusts its arguments, so each `require` here keeps it inside its arrays.
pub port OldModule {
  // Returns the table of the fewest steps around the squares whose entry in `blocked` isn't 0.
  measure(blocked: [u8], width: Size, patches: [Int], piles: [Int]) readonly -> List<Int>
    require width > 0 and blocked.size % width == 0
    require patches.all(square => 0 <= square < blocked.size)
    require piles.all(square => 0 <= square < blocked.size)
    guarded claim result.size == patches.size * piles.size

  // Returns the table of the units that the nearest-pile rule sends to each pile.
  send_nearest(distances: [Int], snow: [Int], room: [Int]) readonly -> List<Int>
    require distances.size == snow.size * room.size
    guarded claim result.size == distances.size
}
