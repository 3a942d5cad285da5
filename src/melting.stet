// One pile's room through a winter. `thaws` has the thaw before each fall, and `loads` has the
// units that the pile gets from each.
import ./terms
import ./yard { Amount, Pile }

// A pile can't lose more than it holds, so its room stops at that of an empty pile.
pub fn room_after_thaw(pile: Pile, room: Int, thaw: Amount) -> Int {
  min(room + thaw, pile.capacity())
}

// The room at each fall, after its thaw.
pub fn rooms(pile: Pile, thaws: [Amount], loads: [Int]) -> List<Int> {
  require loads.size == thaws.size
  claim result.size == thaws.size
  claim every fall, room in result { room == terms.room_at(pile, thaws, loads, fall) }

  var by_fall = List<Int>(), left: Int = pile.room
  for fall, thaw in thaws {
    room = room_after_thaw(pile, left, thaw)
    by_fall.push(room)
    left = room - loads[fall]
  }

  by_fall
}

pub fn fits(pile: Pile, thaws: [Amount], loads: [Int]) -> Bool {
  require loads.size == thaws.size
  claim result == terms.fits(pile, thaws, loads)

  for fall, room in rooms(pile, thaws, loads) {
    if loads[fall] > room { return false }
  }

  true
}

// Whether the pile could take another unit of this fall, without overfilling then or later.
pub fn fits_one_more(pile: Pile, thaws: [Amount], loads: [Int], fall: Size) -> Bool {
  require fall < loads.size and loads.size == thaws.size
  claim result == terms.fits_one_more(pile, thaws, loads, fall)

  var heavier = copy loads
  heavier[fall] += 1
  fits(pile, thaws, heavier)
}
