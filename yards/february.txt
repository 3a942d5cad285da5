// An office courtyard in February. The corners by the door are nearly full.
########==##########
#.3333222222333344.#
#333322222222333444#
#33####22@222####44#
#33####222222####44#
#222222222222222333#
#2222211############
#.222211111111122..#
###==###############

pile A at 2 2 room 25
pile B at 2 19 room 30
pile C at 8 2 room 60
pile D at 8 19 room 90
snow 2 at 4 10  // on the drain
truck 40
