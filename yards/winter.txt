// A passage with one small pile. The truck will be dearer at the next fall.
..4=
pile A at 1 1 room 5 holds 3
truck 10

fall 2 after thaw 2
truck 50
