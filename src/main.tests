// These tests run the real main, and the real C module, on a simulated machine.
import random
import server/scenarios { CommandResult, run_command, write_file }
import ./read_back { expect_all_snow, expect_true_report, expect_true_winter_report }
import ./sketches { random_falls, random_sketch, sketch_of_size, with_parking }

pub fn with_tool(scene: fn()) { scenarios.run(main, autostart: false, scene: scene) }

// The answer is the same whether `input` is in a file or comes on standard input.
fn expect_answer(input: Str, answer: CommandResult) {
  with_tool(() => {
    write_file("yard.txt", input)
    expect run_command("yard.txt") == answer
    expect run_command("", input: input) == answer
  })
}

pub fn expect_report(input: Str, stdout: Str) { expect_answer(input, CommandResult { stdout }) }

pub fn expect_refusal(input: Str, message: Str) {
  expect_answer(input, CommandResult { exit_code: 1, stderr: "snow: {message}\n" })
}

// Skips the command, for a test that needs many reports or only a part of one.
pub fn report_on(input: Str) -> Text { report.write(yard_file.parse(input)) }

test "a random yard's report reads back as one valid plan" (seed: u64) {
  sketch = random_sketch(seed, 16, each(12, 1_000_000_000))
  expect_true_report(sketch, report_on(sketch.file()))
}

test "a random winter's report reads back as one valid plan" (seed: u64) {
  falls = random_falls(seed, 8, each(12, 1_000_000_000))
  text = falls.map(fall => fall.lines).join("")
  expect_true_winter_report(falls, report_on(text))
}

test "with parking, each fall's plans go around just what's parked at that fall" (seed: u64) {
  falls = with_parking(random_falls(seed, 8, each(12, 1_000_000_000)), seed)
  expect_true_report(falls[0].yard, report_on(falls[0].lines))

  text = falls.map(fall => fall.lines).join("")
  expect_true_winter_report(falls, report_on(text))
}

// The file grows by a random line at a time, and keeps each line that's accepted. So this doesn't
// rely on knowing which lines should be refused.
test "in any accepted file, every entered unit is piled or hauled, and counted" (seed: u64) {
  sketch = random_sketch(seed, 4, 12)
  spots = sketch.ground.keys()
  open = spots.filter(spot => sketch.ground.get(spot) != '#' and sketch.pile_at(spot) is none)

  var rng = random.new(seed +% 2), text = sketch.file(), entered = sketch.snow.values().sum()
  var fallen = 0, depth = 0, unparked = copy open
  for _ in 0..20 {
    (from, to) = (spots[rng.below(spots.size)], spots[rng.below(spots.size)])
    units = rng.below(3)
    line = match rng.below(5) {
      0 => "fall {units}\n"
      1 | 2 => "snow {units} at {from.row} {from.column}\n"
      else => "parked from {from.row} {from.column} to {to.row} {to.column}\n"
    }

    _ = yard_file.parse(text + line) catch _ { continue }
    text.add(line)
    if line.starts_with("snow") {
      entered += units
    } else if line.starts_with("parked") {
      unparked.retain(spot => not spot.is_within(from, to))
    } else {
      fallen += depth * unparked.size
      (depth, unparked) = (units, copy open)
    }
  }

  expect_all_snow(entered + fallen + depth * unparked.size, report_on(text))
}

test "small yards' reports read back, and between them have every kind of patch" {
  var reports = ""
  for seed in 0..200 {
    sketch = random_sketch(u64(seed), 6, 12)
    printed = report_on(sketch.file())
    expect_true_report(sketch, printed)
    reports.add(printed)
  }

  for sign in [" a ", " z ", "^ ^", " + ", " to A, ", " to Z, ", " hauled\n"] {
    expect reports.lines().any(line => not line.starts_with("A pile") and "{line}\n".contains(sign))
  }
}

test "the command's report reads back with rows or columns past 100" with scenarios {
  (width, height) = each((110, 8), (8, 110))
  sketch = sketch_of_size(1, width, height, 12)
  with_tool(() => {
    run = run_command("", input: sketch.file())
    expect run.exit_code == 0
    expect_true_report(sketch, run.stdout)
  })
}

test "snow is pushed around what's parked" with scenarios {
  input = """
    3...
    ....
    ..@2
    pile A at 1 4 room 9
    truck 40
    parked from 1 2 to 2 3

    """
  stdout = """
       1
    1  a # # A
    2  . # # .
    3  . . @ a

    A pile   a to pile A   ^ hauled   + split   # obstacle   = exit   @ drain

    Units     Room  Old  New  Left
    Pile A       9    5    5     4
    Hauled            0    0
    All snow          5    5

    Cost     Old  New
    Pushing   25   25
    Hauling    0    0
    Total     25   25
    Saved           0

    """
  expect_report(input, stdout)
}

test "a drain that's parked on at one fall gets only its own snow at the next" with scenarios {
  input = """
    .2.
    .@.
    pile A at 1 1 room 30
    truck 4
    fall 1
    parked from 2 2 to 2 2
    fall 1

    """
  stdout = """
    Today
       1
    1  A a .
    2  . @ .

    A pile   a to pile A   ^ hauled   + split   # obstacle   = exit   @ drain

    Units     Room  New  Left
    Pile A      30    2    28
    Hauled            0
    All snow          2

    Cost     New
    Pushing    2
    Hauling    0
    Total      2

    Fall 1
       1
    1  A a a
    2  a # a

    A pile   a to pile A   ^ hauled   + split   # obstacle   = exit   @ drain

    Units     Room  New  Left
    Pile A      28    4    24
    Hauled            0
    All snow          4

    Cost     New
    Pushing    7
    Hauling    0
    Total      7

    Fall 2
       1
    1  A a a
    2  a @ a

    A pile   a to pile A   ^ hauled   + split   # obstacle   = exit   @ drain

    Row 2, column 2: 1 to A

    Units     Room  New  Left
    Pile A      24    5    19
    Hauled            0
    All snow          5

    Cost     New
    Pushing    9
    Hauling    0
    Total      9

    Winter
    Units     Room  Old  New  Melted  Left
    Pile A      30   11   11       0    19
    Hauled            0    0
    All snow         11   11

    Cost     Old  New
    Pushing   18   18
    Hauling    0    0
    Total     18   18
    Saved           0

    """
  expect_report(input, stdout)
}

test "parking may overlap and wall a pile off, for today alone" with scenarios {
  input = """
    ..2
    #@.
    ...
    parked from 2 2 to 1 2
    parked from 2 1 to 2 2
    pile A at 1 1 room 20
    truck 9
    fall 1

    """
  stdout = """
    Today
       1
    1  A # ^
    2  # # .
    3  . . .

    A pile   a to pile A   ^ hauled   + split   # obstacle   = exit   @ drain

    Units     Room  New  Left
    Pile A      20    0    20
    Hauled            2
    All snow          2

    Cost     New
    Pushing    0
    Hauling   18
    Total     18

    Fall 1
       1
    1  A a a
    2  # @ a
    3  a a a

    A pile   a to pile A   ^ hauled   + split   # obstacle   = exit   @ drain

    Row 2, column 2: 1 to A

    Units     Room  New  Left
    Pile A      20    7    13
    Hauled            0
    All snow          7

    Cost     New
    Pushing   19
    Hauling    0
    Total     19

    Winter
    Units     Room  Old  New  Melted  Left
    Pile A      20    7    7       0    13
    Hauled            2    2
    All snow          9    9

    Cost     Old  New
    Pushing   19   19
    Hauling   18   18
    Total     37   37
    Saved           0

    """
  expect_report(input, stdout)
}

test "today's snow goes to the pile that will be walled off" with scenarios {
  input = """
    .3....
    pile A at 1 1 room 4
    pile B at 1 6 room 4
    truck 20
    fall 2
    parked from 1 5 to 1 4

    """
  stdout = """
    Today
       1       5
    1  A b . . . B

    A pile   a to pile A   ^ hauled   + split   # obstacle   = exit   @ drain

    Units     Room  New  Left
    Pile A       4    0     4
    Pile B       4    3     1
    Hauled            0
    All snow          3

    Cost     New
    Pushing   12
    Hauling    0
    Total     12

    Fall 1
       1       5
    1  A a a # # B

    A pile   a to pile A   ^ hauled   + split   # obstacle   = exit   @ drain

    Units     Room  New  Left
    Pile A       4    4     0
    Pile B       1    0     1
    Hauled            0
    All snow          4

    Cost     New
    Pushing    6
    Hauling    0
    Total      6

    Winter
    Units     Room  Old  New  Melted  Left
    Pile A       4    4    4       0     0
    Pile B       4    0    3       0     1
    Hauled            3    0
    All snow          7    7

    Cost     Old  New
    Pushing    4   18
    Hauling   60    0
    Total     64   18
    Saved          46

    """
  expect_report(input, stdout)
}

test "a pile that's walled off still thaws" {
  text = """
    ...
    pile A at 1 1 room 0 holds 5
    truck 9
    fall 1 after thaw 2
    parked from 1 2 to 1 2
    fall 1
    """
  piles = report_on(text).lines().filter(line => line.starts_with("Pile A"))
  expect piles == [
    "Pile A       0    0     0",
    "Pile A       2    0     2",
    "Pile A       2    2     0",
    "Pile A       0    2    2       2     0",
  ]
}

test "a digit 0 and an earlier snow 0 may be parked on" with scenarios {
  input = """
    .30.
    pile A at 1 1 room 9
    truck 10
    snow 0 at 1 4
    parked from 1 3 to 1 4

    """
  stdout = """
       1
    1  A a # #

    A pile   a to pile A   ^ hauled   + split   # obstacle   = exit   @ drain

    Units     Room  Old  New  Left
    Pile A       9    3    3     6
    Hauled            0    0
    All snow          3    3

    Cost     Old  New
    Pushing    3    3
    Hauling    0    0
    Total      3    3
    Saved           0

    """
  expect_report(input, stdout)
}

test "a fall's own depth and another fall's snow don't stop parking" with scenarios {
  input = """
    ..3.
    pile A at 1 1 room 30
    truck 10
    snow 5 at 1 4
    fall 2
    snow 1 at 1 2
    snow 0 at 1 3
    parked from 1 3 to 1 4
    parked from 1 4 to 1 4

    """
  stdout = """
    Today
       1
    1  A . a a

    A pile   a to pile A   ^ hauled   + split   # obstacle   = exit   @ drain

    Units     Room  New  Left
    Pile A      30    8    22
    Hauled            0
    All snow          8

    Cost     New
    Pushing   21
    Hauling    0
    Total     21

    Fall 1
       1
    1  A a # #

    A pile   a to pile A   ^ hauled   + split   # obstacle   = exit   @ drain

    Units     Room  New  Left
    Pile A      22    3    19
    Hauled            0
    All snow          3

    Cost     New
    Pushing    3
    Hauling    0
    Total      3

    Winter
    Units     Room  Old  New  Melted  Left
    Pile A      30   11   11       0    19
    Hauled            0    0
    All snow         11   11

    Cost     Old  New
    Pushing   24   24
    Hauling    0    0
    Total     24   24
    Saved           0

    """
  expect_report(input, stdout)
}

test "a missing file, a wrong option and help" with scenarios {
  with_tool(() => {
    expect run_command("x")
      == CommandResult { exit_code: 2, stderr: "snow: \"x\": no such file or folder\n" }
    expect run_command("--salt").exit_code == 2
    expect run_command("--help").stdout.contains("usage")
  })
}
