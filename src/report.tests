// Random yard files, whose reports are read back. The fixed cases are in cases/.
import random
import server/scenarios { run_command }
import ./main { report_on, with_tool }
import ./read_back { expect_all_snow, expect_true_report }
import ./sketches {
  Parking, Sketch, random_sketch, random_winter_sketch, sketch_of_size, with_parking,
}

test "a random yard's report reads back as one valid plan" (seed: u64) {
  sketch = random_sketch(seed, 16, each(12, 1_000_000_000))
  expect_true_report(sketch, report_on(sketch.file()))
}

test "small yards' reports read back, and between them have every kind of patch" {
  var reports = ""
  for seed in 0..200 {
    sketch = random_sketch(u64(seed), 6, 12)
    printed = report_on(sketch.file())
    expect_true_report(sketch, printed)
    reports.add(printed)
  }

  for sign in [" a ", " z ", "^ ^", " + ", " to A, ", " to Z, ", " hauled\n"] {
    expect reports.lines().any(line => not line.starts_with("A pile") and "{line}\n".contains(sign))
  }
}

test "the command's report reads back with rows or columns past 100" with scenarios {
  (width, height) = each((110, 8), (8, 110))
  sketch = sketch_of_size(1, width, height, 12)
  with_tool(() => {
    run = run_command("", input: sketch.file())
    expect run.exit_code == 0
    expect_true_report(sketch, run.stdout)
  })
}

test "a random winter's report reads back as one valid plan" (seed: u64) {
  sketch = random_winter_sketch(seed, 8, each(12, 1_000_000_000))
  expect_true_report(sketch, report_on(sketch.file()))
}

test "with parking, each fall's plans go around just what's parked at that fall" (seed: u64) {
  winter = with_parking(random_winter_sketch(seed, 8, each(12, 1_000_000_000)), seed)
  day = Sketch { ..winter, falls: winter.falls[..1] }
  expect_true_report(day, report_on(day.file()))
  expect_true_report(winter, report_on(winter.file()))
}

// The file grows by a random line at a time, and keeps each line that's accepted. So this doesn't
// rely on knowing which lines should be refused.
test "in any accepted file, every entered unit is piled or hauled, and counted" (seed: u64) {
  sketch = random_sketch(seed, 4, 12)
  spots = sketch.ground.keys()
  open = spots.filter(spot => sketch.ground.get(spot) != '#' and sketch.pile_at(spot) is none)

  var rng = random.new(seed +% 2), text = sketch.file()
  var entered = sketch.falls[0].entered.values().sum(), fallen = 0, depth = 0, unparked = copy open
  for _ in 0..20 {
    parking = Parking { from: spots[rng.below(spots.size)], to: spots[rng.below(spots.size)] }
    units = rng.below(3)
    line = match rng.below(5) {
      0 => "fall {units}\n"
      1 | 2 => sketches.snow_line(units, parking.from)
      else => parking.line()
    }

    _ = yard_file.parse(text + line) catch _ { continue }
    text.add(line)
    if line.starts_with("snow") {
      entered += units
    } else if line.starts_with("parked") {
      unparked.retain(spot => not parking.covers(spot))
    } else {
      fallen += depth * unparked.size
      (depth, unparked) = (units, copy open)
    }
  }

  expect_all_snow(entered + fallen + depth * unparked.size, report_on(text))
}
