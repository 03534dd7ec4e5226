import random
import ./words

fn build_ticks(first: Build, last: Build) -> Text {
  "{BuildAxis { builds: Range { first, last }, left: 0.0, right: 1.0 }.ticks()}"
}

fn time_ticks(low: F64, high: F64) -> Text {
  axis = TimeAxis { low: log_of(low), high: log_of(high), top: 0.0, bottom: 1.0 }
  axis.ticks().map(words.ms).join(" ")
}

expect build_ticks(7, 7) == "[7]"
expect build_ticks(4003, 4299) == "[4050, 4100, 4150, 4200, 4250]"
expect build_ticks(0, Int.max_value()).ends_with(" 8000000000000000000]")

expect time_ticks(38.0, 61.0) == "40.00 45.00 50.00 55.00 60.00"
expect time_ticks(99.6, 100.5) == "99.60 99.80 100.0 100.2 100.4"
expect time_ticks(3.0, 120.0) == "5.000 10.00 20.00 50.00 100.0"
expect time_ticks(1e-300, 1e300).words().count() <= 6

test "every build has a place on the axis" (a: Build, b: Build) {
  builds = Range { first: min(a, b), last: max(a, b) }
  axis = BuildAxis { builds, left: 100.0, right: 900.0 }
  expect 100.0 <= axis.middle_of(a) <= 900.001
  expect 1 <= axis.ticks().size <= 11 and axis.ticks().all(tick => builds.has(tick))
}

test "the axis of a test that takes two minutes has the right numbers" {
  expect time_ticks(119_400.0, 121_100.0) == "1.195e5 1.200e5 1.205e5 1.210e5"
}

test "each number on a time axis is where it says, at any size" (seed: u32) {
  var rng = random.new(seed)
  low = log_of(F64(10).pow(24.0 * rng.float() - 12.0))

  // The plot pads its axis to at least 0.4%.
  span = (4_000.0 * F64(10).pow(3.5 * rng.float())).to_int() else panic("that's small")
  axis = TimeAxis { low, high: low + span, top: 0.0, bottom: 150.0 }
  for tick in axis.ticks() {
    expect words.round_ms(tick).to_float() is some(ms)
      and axis.y(log_of(ms)).is_near(axis.y(tick), 0.5)
  }
}
