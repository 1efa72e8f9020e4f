fn choose(n: Int, k: Int) -> Int {
  var ways = 1
  for i in 0..k { ways = ways * (n - i) / (i + 1) }
  ways
}

test "every tally's chance is its exact binomial tail" {
  for size in 0..=max_reports {
    for slow in 0..=size {
      var ways = 0
      for heads in max(slow, size - slow)..=size { ways += choose(size, heads) }
      tally = Tally { slow: u8(slow), normal: u8(size - slow) }
      expect tally.chance() == F64(ways) / F64(1 << size)
    }
  }
}

test "it agrees with the textbook's one-sided critical values at 5%" {
  (size, needed) = each((5, 5), (8, 7), (10, 9), (15, 12), (20, 15), (25, 18), (30, 20))
  enough = Tally { slow: u8(needed), normal: u8(size - needed) }
  one_fewer = Tally { slow: u8(needed - 1), normal: u8(size - needed + 1) }
  expect enough.finding(0.05, 0.05, is_at_time_limit: false) == :slow
  expect one_fewer.finding(0.05, 0.05, is_at_time_limit: false) is none
}

expect Tally { normal: 2 }.finding(0.05, 0.2, is_at_time_limit: false) is none
expect Tally { normal: 3 }.finding(0.05, 0.2, is_at_time_limit: false) == :normal
expect Tally { slow: 16, normal: 16 }.finding(0.05, 0.2, is_at_time_limit: false) == :inconclusive

// These are the loosest and the strictest levels.
expect Tally { slow: 1 }.finding(0.499999, 0.499999, is_at_time_limit: false) is none
expect Tally { slow: 2 }.finding(0.499999, 0.499999, is_at_time_limit: false) == :slow
expect Tally { slow: 30 }.finding(1e-9, 1e-9, is_at_time_limit: false) == :slow

// At its time limit, a test settles for a slow majority of two or more, and for nothing else.
expect Tally { slow: 2, normal: 1 }.finding(0.05, 0.2, is_at_time_limit: true) == :slow
expect Tally { slow: 1 }.finding(0.05, 0.2, is_at_time_limit: true) is none
expect Tally { slow: 2, normal: 2 }.finding(0.05, 0.2, is_at_time_limit: true) is none
expect Tally { normal: 2 }.finding(0.05, 0.2, is_at_time_limit: true) is none

// The chance that a test ends as slow, by following every path.
fn false_alarm_rate(slow_chance: F64) -> F64 {
  var open = Map.of_pairs([(Tally {}, 1.0)]), rate = 0.0
  while not open.is_empty() {
    var next = Map<Tally, F64>()
    for tally, reached in open {
      for (is_slow, chance) in [(true, slow_chance), (false, 1.0 - slow_chance)] {
        var after = copy tally
        after.add(is_slow)
        match after.finding(0.05, 0.2, is_at_time_limit: false) {
          none => next.get_or_insert(after, 0.0) += reached * chance
          some(:slow) => rate += reached * chance
          some(:normal | :inconclusive) => {}
        }
      }
    }

    open = next
  }

  rate
}

// The test looks after every report, so its rate for a fair coin is above the 5% of a single look.
test "false alarms are rare unless half of the reports are slow" {
  expect (100.0 * false_alarm_rate(0.5)).to_fixed(0) == "13"
  expect (100.0 * false_alarm_rate(0.25)).to_fixed(1) == "0.1"
}
