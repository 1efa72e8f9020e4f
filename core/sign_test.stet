// A sequential sign test. If nothing is wrong, a report is no more likely to be slow than normal,
// so the test ends as soon as either count is too far ahead for a fair coin to explain.

// A test that's still undecided after this many reports ends, so that old reports can't outweigh
// what's happening now.
pub const max_reports = 32

pub type Count = u8 where it <= max_reports

// How unlikely a count has to be before it's believed. At a half, one report would be enough, and
// far below a billionth, not even `max_reports` would.
pub type Significance = F64 where 1e-9 <= it < 0.5

pub type Finding = slow | normal | inconclusive

pub data Tally { slow: Count = 0, normal: Count = 0 } where Int(slow) + Int(normal) <= max_reports

pub fn Tally.size(self) -> Int { Int(@slow) + Int(@normal) }

pub fn Tally.add(edit self, is_slow: Bool) {
  require @size() < max_reports

  if is_slow { @slow += 1 } else { @normal += 1 }
}

// The chance that a fair coin would put the side that leads at least this far ahead: the test's
// one-sided p-value.
pub fn Tally.chance(self) -> F64 { tails[@size()][max(@slow, @normal)] }

// Returns none while more reports are needed. A test that's at its time limit, or beyond it,
// settles for a majority of slow reports, whatever its chance.
pub fn Tally.finding(
  self,
  slow_level: Significance,
  normal_level: Significance,
  is_at_time_limit: Bool,
) -> Finding? {
  claim (result == :slow)
    == (@slow >= 2 and @slow > @normal and (@chance() <= slow_level or is_at_time_limit))
  claim if result == :normal { @normal > @slow and @chance() <= normal_level }
  claim if result == :inconclusive { @size() == max_reports }
  claim if result is none { @size() < max_reports }
  claim if result is none or result == :inconclusive {
    not (@slow > @normal and @chance() <= slow_level)
      and not (@normal > @slow and @chance() <= normal_level)
  }

  // One slow report is a majority too, but it's never enough, however long it took.
  is_mostly_slow = @slow > @normal and @slow >= 2
  if is_mostly_slow and (@chance() <= slow_level or is_at_time_limit) { return :slow }
  if @normal > @slow and @chance() <= normal_level { return :normal }
  if @size() == max_reports { :inconclusive } else { none }
}

// tails[n][k] is the chance of at least k heads in n tosses. Each is a multiple of 2^-32, so an F64
// holds it exactly.
const tails = binomial_tails()

fn binomial_tails() -> [[F64; max_reports + 1]; max_reports + 1] {
  var rows = [[0.0; max_reports + 1]; max_reports + 1]
  rows[0][0] = 1.0
  for tosses in 1..=max_reports {
    rows[tosses][0] = 1.0
    for heads in 1..=tosses {
      rows[tosses][heads] = (rows[tosses - 1][heads - 1] + rows[tosses - 1][heads]) / 2.0
    }
  }

  rows
}
