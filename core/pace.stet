// Learns how long a task takes for a unit of work when nothing is in its way, in a fixed record.
//
// The sign test needs the median and not the mean, so the first estimate is the median of a few
// reports, and after that no one report can move it by more than 1/256.
import time

// The microseconds of running time that one unit of work takes, so a larger pace is slower.
pub type Pace = F64

// With 9, one erratic task in a hundred began with a baseline so quick that it was always
// suspended.
pub const calibration_reports = 31

// A report pulls the pace 1/32 of the way toward itself, and counts as at most an eighth away from
// it. With a larger gain, an erratic task's pace wanders. Once it's too quick, tests fail, and
// probation then holds it there.
const gain = 1.0 / 32.0
const reach = 0.125

// The scatter is a running mean of three times each report's shortfall from the pace. That puts
// three quarters or more of a task's own reports inside it, for the usual kinds of noise.
const scatter_gain = 1.0 / 64.0
const scatter_per_shortfall = 3.0

// The same scatter is about this many times the shortfall of the first quartile.
const scatter_per_quartile = 1.5

// Mild contention passes a test now and then by luck. Learning from each such test would raise the
// pace and make the next pass likelier, until the contention looked normal. So after a test that
// wasn't passed, the pace is on probation until this many pass in a row. The last of them confirms
// it, and is the first to be learned from.
const confirming_tests = 9

// What one run of a task passes on to the next about one kind of work.
pub data Baseline {
  pace: Pace,
  // How much slower than its pace the task often is by itself, as a fraction of the pace. It's
  // learned from the quick reports alone, since contention can't have caused those.
  scatter: F64,
  // The total of the pauses since the pace was last confirmed. It's a Duration that JSON can hold.
  paused: time.Seconds = 0s,
  // The normal verdicts in a row, up to the nine that confirm a pace. A new pace needs none.
  normal_in_a_row: Int = confirming_tests,
}

pub fn Baseline.is_valid(self) -> Bool {
  @pace.is_finite()
    and @pace > 0.0
    and @scatter.is_finite()
    and @scatter >= 0.0
    and @paused >= 0s
    and 0 <= @normal_in_a_row <= confirming_tests
    and (@paused == 0s or @normal_in_a_row < confirming_tests)
}

// Returns the slowest pace that still counts as normal. Without the scatter, an erratic task would
// fail tests by chance. Only its quicker reports would then be learned, and it would fail more.
pub fn Baseline.slow_above(self, tolerance_percent: Int) -> Pace {
  @pace + max(@pace * F64(tolerance_percent) / 100.0, @pace * @scatter)
}

// An F32 is precise enough for a first estimate, and halves the record.
type Calibration { sorted: [F32; calibration_reports], size: u8 } where size < calibration_reports

type Proposal { pace: Pace, scatter: F64 }

// `proposed` includes the reports of the open test. It waits for their verdict, so that they're
// all judged against the same baseline, and so that contention isn't learned.
type Tracking { accepted: Baseline, proposed: Proposal }

type Stage = calibrating(Calibration) | tracking(Tracking)

pub type Learner { stage: Stage }

pub fn Learner.new() -> Learner {
  Learner { stage: :calibrating(Calibration { sorted: [F32(0); calibration_reports], size: 0 }) }
}

pub fn Learner.starting_from(baseline: Baseline) -> Learner {
  Learner { stage: :tracking(Tracking.new(baseline)) }
}

// Returns none until the first few reports are in.
pub fn Learner.baseline(self) -> Baseline? {
  match @stage {
    :calibrating(_) => none
    :tracking(tracking) => tracking.accepted
  }
}

pub fn Learner.observe(edit self, sample: Pace) {
  claim if (old self).baseline() is not none { identical(@baseline(), (old self).baseline()) }
  claim if (old self).baseline() is none and @baseline() is some(first) {
    first.paused == 0s and first.normal_in_a_row == 9
  }

  // The learned pace never leaves the range of the reports that it's learned from.
  claim every quickest: Pace {
    every slowest: Pace {
      if is_in_range(sample, quickest, slowest) and (old self).is_within(quickest, slowest) {
        @is_within(quickest, slowest)
      }
    }
  }

  if edit @stage is :tracking(tracking) {
    tracking.add(sample)
  } else if edit @stage is :calibrating(calibration)
      and calibration.add(F32(sample)) is some(first) {
    self = Learner.starting_from(first)
  }
}

// Counts a normal verdict. If that confirms the pace, it learns from the verdict's reports, and
// forgets the pauses. The pace moves by at most `max_drift`, as a fraction of itself.
pub fn Learner.accept(edit self, max_drift: F64?) {
  claim if max_drift is some(fraction)
      and fraction >= 0.0
      and (old self).baseline() is some(known)
      and @baseline() is some(kept) {
    is_within_drift(known.pace, kept.pace, fraction)
  }

  // A move that's cut short is still within the range of the reports.
  claim every quickest: Pace {
    every slowest: Pace {
      if (max_drift else 0.0) >= 0.0
          and is_in_range(quickest, quickest, slowest)
          and (old self).is_within(quickest, slowest) {
        @is_within(quickest, slowest)
      }
    }
  }

  if edit @stage is :tracking(tracking) {
    known = tracking.accepted
    tracking = Tracking.new(
      if known.normal_in_a_row < confirming_tests - 1 {
        Baseline { ..known, normal_in_a_row: known.normal_in_a_row + 1 }
      } else {
        Baseline { pace: tracking.next_pace(max_drift), scatter: tracking.proposed.scatter }
      }
    )
  }
}

// Forgets the reports since the last verdict, counts the pause that they earned, and starts
// probation.
pub fn Learner.reject(edit self, pause: Duration) {
  claim if (old self).baseline() is some(known) {
    @baseline() is some(kept) and kept.is_paced_like(known)
  } else {
    @baseline() is none
  }

  if edit @stage is :tracking(tracking) {
    known = tracking.accepted
    tracking = Tracking.new(Baseline { ..known, paused: known.paused + pause, normal_in_a_row: 0 })
  }
}

// Forgets the reports since the last verdict, and holds nothing against the pace.
pub fn Learner.discard(edit self) {
  claim @is_without_open_test(old self)

  if edit @stage is :tracking(tracking) { tracking = Tracking.new(tracking.accepted) }
}

fn Tracking.new(accepted: Baseline) -> Tracking {
  Tracking { accepted, proposed: Proposal { pace: accepted.pace, scatter: accepted.scatter } }
}

fn Tracking.next_pace(self, max_drift: F64?) -> Pace {
  fraction = max_drift else return @proposed.pace
  allowed = @accepted.pace * fraction
  @proposed.pace.clamp(@accepted.pace - allowed, @accepted.pace + allowed)
}

fn Tracking.add(edit self, sample: Pace) {
  claim identical(@accepted, old @accepted)
  claim every quickest: Pace {
    every slowest: Pace {
      if is_in_range(sample, quickest, slowest)
          and is_near_range(@accepted.pace, quickest, slowest)
          and is_near_range(old @proposed.pace, quickest, slowest) {
        is_near_range(@proposed.pace, quickest, slowest)
      }
    }
  }

  // Each report pulls from where the last one left the pace, so that no test, however long, can
  // carry it past them.
  limit = @accepted.pace * reach
  @proposed.pace += max(-limit, min(sample - @proposed.pace, limit)) * gain

  shortfall = max(1.0 - sample / @accepted.pace, 0.0)
  @proposed.scatter += (shortfall * scatter_per_shortfall - @accepted.scatter) * scatter_gain
}

// Returns the first baseline if this was the last sample needed.
fn Calibration.add(edit self, sample: F32) -> Baseline? {
  spec before = old self
  claim @size == before.size + (if result is none { 1 } else { 0 })
  claim every i in 0..=Int(before.size) { before.had_or_is(@sorted[i], sample) }
  claim if result is some(first) { @size == 30 and identical(first.pace, F64(@sorted[15])) }
  claim if result is some(first) { first.paused == 0s and first.normal_in_a_row == 9 }

  var at = Int(@size)
  while at > 0 and @sorted[at - 1] > sample {
    @sorted[at] = @sorted[at - 1]
    at -= 1
  }

  @sorted[at] = sample
  if @size + 1 < calibration_reports {
    @size += 1
    return none
  }

  median = F64(@sorted[calibration_reports / 2])
  quartile = F64(@sorted[calibration_reports / 4])
  Baseline { pace: median, scatter: (1.0 - quartile / median) * scatter_per_quartile }
}

// Claims are written in terms of these definitions, which are never compiled.

// Whether a usable pace has moved by no more than this fraction of itself.
pub spec fn is_within_drift(from: Pace, to: Pace, fraction: F64) -> Bool {
  if 0.0 < from < F64.infinity() {
    not (to < from - from * fraction or to > from + from * fraction)
  }
}

pub spec fn Baseline.is_paced_like(self, other: Baseline) -> Bool {
  identical(@pace, other.pace) and identical(@scatter, other.scatter)
}

// Whether it holds this pace and scatter and no trace of any report since, with all of its
// probation to serve.
pub spec fn Learner.is_back_at(self, baseline: Baseline) -> Bool {
  @stage is :tracking(tracking)
    and tracking.accepted.is_paced_like(baseline)
    and identical(tracking.proposed, Proposal { pace: baseline.pace, scatter: baseline.scatter })
    and tracking.accepted.normal_in_a_row == 0
}

// Whether it's what `before` would be if no report had been counted since its last verdict.
pub spec fn Learner.is_without_open_test(self, before: Learner) -> Bool {
  match before.baseline() {
    some(known) => identical(self, Learner.starting_from(known))
    none => identical(self, before)
  }
}

// Whether every pace that it holds lies between these two, give or take rounding.
pub spec fn Learner.is_within(self, quickest: Pace, slowest: Pace) -> Bool {
  match @stage {
    :calibrating(calibration) => every i in 0..Int(calibration.size) {
      is_near_range(F64(calibration.sorted[i]), quickest, slowest)
    }
    :tracking(tracking) => is_near_range(tracking.accepted.pace, quickest, slowest)
      and is_near_range(tracking.proposed.pace, quickest, slowest)
  }
}

pub spec fn is_near_range(pace: Pace, quickest: Pace, slowest: Pace) -> Bool {
  quickest * 0.9999 <= pace <= slowest * 1.0001
}

// Proofs about rounding need limits. No Size of work in a Duration has a pace outside 1e-20 to
// 1e20.
pub spec fn is_in_range(sample: Pace, quickest: Pace, slowest: Pace) -> Bool {
  1e-20 <= quickest <= sample <= slowest <= 1e20 and slowest <= 1000.0 * quickest
}

spec fn Calibration.had_or_is(self, pace: F32, sample: F32) -> Bool {
  identical(pace, sample) or any i in 0..Int(@size) { identical(pace, @sorted[i]) }
}
