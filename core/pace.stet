// Learns how long a task takes for a unit of work when nothing is in its way, in a fixed record.
//
// The sign test needs the median and not the mean, so the first estimate is the median of a few
// reports, and after that no one report can move it by more than 1/64.

// The microseconds of running time that one unit of work takes, so a larger pace is slower.
pub type Pace = F64

pub const calibration_reports = 9

// A report pulls the estimate an eighth of the way toward itself, and counts as at most an eighth
// away from it.
const gain = 0.125
const reach = 0.125

type Calibration { sorted: [Pace; calibration_reports], size: u8 } where size < calibration_reports

// `pull` is the change that the reports on trial would make. It waits for their verdict, so that
// they're all judged against the same pace, and so that contention isn't learned.
type Estimate { pace: Pace, pull: F64 = 0.0 }

type Stage = calibrating(Calibration) | tracking(Estimate)

pub type Learner { stage: Stage }

pub fn Learner.new() -> Learner {
  Learner { stage: :calibrating(Calibration { sorted: [0.0; calibration_reports], size: 0 }) }
}

// Returns none until the first few reports are in.
pub fn Learner.pace(self) -> Pace? {
  match @stage {
    :calibrating(_) => none
    :tracking(estimate) => estimate.pace
  }
}

pub fn Learner.observe(edit self, sample: Pace) {
  claim if (old self).pace() is not none { identical(@pace(), (old self).pace()) }

  if edit @stage is :tracking(estimate) {
    limit = estimate.pace * reach
    estimate.pull += max(-limit, min(sample - estimate.pace, limit)) * gain
  } else if edit @stage is :calibrating(calibration) and calibration.add(sample) is some(median) {
    @stage = :tracking(Estimate { pace: median })
  }
}

// Learns from the reports since the last verdict.
pub fn Learner.accept(edit self) {
  if edit @stage is :tracking(estimate) {
    estimate = Estimate { pace: estimate.pace + estimate.pull }
  }
}

// Forgets the reports since the last verdict.
pub fn Learner.reject(edit self) {
  claim identical(@pace(), (old self).pace())

  if edit @stage is :tracking(estimate) { estimate.pull = 0.0 }
}

// Returns the median if this was the last sample needed.
fn Calibration.add(edit self, sample: Pace) -> Pace? {
  var at = Int(@size)
  while at > 0 and @sorted[at - 1] > sample {
    @sorted[at] = @sorted[at - 1]
    at -= 1
  }

  @sorted[at] = sample
  if @size + 1 == calibration_reports { return @sorted[calibration_reports / 2] }
  @size += 1
  none
}
