// The simulated hardware: a disk and a memory bus, each of which serves one request at a time in
// the order they arrive. It runs units of work, and leaves it to the kernel to say when each may
// start.
import random

// This is core/'s one import from above, and it has to stay. A caller's saved types record the
// module that declares `Kind`, and `Phase` too, so moving either would stop that caller from
// compiling.
import ../polite { Kind }

pub type Jitter = Int where 0 <= it <= 100

// Each unit of a phase uses the disk and then the memory bus, for these times if it has them to
// itself.
pub data Phase {
  units: Size,
  disk: Duration = 0s,
  memory: Duration = 0s,
  // What a background task reports these units as. It means nothing in a foreground job.
  kind: Kind = 0,
} where disk >= 0s and memory >= 0s

// In each round, a job runs its own units as a phase of kind 0, and then its `phases` in order.
// Most jobs have just one or the other.
pub data Job {
  units: Size = 0,
  disk: Duration = 0s,
  memory: Duration = 0s,
  // Each request takes up to this much more or less time, at random.
  jitter_percent: Jitter = 0,
  // The time from the start of the simulation.
  starts: Duration = 0s,
  phases: List<Phase> = [],
  rounds: Size = 1,
} where disk >= 0s and memory >= 0s and starts >= 0s

// Durations stop at 36,000 years, so beyond that every answer would be wrong.
pub data TooLong {}

TooLong is Shown {
  fn text(self) -> Text { "the workload takes longer than a Duration can hold" }
}

pub fn checked_sum(a: Duration, b: Duration) -> Duration fails TooLong {
  Duration.checked_from_micros(a.micros() + b.micros()) else fail TooLong {}
}

pub type Device { free_at: Duration = 0s, pub readonly busy_time: Duration = 0s }

// Returns when the request will be done. One that needs no time doesn't join the queue.
fn Device.serve(edit self, now: Duration, demand: Duration) -> Duration fails TooLong {
  if demand == 0s { return now }

  @free_at = checked_sum(max(now, @free_at), demand)
  @busy_time += demand
  @free_at
}

// Each process has its own generator, so that it makes the same requests however it's scheduled.
type Process {
  jitter_percent: Jitter,
  rng: random.Rng,
  // The phase of the latest unit to start, and how many of its units are yet to.
  phase: Phase = Phase { units: 0 },
  units_left: Size = 0,
  // The phases that have any units, the next of them to begin, and the rounds that have one left.
  phases: List<Phase>,
  next_phase: Size = 0,
  rounds_left: Size,
}

fn Process.new(job: Job, take rng: random.Rng) -> Process {
  var phases: List<Phase> = [Phase { units: job.units, disk: job.disk, memory: job.memory }]
  phases.extend(job.phases)
  phases.retain(phase => phase.units > 0)
  rounds_left = if phases.is_empty() { 0 } else { job.rounds }
  Process { jitter_percent: job.jitter_percent, rng, phases, rounds_left }
}

fn Process.begin_phase(edit self) {
  @phase = @phases[@next_phase]
  @units_left = @phase.units
  @next_phase += 1
  if @next_phase == @phases.size {
    @next_phase = 0
    @rounds_left -= 1
  }
}

fn Process.draw(edit self, usual: Duration) -> Duration fails TooLong {
  if @jitter_percent == 0 { return usual }

  spread = Int(i128(usual.micros()) * @jitter_percent / 100)
  checked_sum(usual, @rng.between(-spread, spread) * 1us)
}

type Happening = arrived | woke | disk_done | memory_done

// A process has at most one event pending.
type Event { at: Duration, process: Size, happening: Happening }

fn is_earlier(a: Event, b: Event) -> Bool {
  a.at < b.at or (a.at == b.at and a.process < b.process)
}

pub type Machine {
  pub readonly now: Duration,
  pub readonly disk: Device,
  pub readonly memory: Device,
  processes: List<Process>,
  events: Heap<Event>,
  // Only the next arrival is in the heap, which keeps that small. These are the rest, latest first.
  arrivals: List<Event>,
}

// A process is known by its job's position in `jobs`.
pub fn Machine.new(jobs: [Job], seed: Int) -> Machine {
  processes =
    List.filled_by(jobs.size, process => Process.new(jobs[process], random.stream(seed, process)))
  var arrivals = List.filled_by(jobs.size, process => Event {
    at: jobs[process].starts,
    process,
    happening: :arrived,
  })

  arrivals.sort_with((a, b) => is_earlier(b, a))

  var events = Heap<Event>()
  if arrivals.pop() is some(first) { events.push(first, is_earlier) }
  Machine { now: 0s, disk: Device {}, memory: Device {}, processes, events, arrivals }
}

// Runs until a process arrives, wakes or completes a unit, and returns it. It then does nothing
// until it's given `start_unit` or `sleep`. Returns none when no process has anything pending.
pub fn Machine.next_idle(edit self) -> Size? fails TooLong {
  loop {
    Event { at, process, happening } = try @events.pop(is_earlier)
    @now = at
    if happening == :arrived and @arrivals.pop() is some(next) { @events.push(next, is_earlier) }
    if happening != :disk_done { return process }

    edit running = @processes[process]
    done_at = @memory.serve(at, running.draw(running.phase.memory))
    @events.push(Event { at: done_at, process, happening: :memory_done }, is_earlier)
  }
}

pub fn Machine.has_work(self, process: Size) -> Bool {
  @processes[process].units_left > 0 or @processes[process].rounds_left > 0
}

// Returns the kind of the latest unit that the process started.
pub fn Machine.latest_kind(self, process: Size) -> Kind { @processes[process].phase.kind }

pub fn Machine.start_unit(edit self, process: Size) fails TooLong {
  require @has_work(process)

  edit running = @processes[process]
  if running.units_left == 0 { running.begin_phase() }
  running.units_left -= 1
  done_at = @disk.serve(@now, running.draw(running.phase.disk))
  @events.push(Event { at: done_at, process, happening: :disk_done }, is_earlier)
}

pub fn Machine.sleep(edit self, process: Size, time: Duration) fails TooLong {
  @events.push(Event { at: checked_sum(@now, time), process, happening: :woke }, is_earlier)
}
