// A job as the browser keeps it, and the checks that it has to pass to come back.
import json { Json }
import ./game { Progress }
import ./rules/blade { capacity }
import ./rules/earth { Earth, fleet_size }
import ./rules/fleet { Duty, Fleet, stuck_depth }
import ./rules/job { Job }
import ./rules/machine { Machine }
import ./rules/room { fenced_in, longest_step }
import ./rules/yard { safe_line }

// Each save has an `id` of its own, so no tab takes another's for its own, even of the same work.
pub data SavedJob { id: Text, progress: Progress }
SavedJob is Json { is_saved = true }

pub fn SavedJob.text(self) -> Text { json.encode(self) }

// Returns none if the text can't be read, or breaks the game's rules. The reader itself tests the
// claims of Earth, Fleet and Machine, such as that machines are apart and that a chain can reach.
pub fn read_job(text: Str) -> SavedJob? {
  claim never panics except [Fleet.new]
  claim if result is some(saved) { keeps_the_rules(saved.progress.job) }

  saved = try json.try_decode<SavedJob>(text)
  if is_fair(saved.progress) { saved } else { none }
}

// What README.md promises of every job. Earth's and Fleet's own claims say the rest.
spec fn keeps_the_rules(job: Job) -> Bool {
  job.earth.supply == Job(job.number).earth.supply
    and job.fleet.driver is not none
    and (any duty in job.fleet.duties { duty == :sunk })
    and every id, machine in job.fleet.machines {
      job.earth.load(id) <= 10_000
        and if job.fleet.duties[id] == :sunk {
          not (machine.sinkage == 0 and machine.pose.at.x < 33)
        } else {
          machine.sinkage < 450
        }
    }
}

// Saving rounds nothing, and leaves nothing out.
pub proof fn reads_back(saved: SavedJob) {
  claim if saved.text() returns text {
    if is_fair(saved.progress) returns is_honest {
      if read_job(text) returns found { not is_honest or identical(found, some(saved)) }
    }
  }
}

// No game counts this many sites or ticks, and a count that starts below it can't overflow.
pub const beyond_counting = 1_000_000_000_000

// Whether an unfinished job could have come to this.
pub fn is_fair(progress: Progress) -> Bool {
  job = progress.job
  (job.number < beyond_counting and job.tick < beyond_counting)
    and job.outcome() == :under_way
    and is_fair_clock(progress)
    and job.earth.supply == Job(job.number).earth.supply
    and is_fair_ground(job.earth)
    and is_fair_fleet(job.fleet, job.tick)
}

// The clock stops only for a win, though it misses the tick in which the foreman begins a site.
fn is_fair_clock(progress: Progress) -> Bool {
  missed = progress.job.tick - progress.worked
  missed == 0 or (missed == 1 and progress.is_aided) or (missed > 0 and progress.was_won)
}

// The deepest pit holds a meter or two of water.
const most_water = 100_000

// This is half the strength of the strongest cell.
const most_churn = 17_500

fn is_fair_ground(earth: Earth) -> Bool {
  earth.cells.all(cell => cell.water <= most_water and cell.churn <= most_churn)
    and earth.blades.all(load => load.amount() <= capacity)
}

fn is_fair_fleet(fleet: Fleet, ticks: Size) -> Bool {
  (fleet.driver is not none) and every id in 0..fleet_size {
    is_rightly_listed(fleet.machines[id], fleet.duties[id])
      and could_drive_to(fleet.machines[id], ticks)
  }
}

fn is_rightly_listed(machine: Machine, duty: Duty) -> Bool {
  if duty != :sunk { return machine.sinkage < stuck_depth }
  machine.sinkage > 0 or machine.pose.at.x >= safe_line
}

// No load and tow together ask this much of a machine's tracks.
const most_effort = 300_000

// A machine begins within two radians of east, and turns far less than a tenth of one in a tick.
// A NaN fails each of these tests.
fn could_drive_to(machine: Machine, ticks: Size) -> Bool {
  fenced_in(machine.pose.at) == machine.pose.at
    and machine.pose.heading.abs() <= 2 + F32(ticks) / 10
    and machine.travel.abs() <= 2 * longest_step
    and 0 <= machine.effort <= most_effort
}
