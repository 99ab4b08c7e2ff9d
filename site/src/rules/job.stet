// One rescue, from start to finish. This ties the other rules together.
import json { Json }
import ./earth { Earth, fleet_size }
import ./earthworks {
  after_every_turn, every_pass_weakens, only_pushing_blades_gather, soil_never_jumps, work_ground,
}
import ./fleet {
  Fleet, answers_levers, is_left_alone, is_never_shoved, keeps_the_chain, keeps_the_list,
  moves_fairly, sinks_fairly, sinks_if_too_heavy,
}
import ./grid { one_more }
import ./layout { Layout, SiteNumber }
import ./machine { Order }
import ./nature
import ./weather { Weather, weather_at }

pub type Outcome = under_way | rescued | all_sunk

pub type Job {
  pub readonly number: SiteNumber,
  pub readonly earth: Earth,
  pub readonly fleet: Fleet,
  pub readonly tick: Size = 0,
}
  // Only a tick moves soil or a machine.
  claim every pub method except [step] {
    identical(@earth, old @earth) and identical(@fleet.machines, old @fleet.machines)
  }

pub Job is Json

pub fn Job.new(number: SiteNumber) -> Job {
  layout = Layout(number)
  Job { number, earth: Earth(layout.cells()), fleet: Fleet(layout.wrecks) }
}

pub fn Job.weather(self) -> Weather { weather_at(@tick) }

pub fn Job.outcome(self) -> Outcome {
  claim (result == :rescued) == every duty in @fleet.duties { duty != :sunk }
  claim (result == :all_sunk) == every duty in @fleet.duties { duty == :sunk }

  if @fleet.rescue_list().is_empty() { return :rescued }
  if @fleet.duties.all(duty => duty == :sunk) { :all_sunk } else { :under_way }
}

pub fn Job.hook(edit self) { @fleet.hook() }

pub fn Job.unhook(edit self) { @fleet.unhook() }

// The machines move first, and then the ground answers.
pub fn Job.step(edit self, order: Order) {
  claim never panics except [one_more, nature.water_overflows]
  claim terminates
  claim @earth.supply == old @earth.supply
  claim every id in 0..fleet_size {
    sinks_fairly(old @earth, (old @fleet).machines[id], @fleet.machines[id])
      and sinks_if_too_heavy(old @earth, (old @fleet).machines[id], @fleet.machines[id])
      and answers_levers(old @earth, old @fleet, id, @fleet.machines[id])
      and moves_fairly(old @earth, old @fleet, id, @fleet.machines[id])
      and is_never_shoved(old @fleet, id, @fleet.machines[id])
      and is_left_alone(old @fleet, id, @fleet.machines[id])
  }

  claim keeps_the_list(old @fleet, @fleet) and keeps_the_chain(old @fleet, @fleet)
  claim @earth == after_every_turn(old @earth, @fleet.machines, old @tick)
  claim every_pass_weakens(old @earth, @earth, @fleet.machines, old @tick)
  claim only_pushing_blades_gather(old @earth, @earth, @fleet.machines)
  claim soil_never_jumps(old @earth, @earth, @fleet.machines)
  claim @tick == old @tick + 1

  @fleet.step(@earth, order)
  work_ground(edit @earth, @fleet.machines, @tick)
  @tick = one_more(@tick)
}
