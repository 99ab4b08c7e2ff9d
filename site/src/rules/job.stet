// One rescue, from start to finish. This ties the other rules together.
import ./blade { has_not_grown, is_pushing, work_blade }
import ./earth { Earth, fleet_size }
import ./fleet {
  Fleet, answers_levers, is_left_alone, is_never_shoved, moves_fairly, sinks_fairly,
  sinks_if_too_heavy,
}
import ./grid { cell_count, one_more }
import ./laws { are_neighbors, is_at_blade, is_beneath, is_beside }
import ./layout { Layout, SiteNumber }
import ./machine { Machine, Order }
import ./nature
import ./tracks { churn_under, is_pressing, squeeze_under }
import ./weather { Weather, weather_at }

pub type Outcome = under_way | rescued | all_sunk

pub type Job {
  pub readonly number: SiteNumber,
  pub readonly earth: Earth,
  pub readonly fleet: Fleet,
  pub readonly tick: Size = 0,
}
  // Only a tick moves soil or a machine.
  claim every pub method except [step] {
    identical(@earth, old @earth) and identical(@fleet.machines, old @fleet.machines)
  }

pub fn Job.new(number: SiteNumber) -> Job {
  layout = Layout(number)
  Job { number, earth: Earth(layout.cells()), fleet: Fleet(layout.wrecks) }
}

pub fn Job.weather(self) -> Weather { weather_at(@tick) }

pub fn Job.outcome(self) -> Outcome {
  claim (result == :rescued) == every duty in @fleet.duties { duty != :sunk }
  claim if every duty in @fleet.duties { duty == :sunk } { result == :all_sunk }

  if @fleet.rescue_list().is_empty() { return :rescued }
  if @fleet.driver is none { :all_sunk } else { :under_way }
}

pub fn Job.hook(edit self) { @fleet.hook() }

pub fn Job.unhook(edit self) { @fleet.unhook() }

// Whether a machine may move a cell's soil, given the ground and the loads as the tick began.
spec fn is_worked(earth: Earth, machines: [Machine], cell: Int) -> Bool {
  any machine in machines {
    (is_pressing(machine) and (is_beneath(machine.pose, cell) or is_beside(machine.pose, cell)))
      or ((is_pushing(machine) or earth.load(machine.id) > 0) and is_at_blade(machine.pose, cell))
  }
}

// The machines move first, and then the ground answers.
pub fn Job.step(edit self, order: Order) {
  claim never panics except [one_more, nature.water_overflows]
  claim terminates
  claim @earth.supply == old @earth.supply
  claim every id in 0..fleet_size {
    sinks_fairly(old @earth, (old @fleet).machines[id], @fleet.machines[id])
      and sinks_if_too_heavy(old @earth, (old @fleet).machines[id], @fleet.machines[id])
      and answers_levers(old @earth, old @fleet, id, @fleet.machines[id])
      and moves_fairly(old @earth, old @fleet, id, @fleet.machines[id])
      and is_never_shoved(old @fleet, id, @fleet.machines[id])
      and is_left_alone(old @fleet, id, @fleet.machines[id])
  }

  // So a parked machine that has come to rest doesn't stir, whatever drives into it.
  claim every id, before in (old @fleet).machines {
    if (old @fleet).duties[id] == :parked and before.levers == Order {} {
      identical(@fleet.machines[id].pose, before.pose) and @fleet.machines[id].levers == Order {}
    }
  }

  // A blade only picks soil up while its own machine pushes it.
  claim every id, machine in @fleet.machines {
    is_pushing(machine) or has_not_grown((old @earth).blades[id], @earth.blades[id])
  }

  // Soil only moves where a machine works, next to that, or at a step that's too steep to stand.
  claim every k, cell in @earth.cells {
    cell.soil == (old @earth).cells[k].soil
      or nature.is_on_a_steep_step((old @earth).cells, k)
      or any near in 0..cell_count {
        (near == k or are_neighbors(near, k)) and is_worked(old @earth, @fleet.machines, near)
      }
  }

  @fleet.step(@earth, order)
  for done, machine in @fleet.machines {
    invariant every id in done..fleet_size { @earth.blades[id] == (old @earth).blades[id] }
    invariant every k, cell in @earth.cells {
      cell.soil == (old @earth).cells[k].soil or is_worked(old @earth, @fleet.machines, k)
    }

    churn_under(edit @earth, machine)
    squeeze_under(edit @earth, machine)
    work_blade(edit @earth, machine)
  }

  nature.tend(edit @earth, @tick, @weather())
  @tick = one_more(@tick)
}
