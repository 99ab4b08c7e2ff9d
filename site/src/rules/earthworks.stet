// How the ground answers in one tick, once the machines have moved.
import ./blade { has_not_grown, is_pushing, work_blade }
import ./cell { Cell }
import ./earth { Earth, fleet_size }
import ./grid { cell_count }
import ./laws {
  are_neighbors, cell_beneath, is_at_blade, is_beneath, is_beside, strength_of, unchurned_strength,
}
import ./machine { Machine }
import ./nature
import ./tracks { churn_under, is_weakened, may_press, squeeze_under }
import ./weather { weather_at }

pub fn work_ground(edit earth: Earth, machines: [Machine], tick: Size) {
  proved require machines.size == fleet_size and every id, machine in machines { machine.id == id }
  claim never panics except [nature.water_overflows]
  claim terminates
  claim earth.supply == old earth.supply
  claim earth == after_every_turn(old earth, machines, tick)
  claim every_pass_weakens(old earth, earth, machines, tick)
  claim only_pushing_blades_gather(old earth, earth, machines)
  claim soil_never_jumps(old earth, earth, machines)

  for done, machine in machines {
    invariant earth == after_every_turn.given(old earth, machines, tick).after(done).ground
    invariant every id in done..fleet_size { earth.blades[id] == (old earth).blades[id] }
    invariant every k, cell in earth.cells {
      cell.soil == (old earth).cells[k].soil or is_worked(old earth, machines, k)
    }

    invariant every k, cell in earth.cells {
      is_at_a_blade(machines, k) or wears((old earth).cells[k], cell)
    }

    invariant every id in 0..done {
      every pad in 0..20 {
        cell = cell_beneath(machines[id].pose, pad)
        if machines[id].gait != :resting and not is_at_a_blade(machines, cell) {
          is_weakened((old earth).cells[cell], earth.cells[cell])
        }
      }
    }

    churn_under(edit earth, machine)
    squeeze_under(edit earth, machine)
    work_blade(edit earth, machine)
  }

  nature.tend(edit earth, tick, weather_at(tick))
}

// No machine misses its turn, and nothing else happens to the ground but nature. Each part claims
// what it does. Only claims call this, so keep it apart from `work_ground`, which it checks.
pub fn after_every_turn(earth: Earth, machines: [Machine], tick: Size) -> Earth {
  claim terminates
  claim never panics except [nature.water_overflows]

  var ground = earth
  for machine in machines {
    churn_under(edit ground, machine)
    squeeze_under(edit ground, machine)
    work_blade(edit ground, machine)
  }

  nature.tend(edit ground, tick, weather_at(tick))
  ground
}

// Moving tracks leave each cell beneath them weaker at the end of the tick, unless a blade could
// have dropped gravel on it, or nature could have mended or dried it.
pub spec fn every_pass_weakens(
  before: Earth,
  after: Earth,
  machines: [Machine],
  tick: Size,
) -> Bool {
  opaque

  every machine in machines {
    every pad in 0..20 {
      cell = cell_beneath(machine.pose, pad)
      machine.gait == :resting
        or is_weakened(before.cells[cell], after.cells[cell])
        or is_at_a_blade(machines, cell)
        or nature.is_tended(cell, tick)
    }
  }
}

spec fn is_at_a_blade(machines: [Machine], cell: Int) -> Bool {
  any machine in machines { is_at_blade(machine.pose, cell) }
}

spec fn wears(before: Cell, after: Cell) -> Bool {
  unchurned_strength(after) == unchurned_strength(before)
    and strength_of(after) <= strength_of(before)
}

pub spec fn only_pushing_blades_gather(before: Earth, after: Earth, machines: [Machine]) -> Bool {
  opaque

  every machine in machines {
    is_pushing(machine) or has_not_grown(before.blades[machine.id], after.blades[machine.id])
  }
}

// Soil only moves where a machine works, next to that, or at a step that's too steep to stand.
pub spec fn soil_never_jumps(before: Earth, after: Earth, machines: [Machine]) -> Bool {
  opaque

  every k, cell in after.cells {
    cell.soil == before.cells[k].soil
      or nature.is_on_a_steep_step(before.cells, k)
      or any near in 0..cell_count {
        (near == k or are_neighbors(near, k)) and is_worked(before, machines, near)
      }
  }
}

// Whether a machine may move a cell's soil, given the loads as the tick began.
spec fn is_worked(earth: Earth, machines: [Machine], cell: Int) -> Bool {
  any machine in machines {
    (may_press(machine) and (is_beneath(machine.pose, cell) or is_beside(machine.pose, cell)))
      or ((is_pushing(machine) or earth.load(machine.id) > 0) and is_at_blade(machine.pose, cell))
  }
}
