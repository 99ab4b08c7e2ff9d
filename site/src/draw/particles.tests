import ../rules/cell { Cell, Soil }
import ../rules/grid { cell_count }
import ../rules/machine { Order }
import ../rules/pose { Pose }
import ../rules/room { Room }
import ../rules/samples { all_of, bank, bog }

fn given_off(earth: Earth, order: Order) -> List<Particle> {
  var machine = Machine(0, Pose { at: vec2(20, 30) }), particles = Particles()
  for _ in 0..240 {
    machine.settle(earth)
    machine.obey(order)
    machine.drive(earth, 0, Room {})
    particles.emit(earth, machine, Dozer(machine))
    particles.step()
  }

  particles.all
}

fn kinds_given_off(earth: Earth, order: Order) -> List<Kind> {
  particles = given_off(earth, order)
  Kind.all.filter(kind => particles.any(particle => particle.kind == kind))
}

test "a machine smokes when it works, and throws mud when it's bogged" {
  expect kinds_given_off(all_of(bank), Order {}) == []
  expect kinds_given_off(all_of(bank), Order { throttle: 1 }) == [:puff]
  expect kinds_given_off(all_of(bog), Order { throttle: 1 }) == [:puff, :clod, :ripple]
}

test "only a blade full of gravel raises dust, and only as it's pushed" {
  (load, throttle, is_dusty) = each(
    (Soil { gravel: 5000 }, 1, true),
    (Soil { gravel: 5000 }, -1, false),
    (Soil { gravel: 500 }, 1, false),
    (Soil { clay: 5000 }, 1, false),
  )
  var earth =
    Earth(List.filled_by(cell_count, k => if k == 0 { Cell { soil: load } } else { bank }))
  earth.scoop(0, 0, load.amount())
  particles = given_off(earth, Order { throttle: F32(throttle) })
  expect particles.any(particle => particle.color.rgb() == dust) == is_dusty
}
