import ../rules/machine { Order }
import ../rules/pose { Pose }
import ../rules/room { Room }
import ../rules/samples { all_of, bank, bog }

fn kinds_given_off(earth: Earth, order: Order) -> List<Kind> {
  var machine = Machine(0, Pose { at: vec2(20, 30) }), particles = Particles()
  for _ in 0..240 {
    machine.settle(earth)
    machine.obey(order)
    machine.drive(earth, 0, Room {})
    particles.emit(earth, machine, Dozer(machine))
    particles.step()
  }

  Kind.all.filter(kind => particles.all.any(particle => particle.kind == kind))
}

test "a machine smokes when it works, and throws mud when it's bogged" {
  expect kinds_given_off(all_of(bank), Order {}) == []
  expect kinds_given_off(all_of(bank), Order { throttle: 1 }) == [:puff]
  expect kinds_given_off(all_of(bog), Order { throttle: 1 }) == [:puff, :clod, :ripple]
}
