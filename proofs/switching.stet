// Why one pass in order of `place_key` finds the load beside each dark neighborhood.

part of switching

spec fn firm_draw(circuits: [Circuit]) -> Draw {
  Draw {
    watts: circuits.sum(circuit => if circuit.is_firm() { circuit.load.watts } else { 0 }),
    watt_hours: circuits.sum(circuit => if circuit.is_firm() {
      circuit.load.watt_hours
    } else {
      0
    }),
  }
}

proof fn stays_if_earlier(circuits: [Circuit], queue: [Circuit], at: Int, shelter: Int?) {
  require is_permutation(circuits, queue), 0 <= at < queue.size, queue[at].is_dark_home()
  require every earlier in queue[..at] {
    earlier.place_key(shelter) <= queue[at].place_key(shelter)
  }

  require every later in queue[at..] { queue[at].place_key(shelter) <= later.place_key(shelter) }
  claim firm_draw(queue[..at]) == plan.draw_beside(queue[at].estimate(), estimates(circuits))

  spec home = queue[at].estimate()
  prove every each in queue[..at] { plan.stays_beside(home, each.estimate()) == each.is_firm() }
  prove every each in queue[at..] { not plan.stays_beside(home, each.estimate()) }
  prove plan.draw_beside(home, estimates(circuits)) == plan.draw_beside(home, estimates(queue))
  prove plan.draw_beside(home, estimates(queue[..at])) == firm_draw(queue[..at])
  prove plan.draw_beside(home, estimates(queue[at..])) == Draw { watts: 0, watt_hours: 0 }
  prove estimates(queue) == estimates(queue[..at]) + estimates(queue[at..])
}
