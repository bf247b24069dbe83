// Why one pass in order of `place_key` finds the load beside each dark neighborhood.

part of switching

spec fn firm_draw(circuits: [Circuit]) -> Draw {
  Draw {
    watts: circuits.sum(circuit => if circuit.is_firm() { circuit.load.watts } else { 0 }),
    watt_hours: circuits.sum(circuit => if circuit.is_firm() {
      circuit.load.watt_hours
    } else {
      0
    }),
  }
}

// What some of the site's lines would draw beside a dark neighborhood.
spec fn staying_draw(home: Estimate, circuits: [Circuit], lines: [Estimate]) -> Draw {
  Draw {
    watts: circuits.sum(each => if plan.stays_beside(home, each.estimate(), lines) {
      each.load.watts
    } else {
      0
    }),
    watt_hours: circuits.sum(each => if plan.stays_beside(home, each.estimate(), lines) {
      each.load.watt_hours
    } else {
      0
    }),
  }
}

proof fn stays_if_earlier(circuits: [Circuit], queue: [Circuit], at: Int, shelter: Int?) {
  require is_permutation(circuits, queue), 0 <= at < queue.size, queue[at].is_dark_home()
  require every earlier in queue[..at] {
    place_key(earlier, shelter) <= place_key(queue[at], shelter)
  }

  require every later in queue[at..] { place_key(queue[at], shelter) <= place_key(later, shelter) }
  require every each in circuits {
    is_sheltered(each, shelter) == plan.is_sheltered(each.estimate(), estimates(circuits))
  }

  claim firm_draw(queue[..at]) == plan.draw_beside(queue[at].estimate(), estimates(circuits))

  spec home = queue[at].estimate()
  spec lines = estimates(circuits)
  prove every each in queue {
    is_sheltered(each, shelter) == plan.is_sheltered(each.estimate(), lines)
  }

  prove every each in queue[..at] {
    plan.stays_beside(home, each.estimate(), lines) == each.is_firm()
  }

  prove every each in queue[at..] { not plan.stays_beside(home, each.estimate(), lines) }
  prove plan.draw_beside(home, lines) == staying_draw(home, circuits, lines)
  prove staying_draw(home, circuits, lines) == staying_draw(home, queue, lines)
  prove staying_draw(home, queue[..at], lines) == firm_draw(queue[..at])
  prove staying_draw(home, queue[at..], lines) == Draw { watts: 0, watt_hours: 0 }
  prove queue == queue[..at] + queue[at..]
}
