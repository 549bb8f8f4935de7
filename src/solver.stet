// Finds the quickest schedule, by Dijkstra's search over the positions that a party can reach.
import ./group { Group }
import ./laws
import ./riddle { Condition, Party, Position }

// The crossings go over and back in turn.
pub data Schedule { crossings: List<Group> = [], minutes: Int = 0 }

// The quickest way that's been found to each position.
pub type Routes = Map<Position, Schedule>

// Returns none if the party can't get across.
pub fn quickest(party: Party, conditions: [Condition]) -> Schedule? {
  claim if result is some(best) {
    laws.is_quickest(party, conditions, best.crossings, best.minutes)
  } else {
    laws.is_impossible(party, conditions)
  }

  routes = explore(party, conditions)
  goal = Position { far_bank: group.first(party.size), is_rope_across: true }
  prove every walkers: Group {
    laws.is_everyone(party, walkers) == (walkers == goal.far_bank)
  }

  prove every other: [Group] {
    if laws.solves(party, conditions, other) { reaches(routes, goal, laws.minutes(party, other)) }
  } by {
    no_schedule_beats(party, conditions, routes, other)
  }

  routes.get(goal)
}

pub fn explore(party: Party, conditions: [Condition]) -> Routes {
  claim are_real(party, conditions, result) and reaches(result, Position {}, 0)
  claim every from, _ in result { is_explored(party, conditions, result, from) }

  var routes = Map.of_pairs([(Position {}, Schedule {})])
  var waiting = Map.of_pairs([(Position {}, 0)])
  while waiting.entry_list().min_by(entry => entry.value) is some(nearest) {
    invariant every from, _ in routes {
      waiting.has(from) or is_explored(party, conditions, routes, from)
    }

    _ = waiting.swap_remove(nearest.key)
    try_crossings(party, conditions, nearest.key, edit routes, edit waiting)
  }

  routes
}

// Tries every group that could cross next. Each position that's reached sooner than before is left
// in `waiting`, with its time.
fn try_crossings(
  party: Party,
  conditions: [Condition],
  from: Position,
  edit routes: Routes,
  edit waiting: Map<Position, Int>,
) {
  proved require are_real(party, conditions, routes)
  claim are_real(party, conditions, routes)
  claim every position, route in old routes { reaches(routes, position, route.minutes) }
  claim every position, _ in old waiting { waiting.has(position) }
  claim every position, _ in routes {
    waiting.has(position) or routes.get(position) == (old routes).get(position)
  }

  claim is_explored(party, conditions, routes, from)

  so_far = copy routes[from]
  for bits in 0..256 {
    invariant are_real(party, conditions, routes) and routes.get(from) == so_far
    invariant every position, _ in routes {
      waiting.has(position) or routes.get(position) == (old routes).get(position)
    }

    invariant every tried: Group {
      if tried < bits and laws.may_cross(party, conditions, from, tried) {
        reaches(routes, from.after(tried), so_far.minutes + laws.pace(party, tried))
      }
    }

    crossing = u8(bits)
    if not riddle.may_cross(party, conditions, from, crossing) { continue }
    next = from.after(crossing)
    minutes = so_far.minutes + riddle.pace(party, crossing)
    if routes.get(next) is some(known) and known.minutes <= minutes { continue }
    routes[next] = Schedule { crossings: so_far.crossings + [crossing], minutes }
    waiting[next] = minutes
  }
}

// Each route is legal, and ends where and when it says.
pub spec fn are_real(party: Party, conditions: [Condition], routes: Routes) -> Bool {
  every position, route in routes {
    laws.is_legal(party, conditions, route.crossings)
      and laws.position_after(route.crossings) == position
      and laws.minutes(party, route.crossings) == route.minutes
  }
}

pub spec fn reaches(routes: Routes, position: Position, within: Int) -> Bool {
  routes.get(position) is some(route) and route.minutes <= within
}

// No crossing from this position would improve on a route.
pub spec fn is_explored(
  party: Party,
  conditions: [Condition],
  routes: Routes,
  from: Position,
) -> Bool {
  routes.get(from) is some(route) and every crossing: Group {
    if laws.may_cross(party, conditions, from, crossing) {
      reaches(routes, from.after(crossing), route.minutes + laws.pace(party, crossing))
    }
  }
}

// If no single crossing improves on the routes, then no schedule does.
pub proof fn no_schedule_beats(
  party: Party,
  conditions: [Condition],
  routes: Routes,
  other: [Group],
) {
  require reaches(routes, Position {}, 0)
  require every from, _ in routes { is_explored(party, conditions, routes, from) }
  claim if laws.is_legal(party, conditions, other) {
    reaches(routes, laws.position_after(other), laws.minutes(party, other))
  }

  if other.size > 0 {
    no_schedule_beats(party, conditions, routes, other[..other.size - 1])
  }
}
