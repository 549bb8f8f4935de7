import ./examples { classic, party_of }
import ./model
import ./riddle { Minutes }

fn best_time(party: Party, conditions: [Condition]) -> Int? { quickest(party, conditions)?.minutes }

test "the well-known riddle takes 17 minutes, or 19 if the fastest always goes back" {
  expect best_time(classic(), [:max_people(2)]) == 17
  expect best_time(classic(), [:max_people(2), :on_every_trip_back(0)]) == 19
  expect best_time(classic(), [:max_people(2), :alone_on_every_trip_back(0)]) == 19
}

test "with no conditions, everyone crosses at once" {
  expect quickest(classic(), []) == Schedule { crossings: [0b1111], minutes: 10 }
  expect best_time(party_of([60; 8]), []) == 60
}

test "some parties can't cross" {
  expect quickest(classic(), [:max_people(1)]) is none
  expect quickest(classic(), [:max_kilos(69)]) is none
}

test "ties, and a party of one" {
  expect best_time(party_of([3, 3, 3, 3]), [:max_people(2)]) == 15
  expect best_time(party_of([7]), [:max_people(1)]) == 7
}

// Three members, who are different once they're counted on from one another.
data Trio { first: u8, second: u8, third: u8 }

type Drawn =
  | people(u8)
  | load(u8)
  | not_alone(Trio)
  | minded(Trio)
  | goes_back(u8)
  | goes_back_alone(u8)

type Times = List<Minutes> where 3 <= it.size <= 5

fn Trio.members(self, size: Int) -> [Int; 3] {
  var left = List.filled_by(size, i => i)
  a = left.remove(Int(@first) % size)
  b = left.remove(Int(@second) % (size - 1))
  [a, b, left[Int(@third) % (size - 2)]]
}

fn Drawn.both_ways(self, party: Party) -> (Condition, model.Rule) {
  match self {
    :people(n) => (:max_people(2 + Int(n) % 2), :people(2 + Int(n) % 2))
    :load(n) => (:max_kilos(90 + Int(n) % 12 * 10), :load(90 + Int(n) % 12 * 10))
    :not_alone(trio) => {
      [a, b, _] = trio.members(party.size)
      (:never_alone_together(a, b), :not_alone(party[a].name, party[b].name))
    }
    :minded(trio) => {
      [a, b, c] = trio.members(party.size)
      (:never_without(a, b, minder: c), :minded(party[a].name, party[b].name, party[c].name))
    }
    :goes_back(n) => {
      member = Int(n) % party.size
      (:on_every_trip_back(member), :goes_back(party[member].name))
    }
    :goes_back_alone(n) => {
      member = Int(n) % party.size
      (:alone_on_every_trip_back(member), :goes_back_alone(party[member].name))
    }
  }
}

test "it agrees with the plain model" (times: Times, drawn: [Drawn; 4], count: u8) {
  party = party_of(times)
  rules = drawn[..1 + Int(count) % 4].map(rule => rule.both_ways(party))
  puzzle = model.Puzzle {
    minutes: Map.of(party, walker => (walker.name, Int(walker.minutes))),
    kilos: Map.of(party, walker => (walker.name, Int(walker.kilos))),
    rules: rules.map(rule => rule.1),
  }

  found = quickest(party, rules.map(rule => rule.0))
  expect found?.minutes == puzzle.best_time()
  if found is some(best) {
    names =
      best.crossings.map(crossing => group.members(crossing).map(member => party[member].name))
    expect puzzle.time_of(names) == best.minutes
  }
}
