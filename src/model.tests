// A slow and obvious solver, written from the spec's words. It knows walkers by name, and uses
// nothing of the program's.

pub data Puzzle {
  minutes: Map<Text, Int> = Map(),
  kilos: Map<Text, Int> = Map(),
  rules: List<Rule> = [],
}

pub type Rule =
  | people(Int)
  | load(Int)
  | not_alone(Text, Text)
  | minded(Text, Text, Text)
  | goes_back(Text)
  | goes_back_alone(Text)

// `far` is in alphabetical order.
pub data State { far: List<Text> = [], is_rope_far: Bool = false }

// Returns where a crossing leads and how long it takes, or none if it isn't allowed.
pub fn Puzzle.cross(self, state: State, walkers: [Text]) -> (State, Int)? {
  if walkers.any(name => state.far.has(name) != state.is_rope_far) { return none }
  everyone = @minutes.keys().sorted()
  far = everyone.filter(name => state.far.has(name) != walkers.has(name))
  banks = [far, everyone.filter(name => not far.has(name))]
  for rule in @rules {
    is_broken = match rule {
      :people(limit) => walkers.size > limit
      :load(limit) => walkers.sum(name => @kilos[name]) > limit
      :not_alone(a, b) => banks.any(bank => bank.size == 2 and bank.has(a) and bank.has(b))
      :minded(a, b, minder) =>
        banks.any(bank => bank.has(a) and bank.has(b) and not bank.has(minder))
      :goes_back(name) => state.is_rope_far and not walkers.has(name)
      :goes_back_alone(name) => state.is_rope_far and walkers != [name]
    }

    if is_broken { return none }
  }

  (State { far, is_rope_far: not state.is_rope_far }, try walkers.map(name => @minutes[name]).max())
}

// Returns how long a schedule takes, or none if it breaks a rule or leaves someone behind.
pub fn Puzzle.time_of(self, schedule: [List<Text>]) -> Int? {
  var state = State {}, total = 0
  for walkers in schedule {
    (next, minutes) = try @cross(state, walkers)
    state = next
    total += minutes
  }

  if state.far.size == @minutes.size { total } else { none }
}

pub fn Puzzle.best_time(self) -> Int? { @best_time_from(State {}) }

// Makes every crossing from every state that has got quicker, until none does.
pub fn Puzzle.best_time_from(self, start: State) -> Int? {
  var best = Map.of_pairs([(start, 0)]), improved: List<State> = [start]
  while not improved.is_empty() {
    state = improved.remove(0)
    for walkers in subsets(
      @minutes.keys().filter(name => state.far.has(name) == state.is_rope_far)
    ) {
      (next, minutes) = @cross(state, walkers) else continue
      total = best[state] + minutes
      if best.get(next) is some(known) and known <= total { continue }
      best[next] = total
      improved.push_unique(next)
    }
  }

  best.get(State { far: @minutes.keys().sorted(), is_rope_far: true })
}

pub fn subsets(names: [Text]) -> List<List<Text>> {
  var found: List<List<Text>> = [[]]
  for name in names { found.append(found.map(subset => subset + [name])) }
  found
}
