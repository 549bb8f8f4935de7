// Judges an attempt as a patient leader would, from the riddle's sentences and the rules in
// README.md and NOTES.md. It solves the riddle afresh after each crossing, and uses nothing of the
// program's.
import ./model { Puzzle, State }
import ./reader { Reading, in_minutes, step_sentence }

pub data Referee {
  puzzle: Puzzle,
  walking_times: Text,
  answer: List<List<Text>>,
  allowed: List<List<Text>> = [],
  state: State = State {},
  minutes: Int = 0,
  first_loss: Int? = none,
  objections: List<Text> = [],
}

pub fn Referee.new(reading: Reading) -> Referee {
  Referee {
    puzzle: reading.puzzle(),
    walking_times: reading.walking_times(),
    answer: reading.schedule(),
  }
}

// Returns every group, with its walkers in the party's order.
pub fn Referee.groups(self) -> List<List<Text>> { model.subsets(@puzzle.minutes.keys())[1..] }

pub fn Referee.allowed_groups(self) -> List<List<Text>> {
  @groups().filter(walkers => @puzzle.cross(@state, walkers) is not none)
}

pub fn Referee.quickest_groups(self) -> List<List<Text>> {
  totals = @allowed_groups().map(walkers => (walkers, @best_total_after(walkers)))
  soonest = totals.map(total => total.1).min()
  totals.filter(total => total.1 == soonest).map(total => total.0)
}

fn Referee.best_total_after(self, walkers: [Text]) -> Int {
  (next, pace) = @puzzle.cross(@state, walkers) else panic("the crossing is allowed")
  @minutes + pace + (@puzzle.best_time_from(next) else panic("the party is never stuck"))
}

pub fn Referee.hear(edit self, walkers: [Text]) {
  if not @objections.is_empty() { return }
  (next, pace) = @puzzle.cross(@state, walkers) else {
    @objections = ["Crossing {@allowed.size + 1} isn't allowed."] + @reasons_against(walkers)
    return
  }

  if @first_loss is none and @best_total_after(walkers) != @puzzle.time_of(@answer) {
    @first_loss = @allowed.size + 1
  }

  @allowed.push(walkers)
  @state = next
  @minutes += pace
}

fn Referee.reasons_against(self, walkers: [Text]) -> List<Text> {
  absent = walkers.filter(name => @state.far.has(name) != @state.is_rope_far)
  if not absent.is_empty() {
    return absent.map(name => "{name} isn't on the bank with the rope.")
  }

  camp = @puzzle.minutes.keys().filter(name => @state.far.has(name) != walkers.has(name))
  start = @puzzle.minutes.keys().filter(name => not camp.has(name))
  banks = [("starting", start), ("camp", camp)]
  var reasons = List<Text>()
  for at, rule in @puzzle.rules {
    breaks = "It breaks rule {at + 1}"
    match rule {
      :people(limit) => if walkers.size > limit {
        reasons.push("{breaks} with {walkers.size} people on the bridge.")
      }
      :load(limit) => {
        load = walkers.sum(name => @puzzle.kilos[name])
        if load > limit { reasons.push("{breaks} with {load} kg on the bridge.") }
      }
      :not_alone(a, b) => for (side, bank) in banks {
        if bank.sorted() == [a, b].sorted() { reasons.push("{breaks} on the {side} bank.") }
      }
      :minded(a, b, minder) => for (side, bank) in banks {
        if bank.has(a) and bank.has(b) and not bank.has(minder) {
          reasons.push("{breaks} on the {side} bank.")
        }
      }
      :goes_back(_) | :goes_back_alone(_) => panic("no riddle has such a rule")
    }
  }

  reasons
}

fn Referee.is_everyone_across(self) -> Bool { @state.far.size == @puzzle.minutes.size }

pub fn Referee.hint(self) -> List<Text>? {
  if @is_everyone_across() { return none }
  if @answer.first_items(@allowed.size) == @allowed { return @answer[@allowed.size] }
  @quickest_groups().min_by(walkers => {
    [walkers.size] + walkers.map(name => @puzzle.minutes[name]).sorted_by(time => -time)
  })
}

// Returns all of a report that has a hint, apart from its title line.
pub fn Referee.report(self) -> List<Text> {
  var lines: List<Text> = ["", @walking_times, ""]
  for at, walkers in @allowed {
    lines.push("{at + 1}. {step_sentence(@puzzle, walkers, at)}")
  }

  if not @allowed.is_empty() { lines.push("") }

  if not @objections.is_empty() {
    lines.extend(@objections)
  } else if @is_everyone_across() {
    lines.push("Everyone is across in {in_minutes(@minutes)}.")
  } else {
    lines.push("Not everyone is across yet, after {in_minutes(@minutes)}.")
  }

  match (@first_loss, @is_everyone_across()) {
    (some(crossing), _) => lines.push("Time was first lost at crossing {crossing}.")
    (none, true) => lines.push("Nobody can do it quicker.")
    (none, false) => lines.push("No time has been lost so far.")
  }

  if @hint() is some(walkers) {
    lines.push("Hint: {step_sentence(@puzzle, walkers, @allowed.size)}")
  }

  lines
}
