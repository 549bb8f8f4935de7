// Invents a riddle by making many drafts, and keeping the best of those that set a trap.
import random
import ./draft { Bridge, PartySize }
import ./group { Member }
import ./laws
import ./promises
import ./puzzle { Puzzle }
import ./renaming
import ./riddle { Condition }
import ./solver { Schedule }

// How many traps are compared. With many more, all riddles would come out in the same shape.
const shortlist_size = 6

// A puzzle in which it's a mistake to always send back the fastest walker.
pub type Trap {
  pub readonly puzzle: Puzzle,
  pub readonly fastest: Member,
  pub readonly tempting: Schedule?,  // The best way to make that mistake, with company allowed.
}
  claim @fastest < @puzzle.party.size
  claim every walker in @puzzle.party { @puzzle.party[@fastest].minutes <= walker.minutes }
  claim if @tempting is some(plan) {
    plan.minutes > @puzzle.answer.minutes
      and laws.is_quickest(
        @puzzle.party,
        @puzzle.conditions + [:on_every_trip_back(@fastest)],
        plan.crossings,
        plan.minutes,
      )
  } else {
    laws.is_impossible(@puzzle.party, @puzzle.conditions + [:on_every_trip_back(@fastest)])
  }

// Returns none if sending back the fastest walker is as quick as the answer.
fn Trap.of(take solved: Puzzle) -> Trap? {
  fastest = solved.party.find_min_by(walker => walker.minutes) else panic("a party isn't empty")
  tempting = solver.quickest(solved.party, solved.conditions + [:on_every_trip_back(fastest)])
  if tempting is some(plan) and plan.minutes <= solved.answer.minutes { return none }
  Trap { puzzle: solved, fastest, tempting }
}

// Returns the best schedule in which the fastest walker makes every trip back alone, if any works.
// It plays no part in choosing a riddle, so `Trap.of` doesn't spend a search on it.
pub fn Trap.tempting_alone(self) -> Schedule? {
  claim if result is some(plan) {
    laws.is_quickest(
      @puzzle.party,
      @puzzle.conditions + [:alone_on_every_trip_back(@fastest)],
      plan.crossings,
      plan.minutes,
    )
  } else {
    laws.is_impossible(@puzzle.party, @puzzle.conditions + [:alone_on_every_trip_back(@fastest)])
  }

  solver.quickest(@puzzle.party, @puzzle.conditions + [:alone_on_every_trip_back(@fastest)])
}

pub fn invent(number: Int, size: PartySize) -> Trap uses nothing {
  claim result.puzzle.party.size == size and draft.suits_a_campfire(result.puzzle.party)
  claim every at in 1..size {
    result.puzzle.party[at - 1].minutes < result.puzzle.party[at].minutes
  }

  claim every condition in result.puzzle.conditions { draft.makes_sense(condition, size) }
  claim result.puzzle.conditions.any(
    condition => condition is :never_alone_together(_, _) | :never_without(_, _, _)
  )
  claim result.puzzle.conditions.any(condition => condition is :max_people(_) | :max_kilos(_))

  // The riddle is the best of a full shortlist.
  claim before best_of(compared) { compared.size == shortlist_size }
  claim any best_of returned chosen { identical(chosen, result) }

  var rng = random.stream(number, size)
  bridge = Bridge.all[rng.below(Bridge.all.size)]
  var shortlist = List<Trap>()
  while shortlist.size < shortlist_size {
    party = draft.party(edit rng, size)
    solved = Puzzle.of(party, draft.conditions(edit rng, party, bridge)) else continue

    // With load limits alone, it would be too like the riddle that everyone can look up.
    if not solved.conditions.any(is_about_companions) { continue }
    if Trap.of(solved) is some(trap) { shortlist.push(trap) }
  }

  best = best_of(shortlist)
  proof promises.there_is_always_a_load_limit(best.puzzle)
  best
}

// Returns the riddle that this number makes for this many walkers, who are named from the fastest
// to the slowest.
pub fn invent_for(number: Int, names: [Text]) -> Trap uses nothing {
  proved require PartySize.of(names.size) is not none
  spec party = result.puzzle.party
  claim party.size == names.size and every member, name in names { party[member].name == name }
  claim every at in 1..party.size { party[at - 1].minutes < party[at].minutes }
  claim if invent(number, names.size) returns unnamed {
    renaming.same_but_for_names(unnamed.puzzle.party, party)
      and result.puzzle.conditions == unnamed.puzzle.conditions
      and result.puzzle.answer == unnamed.puzzle.answer
      and result.puzzle.shortcuts == unnamed.puzzle.shortcuts
      and result.fastest == unnamed.fastest
      and result.tempting == unnamed.tempting
  }

  trap = invent(number, names.size)
  named = trap.puzzle.renamed(names)
  proof renaming.changes_no_schedule(
    trap.puzzle.party,
    named.party,
    named.conditions + [:on_every_trip_back(trap.fastest)],
  )
  Trap { ..trap, puzzle: named }
}

fn best_of(shortlist: [Trap]) -> Trap {
  require shortlist.size > 0
  claim any trap in shortlist { identical(trap, result) }
  claim every other in shortlist { not is_plainly_better(other, result) }

  shortlist.max_by(appeal) else panic("the shortlist isn't empty")
}

// The first is more tempting or has more conditions, and is no worse in any way.
spec fn is_plainly_better(first: Trap, second: Trap) -> Bool {
  (rules, other_rules) = (first.puzzle.conditions.size, second.puzzle.conditions.size)
  (tempts, other_tempts) = (first.tempting is not none, second.tempting is not none)
  first.puzzle.party.size == second.puzzle.party.size
    and first.puzzle.answer.crossings.size <= second.puzzle.answer.crossings.size
    and rules >= other_rules
    and (tempts or not other_tempts)
    and (rules > other_rules or tempts != other_tempts)
}

fn is_about_companions(condition: Condition) -> Bool {
  condition is :never_alone_together(_, _) | :never_without(_, _, _)
}

// The best trap lets a solver get across and think that they've finished. More conditions make a
// richer riddle, and a long answer makes a tiresome one.
fn appeal(trap: Trap) -> Int {
  extra_crossings = max(trap.puzzle.answer.crossings.size - (2 * trap.puzzle.party.size - 1), 0)
  (if trap.tempting is none { 0 } else { 5 })
    + 2 * trap.puzzle.conditions.size
    - 2 * extra_crossings
}
