// What must never happen to the party, said without the laws' positions and banks. Someone is
// across if they've made an odd number of crossings. These are a check on the laws themselves.
part proofs/promises

import ./draft
import ./group { Group, Member }
import ./inventor { Trap }
import ./laws { has }
import ./puzzle { Puzzle }
import ./riddle { Condition, Party }

pub proof fn nobody_is_left_behind(puzzle: Puzzle, member: Member) {
  require member < puzzle.party.size
  claim is_across(puzzle.answer.crossings, member)

  counting_finds_everyone(puzzle.answer.crossings, member)
}

// The rope is across before each odd-numbered crossing, counting from 0.
pub proof fn nobody_crosses_without_the_rope(puzzle: Puzzle, at: Size, member: Member) {
  require at < puzzle.answer.crossings.size
  claim puzzle.answer.crossings[at] != 0
  claim if has(puzzle.answer.crossings[at], member) {
    is_across(puzzle.answer.crossings[..at], member) == (at % 2 == 1)
  }

  every_crossing_is_legal(puzzle.party, puzzle.conditions, puzzle.answer.crossings, at)
  counting_finds_everyone(puzzle.answer.crossings[..at], member)
}

pub proof fn the_bridge_is_never_overloaded(puzzle: Puzzle, at: Size, limit: Int) {
  require at < puzzle.answer.crossings.size
  claim if puzzle.conditions.has(:max_people(limit)) {
    puzzle.answer.crossings[at].count_ones() <= limit
  }

  claim if puzzle.conditions.has(:max_kilos(limit)) {
    laws.weight(puzzle.party, puzzle.answer.crossings[at]) <= limit
  }

  every_crossing_is_legal(puzzle.party, puzzle.conditions, puzzle.answer.crossings, at)
}

pub proof fn companions_are_never_left_together(puzzle: Puzzle, at: Size, a: Member, b: Member) {
  require at < puzzle.answer.crossings.size, a < puzzle.party.size, b < puzzle.party.size
  require share_a_bank(puzzle.answer.crossings[..at + 1], a, b)
  claim every minder: Member {
    if puzzle.conditions.has(:never_without(a, b, minder)) {
      share_a_bank(puzzle.answer.crossings[..at + 1], a, minder)
    }
  }

  claim if puzzle.conditions.has(:never_alone_together(a, b)) {
    any other: Member {
      other < puzzle.party.size
        and other != a
        and other != b
        and share_a_bank(puzzle.answer.crossings[..at + 1], a, other)
    }
  }

  so_far = puzzle.answer.crossings[..at + 1]
  every_crossing_is_legal(puzzle.party, puzzle.conditions, puzzle.answer.crossings, at)
  prove every member: Member {
    has(laws.position_after(so_far).far_bank, member) == is_across(so_far, member)
      and (member < puzzle.party.size or not is_across(so_far, member))
  } by {
    counting_finds_everyone(so_far, member)
    only_the_party_crosses(puzzle.party, puzzle.conditions, puzzle.answer.crossings, at + 1, member)
  }
}

// Nobody can go faster by being in a group.
pub proof fn the_slowest_is_never_hurried(puzzle: Puzzle, at: Size, member: Member) {
  require at < puzzle.answer.crossings.size, member < puzzle.party.size
  require has(puzzle.answer.crossings[at], member)
  claim laws.minutes(puzzle.party, puzzle.answer.crossings[..at + 1])
    >= laws.minutes(puzzle.party, puzzle.answer.crossings[..at]) + puzzle.party[member].minutes
}

// The trips back are the odd-numbered crossings.
pub proof fn sending_back_the_fastest_never_ties(trap: Trap, attempt: [Group]) {
  require laws.solves(trap.puzzle.party, trap.puzzle.conditions, attempt)
  require every at, crossing in attempt {
    if at % 2 == 1 { has(crossing, trap.fastest) }
  }

  claim laws.minutes(trap.puzzle.party, attempt) > trap.puzzle.answer.minutes

  // So the sheet's remark about that plan is true too.
  claim trap.tempting is some(plan) and plan.minutes <= laws.minutes(trap.puzzle.party, attempt)

  goes_back_each_time(trap.puzzle.party, trap.puzzle.conditions, attempt, trap.fastest)
}

// No scout who sends the fastest walker back alone does better than the remark says.
pub proof fn nobody_beats_the_time_alone(trap: Trap, attempt: [Group]) {
  require laws.solves(trap.puzzle.party, trap.puzzle.conditions, attempt)
  require always_goes_back_alone(attempt, trap.fastest)
  require attempt.size <= Size.max_items()  // As is every list that a program can hold.
  claim if trap.tempting_alone() returns found {
    found is some(plan) and plan.minutes <= laws.minutes(trap.puzzle.party, attempt)
  }

  goes_back_alone_each_time(trap.puzzle.party, trap.puzzle.conditions, attempt, trap.fastest)
}

// A leader who is given a time for going back alone can show it, and doesn't get stuck.
pub proof fn the_time_alone_can_be_shown(trap: Trap) {
  claim if trap.tempting_alone() is some(plan) {
    laws.solves(trap.puzzle.party, trap.puzzle.conditions, plan.crossings)
      and always_goes_back_alone(plan.crossings, trap.fastest)
      and laws.minutes(trap.puzzle.party, plan.crossings) == plan.minutes
  }

  // Allowing company never makes things worse, so the remark's four endings cover every riddle.
  claim if trap.tempting_alone() is some(plan) {
    trap.tempting is some(with_company) and with_company.minutes <= plan.minutes
  }

  if trap.tempting_alone() is some(plan) {
    goes_back_alone_each_time(
      trap.puzzle.party, trap.puzzle.conditions, plan.crossings, trap.fastest,
    )
    sending_back_the_fastest_never_ties(trap, plan.crossings)
  }
}

// So `is_fair` doesn't ask for more than a schedule can do.
pub proof fn the_answer_is_fair(puzzle: Puzzle) {
  claim is_fair(puzzle.party, puzzle.conditions, puzzle.answer.crossings)

  (party, answer) = (puzzle.party, puzzle.answer.crossings)
  prove every member in 0..party.size { is_across(answer, member) } by {
    nobody_is_left_behind(puzzle, member)
  }

  prove every at in 0..answer.size { is_fair_crossing(party, puzzle.conditions, answer, at) } by {
    legal_crossings_are_fair(party, puzzle.conditions, answer, at)
  }
}

// The leader is never shown up by a scout who finds a quicker way.
pub proof fn nobody_beats_the_answer(puzzle: Puzzle, attempt: [Group]) {
  require is_fair(puzzle.party, puzzle.conditions, attempt)
  claim laws.minutes(puzzle.party, attempt) >= puzzle.answer.minutes

  the_laws_forbid_nothing_fair(puzzle.party, puzzle.conditions, attempt)
}

// This is for any conditions, so it covers the tempting plan and the time without each rule too.
pub proof fn the_laws_forbid_nothing_fair(party: Party, conditions: [Condition], attempt: [Group]) {
  require is_fair(party, conditions, attempt)
  claim laws.solves(party, conditions, attempt)

  fair_crossings_are_legal(party, conditions, attempt, attempt.size)
  prove every member: Member {
    has(laws.position_after(attempt).far_bank, member) == (member < party.size)
  } by {
    counting_finds_everyone(attempt, member)
  }

  // Somebody had to cross.
  prove attempt.size > 0

  // Whoever crossed last is across, so the rope is too.
  every_crossing_is_legal(party, conditions, attempt, attempt.size - 1)
}

// Without a load limit, everyone could just cross together.
pub proof fn there_is_always_a_load_limit(puzzle: Puzzle) {
  require puzzle.conditions.size > 0
  require every condition in puzzle.conditions { draft.makes_sense(condition, puzzle.party.size) }
  require puzzle.party.size >= 3
  claim any condition in puzzle.conditions { condition is :max_people(_) | :max_kilos(_) }

  party = puzzle.party
  everyone = group.first(party.size)
  shortcut = puzzle.shortcuts[0]
  prove every member: Member {
    if member < party.size { party[member].minutes <= shortcut.minutes }
  } by {
    crossing_takes_time(party, shortcut.crossings, member)
  }

  prove laws.minutes(party, [everyone]) <= shortcut.minutes
  prove not laws.solves(party, puzzle.conditions, [everyone])
  prove not laws.may_cross(party, puzzle.conditions, laws.position_after([]), everyone)
}

// The terms that the promises use.

spec fn is_across(schedule: [Group], member: Int) -> Bool {
  schedule.count(crossing => has(crossing, member)) % 2 == 1
}

spec fn share_a_bank(schedule: [Group], a: Int, b: Int) -> Bool {
  is_across(schedule, a) == is_across(schedule, b)
}

spec fn always_goes_back_alone(schedule: [Group], member: Member) -> Bool {
  every at, crossing in schedule {
    if at % 2 == 1 { goes_alone(crossing, member) }
  }
}

// A schedule that a scout could fairly offer as an answer.
spec fn is_fair(party: Party, conditions: [Condition], attempt: [Group]) -> Bool {
  (every at in 0..attempt.size { is_fair_crossing(party, conditions, attempt, at) })
    and every member in 0..party.size { is_across(attempt, member) }
}

spec fn is_fair_crossing(party: Party, conditions: [Condition], attempt: [Group], at: Int) -> Bool {
  require 0 <= at < attempt.size

  (crossing, is_back, so_far) = (attempt[at], at % 2 == 1, attempt[..at + 1])
  crossing != 0
    and (every member: Member {
      if has(crossing, member) {
        member < party.size and is_across(attempt[..at], member) == is_back
      }
    })
    and every condition in conditions {
      match condition {
        :max_people(limit) => crossing.count_ones() <= limit
        :max_kilos(limit) => laws.weight(party, crossing) <= limit
        :never_alone_together(a, b) => not are_together(party, so_far, a, b) or any other: Member {
          other != a and other != b and are_together(party, so_far, a, other)
        }
        :never_without(a, b, minder) =>
          not are_together(party, so_far, a, b) or are_together(party, so_far, a, minder)
        :on_every_trip_back(member) => not is_back or has(crossing, member)
        :alone_on_every_trip_back(member) => not is_back or goes_alone(crossing, member)
      }
    }
}

spec fn goes_alone(crossing: Group, member: Member) -> Bool {
  has(crossing, member) and crossing.count_ones() == 1
}

spec fn are_together(party: Party, schedule: [Group], a: Member, b: Member) -> Bool {
  a < party.size and b < party.size and share_a_bank(schedule, a, b)
}
