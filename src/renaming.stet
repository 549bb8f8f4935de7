// Shows that the laws of the bridge take no notice of names. It's only for proofs.
import ./group { Group }
import ./laws
import ./riddle { Condition, Position, Walker }

pub spec fn same_but_for_names(first: [Walker], second: [Walker]) -> Bool {
  first.size == second.size and every member, walker in first {
    second[member] == Walker { ..walker, name: second[member].name }
  }
}

// Whatever the conditions, the same schedules work, and each takes the same time.
pub proof fn changes_no_schedule(first: [Walker], second: [Walker], conditions: [Condition]) {
  require same_but_for_names(first, second)
  claim every schedule: [Group] {
    laws.is_legal(first, conditions, schedule) == laws.is_legal(second, conditions, schedule)
      and laws.solves(first, conditions, schedule) == laws.solves(second, conditions, schedule)
      and laws.minutes(first, schedule) == laws.minutes(second, schedule)
  } by {
    same_schedule(first, second, conditions, schedule)
  }
}

proof fn same_schedule(
  first: [Walker],
  second: [Walker],
  conditions: [Condition],
  schedule: [Group],
) {
  require same_but_for_names(first, second)
  claim laws.is_legal(first, conditions, schedule) == laws.is_legal(second, conditions, schedule)
  claim laws.minutes(first, schedule) == laws.minutes(second, schedule)

  if schedule.last() is some(last) {
    same_schedule(first, second, conditions, schedule[..schedule.size - 1])
    same_crossing(first, second, last)
  }
}

proof fn same_crossing(first: [Walker], second: [Walker], crossing: Group) {
  require same_but_for_names(first, second)
  claim laws.pace(first, crossing) == laws.pace(second, crossing)
  claim laws.weight(first, crossing) == laws.weight(second, crossing)

  if first.size > 0 {
    same_crossing(first[..first.size - 1], second[..second.size - 1], crossing)
  }
}
