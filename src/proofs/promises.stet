part of promises

proof fn goes_back_each_time(
  party: Party,
  conditions: [Condition],
  schedule: [Group],
  member: Member,
) {
  require laws.is_legal(party, conditions, schedule)
  require every at, crossing in schedule {
    if at % 2 == 1 { has(crossing, member) }
  }

  claim laws.is_legal(party, conditions + [:on_every_trip_back(member)], schedule)

  if schedule.size > 0 {
    goes_back_each_time(party, conditions, schedule[..schedule.size - 1], member)
    counting_finds_everyone(schedule[..schedule.size - 1], member)
  }
}

proof fn goes_back_alone_each_time(
  party: Party,
  conditions: [Condition],
  schedule: [Group],
  member: Member,
) {
  claim laws.is_legal(party, conditions + [:alone_on_every_trip_back(member)], schedule)
    == (laws.is_legal(party, conditions, schedule) and always_goes_back_alone(schedule, member))

  if schedule.size > 0 {
    goes_back_alone_each_time(party, conditions, schedule[..schedule.size - 1], member)
    counting_finds_everyone(schedule[..schedule.size - 1], member)
  }
}

proof fn legal_crossings_are_fair(
  party: Party,
  conditions: [Condition],
  schedule: [Group],
  at: Size,
) {
  require laws.is_legal(party, conditions, schedule), at < schedule.size
  claim is_fair_crossing(party, conditions, schedule, at)

  (earlier, so_far) = (schedule[..at], schedule[..at + 1])
  every_crossing_is_legal(party, conditions, schedule, at)
  counting_finds_everyone(earlier, 0)
  from = laws.position_after(earlier)
  prove every member: Member {
    has(from.far_bank, member) == is_across(earlier, member)
      and has(from.far_bank ^ schedule[at], member) == is_across(so_far, member)
      and (member < party.size or not (is_across(earlier, member) or is_across(so_far, member)))
  } by {
    counting_finds_everyone(earlier, member)
    only_the_party_crosses(party, conditions, schedule, at, member)
  }
}

proof fn fair_crossings_are_legal(
  party: Party,
  conditions: [Condition],
  attempt: [Group],
  count: Size,
) {
  require is_fair(party, conditions, attempt), count <= attempt.size
  claim laws.is_legal(party, conditions, attempt[..count])

  if count > 0 {
    (earlier, so_far) = (attempt[..count - 1], attempt[..count])
    fair_crossings_are_legal(party, conditions, attempt, count - 1)
    prove is_fair_crossing(party, conditions, attempt, count - 1)
    counting_finds_everyone(earlier, 0)
    from = laws.position_after(earlier)
    crossing = attempt[count - 1]
    prove every member: Member {
      has(from.far_bank, member) == is_across(earlier, member)
        and has(from.far_bank ^ crossing, member) == is_across(so_far, member)
        and (member < party.size or not is_across(so_far, member))
    } by {
      counting_finds_everyone(earlier, member)
    }

    prove every condition in conditions { laws.obeys(party, condition, from, crossing) }
  }
}

proof fn crossing_takes_time(party: Party, schedule: [Group], member: Member) {
  claim laws.minutes(party, schedule) >= 0
  claim if member < party.size and has(laws.position_after(schedule).far_bank, member) {
    laws.minutes(party, schedule) >= party[member].minutes
  }

  if schedule.size > 0 {
    crossing_takes_time(party, schedule[..schedule.size - 1], member)
  }
}

proof fn counting_finds_everyone(schedule: [Group], member: Member) {
  claim has(laws.position_after(schedule).far_bank, member) == is_across(schedule, member)
  claim laws.position_after(schedule).is_rope_across == (schedule.size % 2 == 1)

  if schedule.size > 0 {
    counting_finds_everyone(schedule[..schedule.size - 1], member)
  }
}

proof fn every_crossing_is_legal(
  party: Party,
  conditions: [Condition],
  schedule: [Group],
  at: Size,
) {
  require laws.is_legal(party, conditions, schedule), at < schedule.size
  claim laws.may_cross(party, conditions, laws.position_after(schedule[..at]), schedule[at])

  if at < schedule.size - 1 {
    every_crossing_is_legal(party, conditions, schedule[..schedule.size - 1], at)
  }
}

proof fn only_the_party_crosses(
  party: Party,
  conditions: [Condition],
  schedule: [Group],
  count: Size,
  member: Member,
) {
  require laws.is_legal(party, conditions, schedule), count <= schedule.size
  claim if has(laws.position_after(schedule[..count]).far_bank, member) { member < party.size }

  if count > 0 {
    only_the_party_crosses(party, conditions, schedule, count - 1, member)
    every_crossing_is_legal(party, conditions, schedule, count - 1)
  }
}
