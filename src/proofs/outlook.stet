part of outlook

// After any allowed crossings, the party can finish in the outlook's time, and no sooner.
pub proof fn is_exact(outlook: Outlook, so_far: [Group], time: Int) {
  require laws.is_legal(outlook.puzzle.party, outlook.puzzle.conditions, so_far)
  claim laws.can_finish(outlook.puzzle.party, outlook.puzzle.conditions, so_far, time)
    == (outlook.best_total(so_far) <= time)

  (party, conditions) = (outlook.puzzle.party, outlook.puzzle.conditions)
  is_never_stuck(outlook, so_far)
  way = outlook.routes[outlook.mirror_after(so_far)].crossings
  symmetry.a_way_there_is_a_way_on(party, conditions, so_far, way)
  prove every rest: Continuation {
    if laws.solves(party, conditions, so_far + rest.crossings) {
      outlook.best_total(so_far) <= laws.minutes(party, so_far + rest.crossings)
    }
  } by {
    never_improves(outlook, so_far + rest.crossings, so_far.size)
    nothing_is_left_at_the_end(outlook, so_far + rest.crossings)
  }
}

pub proof fn starts_with_the_answer(outlook: Outlook) {
  claim outlook.best_total([]) == outlook.puzzle.answer.minutes

  answer = outlook.puzzle.answer.crossings
  is_never_stuck(outlook, [])
  prove laws.solves(
    outlook.puzzle.party,
    outlook.puzzle.conditions,
    outlook.routes[outlook.mirror_after([])].crossings,
  )
  never_improves(outlook, answer, 0)
  nothing_is_left_at_the_end(outlook, answer)
}

pub proof fn the_answer_loses_nothing(outlook: Outlook, at: Size) {
  require at < outlook.puzzle.answer.crossings.size

  spec answer = outlook.puzzle.answer.crossings
  claim outlook.loses_nothing(laws.position_after(answer[..at]), answer[at])

  starts_with_the_answer(outlook)
  nothing_is_left_at_the_end(outlook, answer)
  never_improves(outlook, answer, at + 1)
  never_improves(outlook, answer[..at + 1], at)
  never_improves(outlook, answer[..at], 0)
}

pub proof fn nothing_is_left_at_the_end(outlook: Outlook, schedule: [Group]) {
  require laws.solves(outlook.puzzle.party, outlook.puzzle.conditions, schedule)
  claim outlook.left(laws.position_after(schedule)) == 0

  prove outlook.mirror_after(schedule) == Position {}
}

pub proof fn never_improves(outlook: Outlook, schedule: [Group], count: Int) {
  require laws.is_legal(outlook.puzzle.party, outlook.puzzle.conditions, schedule)
  require 0 <= count <= schedule.size
  claim laws.is_legal(outlook.puzzle.party, outlook.puzzle.conditions, schedule[..count])
  claim outlook.best_total(schedule[..count]) <= outlook.best_total(schedule)

  if count < schedule.size {
    (earlier, last) = (schedule[..schedule.size - 1], schedule[schedule.size - 1])
    never_improves(outlook, earlier, count)
    is_never_stuck(outlook, schedule)
    symmetry.crossings_can_be_mirrored(
      outlook.puzzle.party, outlook.puzzle.conditions, earlier, last,
    )
  }
}

pub proof fn some_crossing_loses_nothing(outlook: Outlook, so_far: [Group]) {
  require laws.is_legal(outlook.puzzle.party, outlook.puzzle.conditions, so_far)
  require not laws.solves(outlook.puzzle.party, outlook.puzzle.conditions, so_far)
  claim any crossing: Group { outlook.loses_nothing(laws.position_after(so_far), crossing) }

  (party, conditions) = (outlook.puzzle.party, outlook.puzzle.conditions)
  is_never_stuck(outlook, so_far)
  symmetry.only_the_party_is_across(party, conditions, so_far)
  way = outlook.routes[outlook.mirror_after(so_far)].crossings
  (earlier, last) = (way[..way.size - 1], way[way.size - 1])
  symmetry.only_the_party_is_across(party, conditions, earlier)
  symmetry.crossings_can_be_mirrored(party, conditions, earlier, last)
  from = laws.position_after(so_far)
  prove symmetry.mirror(party, laws.position_after(earlier).after(last)) == from
  prove laws.may_cross(party, conditions, from, last)
  prove symmetry.mirror(party, from.after(last)) == laws.position_after(earlier)
  the_last_crossing_loses_nothing(outlook, outlook.mirror_after(so_far), earlier, last)
  prove outlook.loses_nothing(from, last)
}

// A quickest route gets to its last crossing by a quickest route too.
proof fn the_last_crossing_loses_nothing(
  outlook: Outlook,
  end: Position,
  earlier: [Group],
  last: Group,
) {
  require outlook.routes.has(end), outlook.routes[end].crossings == earlier + [last]
  claim outlook.routes.get(laws.position_after(earlier)) is some(route)
    and route.minutes + laws.pace(outlook.puzzle.party, last) == outlook.routes[end].minutes

  (party, conditions) = (outlook.puzzle.party, outlook.puzzle.conditions)
  solver.no_schedule_beats(party, conditions, outlook.routes, earlier)
  prove laws.position_after(earlier).after(last) == end
  prove laws.may_cross(party, conditions, laws.position_after(earlier), last)
  prove solver.is_explored(party, conditions, outlook.routes, laws.position_after(earlier))
}

proof fn is_never_stuck(outlook: Outlook, so_far: [Group]) {
  require laws.is_legal(outlook.puzzle.party, outlook.puzzle.conditions, so_far)
  claim outlook.routes.has(outlook.mirror_after(so_far))

  (party, conditions) = (outlook.puzzle.party, outlook.puzzle.conditions)
  if so_far.last() is some(last) {
    is_never_stuck(outlook, so_far[..so_far.size - 1])
    symmetry.crossings_can_be_mirrored(party, conditions, so_far[..so_far.size - 1], last)
  } else {
    solver.no_schedule_beats(party, conditions, outlook.routes, outlook.puzzle.answer.crossings)

    // The mirror image of the start is the finish, which the answer reaches.
    prove outlook.mirror_after(so_far) == laws.position_after(outlook.puzzle.answer.crossings)
  }
}
