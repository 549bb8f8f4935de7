// The laws of the bridge, in the plain form that claims use. Nothing here runs, and it's kept apart
// from the code that it judges on purpose.
import ./group { Group, max_walkers }
import ./riddle { Condition, Position, Walker }

pub spec fn has(walkers: Group, member: Int) -> Bool {
  0 <= member < max_walkers and (walkers >> member) & 1 == 1
}

// A group moves at the pace of its slowest member.
pub spec fn pace(party: [Walker], crossing: Group) -> Int {
  claim 0 <= result <= 60
  claim every member, walker in party {
    if has(crossing, member) { walker.minutes <= result }
  }

  claim result == 0
    or any member in 0..party.size { has(crossing, member) and party[member].minutes == result }

  last = party.last() else return 0
  others = pace(party[..party.size - 1], crossing)
  if has(crossing, party.size - 1) and last.minutes > others { last.minutes } else { others }
}

pub spec fn weight(party: [Walker], crossing: Group) -> Int {
  claim result == range_list(0, party.size)
    .sum(member => if has(crossing, member) { party[member].kilos } else { 0 })

  last = party.last() else return 0
  weight(party[..party.size - 1], crossing)
    + if has(crossing, party.size - 1) { last.kilos } else { 0 }
}

// Somebody has to carry the rope, and only those on its bank can go with it.
pub spec fn may_cross(
  party: [Walker],
  conditions: [Condition],
  from: Position,
  crossing: Group,
) -> Bool {
  (any member in 0..max_walkers { has(crossing, member) })
    and (every member in 0..max_walkers {
      if has(crossing, member) { is_on(party, from.far_bank, from.is_rope_across, member) }
    })
    and every condition in conditions { obeys(party, condition, from, crossing) }
}

pub spec fn obeys(party: [Walker], condition: Condition, from: Position, crossing: Group) -> Bool {
  far_bank = from.far_bank ^ crossing
  match condition {
    :max_people(limit) => crossing.count_ones() <= limit
    :max_kilos(limit) => weight(party, crossing) <= limit
    :never_alone_together(a, b) =>
      not are_alone(party, far_bank, false, a, b) and not are_alone(party, far_bank, true, a, b)
    :never_without(a, b, minder) => is_minded(party, far_bank, false, a, b, minder)
      and is_minded(party, far_bank, true, a, b, minder)
    :on_every_trip_back(member) => if from.is_rope_across { has(crossing, member) } else { true }
    :alone_on_every_trip_back(member) => not from.is_rope_across
      or every other in 0..max_walkers { has(crossing, other) == (other == member) }
  }
}

// Whether a member is on the far bank, or if `is_far` is false, on the near one.
pub spec fn is_on(party: [Walker], far_bank: Group, is_far: Bool, member: Int) -> Bool {
  if is_far { has(far_bank, member) } else { member < party.size and not has(far_bank, member) }
}

spec fn are_alone(party: [Walker], far_bank: Group, is_far: Bool, a: Int, b: Int) -> Bool {
  every member in 0..max_walkers {
    is_on(party, far_bank, is_far, member) == (member == a or member == b)
  }
}

spec fn is_minded(
  party: [Walker],
  far_bank: Group,
  is_far: Bool,
  a: Int,
  b: Int,
  minder: Int,
) -> Bool {
  is_on(party, far_bank, is_far, minder)
    or not (is_on(party, far_bank, is_far, a) and is_on(party, far_bank, is_far, b))
}

// Where a schedule leaves everyone. They all start on the near bank, with the rope.
pub spec fn position_after(schedule: [Group]) -> Position {
  last = schedule.last() else return Position { far_bank: 0, is_rope_across: false }
  before = position_after(schedule[..schedule.size - 1])
  Position { far_bank: before.far_bank ^ last, is_rope_across: not before.is_rope_across }
}

pub spec fn is_legal(party: [Walker], conditions: [Condition], schedule: [Group]) -> Bool {
  last = schedule.last() else return true
  earlier = schedule[..schedule.size - 1]
  is_legal(party, conditions, earlier)
    and may_cross(party, conditions, position_after(earlier), last)
}

pub spec fn minutes(party: [Walker], schedule: [Group]) -> Int {
  claim result >= 0

  last = schedule.last() else return 0
  minutes(party, schedule[..schedule.size - 1]) + pace(party, last)
}

pub spec fn is_everyone(party: [Walker], walkers: Group) -> Bool {
  every member in 0..max_walkers { has(walkers, member) == (member < party.size) }
}

pub spec fn solves(party: [Walker], conditions: [Condition], schedule: [Group]) -> Bool {
  end = position_after(schedule)
  is_legal(party, conditions, schedule) and is_everyone(party, end.far_bank) and end.is_rope_across
}

// No schedule, however long or roundabout, gets the party across in less than this time.
pub spec fn takes_at_least(party: [Walker], conditions: [Condition], time: Int) -> Bool {
  every schedule: [Group] {
    if solves(party, conditions, schedule) { minutes(party, schedule) >= time }
  }
}

pub spec fn is_impossible(party: [Walker], conditions: [Condition]) -> Bool {
  every schedule: [Group] { not solves(party, conditions, schedule) }
}

// The schedule works, it takes exactly this time, and none is quicker.
pub spec fn is_quickest(
  party: [Walker],
  conditions: [Condition],
  schedule: [Group],
  time: Int,
) -> Bool {
  solves(party, conditions, schedule)
    and minutes(party, schedule) == time
    and takes_at_least(party, conditions, time)
}

// Unlike a plain list, this has no limit on its size.
pub spec data Continuation { crossings: List<Group> }

// There's a way to go on from these crossings that has everyone across by this time.
pub spec fn can_finish(
  party: [Walker],
  conditions: [Condition],
  so_far: [Group],
  time: Int,
) -> Bool {
  any rest: Continuation {
    solves(party, conditions, so_far + rest.crossings)
      and minutes(party, so_far + rest.crossings) <= time
  }
}
