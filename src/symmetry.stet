// Proofs that a riddle is the same if its banks are swapped, or a crossing is played backward.
import ./draft
import ./group { Group, Member }
import ./laws { Continuation, has, is_legal, may_cross, minutes, position_after }
import ./riddle { Condition, Party, Position }

// No condition tells a trip back from a trip over, and none is broken before anyone has moved.
pub spec fn holds(party: Party, conditions: [Condition]) -> Bool {
  party.size >= 3 and every condition in conditions { draft.makes_sense(condition, party.size) }
}

pub spec fn mirror(party: Party, position: Position) -> Position {
  Position {
    far_bank: group.first(party.size) & ~position.far_bank,
    is_rope_across: not position.is_rope_across,
  }
}

spec fn is_of_party(party: Party, walkers: Group) -> Bool {
  every member: Member {
    if has(walkers, member) { member < party.size }
  }
}

// The mirror image of an allowed crossing is allowed, in either direction.
pub proof fn crossings_can_be_mirrored(
  party: Party,
  conditions: [Condition],
  so_far: [Group],
  crossing: Group,
) {
  require holds(party, conditions), is_legal(party, conditions, so_far)
  require may_cross(party, conditions, position_after(so_far), crossing)

  spec from = mirror(party, position_after(so_far))
  spec to = mirror(party, position_after(so_far).after(crossing))
  claim may_cross(party, conditions, from, crossing) and from.after(crossing) == to
  claim may_cross(party, conditions, to, crossing) and to.after(crossing) == from

  position = position_after(so_far)
  only_the_party_is_across(party, conditions, so_far)
  crossings_can_be_undone(party, conditions, so_far, crossing)
  banks_can_be_swapped(party, conditions, position, crossing)
  banks_can_be_swapped(party, conditions, position.after(crossing), crossing)
}

proof fn banks_can_be_swapped(
  party: Party,
  conditions: [Condition],
  from: Position,
  crossing: Group,
) {
  require holds(party, conditions), is_of_party(party, from.far_bank)
  require may_cross(party, conditions, from, crossing)
  claim may_cross(party, conditions, mirror(party, from), crossing)
  claim mirror(party, from).after(crossing) == mirror(party, from.after(crossing))
}

proof fn crossings_can_be_undone(
  party: Party,
  conditions: [Condition],
  so_far: [Group],
  crossing: Group,
) {
  require holds(party, conditions), is_legal(party, conditions, so_far)
  require may_cross(party, conditions, position_after(so_far), crossing)
  claim may_cross(party, conditions, position_after(so_far).after(crossing), crossing)

  only_the_party_is_across(party, conditions, so_far)
}

pub proof fn only_the_party_is_across(party: Party, conditions: [Condition], so_far: [Group]) {
  require is_legal(party, conditions, so_far)
  claim is_of_party(party, position_after(so_far).far_bank)
  claim mirror(party, mirror(party, position_after(so_far))) == position_after(so_far)

  if so_far.size > 0 {
    only_the_party_is_across(party, conditions, so_far[..so_far.size - 1])
  }
}

// A way to the mirror image of where the party stands, played backward, gets everyone across.
pub proof fn a_way_there_is_a_way_on(
  party: Party,
  conditions: [Condition],
  so_far: [Group],
  way: [Group],
) {
  require holds(party, conditions), is_legal(party, conditions, so_far)
  require is_legal(party, conditions, way),
    position_after(way) == mirror(party, position_after(so_far))

  spec total = minutes(party, so_far) + minutes(party, way)
  claim laws.can_finish(party, conditions, so_far, total)

  only_the_party_is_across(party, conditions, so_far)
  if way.last() is some(last) {
    earlier = way[..way.size - 1]
    only_the_party_is_across(party, conditions, earlier)
    crossings_can_be_mirrored(party, conditions, earlier, last)
    a_way_there_is_a_way_on(party, conditions, so_far + [last], earlier)
    no_crossing_wins_time_back(party, conditions, so_far, last, total)
  } else {
    finishes_by(party, conditions, so_far, Continuation { crossings: [] }, total)
  }
}

proof fn no_crossing_wins_time_back(
  party: Party,
  conditions: [Condition],
  so_far: [Group],
  crossing: Group,
  time: Int,
) {
  claim if laws.can_finish(party, conditions, so_far + [crossing], time) {
    laws.can_finish(party, conditions, so_far, time)
  }

  prove every rest: Continuation {
    if laws.solves(party, conditions, so_far + [crossing] + rest.crossings)
        and minutes(party, so_far + [crossing] + rest.crossings) <= time {
      laws.can_finish(party, conditions, so_far, time)
    }
  } by {
    finishes_by(
      party,
      conditions,
      so_far,
      Continuation { crossings: [crossing] + rest.crossings },
      time,
    )
  }
}

proof fn finishes_by(
  party: Party,
  conditions: [Condition],
  so_far: [Group],
  rest: Continuation,
  time: Int,
) {
  require laws.solves(party, conditions, so_far + rest.crossings)
  require minutes(party, so_far + rest.crossings) <= time
  claim laws.can_finish(party, conditions, so_far, time)
}
