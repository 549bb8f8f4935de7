// Why a crossing isn't allowed.
import ./group { Group, Member }
import ./laws
import ./riddle { Condition, Party, Position }

// Rules are counted from 1, as on the sheet.
pub type Fault = wrong_bank(Member) | breaks(rule: Int, Breach)
pub type Breach = people(Int) | kilos(Int) | companions(is_far: Bool)

// Returns those who aren't with the rope, or if they all are, the rules that they'd break.
pub fn find(party: Party, conditions: [Condition], from: Position, crossing: Group) -> List<Fault> {
  proved require crossing != 0
  claim result.is_empty() == laws.may_cross(party, conditions, from, crossing)

  absent = crossing & ~from.bank(party, is_far: from.is_rope_across)
  if absent != 0 {
    return group.members(absent).map(member => Fault.wrong_bank(member))
  }

  var faults = List<Fault>()
  for at, condition in conditions {
    if not condition.allows(party, from, crossing) {
      faults.push(:breaks(at + 1, breach(party, condition, from, crossing)))
    }
  }

  faults
}

fn breach(party: Party, broken: Condition, from: Position, crossing: Group) -> Breach {
  match broken {
    :max_people(_) => :people(crossing.count_ones())
    :max_kilos(_) => :kilos(riddle.weight(party, crossing))

    // Either rule can only be broken on the bank that the pair share.
    :never_alone_together(a, _) | :never_without(a, _, _) =>
      :companions(is_far: group.has(from.after(crossing).far_bank, a))
    :on_every_trip_back(_) | :alone_on_every_trip_back(_) => panic("no riddle has such a rule")
  }
}
