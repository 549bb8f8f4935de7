// How soon a party can still finish, from anywhere that it can get to.
//
// A riddle's rules are the same on both banks and in both directions. So a way to finish, played
// backward with the banks swapped, is a way to begin, and the solver's one search finds them all.
part proofs/outlook

import ./group { Group }
import ./laws { Continuation }
import ./puzzle { Puzzle }
import ./riddle { Party, Position }
import ./solver { Routes }
import ./symmetry

pub type Outlook { pub readonly puzzle: Puzzle, routes: Routes }
  claim symmetry.holds(@puzzle.party, @puzzle.conditions)
  claim solver.are_real(@puzzle.party, @puzzle.conditions, @routes)
  claim solver.reaches(@routes, Position {}, 0)
  claim every from, _ in @routes {
    solver.is_explored(@puzzle.party, @puzzle.conditions, @routes, from)
  }

pub fn Outlook.of(take solved: Puzzle) -> Outlook {
  proved require symmetry.holds(solved.party, solved.conditions)

  routes = solver.explore(solved.party, solved.conditions)
  Outlook { puzzle: solved, routes }
}

// Allowed crossings have to lead to `from`. They can all be undone, so the party is never stuck.
pub fn Outlook.minutes_left(self, from: Position) -> Int {
  claim result == @left(from)

  @routes[mirrored(@puzzle.party, from)].minutes
}

// Returns each crossing that begins a quickest way to finish.
pub fn Outlook.quickest_crossings(self, from: Position) -> List<Group> {
  claim every crossing: Group { result.has(crossing) == @loses_nothing(from, crossing) }

  List.filled_by(256, bits => u8(bits)).filter(crossing => {
    riddle.may_cross(@puzzle.party, @puzzle.conditions, from, crossing)
      and riddle.pace(@puzzle.party, crossing) + @minutes_left(from.after(crossing))
        == @minutes_left(from)
  })
}

fn mirrored(party: Party, position: Position) -> Position {
  claim result == symmetry.mirror(party, position)

  Position {
    far_bank: position.bank(party, is_far: false),
    is_rope_across: not position.is_rope_across,
  }
}

// `is_exact` shows that the 0 is never needed, and that this is the true minimum.
pub spec fn Outlook.left(self, from: Position) -> Int {
  @routes.get(symmetry.mirror(@puzzle.party, from))?.minutes else 0
}

pub spec fn Outlook.best_total(self, so_far: [Group]) -> Int {
  laws.minutes(@puzzle.party, so_far) + @left(laws.position_after(so_far))
}

pub spec fn Outlook.loses_nothing(self, from: Position, crossing: Group) -> Bool {
  laws.may_cross(@puzzle.party, @puzzle.conditions, from, crossing)
    and laws.pace(@puzzle.party, crossing) + @left(from.after(crossing)) == @left(from)
}

spec fn Outlook.mirror_after(self, so_far: [Group]) -> Position {
  symmetry.mirror(@puzzle.party, laws.position_after(so_far))
}
