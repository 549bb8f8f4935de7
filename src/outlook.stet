// How soon a party can still finish, from anywhere that it can get to.
//
// A riddle's rules are the same on both banks and in both directions. So a way to finish, played
// backward with the banks swapped, is a way to begin, and the solver's one search finds them all.
import ./group { Group }
import ./puzzle { Puzzle }
import ./riddle { Party, Position }
import ./solver { Routes }

pub type Outlook { pub readonly puzzle: Puzzle, routes: Routes }

pub fn Outlook.of(take solved: Puzzle) -> Outlook {
  routes = solver.explore(solved.party, solved.conditions)
  Outlook { puzzle: solved, routes }
}

// Allowed crossings have to lead to `from`. They can all be undone, so the party is never stuck.
pub fn Outlook.minutes_left(self, from: Position) -> Int {
  @routes[mirrored(@puzzle.party, from)].minutes
}

// Returns each crossing that begins a quickest way to finish.
pub fn Outlook.quickest_crossings(self, from: Position) -> List<Group> {
  List.filled_by(256, bits => u8(bits)).filter(crossing => {
    riddle.may_cross(@puzzle.party, @puzzle.conditions, from, crossing)
      and riddle.pace(@puzzle.party, crossing) + @minutes_left(from.after(crossing))
        == @minutes_left(from)
  })
}

fn mirrored(party: Party, position: Position) -> Position {
  Position {
    far_bank: position.bank(party, is_far: false),
    is_rope_across: not position.is_rope_across,
  }
}
