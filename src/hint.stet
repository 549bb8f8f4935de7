// Chooses the crossing to suggest next.
import ./group { Group }
import ./judge { Progress }
import ./riddle { Party }

// Returns the next crossing of a quickest way to finish, or none if everyone is across.
pub fn after(progress: Progress) -> Group? uses nothing {
  if progress.is_everyone_across() { return none }

  puzzle = progress.outlook.puzzle
  (answer, done) = (puzzle.answer.crossings, progress.crossings.size)
  if done < answer.size and answer[..done] == progress.crossings { return answer[done] }

  choices = progress.outlook.quickest_crossings(progress.position)
  choices.min_by(crossing => rank(puzzle.party, crossing))
}

// The fewest people come first, then the quicker slowest member, then the next slowest, and so on.
fn rank(party: Party, crossing: Group) -> (Int, List<Int>) {
  times = group.members(crossing).map(member => Int(party[member].minutes))
  (times.size, times.sorted().reversed())
}
