// Chooses the crossing to suggest next.
import ./group { Group }
import ./judge { Progress }
import ./laws
import ./outlook
import ./riddle { Party }
import ./symmetry

// Returns the next crossing of a quickest way to finish, or none if everyone is across.
pub fn after(progress: Progress) -> Group? uses nothing {
  claim (result is none) == progress.is_everyone_across()
  claim if result is some(next) { progress.outlook.loses_nothing(progress.position, next) }

  if progress.is_everyone_across() { return none }

  puzzle = progress.outlook.puzzle
  (answer, done) = (puzzle.answer.crossings, progress.crossings.size)
  if done < answer.size and answer[..done] == progress.crossings {
    proof outlook.the_answer_loses_nothing(progress.outlook, done)
    return answer[done]
  }

  proof outlook.some_crossing_loses_nothing(progress.outlook, progress.crossings)
  choices = progress.outlook.quickest_crossings(progress.position)
  choices.min_by(crossing => rank(puzzle.party, crossing))
}

// The fewest people come first, then the quicker slowest member, then the next slowest, and so on.
fn rank(party: Party, crossing: Group) -> (Int, List<Int>) {
  times = group.members(crossing).map(member => Int(party[member].minutes))
  (times.size, times.sorted().reversed())
}

// A hint is allowed, and any finishing time that was in reach stays in reach. The clock moves
// toward that time and doesn't pass it, so hint after hint can't go on forever.
pub proof fn a_hint_never_misleads(progress: Progress, time: Int) {
  spec party = progress.outlook.puzzle.party
  spec conditions = progress.outlook.puzzle.conditions
  claim if after(progress) returns found {
    if found is some(next) {
      laws.is_legal(party, conditions, progress.crossings + [next])
        and if laws.can_finish(party, conditions, progress.crossings, time) {
          laws.can_finish(party, conditions, progress.crossings + [next], time)
            and progress.minutes < laws.minutes(party, progress.crossings + [next]) <= time
        }
    }
  }

  symmetry.only_the_party_is_across(party, conditions, progress.crossings)
  outlook.is_exact(progress.outlook, progress.crossings, time)
  prove every next: Group {
    if progress.outlook.loses_nothing(progress.position, next) {
      laws.can_finish(party, conditions, progress.crossings + [next], time)
        == laws.can_finish(party, conditions, progress.crossings, time)
    }
  } by {
    outlook.is_exact(progress.outlook, progress.crossings + [next], time)
  }
}
