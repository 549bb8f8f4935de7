// Chooses what the scouts say in the comic strip.
import ./group { Group, Member, has }
import ./puzzle { Puzzle }
import ./riddle { Position }

pub data Quip { speaker: Member, words: Text }

const going_over: List<Text> = [
  "Don't look down!",
  "Hold on tight!",
  "It's swaying!",
  "Mind the gap!",
  "Are we there yet?",
  "One plank at a time.",
]

const going_back: List<Text> = [
  "Rope coming back!",
  "Special delivery!",
  "Here we go again.",
  "My poor feet!",
  "I know every plank by now.",
  "Save me a marshmallow!",
]

// Returns a quip for each crossing. Nothing is said twice, so a long answer may have silent panels.
pub fn quips(puzzle: Puzzle) -> List<Quip?> {
  var chosen = List<Quip?>(), said = Set<Text>(), position = Position {}
  for crossing in puzzle.answer.crossings {
    quip: Quip? = fitting(puzzle, position, crossing).first_where(quip => not said.has(quip.words))
    if quip is some(new) { said.add(new.words) }
    chosen.push(quip)
    position = position.after(crossing)
  }

  chosen
}

// Returns all that could be said during a crossing. Quips that point out a twist come first.
fn fitting(puzzle: Puzzle, from: Position, crossing: Group) -> List<Quip> {
  party = puzzle.party
  team = group.members(crossing).sorted_by(member => party[member].minutes)
  (leader, slowest) = (team[0], team[team.size - 1])
  var found = List<Quip>()
  if from.after(crossing).far_bank == group.first(party.size) {
    found.push(Quip { speaker: slowest, words: "I can smell the campfire!" })
  }

  if from.is_rope_across and team.size > 1 {
    found.push(Quip { speaker: slowest, words: "Yes, I'm going back too!" })
  }

  if from.is_rope_across and party.any(walker => walker.minutes < party[leader].minutes) {
    found.push(Quip { speaker: leader, words: "Me? I'm not the fastest!" })
  }

  for condition in puzzle.conditions {
    if condition is :max_kilos(limit) and riddle.weight(party, crossing) == limit {
      found.push(Quip { speaker: leader, words: "Exactly {limit} kg. Don't sneeze!" })
    }

    if condition is :never_without(a, b, minder) and wait_together(from, crossing, [a, b, minder]) {
      found.push(Quip { speaker: minder, words: "Behave, {party[a].name} and {party[b].name}!" })
    }
  }

  if party[slowest].minutes >= 3 * party[leader].minutes {
    found.push(Quip { speaker: slowest, words: "Slow down, {party[leader].name}!" })
  }

  small_talk = if from.is_rope_across { going_back } else { going_over }
  found + small_talk.map(words => Quip { speaker: leader, words })
}

fn wait_together(from: Position, crossing: Group, members: [Member]) -> Bool {
  is_far = has(from.far_bank, members[0])
  members.all(member => not has(crossing, member) and has(from.far_bank, member) == is_far)
}
