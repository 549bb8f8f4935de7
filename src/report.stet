// Puts the ruling on an attempt into words.
import ./fault { Breach, Fault }
import ./group { Group }
import ./hint
import ./judge { Progress, Ruling }
import ./laws
import ./outlook { Outlook }
import ./riddle { Party }
import ./story { Heading, minutes }

pub fn write(number: Int, ruling: Ruling, with_hint: Bool) -> Text uses nothing {
  progress = ruling.progress
  puzzle = progress.outlook.puzzle
  party = puzzle.party

  // A slip in the options makes another party, and the walking times let a leader see that.
  var parts: List<Text> = [Heading.of(number, puzzle).line(), story.walking_times(party)]
  if not progress.crossings.is_empty() {
    parts.push(story.numbered(story.steps(party, progress.crossings)))
  }

  var verdict =
    [outcome(ruling)] + ruling.faults.map(fault => reason(party, fault)) + [timing(progress)]
  if with_hint and hint.after(progress) is some(next) {
    verdict.push("Hint: {story.step(party, next, is_back: progress.position.is_rope_across)}")
  }

  parts.push(verdict.join("\n"))
  parts.join("\n\n") + "\n"
}

fn outcome(ruling: Ruling) -> Text {
  claim result.starts_with("Everyone is across")
    == (ruling.faults.is_empty() and ruling.progress.is_everyone_across())

  progress = ruling.progress
  if not ruling.faults.is_empty() {
    "Crossing {progress.crossings.size + 1} isn't allowed."
  } else if progress.is_everyone_across() {
    "Everyone is across in {minutes(progress.minutes)}."
  } else {
    line = "Not everyone is across yet, after {minutes(progress.minutes)}."
    prove not line.starts_with("Everyone is across")
    line
  }
}

fn reason(party: Party, fault: Fault) -> Text {
  match fault {
    :wrong_bank(member) => "{party[member].name} isn't on the bank with the rope."
    :breaks(rule, breach) => "It breaks rule {rule} {circumstance(breach)}."
  }
}

fn circumstance(breach: Breach) -> Text {
  match breach {
    :people(count) => "with {count} people on the bridge"
    :kilos(load) => "with {load} kg on the bridge"
    :companions(is_far) => if is_far { "on the camp bank" } else { "on the starting bank" }
  }
}

fn timing(progress: Progress) -> Text {
  match progress.first_loss {
    some(crossing) => "Time was first lost at crossing {crossing}."
    none if progress.is_everyone_across() => "Nobody can do it quicker."
    none => "No time has been lost so far."
  }
}

// Every quickest schedule gets both lines of praise, and nothing else does.
pub proof fn praise_is_earned(ahead: Outlook, attempt: [Group]) {
  require not attempt.has(0), attempt.size <= Size.max_items()

  spec puzzle = ahead.puzzle
  claim if judge.rule_on(ahead, attempt) returns ruling {
    (outcome(ruling).starts_with("Everyone is across")
        and timing(ruling.progress) == "Nobody can do it quicker.")
      == (laws.solves(puzzle.party, puzzle.conditions, attempt)
        and laws.minutes(puzzle.party, attempt) == puzzle.answer.minutes)
  }

  if laws.solves(puzzle.party, puzzle.conditions, attempt) {
    outlook.nothing_is_left_at_the_end(ahead, attempt)
    prove every count in 0..=attempt.size {
      laws.is_legal(puzzle.party, puzzle.conditions, attempt[..count])
        and ahead.best_total(attempt[..count]) <= ahead.best_total(attempt)
    } by {
      outlook.never_improves(ahead, attempt, count)
    }
  }
}
