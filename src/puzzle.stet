// A solved riddle, which has only the conditions that change its answer.
import ./group { Group }
import ./laws
import ./renaming
import ./riddle { Condition, Party, Walker }
import ./solver { Schedule }

pub type Puzzle {
  pub readonly party: Party,
  pub readonly conditions: List<Condition>,
  pub readonly answer: Schedule,
  pub readonly shortcuts: List<Schedule>,  // For each condition, the best schedule without it.
}
  claim laws.is_quickest(@party, @conditions, @answer.crossings, @answer.minutes)
  claim @shortcuts.size == @conditions.size
  claim are_shortcuts(@party, @conditions, @shortcuts, @answer.minutes)

spec fn are_shortcuts(
  party: Party,
  conditions: [Condition],
  shortcuts: [Schedule],
  time: Int,
) -> Bool {
  shortcuts.size <= conditions.size and every at, shortcut in shortcuts {
    laws.is_quickest(
      party,
      conditions[..at] + conditions[at + 1..],
      shortcut.crossings,
      shortcut.minutes,
    ) and shortcut.minutes < time
  }
}

// Solves a draft, and leaves out the conditions that make no difference to its time. Returns none
// if the party can't get across.
pub fn Puzzle.of(party: Party, draft: [Condition]) -> Puzzle? {
  claim if result is some(puzzle) {
    puzzle.party == party
      and (every condition in puzzle.conditions { draft.has(condition) })
      and puzzle.answer.minutes == solver.quickest(party, draft)?.minutes
  } else {
    laws.is_impossible(party, draft)
  }

  var conditions = copy draft, shortcuts = List<Schedule>()
  var answer = try solver.quickest(party, draft)
  while shortcuts.size < conditions.size {
    invariant laws.is_quickest(party, conditions, answer.crossings, answer.minutes)

    // The conditions that have a shortcut so far are known to matter.
    invariant are_shortcuts(party, conditions, shortcuts, answer.minutes)

    // Conditions go one at a time, since each of two may be needless only while the other stays.
    others = conditions[..shortcuts.size] + conditions[shortcuts.size + 1..]
    relaxed = solver.quickest(party, others) else panic("the answer obeys fewer conditions too")
    if relaxed.minutes < answer.minutes {
      shortcuts.push(relaxed)
    } else {
      proof fewer_conditions(party, conditions, others, answer.crossings)
      conditions = others
      answer = relaxed
      shortcuts.clear()
    }
  }

  Puzzle { party, conditions, answer, shortcuts }
}

// There's a name for each walker, in the party's order.
pub fn Puzzle.renamed(self, names: [Text]) -> Puzzle {
  proved require names.size == @party.size
  claim renaming.same_but_for_names(@party, result.party)
  claim every member, name in names { result.party[member].name == name }
  claim result.conditions == @conditions
  claim result.answer == @answer and result.shortcuts == @shortcuts

  party = List.filled_by(@party.size, member => Walker { ..@party[member], name: names[member] })
  proof renaming.changes_no_schedule(@party, party, @conditions)
  prove every at, shortcut in @shortcuts {
    laws.is_quickest(
      party,
      @conditions[..at] + @conditions[at + 1..],
      shortcut.crossings,
      shortcut.minutes,
    )
  } by {
    renaming.changes_no_schedule(@party, party, @conditions[..at] + @conditions[at + 1..])
  }

  Puzzle { ..self, party }
}

pub fn Puzzle.has_kilo_limit(self) -> Bool {
  @conditions.any(condition => condition is :max_kilos(_))
}

proof fn fewer_conditions(party: Party, all: [Condition], fewer: [Condition], schedule: [Group]) {
  require every condition in fewer { all.has(condition) }
  claim if laws.is_legal(party, all, schedule) { laws.is_legal(party, fewer, schedule) }

  if schedule.size > 0 {
    fewer_conditions(party, all, fewer, schedule[..schedule.size - 1])
  }
}
