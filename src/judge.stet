// Follows a scout's attempt for as long as it's allowed, and finds where it first lost time.
import ./fault { Fault }
import ./group { Group }
import ./laws
import ./outlook { Outlook }
import ./riddle { Position }

// Where some allowed crossings have left the party.
pub type Progress {
  pub readonly outlook: Outlook,
  pub readonly crossings: List<Group> = [],
  pub readonly position: Position = Position {},
  pub readonly minutes: Int = 0,

  // The first crossing, counted from 1, after which the best total was out of reach.
  pub readonly first_loss: Int? = none,
}
  claim laws.is_legal(@outlook.puzzle.party, @outlook.puzzle.conditions, @crossings)
  claim @position == laws.position_after(@crossings)
  claim @minutes == laws.minutes(@outlook.puzzle.party, @crossings)
  claim if @first_loss is some(count) {
    1 <= count <= @crossings.size
      and is_on_time(@outlook, @crossings[..count - 1])
      and not is_on_time(@outlook, @crossings[..count])
  } else {
    is_on_time(@outlook, @crossings)
  }

spec fn is_on_time(ahead: Outlook, so_far: [Group]) -> Bool {
  ahead.best_total(so_far) <= ahead.puzzle.answer.minutes
}

// The faults are those of the crossing that stopped the judging, if one did.
pub data Ruling { progress: Progress, faults: List<Fault> = [] }

pub fn rule_on(take ahead: Outlook, attempt: [Group]) -> Ruling uses nothing {
  proved require not attempt.has(0)
  spec allowed = result.progress.crossings
  claim identical(result.progress.outlook, old ahead)
  claim allowed.size <= attempt.size and allowed == attempt[..allowed.size]
  claim result.faults.is_empty() == (allowed.size == attempt.size)
  claim if allowed.size < attempt.size {
    not laws.is_legal(
      (old ahead).puzzle.party,
      (old ahead).puzzle.conditions,
      attempt[..allowed.size + 1],
    )
  }

  proof outlook.starts_with_the_answer(ahead)
  var progress = Progress { outlook: ahead }
  for crossing in attempt {
    puzzle = progress.outlook.puzzle
    faults = fault.find(puzzle.party, puzzle.conditions, progress.position, crossing)
    if not faults.is_empty() { return Ruling { progress, faults } }
    progress.cross(crossing)
  }

  Ruling { progress }
}

fn Progress.cross(edit self, crossing: Group) {
  proved require laws.may_cross(
    @outlook.puzzle.party, @outlook.puzzle.conditions, @position, crossing,
  )

  @crossings.push(crossing)
  @position = @position.after(crossing)
  @minutes += riddle.pace(@outlook.puzzle.party, crossing)
  is_late = @minutes + @outlook.minutes_left(@position) > @outlook.puzzle.answer.minutes
  if is_late and @first_loss is none { @first_loss = @crossings.size }
}

pub fn Progress.is_everyone_across(self) -> Bool {
  claim result == laws.solves(@outlook.puzzle.party, @outlook.puzzle.conditions, @crossings)

  @position.is_rope_across and @position.far_bank == group.first(@outlook.puzzle.party.size)
}

// No scout is blamed for a crossing that left the best total in reach, or let off one that didn't.
pub proof fn the_right_crossing_is_blamed(progress: Progress, count: Size) {
  require count <= progress.crossings.size

  spec puzzle = progress.outlook.puzzle
  claim laws.can_finish(
    puzzle.party,
    puzzle.conditions,
    progress.crossings[..count],
    puzzle.answer.minutes,
  ) == not (progress.first_loss is some(first) and first <= count)

  (ahead, crossings) = (progress.outlook, progress.crossings)
  outlook.never_improves(ahead, crossings, count)
  outlook.is_exact(ahead, crossings[..count], puzzle.answer.minutes)
  if progress.first_loss is some(first) {
    if first <= count {
      outlook.never_improves(ahead, crossings[..count], first)
    } else {
      outlook.never_improves(ahead, crossings, first - 1)
      outlook.never_improves(ahead, crossings[..first - 1], count)
    }
  }
}
