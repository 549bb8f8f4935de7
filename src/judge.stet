// Follows a scout's attempt for as long as it's allowed, and finds where it first lost time.
import ./fault { Fault }
import ./group { Group }
import ./outlook { Outlook }
import ./riddle { Position }

// Where some allowed crossings have left the party.
pub type Progress {
  pub readonly outlook: Outlook,
  pub readonly crossings: List<Group> = [],
  pub readonly position: Position = Position {},
  pub readonly minutes: Int = 0,

  // The first crossing, counted from 1, after which the best total was out of reach.
  pub readonly first_loss: Int? = none,
}

// The faults are those of the crossing that stopped the judging, if one did.
pub data Ruling { progress: Progress, faults: List<Fault> = [] }

pub fn rule_on(take outlook: Outlook, attempt: [Group]) -> Ruling uses nothing {
  var progress = Progress { outlook }
  for crossing in attempt {
    puzzle = progress.outlook.puzzle
    faults = fault.find(puzzle.party, puzzle.conditions, progress.position, crossing)
    if not faults.is_empty() { return Ruling { progress, faults } }
    progress.cross(crossing)
  }

  Ruling { progress }
}

fn Progress.cross(edit self, crossing: Group) {
  @crossings.push(crossing)
  @position = @position.after(crossing)
  @minutes += riddle.pace(@outlook.puzzle.party, crossing)
  is_late = @minutes + @outlook.minutes_left(@position) > @outlook.puzzle.answer.minutes
  if is_late and @first_loss is none { @first_loss = @crossings.size }
}

pub fn Progress.is_everyone_across(self) -> Bool {
  @position.far_bank == group.first(@outlook.puzzle.party.size)
}
