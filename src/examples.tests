// Parties and riddles that several modules' tests use.
import ./attempt
import ./judge { Ruling }
import ./outlook { Outlook }
import ./puzzle { Puzzle }
import ./riddle { Condition, Minutes, Party, Walker }

// Returns walkers with these times, who are called A, B and so on, and weigh 40, 50 and so on.
pub fn party_of(times: [Minutes]) -> Party {
  List.filled_by(times.size, i => {
    Walker { name: "{Char(u8(65 + i))}", minutes: times[i], kilos: 40 + 10 * i }
  })
}

// The party in the well-known riddle, which crosses two at a time in 17 minutes.
pub fn classic() -> Party { party_of([1, 2, 5, 10]) }

pub fn solve(party: Party, conditions: [Condition]) -> Puzzle {
  Puzzle.of(party, conditions) else panic("it has an answer")
}

pub fn classic_puzzle() -> Puzzle { solve(classic(), [:max_people(2)]) }

// Judges an attempt at the well-known riddle.
pub fn ruling_on(text: Str) -> Ruling {
  judge.rule_on(Outlook.of(classic_puzzle()), attempt.parse(classic(), text))
}
