import ./examples { classic }
import ./riddle { Condition }

fn solved(conditions: [Condition]) -> Puzzle {
  Puzzle.of(classic(), conditions) else panic("it has an answer")
}

test "the twist in the well-known riddle is pointed out, and nothing is said twice" {
  said = quips(solved([:max_people(2)])).filter_map(quip => quip)
  expect said.has(Quip { speaker: 1, words: "Me? I'm not the fastest!" })
  expect said[4].words == "I can smell the campfire!"
  expect Set.of(said.map(quip => quip.words)).size == 5
}

test "a full load is remarked on, and a lighter one isn't" {
  puzzle = solved([:max_kilos(130)])
  expect fitting(puzzle, Position {}, 0b1100)[0].words == "Exactly 130 kg. Don't sneeze!"
  expect fitting(puzzle, Position {}, 0b0011)[0].words == "Don't look down!"
}

test "a minder speaks up only from the bank where the pair are waiting" {
  expect wait_together(Position {}, 0b0001, [1, 2, 3])
  expect not wait_together(Position {}, 0b0010, [1, 2, 3])
  expect not wait_together(Position { far_bank: 0b1000 }, 0b0001, [1, 2, 3])
}
