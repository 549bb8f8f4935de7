import ./examples { classic, solve }

fn kept(draft: [Condition]) -> List<Condition>? { Puzzle.of(classic(), draft)?.conditions }

test "a condition that leaves the best time unchanged is left out" {
  puzzle = solve(classic(), [:max_kilos(200), :max_people(2)])
  expect puzzle.conditions == [:max_people(2)] and puzzle.answer.minutes == 17
  expect puzzle.shortcuts.map(shortcut => shortcut.minutes) == [10]
}

test "of two conditions that do the same job, one stays" {
  expect kept([:max_people(2), :max_people(2)]) == [:max_people(2)]
  expect kept([:max_people(2), :max_kilos(130)]) == [:max_kilos(130)]
}

test "companions who slow the party down stay, and others go" {
  expect kept([:max_people(2), :never_alone_together(2, 3)])?.size == 2
  expect kept([:max_people(2), :never_alone_together(0, 2)]) == [:max_people(2)]
}

test "a draft may have no conditions, or no answer" {
  expect kept([]) == []
  expect kept([:max_people(1)]) is none
}
