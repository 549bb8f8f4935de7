import ./examples { classic, party_of, solve }

fn trap_in_pairs(party: riddle.Party) -> Trap? { Trap.of(solve(party, [:max_people(2)])) }

test "the well-known riddle is a trap, but not with evenly spaced times" {
  expect trap_in_pairs(classic())?.tempting?.minutes == 19
  expect trap_in_pairs(party_of([10, 5, 1, 2]))?.fastest == 2
  expect trap_in_pairs(party_of([1, 2, 3, 4])) is none
}

test "an invented riddle has a load limit, companions, and walkers who can be told apart" (
  number: Int,
) {
  size = each(4..=5)
  made = invent(number, size).puzzle
  expect made.party.size == size
  expect Set.of(made.party.map(walker => walker.name[0])).size == size
  expect Set.of(made.party.map(walker => walker.minutes)).size == size
  expect made.conditions.any(is_about_companions)
  expect made.conditions.any(condition => condition is :max_people(_) | :max_kilos(_))
}

test "of two traps that are otherwise alike, the one whose tempting plan works is chosen" {
  (slower, hopeless) = (invent(5, 5), invent(3, 5))
  expect slower.tempting is not none and hopeless.tempting is none
  expect slower.puzzle.conditions.size == hopeless.puzzle.conditions.size
  expect slower.puzzle.answer.crossings.size == hopeless.puzzle.answer.crossings.size
  expect best_of(each([slower, hopeless], [hopeless, slower])).puzzle.party == slower.puzzle.party
}

// Leaves out the wording, which may change from one release to the next.
fn outline(number: Int, size: PartySize) -> Text {
  made = invent(number, size).puzzle
  walkers = made.party.map(walker => "{walker.name} {walker.minutes} {walker.kilos}").join(", ")
  "{walkers}; {made.conditions}; {made.answer.minutes}"
}

// Each line has a number, a party size and the outline of the riddle that the first release made.
// Those numbers may be on paper by now, so if this fails, mend the code and leave the file alone.
const printed: [u8] = embed "golden/riddles.txt"

test "a number that has been printed still makes its riddle" {
  set_time_limit(120s)
  line = printed.utf8_lossy().lines().map(row => Text(row))[each(0..25)]
  [number, size, ..] = line.words().filter_map(word => word.to_int()) else panic("two numbers")
  expect "{number} {size} {outline(number, size)}" == line
}

test "a number always gives the same riddle, and other numbers give others" {
  expect invent(7, 5).puzzle.party == invent(7, 5).puzzle.party

  // Names are left out, since they don't make a riddle new.
  riddles = List.filled_by(20, number => {
    made = invent(number, 5).puzzle
    "{made.party.map(walker => walker.minutes)} {made.conditions}"
  })

  expect Set.of(riddles).size == 20
}
