import ./examples { classic }

const start = Position {}

test "a group goes at its slowest member's pace, and weighs what they all do" {
  expect pace(classic(), 0b0101) == 5 and pace(classic(), 0b1111) == 10
  expect weight(classic(), 0b0101) == 100
}

test "only those who are with the rope can cross, and it can't cross by itself" {
  halfway = Position { far_bank: 0b0011, is_rope_across: true }
  expect may_cross(classic(), [], halfway, 0b0011)
  expect not may_cross(classic(), [], halfway, 0b0101)
  expect not may_cross(classic(), [], halfway, 0)
  expect not may_cross(classic(), [], start, 0b1_0000)
}

test "a load may reach a limit, but not pass it" {
  expect may_cross(classic(), [:max_people(2), :max_kilos(90)], start, 0b0011)
  expect not may_cross(classic(), [:max_people(2)], start, 0b0111)
  expect not may_cross(classic(), [:max_kilos(89)], start, 0b0011)
}

test "two who can't be alone together are checked on both banks" {
  conditions: List<Condition> = [:never_alone_together(0, 1)]
  expect not may_cross(classic(), conditions, start, 0b0011)
  expect not may_cross(classic(), conditions, start, 0b1100)
  expect may_cross(classic(), conditions, start, 0b0111)
}

test "two who need a minder are checked on both banks, and no other company will do" {
  conditions: List<Condition> = [:never_without(0, 1, minder: 2)]
  expect not may_cross(classic(), conditions, start, 0b0100)
  expect not may_cross(classic(), conditions, start, 0b1011)
  expect may_cross(classic(), conditions, start, 0b0111)
  expect may_cross(classic(), conditions, start, 0b0101)
}

test "a walker who goes back alone takes no company, but anyone may go over" {
  conditions: List<Condition> = [:alone_on_every_trip_back(1)]
  halfway = Position { far_bank: 0b0011, is_rope_across: true }
  expect may_cross(classic(), conditions, halfway, 0b0010)
  expect not may_cross(classic(), conditions, halfway, 0b0011)
  expect not may_cross(classic(), conditions, halfway, 0b0001)
  expect may_cross(classic(), conditions, start, 0b1100)
}
