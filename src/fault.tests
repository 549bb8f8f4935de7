import ./examples { classic }

const rules: List<Condition> = [
  :max_people(2),
  :max_kilos(130),
  :never_alone_together(0, 1),
  :never_without(2, 3, minder: 1),
]

test "an allowed crossing has no faults" {
  expect find(classic(), rules, Position {}, 0b1010) == []
}

test "each broken rule is given in order, with its load or its bank" {
  expect find(classic(), rules, Position {}, 0b1101)
    == [:breaks(1, :people(3)), :breaks(2, :kilos(170)), :breaks(4, :companions(is_far: true))]
  expect find(classic(), rules, Position {}, 0b0011)
    == [:breaks(3, :companions(is_far: true)), :breaks(4, :companions(is_far: false))]
}

test "a trip back can break a rule on either bank" {
  expect find(classic(), rules, Position { far_bank: 0b1111, is_rope_across: true }, 0b0011)
    == [:breaks(3, :companions(is_far: false)), :breaks(4, :companions(is_far: true))]
}

test "walkers on the wrong bank are given in place of any rules" {
  expect find(classic(), rules, Position { far_bank: 0b1010, is_rope_across: true }, 0b1111)
    == [:wrong_bank(0), :wrong_bank(2)]
}
