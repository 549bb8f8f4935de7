import ./attempt
import ./examples { party_of, ruling_on }

fn hint_after(text: Str) -> Group? { after(ruling_on(text).progress) }

test "a hint may be to go straight back" { expect hint_after("D") == 0b1000 }

test "there's no hint while everyone is across, but there is if someone leaves again" {
  expect hint_after("A B, A, A C, A, A D") is none
  expect hint_after("A B, A, A C, A, A D, A B C") is none
  expect hint_after("A B, A, A C, A, A D, C") == 0b0100
}

test "ties go to fewer people, and then by walking times from the slowest down" {
  party = party_of([10, 1, 5, 2])
  in_order = attempt.parse(party, "B, A, B D, B C, D C, B A, D A, B D C, B D A, B C A, D C A")
  expect in_order.reversed().sorted_by(crossing => rank(party, crossing)) == in_order
}
