import ./draft { PartySize }
import ./examples { classic_puzzle }
import ./inventor

test "the time that's left in the well-known riddle" {
  outlook = Outlook.of(classic_puzzle())
  (far_bank, is_rope_across, left) = each(
    (0b0000, false, 17),
    (0b0011, true, 15),
    (0b1000, true, 27),  // The slowest went alone, and has to come straight back.
    (0b1100, false, 2),
    (0b1111, true, 0),
  )

  expect outlook.minutes_left(Position { far_bank: u8(far_bank), is_rope_across }) == left
}

test "the time that's left runs down to nothing along the answer" (number: Int, size: PartySize) {
  set_time_limit(120s)
  solved = inventor.invent(number, size).puzzle
  outlook = Outlook.of(solved)
  var position = Position {}, left = solved.answer.minutes
  for crossing in solved.answer.crossings {
    position = position.after(crossing)
    left -= riddle.pace(solved.party, crossing)
    expect outlook.minutes_left(position) == left
  }
}
