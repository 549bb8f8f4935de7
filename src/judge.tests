import ./examples { ruling_on }

test "neither of the quickest schedules loses time" {
  ruling = ruling_on(each("A B, A, C D, B, A B", "A B, B, C D, A, A B"))
  expect ruling.faults == [] and ruling.progress.is_everyone_across()
  expect ruling.progress.minutes == 17 and ruling.progress.first_loss is none
}

test "time is lost when the best total goes out of reach, and not when the clock passes it" {
  progress = ruling_on("A B, A, A C, A, A D").progress
  expect progress.is_everyone_across() and progress.minutes == 19 and progress.first_loss == 3
}

test "judging stops at a crossing that isn't allowed" {
  ruling = ruling_on("A B, C, A")
  expect ruling.faults == [:wrong_bank(2)] and ruling.progress.crossings == [0b0011]
  expect ruling.progress.minutes == 2 and ruling.progress.first_loss is none
}

test "judging goes on after everyone is across" {
  progress = ruling_on("A B, A, C D, B, A B, A").progress
  expect not progress.is_everyone_across() and progress.minutes == 18 and progress.first_loss == 6
}
