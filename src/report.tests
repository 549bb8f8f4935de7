import ./attempt
import ./draft { PartySize }
import ./inventor
import ./outlook { Outlook }
import ./reader { Reading }
import ./referee { Referee }

// What a scout does next. A number picks one of the groups of that kind.
type Move = follow_hint | follow_all_hints | quickest(u8) | allowed(u8) | anyone(u8)

fn Move.choose(self, referee: Referee) -> List<Text>? {
  (groups, pick) = match self {
    :follow_hint | :follow_all_hints => return referee.hint()
    :quickest(n) => (referee.quickest_groups(), n)
    :allowed(n) => (referee.allowed_groups(), n)
    :anyone(n) => (referee.groups(), n)
  }

  groups[Int(pick) % groups.size]
}

fn report_on(number: Int, outlook: Outlook, text: Str) -> Text {
  write(number, judge.rule_on(outlook, attempt.parse(outlook.puzzle.party, text)), with_hint: true)
}

// Compares the whole report with the referee's, after each crossing.
fn check_moves(number: Int, size: PartySize, moves: [Move]) {
  trap = inventor.invent(number, size)
  outlook = Outlook.of(trap.puzzle)
  told = story.tell(number, trap).text()
  var referee = Referee(Reading.of_text(told)), called = List<Text>()
  for move in moves {
    while move.choose(referee) is some(walkers) {
      referee.hear(walkers)
      called.push(walkers.reversed().join(" "))
      expect report_on(number, outlook, called.join(", "))
        == "{told.lines()[0]}\n{referee.report().join("\n")}\n"

      // Once judging has stopped, the hint stays the same however often it's followed.
      if move is not :follow_all_hints or not referee.objections.is_empty() { break }
    }
  }
}

test "the report agrees with a referee who has only the riddle's text" (
  number: Int,
  moves: [Move; 6],
) {
  set_time_limit(120s)
  check_moves(number, 4 + number.floor_mod(2), moves)
}

test "it agrees for each size of party, on and off the sheet's schedule" {
  set_time_limit(120s)
  opening = each(Move.follow_hint, Move.allowed(7))
  check_moves(26, each(4..=8), [opening, :follow_all_hints, :allowed(5), :anyone(254)])
}

fn report_on_riddle(number: Int, size: PartySize, text: Str) -> Text {
  report_on(number, Outlook.of(inventor.invent(number, size).puzzle), text)
}

test "one minute is singular" {
  expect report_on_riddle(1, 5, "Theo").contains("Not everyone is across yet, after 1 minute.\n")
}

test "a total of a thousand or more is just digits" {
  expect report_on_riddle(4, 5, "Zara,".repeat(59) + "Zara").contains(" after 1140 minutes.\n")
}

test "a quickest schedule with one forbidden crossing too many isn't said to be across" {
  expect report_on_riddle(1, 4, "G J, J, S M, G, G J, G J M").ends_with(
    "\n\nCrossing 6 isn't allowed.\nIt breaks rule 1 with 185 kg on the bridge.\nNobody can do it quicker.\n"
  )
}
