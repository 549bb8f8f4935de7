import ./draft { PartySize }
import ./examples
import ./reader { Reading }

fn check_text(number: Int, size: PartySize) {
  text = tell(number, inventor.invent(number, size)).text()
  reading = Reading.of_text(text)
  reading.check()
  expect reading.puzzle().minutes.size == size
  expect text.cut_text("\n\n").0
    == "The Bridge at {reading.place()} (Riddle {number} for {size} walkers)"
}

test "a reader who has only the text finds the same answer" (number: Int) {
  set_time_limit(120s)
  check_text(number, 4 + number.floor_mod(2))
}

test "the text says so if sending back the fastest can't work at all" {
  expect inventor.invent(3, 5).tempting is none
  check_text(3, 5)
}

test "the text says whether the fastest walker needs company on the way back" {
  set_time_limit(120s)
  (number, size, name, ending) = each(
    (1, 4, "Gita", "only works if others may go back too, and then takes 38 minutes at best."),
    (4, 5, "Olive", "only works if others may go back too, and then takes 65 minutes at best."),
    (39, 6, "Milo", "takes 37 minutes at best, or 36 if others may go back too."),
    (4, 4, "Gus", "takes 20 minutes at best."),
    (3, 5, "Hugo", "never gets everyone across."),
    (26, 8, "Sven", "only works if others may go back too, and then takes 104 minutes at best."),
  )

  expect tell(number, inventor.invent(number, size)).remarks[0]
    == "Always sending back {name}, the fastest walker, {ending}"
  check_text(number, size)
}

test "company isn't mentioned if it only ties with going back alone" {
  expect tell(107, inventor.invent(107, 5)).remarks[0]
    == "Always sending back Max, the fastest walker, takes 57 minutes at best."
  check_text(107, 5)
}

test "steps agree in number" {
  expect step(examples.classic(), 0b0001, true) == "A goes back in 1 minute."
  expect step(examples.classic(), 0b0111, false) == "A, B and C cross in 5 minutes."
}

test "naming the scouts changes nothing in the text but their names" (number: Int) {
  set_time_limit(120s)
  trap = inventor.invent(number, 4)
  invented = trap.puzzle.party.sorted_by(walker => walker.minutes).map(walker => walker.name)

  // Two swap their names, and one is called by a word that every title has.
  names: List<Text> = [invented[3], "d'Arcy-Jones", "Bridge", invented[0]]
  expected = words_in(tell(number, trap))
    .map(word => if invented.find(word) is some(rank) { names[rank] } else { word })
  expect words_in(tell(number, inventor.invent_for(number, names))) == expected
}

fn words_in(told: Story) -> List<Text> {
  told.text().replace(",", " ,").replace("\n", "\n ").split(' ').map(word => Text(word))
}
