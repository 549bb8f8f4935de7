// Runs the command with `--check` and `--hint`.
import random
import server/scenarios { CommandResult, read_file, run_command }
import ./draft { PartySize }
import ./main { expect_output, expect_refusal, with_tool }
import ./reader { Reading }

// Verdicts

test "a quickest schedule that isn't the sheet's is accepted, and needs no hint" with scenarios {
  report = """
    The Bridge at Whistling Gap (Riddle 1 for 4 walkers)

    Gita can cross in 3 minutes, Juno in 5, Milo in 6 and Sam in 11.

    1. Gita and Juno cross in 5 minutes.
    2. Juno goes back in 5 minutes.
    3. Milo and Sam cross in 11 minutes.
    4. Gita goes back in 3 minutes.
    5. Gita and Juno cross in 5 minutes.

    Everyone is across in 29 minutes.
    Nobody can do it quicker.
    """
  expect_output(
    "--walkers 4 --number 1 --check 'Gita and Juno, juno, SAM and Milo, g, J G' --hint",
    report,
  )
}

test "any sheet's answer is praised, if it's typed with spaces between the walkers" (
  number: Int,
  size: PartySize,
) with scenarios {
  set_time_limit(120s)
  riddle = "--number={number} --walkers {size}"
  with_tool(() => {
    schedule = Reading.of_text(run_command("{riddle} --text").stdout).schedule()
    answer = schedule.map(walkers => walkers.join(" ")).join(", ")
    expect run_command("{riddle} --check '{answer}'").stdout
      .ends_with("\nNobody can do it quicker.\n")
  })
}

test "a slow attempt is told where it lost time" with scenarios {
  report = """
    The Bridge at Goblin Gully (Riddle 4 for 4 walkers)

    Gus can cross in 1 minute, Max in 3, Diego in 5 and Eli in 10.

    1. Diego and Eli cross in 10 minutes.
    2. Eli goes back in 10 minutes.
    3. Gus, Max and Eli cross in 10 minutes.

    Everyone is across in 30 minutes.
    Time was first lost at crossing 1.
    """
  expect_output("--walkers 4 --number 4 --check 'Diego Eli, Eli, Gus Max Eli'", report)
}

test "a blank attempt is judged too" with scenarios {
  report = """
    The Bridge at Heron Falls (Riddle 3 for 5 walkers)

    Hugo can cross in 1 minute, Kit in 4, Tariq in 12, Jo in 16 and Max in 17.

    Not everyone is across yet, after 0 minutes.
    No time has been lost so far.
    """
  expect_output("-n 3 {each("--check ''", "--check=", "--check ' '")}", report)
}

test "a long attempt is listed in full, and its total has no comma" with scenarios {
  crossings = List.filled_by(54, at => {
    "{at + 1}. Zara {if at % 2 == 0 { "crosses" } else { "goes back" }} in 19 minutes."
  })

  report = """
    The Bridge at Windy Chasm (Riddle 4 for 5 walkers)

    Olive can cross in 3 minutes, Vera in 4, Kai in 6, Bea in 9 and Zara in 19.

    {crossings.join("\n")}

    Not everyone is across yet, after 1026 minutes.
    Time was first lost at crossing 1.
    """
  expect_output("--number 4 --check {"Zara,".repeat(53)}Zara", report)
}

test "a crossing may break several rules" with scenarios {
  report = """
    The Bridge at Heron Falls (Riddle 3 for 5 walkers)

    Hugo can cross in 1 minute, Kit in 4, Tariq in 12, Jo in 16 and Max in 17.

    Crossing 1 isn't allowed.
    It breaks rule 1 with 145 kg on the bridge.
    It breaks rule 2 on the starting bank.
    No time has been lost so far.
    """
  expect_output("--walkers 5 --number 3 --check 'T M'", report)
}

test "walkers on the wrong bank are named in the party's order" with scenarios {
  report = """
    The Bridge at Heron Falls (Riddle 3 for 5 walkers)

    Hugo can cross in 1 minute, Kit in 4, Tariq in 12, Jo in 16 and Max in 17.

    1. Kit and Tariq cross in 12 minutes.

    Crossing 2 isn't allowed.
    Hugo isn't on the bank with the rope.
    Max isn't on the bank with the rope.
    No time has been lost so far.
    """
  expect_output("--walkers 5 --number 3 --check 'Kit Tariq, Max Kit Hugo'", report)
}

test "a comma ends a crossing even in the sheet's own wording" with scenarios {
  report = """
    The Bridge at Moose Creek (Riddle 39 for 6 walkers)

    Milo can cross in 2 minutes, Dev in 3, Val in 4, Ravi in 7, Tess in 10 and Amir in 20.

    1. Milo and Dev cross in 3 minutes.
    2. Milo goes back in 2 minutes.
    3. Milo crosses in 2 minutes.

    Crossing 4 isn't allowed.
    Tess isn't on the bank with the rope.
    Amir isn't on the bank with the rope.
    Time was first lost at crossing 3.
    """
  answer = "Milo and Dev, Milo, Milo, Tess and Amir, Dev, Dev, Val and Ravi"
  expect_output("--walkers 6 --number 39 --check '{answer}'", report)
}

// Hints

test "with no attempt, the hint is the sheet's first crossing" with scenarios {
  report = """
    The Bridge at Windy Chasm (Riddle 4 for 5 walkers)

    Olive can cross in 3 minutes, Vera in 4, Kai in 6, Bea in 9 and Zara in 19.

    Not everyone is across yet, after 0 minutes.
    No time has been lost so far.
    Hint: Olive and Bea cross in 9 minutes.
    """
  expect_output("--walkers 5 --number 4 --hint", report)
}

test "a hint follows on from the allowed crossings" with scenarios {
  report = """
    The Bridge at Moose Creek (Riddle 39 for 6 walkers)

    Milo can cross in 2 minutes, Dev in 3, Val in 4, Ravi in 7, Tess in 10 and Amir in 20.

    1. Milo and Dev cross in 3 minutes.
    2. Milo goes back in 2 minutes.

    Crossing 3 isn't allowed.
    It breaks rule 1 with 4 people on the bridge.
    It breaks rule 3 on the camp bank.
    No time has been lost so far.
    Hint: Milo, Tess and Amir cross in 20 minutes.
    """
  expect_output("--walkers 6 --number 39 --check 'M D, M, Amir Val Ravi Tess, M' --hint", report)
}

test "someone who crosses alone may be told to go straight back" with scenarios {
  report = """
    The Bridge at Windy Chasm (Riddle 1 for 5 walkers)

    Theo can cross in 1 minute, Vera in 5, Ravi in 9, Pia in 10 and Anya in 14.

    1. Theo crosses in 1 minute.

    Not everyone is across yet, after 1 minute.
    Time was first lost at crossing 1.
    Hint: Theo goes back in 1 minute.
    """
  expect_output("--number 1 --check Theo --hint", report)
}

test "back at the start, the hint needn't be the sheet's" with scenarios {
  report = """
    The Bridge at Windy Chasm (Riddle 4 for 5 walkers)

    Olive can cross in 3 minutes, Vera in 4, Kai in 6, Bea in 9 and Zara in 19.

    1. Zara crosses in 19 minutes.
    2. Zara goes back in 19 minutes.

    Not everyone is across yet, after 38 minutes.
    Time was first lost at crossing 1.
    Hint: Vera and Kai cross in 6 minutes.
    """
  expect_output("--walkers 5 --number 4 --check Zara,Zara --hint", report)
}

test "going back after everyone is across loses time, and gets a hint" with scenarios {
  report = """
    The Bridge at Whistling Gap (Riddle 1 for 4 walkers)

    Gita can cross in 3 minutes, Juno in 5, Milo in 6 and Sam in 11.

    1. Gita and Juno cross in 5 minutes.
    2. Juno goes back in 5 minutes.
    3. Milo and Sam cross in 11 minutes.
    4. Gita goes back in 3 minutes.
    5. Gita and Juno cross in 5 minutes.
    6. Gita goes back in 3 minutes.

    Not everyone is across yet, after 32 minutes.
    Time was first lost at crossing 6.
    Hint: Gita crosses in 3 minutes.
    """
  expect_output("--walkers 4 --number 1 --check 'G J, J, S M, G, G J, G' --hint", report)
}

// Which riddle was judged

test "a report shows the order that the names were given in" with scenarios {
  answer = "--check 'Priya Tom, Priya, Wen Leo, Tom, Priya Tom'"
  as_on_the_sheet = """
    The Bridge at Whistling Gap (Riddle 1 for 4 walkers)

    Priya can cross in 3 minutes, Tom in 5, Wen in 6 and Leo in 11.

    1. Priya and Tom cross in 5 minutes.
    2. Priya goes back in 3 minutes.
    3. Wen and Leo cross in 11 minutes.
    4. Tom goes back in 5 minutes.
    5. Priya and Tom cross in 5 minutes.

    Everyone is across in 29 minutes.
    Nobody can do it quicker.
    """
  reordered = """
    The Bridge at Whistling Gap (Riddle 1 for 4 walkers)

    Leo can cross in 3 minutes, Priya in 5, Tom in 6 and Wen in 11.

    Crossing 1 isn't allowed.
    It breaks rule 2 on the starting bank.
    No time has been lost so far.
    """
  (names, report) = each(("Priya,Tom,Wen,Leo", as_on_the_sheet), ("Leo,Priya,Tom,Wen", reordered))
  expect_output("--number 1 --names {names} {answer}", report)
}

test "a hint shows which party it's for, when --walkers is left out" with scenarios {
  report = """
    The Bridge at Moose Creek (Riddle 39 for 5 walkers)

    Dev can cross in 1 minute, Amir in 3, Omar in 9, Suki in 15 and Farah in 18.

    Not everyone is across yet, after 0 minutes.
    No time has been lost so far.
    Hint: Dev and Amir cross in 3 minutes.
    """
  expect_output("--number 39 --hint", report)
}

// Returns options that set the party's size, or its names in any order, or leave it to the default.
fn party_options(size: PartySize?, order: u8?) -> Text {
  count = size else return ""
  var rng = random.new(order else return "--walkers {count}")
  names: List<Text> = ["Priya", "Tom", "Tess", "T", "Wen", "Leo", "Mary-Jane", "Bo"]
  "--names {rng.sample(names, count).join(",")}"
}

test "every report has the title and the walking times of the riddle that its options make" (
  number: Int,
  size: PartySize?,
  order: u8?,
) with scenarios {
  set_time_limit(120s)
  riddle = "--number={number} {party_options(size, order)}"
  with_tool(() => {
    text = run_command("{riddle} --text").stdout
    reading = Reading.of_text(text)
    answer = reading.schedule().map(walkers => walkers.join(" ")).join(", ")
    opening = "{text.lines()[0]}\n\n{reading.walking_times()}\n\n"
    for question in ["--hint", "--check ''", "--check '{answer}'"] {
      expect run_command("{riddle} {question}").stdout.starts_with(opening)
    }
  })
}

// Saving and refusing

test "a report is the same with --text, and can be saved" with scenarios {
  with_tool(() => {
    printed = run_command("-n 3 --check 'K T'")
    expect run_command("-n 3 --check 'K T' --text") == printed
    expect run_command("-n 3 --check 'K T' --out report") == CommandResult {}
    expect read_file("report") == printed.stdout
  })
}

test "an attempt that can't be read is refused, and nothing is written" with scenarios {
  (text, messages) = each(
    ("T M, T, Kit Bob", `in crossing 3, "Bob" names nobody in the party`),
    ("-Zoë", `in crossing 1, "-Zoë" names nobody in the party`),
    ("T M, Kit k", `in crossing 2, "k" names a walker a second time`),
    ("T M,", "crossing 2 is empty"),
    (",", "crossing 1 is empty\ncrossing 2 is empty"),
  )

  expect_refusal("{each("--walkers 5 --number 3", "-n 3")} --check '{text}'", messages)
}

test "a comma after allowed crossings makes an empty one" with scenarios {
  expect_refusal("--walkers 4 --number 1 --check 'Gita Juno, Gita,'", "crossing 3 is empty")
}

test "a random riddle can't be judged, and has no hints" with scenarios {
  expect_refusal("--check ''", "--check needs --number (see --help)")
  expect_refusal("--hint", "--hint needs --number (see --help)")
}
