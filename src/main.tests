// These tests run the real main on a simulated machine.
import random
import server/scenarios { CommandResult, read_file, run_command, write_file }
import ./draft { PartySize }
import ./reader { Reading }

pub fn with_tool(scene: fn()) { scenarios.run(main, autostart: false, scene) }

// The command succeeds, and prints just these lines. They're given without the last line break.
fn expect_output(arguments: Str, lines: Str) {
  with_tool(() => {
    expect run_command(arguments) == CommandResult { stdout: "{lines}\n" }
  })
}

// The command is refused with these messages, one on each line, and it neither prints nor saves
// anything.
fn expect_refusal(arguments: Str, messages: Str) {
  stderr = messages.lines().map(message => "bridge: {message}\n").join("")
  refused = CommandResult { exit_code: 2, stderr }
  with_tool(() => {
    expect run_command(arguments) == refused
    write_file("saved", "older")
    expect run_command("{arguments} -o saved") == refused
    expect read_file("saved") == "older"
  })
}

test "it saves what it would have printed" with scenarios {
  with_tool(() => {
    printed = run_command("--number 7 --walkers 4")
    expect printed.exit_code == 0 and printed.stdout.contains("Riddle 7 for 4 walkers")
    expect run_command("-n 7 -w 4 -o riddle") == CommandResult {}
    expect read_file("riddle") == printed.stdout
  })
}

test "it writes SVG, unless it's asked for text" with scenarios {
  with_tool(() => {
    expect run_command("-n 3").stdout.starts_with("<svg ")
    expect run_command("-n 3 --text").stdout
      .starts_with("The Bridge at Heron Falls (Riddle 3 for 5")
  })
}

test "it prints the whole of the riddle that was asked for" with scenarios {
  trap = inventor.invent(-12, 6)
  told = story.tell(-12, trap)
  with_tool(() => {
    expect run_command("-n -12 -w 6") == CommandResult { stdout: sheet.draw(trap.puzzle, told) }
    expect run_command("-n -12 -w 6 --text") == CommandResult { stdout: told.text() }
  })
}

test "saving replaces a longer file, but a refused command leaves it alone" with scenarios {
  with_tool(() => {
    before = "an older riddle\n".repeat(1000)
    write_file("riddle", before)
    expect run_command("-w 9 -o riddle").exit_code == 2 and read_file("riddle") == before
    expect run_command("-n 7 --text -o riddle") == CommandResult {}
    expect read_file("riddle") == run_command("-n 7 --text").stdout
  })
}

test "a random riddle shows the number that makes it again, with or without names" with scenarios {
  names = each("", "--names Priya,Tom,Wen,Leo")
  with_tool(() => {
    first = run_command(names).stdout
    label = first.cut_text("Riddle ").1 else panic("it has a label")
    expect first.starts_with("<svg ") and (names == "" or first.contains(">Wen<"))
    expect run_command("{names} --number {label.cut(' ').0}").stdout == first
    expect run_command(names).stdout != first
  })
}

test "bad options are refused" with scenarios {
  options = each("--walkers 3", "--walkers 9", "--number seven", "extra")
  with_tool(() => {
    refused = run_command(options)
    expect refused.exit_code == 2
      and refused.stdout == ""
      and refused.stderr.starts_with("bridge: ")
  })
}

test "a file that can't be saved is reported" with scenarios {
  with_tool(() => {
    expect run_command("--out missing/riddle") == CommandResult {
      exit_code: 1,
      stderr: "bridge: \"missing/riddle\": no such file or folder\n",
    }
  })
}

test "a slow attempt is told where it lost time" with scenarios {
  report = """
    The Bridge at Goblin Gully (Riddle 4 for 4 walkers)

    Gus can cross in 1 minute, Max in 3, Diego in 5 and Eli in 10.

    1. Diego and Eli cross in 10 minutes.
    2. Eli goes back in 10 minutes.
    3. Gus, Max and Eli cross in 10 minutes.

    Everyone is across in 30 minutes.
    Time was first lost at crossing 1.
    """
  expect_output("--walkers 4 --number 4 --check 'Diego Eli, Eli, Gus Max Eli'", report)
}

test "a crossing may break several rules" with scenarios {
  report = """
    The Bridge at Heron Falls (Riddle 3 for 5 walkers)

    Hugo can cross in 1 minute, Kit in 4, Tariq in 12, Jo in 16 and Max in 17.

    Crossing 1 isn't allowed.
    It breaks rule 1 with 145 kg on the bridge.
    It breaks rule 2 on the starting bank.
    No time has been lost so far.
    """
  expect_output("--walkers 5 --number 3 --check 'T M'", report)
}

test "walkers on the wrong bank are named in the party's order" with scenarios {
  report = """
    The Bridge at Heron Falls (Riddle 3 for 5 walkers)

    Hugo can cross in 1 minute, Kit in 4, Tariq in 12, Jo in 16 and Max in 17.

    1. Kit and Tariq cross in 12 minutes.

    Crossing 2 isn't allowed.
    Hugo isn't on the bank with the rope.
    Max isn't on the bank with the rope.
    No time has been lost so far.
    """
  expect_output("--walkers 5 --number 3 --check 'Kit Tariq, Max Kit Hugo'", report)
}

test "a blank attempt is judged too" with scenarios {
  report = """
    The Bridge at Heron Falls (Riddle 3 for 5 walkers)

    Hugo can cross in 1 minute, Kit in 4, Tariq in 12, Jo in 16 and Max in 17.

    Not everyone is across yet, after 0 minutes.
    No time has been lost so far.
    """
  expect_output("-n 3 {each("--check ''", "--check=", "--check ' '")}", report)
}

test "a report is the same with --text, and can be saved" with scenarios {
  with_tool(() => {
    printed = run_command("-n 3 --check 'K T'")
    expect run_command("-n 3 --check 'K T' --text") == printed
    expect run_command("-n 3 --check 'K T' --out report") == CommandResult {}
    expect read_file("report") == printed.stdout
  })
}

test "an attempt that can't be read is refused, and nothing is written" with scenarios {
  (text, messages) = each(
    ("T M, T, Kit Bob", `in crossing 3, "Bob" names nobody in the party`),
    ("-Zoë", `in crossing 1, "-Zoë" names nobody in the party`),
    ("T M, Kit k", `in crossing 2, "k" names a walker a second time`),
    ("T M,", "crossing 2 is empty"),
    (",", "crossing 1 is empty\ncrossing 2 is empty"),
  )

  expect_refusal("{each("--walkers 5 --number 3", "-n 3")} --check '{text}'", messages)
}

test "a random riddle can't be judged, and has no hints" with scenarios {
  expect_refusal("--check ''", "--check needs --number (see --help)")
  expect_refusal("--hint", "--hint needs --number (see --help)")
}

test "a quickest schedule that isn't the sheet's is accepted, and needs no hint" with scenarios {
  report = """
    The Bridge at Whistling Gap (Riddle 1 for 4 walkers)

    Gita can cross in 3 minutes, Juno in 5, Milo in 6 and Sam in 11.

    1. Gita and Juno cross in 5 minutes.
    2. Juno goes back in 5 minutes.
    3. Milo and Sam cross in 11 minutes.
    4. Gita goes back in 3 minutes.
    5. Gita and Juno cross in 5 minutes.

    Everyone is across in 29 minutes.
    Nobody can do it quicker.
    """
  expect_output(
    "--walkers 4 --number 1 --check 'Gita and Juno, juno, SAM and Milo, g, J G' --hint",
    report,
  )
}

test "a hint follows on from the allowed crossings" with scenarios {
  report = """
    The Bridge at Moose Creek (Riddle 39 for 6 walkers)

    Milo can cross in 2 minutes, Dev in 3, Val in 4, Ravi in 7, Tess in 10 and Amir in 20.

    1. Milo and Dev cross in 3 minutes.
    2. Milo goes back in 2 minutes.

    Crossing 3 isn't allowed.
    It breaks rule 1 with 4 people on the bridge.
    It breaks rule 3 on the camp bank.
    No time has been lost so far.
    Hint: Milo, Tess and Amir cross in 20 minutes.
    """
  expect_output("--walkers 6 --number 39 --check 'M D, M, Amir Val Ravi Tess, M' --hint", report)
}

test "with no attempt, the hint is the sheet's first crossing" with scenarios {
  report = """
    The Bridge at Windy Chasm (Riddle 4 for 5 walkers)

    Olive can cross in 3 minutes, Vera in 4, Kai in 6, Bea in 9 and Zara in 19.

    Not everyone is across yet, after 0 minutes.
    No time has been lost so far.
    Hint: Olive and Bea cross in 9 minutes.
    """
  expect_output("--walkers 5 --number 4 --hint", report)
}

test "back at the start, the hint needn't be the sheet's" with scenarios {
  report = """
    The Bridge at Windy Chasm (Riddle 4 for 5 walkers)

    Olive can cross in 3 minutes, Vera in 4, Kai in 6, Bea in 9 and Zara in 19.

    1. Zara crosses in 19 minutes.
    2. Zara goes back in 19 minutes.

    Not everyone is across yet, after 38 minutes.
    Time was first lost at crossing 1.
    Hint: Vera and Kai cross in 6 minutes.
    """
  expect_output("--walkers 5 --number 4 --check Zara,Zara --hint", report)
}

test "the names set the party's size, and go from the fastest to the slowest" with scenarios {
  expected = """
    The Bridge at Whistling Gap (Riddle 1 for 4 walkers)

    At dusk, four scouts reach Whistling Gap, and camp is on the other side. Nobody may cross the old bridge without a safety rope, and they have only one. It can't be thrown, so someone has to carry it back. A group can share the rope in either direction, but goes at the pace of its slowest member.

    Priya can cross in 3 minutes, Tom in 5, Wen in 6 and Leo in 11. With packs on, Priya weighs 75 kg, Tom 50 kg, Wen 60 kg and Leo 60 kg.

    1. The bridge bears at most 135 kg at a time.
    2. Priya and Leo are still arguing over who lost the map, so they can't be the only two on a bank.
    3. Tom and Leo get the giggles and can't stop, so they can't be the only two on a bank.

    The rules hold on both banks after every crossing, even if someone is about to turn straight back.

    How quickly can everyone get across?

    The answer: 29 minutes

    1. Priya and Tom cross in 5 minutes.
    2. Priya goes back in 3 minutes.
    3. Wen and Leo cross in 11 minutes.
    4. Tom goes back in 5 minutes.
    5. Priya and Tom cross in 5 minutes.

    Always sending back Priya, the fastest walker, only works if others may go back too, and then takes 38 minutes at best.
    Without rule 1, they could do it in 11 minutes.
    Without rule 2, they could do it in 28 minutes.
    Without rule 3, they could do it in 28 minutes.
    """
  expect_output(`--number 1 --names "Priya, Tom, Wen, Leo" --text`, expected)
}

test "names are written as they were typed, and --walkers may agree with them" with scenarios {
  expected = """
    The Bridge at Heron Falls (Riddle 3 for 5 walkers)

    At dusk, five scouts reach Heron Falls, and camp is on the other side. Nobody may cross the old bridge without a safety rope, and they have only one. It can't be thrown, so someone has to carry it back. A group can share the rope in either direction, but goes at the pace of its slowest member.

    Mary-Jane can cross in 1 minute, D'Arcy in 4, oscar in 12, Christabella in 16 and Bo in 17. With packs on, Mary-Jane weighs 35 kg, D'Arcy 35 kg, oscar 70 kg, Christabella 50 kg and Bo 75 kg.

    1. The bridge bears at most 135 kg at a time.
    2. Mary-Jane and Christabella would eat all the marshmallows, so they can't be on the same bank unless Bo is there too.
    3. Christabella and Bo sing so badly that wolves join in, so they can't be on the same bank unless Mary-Jane is there too.

    The rules hold on both banks after every crossing, even if someone is about to turn straight back.

    How quickly can everyone get across?

    The answer: 77 minutes

    1. D'Arcy and oscar cross in 12 minutes.
    2. D'Arcy goes back in 4 minutes.
    3. Mary-Jane and Bo cross in 17 minutes.
    4. oscar goes back in 12 minutes.
    5. D'Arcy and oscar cross in 12 minutes.
    6. D'Arcy goes back in 4 minutes.
    7. D'Arcy and Christabella cross in 16 minutes.

    Always sending back Mary-Jane, the fastest walker, never gets everyone across.
    Without rule 1, they could do it in 17 minutes.
    Without rule 2, they could do it in 47 minutes.
    Without rule 3, they could do it in 43 minutes.
    """
  expect_output(
    `--walkers 5 --number 3 --names " Mary-Jane,D'Arcy , oscar,Christabella,Bo " --text`,
    expected,
  )
}

test "the invented names can be handed out in another order" with scenarios {
  expected = """
    The Bridge at Goblin Gully (Riddle 4 for 4 walkers)

    At dusk, four scouts reach Goblin Gully, and camp is on the other side. Nobody may cross the old bridge without a safety rope, and they have only one. It can't be thrown, so someone has to carry it back. A group can share the rope in either direction, but goes at the pace of its slowest member.

    Eli can cross in 1 minute, Diego in 3, Max in 5 and Gus in 10. With packs on, Eli weighs 50 kg, Diego 30 kg, Max 70 kg and Gus 30 kg.

    1. The bridge bears at most 135 kg at a time.
    2. Diego and Gus quarrel about the right way to tie a knot, so they can't be on the same bank unless Eli is there too.

    The rules hold on both banks after every crossing, even if someone is about to turn straight back.

    How quickly can everyone get across?

    The answer: 18 minutes

    1. Diego and Max cross in 5 minutes.
    2. Diego goes back in 3 minutes.
    3. Eli, Diego and Gus cross in 10 minutes.

    Always sending back Eli, the fastest walker, takes 20 minutes at best.
    Without rule 1, they could do it in 10 minutes.
    Without rule 2, they could do it in 16 minutes.
    """
  expect_output("--number 4 --names Eli,Diego,Max,Gus --text", expected)
}

test "the names are used in an attempt and its report" with scenarios {
  expected = """
    The Bridge at Moose Creek (Riddle 39 for 6 walkers)

    Tom can cross in 2 minutes, Ada in 3, Kofi in 4, Noor in 7, Mei in 10 and Luca in 20.

    1. Tom and Ada cross in 3 minutes.
    2. Tom goes back in 2 minutes.

    Crossing 3 isn't allowed.
    It breaks rule 1 with 4 people on the bridge.
    It breaks rule 3 on the camp bank.
    No time has been lost so far.
    Hint: Tom, Mei and Luca cross in 20 minutes.
    """
  expect_output(
    `--number 39 --names Tom,Ada,Kofi,Noor,Mei,Luca --check "tom and Ada, T, M L K N" --hint`,
    expected,
  )
}

test "an invented name means nothing once the scouts are named" with scenarios {
  expect_refusal(
    "--number 1 --names Priya,Tom,Wen,Leo --check 'Gita Tom'",
    `in crossing 1, "Gita" names nobody in the party`,
  )
}

test "scouts may share an initial, but an attempt can't use it" with scenarios {
  riddle = "-n 1 --names Tess,Tom,Wen,Leo"
  with_tool(() => {
    expect run_command("{riddle} --check 'tom tess'").stdout
      .contains("\n1. Tess and Tom cross in 5 minutes.\n")
  })

  expect_refusal(
    "{riddle} --check 'T W'",
    `in crossing 1, "T" is more than one walker's initial, so give the whole name`,
  )
}

test "the digits on the shirts play no part in an attempt or its report" with scenarios {
  riddle = "--number 267 --names Tom,Tim,Tess,Quinn,jay"
  report = """
    The Bridge at Windy Chasm (Riddle 267 for 5 walkers)

    Tom can cross in 1 minute, Tim in 3, Tess in 4, Quinn in 11 and jay in 20.

    1. Tim and Quinn cross in 11 minutes.
    2. Tim goes back in 3 minutes.
    3. Tom, Tim, Tess and jay cross in 20 minutes.

    Everyone is across in 34 minutes.
    Nobody can do it quicker.
    """
  expect_output("{riddle} --check 'Tim q, Tim, Tom Tim Tess j'", report)
  expect_refusal("{riddle} --check 'T2 Q'", `in crossing 1, "T2" names nobody in the party`)
}

test "a bad list of names is refused, and nothing is written" with scenarios {
  needs = "--names needs 4 to 8 names with commas between them"
  not_a_name = "isn't a name, which has 1 to 12 characters: a letter from A to Z, then such "
    + "letters, hyphens or apostrophes (')"
  (arguments, messages) = each(
    ("Priya,Tom,Wen", "{needs}, and has 3"),
    ("Priya,Tom,Wen,Leo --walkers 5", "--walkers is 5, but --names has 4 names"),
    ("Priya,Tom,R2D2,Leo", "in --names, \"R2D2\" {not_a_name}"),
    ("-Zoë,Tom,Wen,Leo", "in --names, \"-Zoë\" {not_a_name}"),
    ("''", "{needs}, and has 1\nin --names, \"\" {not_a_name}"),
    ("Priya,Tom,tom,Leo", `in --names, "tom" is already another scout's name`),
    ("Priya,Tom,And,Leo", `in --names, "And" can't be a name, since that word joins names`),
  )

  expect_refusal(each("--number 1 --names {arguments} --text", "--names {arguments}"), messages)
}

test "a report shows the order that the names were given in" with scenarios {
  answer = "--check 'Priya Tom, Priya, Wen Leo, Tom, Priya Tom'"
  as_on_the_sheet = """
    The Bridge at Whistling Gap (Riddle 1 for 4 walkers)

    Priya can cross in 3 minutes, Tom in 5, Wen in 6 and Leo in 11.

    1. Priya and Tom cross in 5 minutes.
    2. Priya goes back in 3 minutes.
    3. Wen and Leo cross in 11 minutes.
    4. Tom goes back in 5 minutes.
    5. Priya and Tom cross in 5 minutes.

    Everyone is across in 29 minutes.
    Nobody can do it quicker.
    """
  reordered = """
    The Bridge at Whistling Gap (Riddle 1 for 4 walkers)

    Leo can cross in 3 minutes, Priya in 5, Tom in 6 and Wen in 11.

    Crossing 1 isn't allowed.
    It breaks rule 2 on the starting bank.
    No time has been lost so far.
    """
  (names, report) = each(("Priya,Tom,Wen,Leo", as_on_the_sheet), ("Leo,Priya,Tom,Wen", reordered))
  expect_output("--number 1 --names {names} {answer}", report)
}

test "a hint shows which party it's for, when --walkers is left out" with scenarios {
  report = """
    The Bridge at Moose Creek (Riddle 39 for 5 walkers)

    Dev can cross in 1 minute, Amir in 3, Omar in 9, Suki in 15 and Farah in 18.

    Not everyone is across yet, after 0 minutes.
    No time has been lost so far.
    Hint: Dev and Amir cross in 3 minutes.
    """
  expect_output("--number 39 --hint", report)
}

// Returns options that set the party's size, or its names in any order, or leave it to the default.
fn party_options(size: PartySize?, order: u8?) -> Text {
  count = size else return ""
  var rng = random.new(order else return "--walkers {count}")
  names: List<Text> = ["Priya", "Tom", "Tess", "T", "Wen", "Leo", "Mary-Jane", "Bo"]
  "--names {rng.sample(names, count).join(",")}"
}

test "every report has the title and the walking times of the riddle that its options make" (
  number: Int,
  size: PartySize?,
  order: u8?,
) with scenarios {
  set_time_limit(120s)
  riddle = "--number={number} {party_options(size, order)}"
  with_tool(() => {
    text = run_command("{riddle} --text").stdout
    reading = Reading.of_text(text)
    answer = reading.schedule().map(walkers => walkers.join(" ")).join(", ")
    opening = "{text.lines()[0]}\n\n{reading.walking_times()}\n\n"
    for question in ["--hint", "--check ''", "--check '{answer}'"] {
      expect run_command("{riddle} {question}").stdout.starts_with(opening)
    }
  })
}

test "a comma ends a crossing even in the sheet's own wording" with scenarios {
  report = """
    The Bridge at Moose Creek (Riddle 39 for 6 walkers)

    Milo can cross in 2 minutes, Dev in 3, Val in 4, Ravi in 7, Tess in 10 and Amir in 20.

    1. Milo and Dev cross in 3 minutes.
    2. Milo goes back in 2 minutes.
    3. Milo crosses in 2 minutes.

    Crossing 4 isn't allowed.
    Tess isn't on the bank with the rope.
    Amir isn't on the bank with the rope.
    Time was first lost at crossing 3.
    """
  answer = "Milo and Dev, Milo, Milo, Tess and Amir, Dev, Dev, Val and Ravi"
  expect_output("--walkers 6 --number 39 --check '{answer}'", report)
}

test "any sheet's answer is praised, if it's typed with spaces between the walkers" (
  number: Int,
  size: PartySize,
) with scenarios {
  set_time_limit(120s)
  riddle = "--number={number} --walkers {size}"
  with_tool(() => {
    schedule = Reading.of_text(run_command("{riddle} --text").stdout).schedule()
    answer = schedule.map(walkers => walkers.join(" ")).join(", ")
    expect run_command("{riddle} --check '{answer}'").stdout
      .ends_with("\nNobody can do it quicker.\n")
  })
}
