// Runs the command with `--names`.
import server/scenarios { run_command }
import ./main { expect_output, expect_refusal, with_tool }

test "the names set the party's size, and go from the fastest to the slowest" with scenarios {
  expected = """
    The Bridge at Whistling Gap (Riddle 1 for 4 walkers)

    At dusk, four scouts reach Whistling Gap, and camp is on the other side. Nobody may cross the old bridge without a safety rope, and they have only one. It can't be thrown, so someone has to carry it back. A group can share the rope in either direction, but goes at the pace of its slowest member.

    Priya can cross in 3 minutes, Tom in 5, Wen in 6 and Leo in 11. With packs on, Priya weighs 75 kg, Tom 50 kg, Wen 60 kg and Leo 60 kg.

    1. The bridge bears at most 135 kg at a time.
    2. Priya and Leo are still arguing over who lost the map, so they can't be the only two on a bank.
    3. Tom and Leo get the giggles and can't stop, so they can't be the only two on a bank.

    The rules hold on both banks after every crossing, even if someone is about to turn straight back.

    How quickly can everyone get across?

    The answer: 29 minutes

    1. Priya and Tom cross in 5 minutes.
    2. Priya goes back in 3 minutes.
    3. Wen and Leo cross in 11 minutes.
    4. Tom goes back in 5 minutes.
    5. Priya and Tom cross in 5 minutes.

    Always sending back Priya, the fastest walker, only works if others may go back too, and then takes 38 minutes at best.
    Without rule 1, they could do it in 11 minutes.
    Without rule 2, they could do it in 28 minutes.
    Without rule 3, they could do it in 28 minutes.
    """
  expect_output(`--number 1 --names "Priya, Tom, Wen, Leo" --text`, expected)
}

test "names are written as they were typed, and --walkers may agree with them" with scenarios {
  expected = """
    The Bridge at Heron Falls (Riddle 3 for 5 walkers)

    At dusk, five scouts reach Heron Falls, and camp is on the other side. Nobody may cross the old bridge without a safety rope, and they have only one. It can't be thrown, so someone has to carry it back. A group can share the rope in either direction, but goes at the pace of its slowest member.

    Mary-Jane can cross in 1 minute, D'Arcy in 4, oscar in 12, Christabella in 16 and Bo in 17. With packs on, Mary-Jane weighs 35 kg, D'Arcy 35 kg, oscar 70 kg, Christabella 50 kg and Bo 75 kg.

    1. The bridge bears at most 135 kg at a time.
    2. Mary-Jane and Christabella would eat all the marshmallows, so they can't be on the same bank unless Bo is there too.
    3. Christabella and Bo sing so badly that wolves join in, so they can't be on the same bank unless Mary-Jane is there too.

    The rules hold on both banks after every crossing, even if someone is about to turn straight back.

    How quickly can everyone get across?

    The answer: 77 minutes

    1. D'Arcy and oscar cross in 12 minutes.
    2. D'Arcy goes back in 4 minutes.
    3. Mary-Jane and Bo cross in 17 minutes.
    4. oscar goes back in 12 minutes.
    5. D'Arcy and oscar cross in 12 minutes.
    6. D'Arcy goes back in 4 minutes.
    7. D'Arcy and Christabella cross in 16 minutes.

    Always sending back Mary-Jane, the fastest walker, never gets everyone across.
    Without rule 1, they could do it in 17 minutes.
    Without rule 2, they could do it in 47 minutes.
    Without rule 3, they could do it in 43 minutes.
    """
  expect_output(
    `--walkers 5 --number 3 --names " Mary-Jane,D'Arcy , oscar,Christabella,Bo " --text`,
    expected,
  )
}

test "the invented names can be handed out in another order" with scenarios {
  expected = """
    The Bridge at Goblin Gully (Riddle 4 for 4 walkers)

    At dusk, four scouts reach Goblin Gully, and camp is on the other side. Nobody may cross the old bridge without a safety rope, and they have only one. It can't be thrown, so someone has to carry it back. A group can share the rope in either direction, but goes at the pace of its slowest member.

    Eli can cross in 1 minute, Diego in 3, Max in 5 and Gus in 10. With packs on, Eli weighs 50 kg, Diego 30 kg, Max 70 kg and Gus 30 kg.

    1. The bridge bears at most 135 kg at a time.
    2. Diego and Gus quarrel about the right way to tie a knot, so they can't be on the same bank unless Eli is there too.

    The rules hold on both banks after every crossing, even if someone is about to turn straight back.

    How quickly can everyone get across?

    The answer: 18 minutes

    1. Diego and Max cross in 5 minutes.
    2. Diego goes back in 3 minutes.
    3. Eli, Diego and Gus cross in 10 minutes.

    Always sending back Eli, the fastest walker, takes 20 minutes at best.
    Without rule 1, they could do it in 10 minutes.
    Without rule 2, they could do it in 16 minutes.
    """
  expect_output("--number 4 --names Eli,Diego,Max,Gus --text", expected)
}

test "a bad list of names is refused, and nothing is written" with scenarios {
  needs = "--names needs 4 to 8 names with commas between them"
  not_a_name = "isn't a name, which has 1 to 12 characters: a letter from A to Z, then such "
    + "letters, hyphens or apostrophes (')"
  (arguments, messages) = each(
    ("Priya,Tom,Wen", "{needs}, and has 3"),
    ("Priya,Tom,Wen,Leo --walkers 5", "--walkers is 5, but --names has 4 names"),
    ("Priya,Tom,R2D2,Leo", "in --names, \"R2D2\" {not_a_name}"),
    ("-Zoë,Tom,Wen,Leo", "in --names, \"-Zoë\" {not_a_name}"),
    ("''", "{needs}, and has 1\nin --names, \"\" {not_a_name}"),
    ("Priya,Tom,tom,Leo", `in --names, "tom" is already another scout's name`),
    ("Priya,Tom,And,Leo", `in --names, "And" can't be a name, since that word joins names`),
  )

  expect_refusal(each("--number 1 --names {arguments} --text", "--names {arguments}"), messages)
}

test "the names are used in an attempt and its report" with scenarios {
  expected = """
    The Bridge at Moose Creek (Riddle 39 for 6 walkers)

    Tom can cross in 2 minutes, Ada in 3, Kofi in 4, Noor in 7, Mei in 10 and Luca in 20.

    1. Tom and Ada cross in 3 minutes.
    2. Tom goes back in 2 minutes.

    Crossing 3 isn't allowed.
    It breaks rule 1 with 4 people on the bridge.
    It breaks rule 3 on the camp bank.
    No time has been lost so far.
    Hint: Tom, Mei and Luca cross in 20 minutes.
    """
  expect_output(
    `--number 39 --names Tom,Ada,Kofi,Noor,Mei,Luca --check "tom and Ada, T, M L K N" --hint`,
    expected,
  )
}

test "an invented name means nothing once the scouts are named" with scenarios {
  expect_refusal(
    "--number 1 --names Priya,Tom,Wen,Leo --check 'Gita Tom'",
    `in crossing 1, "Gita" names nobody in the party`,
  )
}

test "scouts may share an initial, but an attempt can't use it" with scenarios {
  riddle = "-n 1 --names Tess,Tom,Wen,Leo"
  with_tool(() => {
    expect run_command("{riddle} --check 'tom tess'").stdout
      .contains("\n1. Tess and Tom cross in 5 minutes.\n")
  })

  expect_refusal(
    "{riddle} --check 'T W'",
    `in crossing 1, "T" is more than one walker's initial, so give the whole name`,
  )
}

test "an initial is shared whatever the case of the names" with scenarios {
  expect_refusal(
    "--number 1 --names Tom,tess,Wen,Leo --check 'T W'",
    `in crossing 1, "T" is more than one walker's initial, so give the whole name`,
  )
}

test "a scout called T can be named in an attempt beside Tom" with scenarios {
  report = """
    The Bridge at Whistling Gap (Riddle 1 for 4 walkers)

    Tom can cross in 3 minutes, T in 5, Wen in 6 and Leo in 11.

    1. Tom and T cross in 5 minutes.
    2. T goes back in 5 minutes.

    Not everyone is across yet, after 10 minutes.
    No time has been lost so far.
    Hint: Wen and Leo cross in 11 minutes.
    """
  expect_output("--number 1 --names Tom,T,Wen,Leo --check 't tom, T' --hint", report)
}

test "the digits on the shirts play no part in an attempt or its report" with scenarios {
  riddle = "--number 267 --names Tom,Tim,Tess,Quinn,jay"
  report = """
    The Bridge at Windy Chasm (Riddle 267 for 5 walkers)

    Tom can cross in 1 minute, Tim in 3, Tess in 4, Quinn in 11 and jay in 20.

    1. Tim and Quinn cross in 11 minutes.
    2. Tim goes back in 3 minutes.
    3. Tom, Tim, Tess and jay cross in 20 minutes.

    Everyone is across in 34 minutes.
    Nobody can do it quicker.
    """
  expect_output("{riddle} --check 'Tim q, Tim, Tom Tim Tess j'", report)
  expect_refusal("{riddle} --check 'T2 Q'", `in crossing 1, "T2" names nobody in the party`)
}
