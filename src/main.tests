// These tests run the real main on a simulated machine, to print riddles and to save them. Those in
// main_names.tests, main_attempts.tests and main_help.tests use the same helpers.
import server/scenarios { CommandResult, read_file, run_command, write_file }

pub fn with_tool(scene: fn()) { scenarios.run(main, autostart: false, scene) }

// The command succeeds, and prints just these lines. They're given without the last line break.
pub fn expect_output(arguments: Str, lines: Str) {
  with_tool(() => {
    expect run_command(arguments) == CommandResult { stdout: "{lines}\n" }
  })
}

// The command is refused with these messages, one on each line, and it neither prints nor saves
// anything.
pub fn expect_refusal(arguments: Str, messages: Str) {
  stderr = messages.lines().map(message => "bridge: {message}\n").join("")
  refused = CommandResult { exit_code: 2, stderr }
  with_tool(() => {
    expect run_command(arguments) == refused
    write_file("saved", "older")
    expect run_command("{arguments} -o saved") == refused
    expect read_file("saved") == "older"
  })
}

test "it writes SVG, unless it's asked for text" with scenarios {
  with_tool(() => {
    expect run_command("-n 3").stdout.starts_with("<svg ")
    expect run_command("-n 3 --text").stdout
      .starts_with("The Bridge at Heron Falls (Riddle 3 for 5")
  })
}

test "it prints the whole of the riddle that was asked for" with scenarios {
  trap = inventor.invent(-12, 6)
  told = story.tell(-12, trap)
  with_tool(() => {
    expect run_command("-n -12 -w 6") == CommandResult { stdout: sheet.draw(trap.puzzle, told) }
    expect run_command("-n -12 -w 6 --text") == CommandResult { stdout: told.text() }
  })
}

test "a negative number makes a riddle too" with scenarios {
  expected = """
    The Bridge at Thunder Gulch (Riddle -12 for 7 walkers)

    At dusk, seven scouts reach Thunder Gulch, and camp is on the other side. Nobody may cross the old bridge without a safety rope, and they have only one. It can't be thrown, so someone has to carry it back. A group can share the rope in either direction, but goes at the pace of its slowest member.

    Pablo can cross in 3 minutes, Mina in 4, Vik in 6, Ben in 11, Nia in 12, Zara in 18 and Freya in 20. With packs on, Pablo weighs 65 kg, Mina 65 kg, Vik 65 kg, Ben 70 kg, Nia 75 kg, Zara 50 kg and Freya 55 kg.

    1. The bridge bears at most 145 kg at a time.
    2. Vik and Zara would tie each other's bootlaces together, so they can't be on the same bank unless Pablo is there too.
    3. Zara and Freya get the giggles and can't stop, so they can't be on the same bank unless Ben is there too.

    The rules hold on both banks after every crossing, even if someone is about to turn straight back.

    How quickly can everyone get across?

    The answer: 77 minutes

    1. Pablo and Vik cross in 6 minutes.
    2. Pablo goes back in 3 minutes.
    3. Pablo and Mina cross in 4 minutes.
    4. Pablo goes back in 3 minutes.
    5. Ben and Freya cross in 20 minutes.
    6. Vik goes back in 6 minutes.
    7. Nia and Zara cross in 18 minutes.
    8. Mina goes back in 4 minutes.
    9. Pablo and Mina cross in 4 minutes.
    10. Pablo goes back in 3 minutes.
    11. Pablo and Vik cross in 6 minutes.

    Always sending back Pablo, the fastest walker, takes 86 minutes at best.
    Without rule 1, they could do it in 20 minutes.
    Without rule 2, they could do it in 73 minutes.
    Without rule 3, they could do it in 71 minutes.
    """
  expect_output("--walkers 7 --number -12 --text", expected)
}

test "a random riddle shows the number that makes it again, with or without names" with scenarios {
  names = each("", "--names Priya,Tom,Wen,Leo")
  with_tool(() => {
    first = run_command(names).stdout
    label = first.cut_text("Riddle ").1 else panic("it has a label")
    expect first.starts_with("<svg ") and (names == "" or first.contains(">Wen<"))
    expect run_command("{names} --number {label.cut(' ').0}").stdout == first
    expect run_command(names).stdout != first
  })
}

test "bad options are refused" with scenarios {
  options = each("--walkers 3", "--walkers 9", "--number seven", "extra")
  with_tool(() => {
    refused = run_command(options)
    expect refused.exit_code == 2
      and refused.stdout == ""
      and refused.stderr.starts_with("bridge: ")
  })
}

test "it saves what it would have printed" with scenarios {
  with_tool(() => {
    printed = run_command("--number 7 --walkers 4")
    expect printed.exit_code == 0 and printed.stdout.contains("Riddle 7 for 4 walkers")
    expect run_command("-n 7 -w 4 -o riddle") == CommandResult {}
    expect read_file("riddle") == printed.stdout
  })
}

test "saving replaces a longer file, but a refused command leaves it alone" with scenarios {
  with_tool(() => {
    before = "an older riddle\n".repeat(1000)
    write_file("riddle", before)
    expect run_command("-w 9 -o riddle").exit_code == 2 and read_file("riddle") == before
    expect run_command("-n 7 --text -o riddle") == CommandResult {}
    expect read_file("riddle") == run_command("-n 7 --text").stdout
  })
}

test "a file that can't be saved is reported" with scenarios {
  with_tool(() => {
    expect run_command("--out missing/riddle") == CommandResult {
      exit_code: 1,
      stderr: "bridge: \"missing/riddle\": no such file or folder\n",
    }
  })
}
