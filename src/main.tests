// These tests run the real main on a simulated machine.
import server/scenarios { CommandResult, read_file, run_command }

fn with_tool(scene: fn()) { scenarios.run(main, autostart: false, scene) }

test "it saves what it would have printed" with scenarios {
  with_tool(() => {
    printed = run_command("--number 7 --walkers 4")
    expect printed.exit_code == 0 and printed.stdout.contains("Riddle 7 for 4 walkers")
    expect run_command("-n 7 -w 4 -o riddle") == CommandResult {}
    expect read_file("riddle") == printed.stdout
  })
}

test "it writes SVG, unless it's asked for text" with scenarios {
  with_tool(() => {
    expect run_command("-n 3").stdout.starts_with("<svg ")
    expect run_command("-n 3 --text").stdout
      .starts_with("The Bridge at Heron Falls (Riddle 3 for 5")
  })
}

test "a random riddle shows the number that makes it again" with scenarios {
  with_tool(() => {
    first = run_command("").stdout
    label = first.cut_text("Riddle ").1 else panic("it has a label")
    expect run_command("--number {label.cut(' ').0}").stdout == first
    expect run_command("").stdout != first
  })
}

test "bad options are refused" with scenarios {
  options = each("--walkers 3", "--walkers 9", "--number seven", "extra")
  with_tool(() => {
    refused = run_command(options)
    expect refused.exit_code == 2
      and refused.stdout == ""
      and refused.stderr.starts_with("bridge: ")
  })
}

test "a file that can't be saved is reported" with scenarios {
  with_tool(() => {
    expect run_command("--out missing/riddle") == CommandResult {
      exit_code: 1,
      stderr: "bridge: \"missing/riddle\": no such file or folder\n",
    }
  })
}
