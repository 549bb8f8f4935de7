// What `--help` has to say.
import server/scenarios { run_command }
import ./main { with_tool }

fn expect_help(phrase: Str) {
  with_tool(() => { expect run_command("--help").stdout.contains(phrase) })
}

test "the help lists --names, --check and --hint" with scenarios {
  expect_help("  {each("--names LIST", "--check ATTEMPT", "--hint")}  ")
}

test "the help says what --check and --hint have to be given" with scenarios {
  expect_help(
    "--check and --hint need the sheet's own --walkers, or its --names in the same order."
  )
}

test "the help warns that a comma ends a crossing, and shows three without one" with scenarios {
  expect_help(`a comma always ends a crossing, so type a crossing of three as "Milo Tess Amir".`)
}
