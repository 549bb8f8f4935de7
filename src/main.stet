// bridge [--walkers N] [--number N] [--text] [--check ATTEMPT] [--hint] [--out FILE]
import cli
import io
import ./attempt
import ./draft { PartySize }
import ./inventor
import ./judge
import ./outlook { Outlook }
import ./report
import ./sheet
import ./story

// A riddle that's chosen at random gets a number below this, which is short enough to type again.
const random_numbers = 1_000_000_000

// Invents a riddle about crossing a bridge with one rope, and draws it and its answer as SVG.
data Options {
  walkers: PartySize = 5,  // how many are in the party
  number: Int?,            // make this riddle, and not a random one
  text: Bool,              // write plain text, and not SVG
  check: cli.AnyText?,     // judge crossings such as "Gita and Juno, g, M S" (needs --number)
  hint: Bool,              // suggest the next crossing (needs --number)
  out: cli.File?,          // save it here, and don't print it
}
  where number is not none or check is none, "--check needs --number",
    number is not none or not hint, "--hint needs --number"

Options is cli.Cli {
  walkers as "-w --walkers N",
  number as "-n --number N",
  check as "--check ATTEMPT",
  out as "-o --out FILE"
}

fn main() -> u8 {
  options = cli.read<Options>("bridge") catch e { return cli.report(e) }
  number = options.number else Random.below(random_numbers)
  trap = inventor.invent(number, options.walkers)
  told = story.tell(number, trap)
  output = if options.check is not none or options.hint {
    crossings = attempt.parse(trap.puzzle.party, options.check?.text() else "") catch e {
      for mistake in e.mistakes { io.print_error("bridge: {mistake.message()}") }
      return 2
    }

    report.write(told.heading(), judge.rule_on(Outlook.of(trap.puzzle), crossings), options.hint)
  } else if options.text {
    told.text()
  } else {
    sheet.draw(trap.puzzle, told)
  }

  io.save_or_print(options.out?.path(), add => add(output)) catch e {
    return io.report(1, "bridge: {e}")
  }

  0
}
