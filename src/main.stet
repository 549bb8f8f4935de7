// bridge [--walkers N] [--number N] [--names LIST] [--text] [--check ATTEMPT] [--hint] [--out FILE]
import cli
import io
import ./attempt
import ./draft { PartySize }
import ./inventor { Trap }
import ./judge
import ./outlook { Outlook }
import ./report
import ./roster
import ./sheet
import ./story
import ./symmetry

// A riddle that's chosen at random gets a number below this, which is short enough to type again.
const random_numbers = 1_000_000_000

const default_walkers = 5

// Invents a riddle about crossing a bridge with one rope, and draws it and its answer as SVG.
// --check and --hint need the sheet's own --walkers, or its --names in the same order.
// In an attempt, a comma always ends a crossing, so type a crossing of three as "Milo Tess Amir".
data Options {
  walkers: PartySize?,  // how many are in the party: 5 by default, or as many as --names has
  number: Int?,         // make this riddle, and not a random one
  names: cli.AnyText?,  // name the 4 to 8 walkers, fastest first, as in "Priya, Tom, Wen, Leo"
  text: Bool,           // write plain text, and not SVG
  check: cli.AnyText?,  // judge crossings such as "Gita and Juno, g, M S" (needs --number)
  hint: Bool,           // suggest the next crossing (needs --number)
  out: cli.File?,       // save it here, and don't print it
}
  where number is not none or check is none, "--check needs --number",
    number is not none or not hint, "--hint needs --number"

Options is cli.Cli {
  walkers as "-w --walkers N",
  number as "-n --number N",
  names as "--names LIST",
  check as "--check ATTEMPT",
  out as "-o --out FILE"
}

fn main() -> u8 {
  options = cli.read<Options>("bridge") catch e { return cli.report(e) }
  number = options.number else Random.below(random_numbers)
  output = output_for(options, number) catch e {
    return match e {
      roster.Unusable(list) => refuse(list.mistakes)
      attempt.Unreadable(text) => refuse(text.mistakes)
    }
  }

  io.save_or_print(options.out?.path(), add => add(output)) catch e {
    return io.report(1, "bridge: {e}")
  }

  0
}

// Returns the report, the text or the sheet, whichever was asked for.
fn output_for(options: Options, number: Int) -> Text {
  trap = choose_riddle(options, number)
  if options.check is not none or options.hint {
    crossings = attempt.parse(trap.puzzle.party, options.check?.text() else "")
    return report.write(number, judge.rule_on(Outlook.of(trap.puzzle), crossings), options.hint)
  }

  told = story.tell(number, trap)
  if options.text { told.text() } else { sheet.draw(trap.puzzle, told) }
}

fn choose_riddle(options: Options, number: Int) -> Trap {
  // Judging an attempt relies on this.
  claim if succeeds {
    symmetry.holds(result.puzzle.party, result.puzzle.conditions)
  }

  list = options.names else return inventor.invent(number, options.walkers else default_walkers)
  names = roster.parse(list.text())
  if options.walkers is some(walkers) { roster.check_size(names, walkers) }
  inventor.invent_for(number, names)
}

// Returns the exit code.
fn refuse<Mistake: Shown>(mistakes: [Mistake]) -> u8 {
  for mistake in mistakes { io.print_error("bridge: {mistake}") }
  2
}
