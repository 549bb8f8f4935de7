// Reads a riddle from its sentences alone, as a scout would, and judges the answer by the model.
import ./model { Puzzle, Rule }

// The numbered sentences are given without their numbers.
pub data Reading {
  introductions: Text,
  rules: List<Text>,
  verdict: Text,
  steps: List<Text>,
  remarks: List<Text>,
}

fn words_of(sentence: Str) -> List<Text> {
  sentence.words().map(word => Text(word.trim_chars(punctuation)))
}

const punctuation = ascii_set(".,")

// Returns the last number in a sentence.
fn number_in(sentence: Str) -> Int? { words_of(sentence).filter_map(word => word.to_int()).last() }

// Pairs each number with the name that came before it.
fn figures_in(sentence: Str) -> Map<Text, Int> {
  var figures = Map<Text, Int>(), name = ""
  for word in words_of(sentence) {
    if word[0] is 'A'..='Z' { name = word }
    if word.to_int() is some(number) { figures[name] = number }
  }

  figures
}

fn read_rule(sentence: Str) -> Rule {
  match words_of(sentence)[..] {
    ["The", "bridge", "holds", "at", "most", "two", "people", ..] => :people(2)
    ["The", "bridge", "holds", "at", "most", "three", "people", ..] => :people(3)
    ["The", "bridge", "bears", "at", "most", kilos, "kg", ..] =>
      :load(kilos.to_int() else panic("a number"))
    [a, "and", b, .., "can't", "be", "the", "only", "two", "on", "a", "bank"] => :not_alone(a, b)
    [a, "and", b, .., "same", "bank", "unless", minder, "is", "there", "too"] =>
      :minded(a, b, minder)
    else => panic("a rule that can't be understood: {sentence}")
  }
}

pub fn Reading.puzzle(self) -> Puzzle {
  (times, weights) = @introductions.cut('.')
  Puzzle {
    minutes: figures_in(times),
    kilos: figures_in(weights else ""),
    rules: @rules.map(read_rule),
  }
}

pub fn Reading.schedule(self) -> List<List<Text>> {
  walkers = @puzzle().minutes
  @steps.map(step => words_of(step).filter(word => walkers.has(word)))
}

pub fn Reading.check(self) {
  puzzle = @puzzle()
  total = number_in(@verdict) else panic("the verdict has a time")
  expect puzzle.best_time() == total
  expect puzzle.time_of(@schedule()) == total
  expect puzzle.kilos.is_empty() != puzzle.rules.any(rule => rule is :load(_))
  for at, walkers in @schedule() {
    expect number_in(@steps[at]) == walkers.map(name => puzzle.minutes[name]).max()
    expect @steps[at].contains(" back ") == (at % 2 == 1)
  }

  fastest = puzzle.minutes.keys().min_by(name => puzzle.minutes[name]) else panic("a walker")
  tempting = Puzzle { ..puzzle, rules: puzzle.rules + [:goes_back(fastest)] }.best_time()
  expect @remarks[0].starts_with("Always sending back {fastest},")
  expect number_in(@remarks[0]) == tempting and tempting != total

  expect @remarks.size == 1 + puzzle.rules.size
  for at in 0..puzzle.rules.size {
    var relaxed = copy puzzle
    _ = relaxed.rules.remove(at)
    sooner = relaxed.best_time() else panic("it has an answer")
    expect sooner < total
    expect @remarks[1 + at] == "Without rule {at + 1}, they could do it in {sooner} minutes."
  }
}
