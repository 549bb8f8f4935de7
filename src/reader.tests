// Reads a riddle from its sentences alone, as a scout would, and judges the answer by the model.
//
// One wrong word makes it another riddle, so each sentence has to be exactly one that's written
// here. They say what the model does, and are kept apart from the story's on purpose.
import ./model { Puzzle, Rule }

// The numbered sentences are given without their numbers.
pub data Reading {
  opening: Text,
  introductions: Text,
  rules: List<Text>,
  closing: List<Text>,  // What's between the rules and the answer.
  verdict: Text,
  steps: List<Text>,
  remarks: List<Text>,
}

pub fn Reading.of_text(text: Str) -> Reading {
  paragraphs = text.split_text("\n\n").map(paragraph => Text(paragraph))
  expect paragraphs.size == 9
  Reading {
    opening: paragraphs[1],
    introductions: paragraphs[2],
    rules: unnumbered(paragraphs[3]),
    closing: paragraphs[4..6],
    verdict: paragraphs[6],
    steps: unnumbered(paragraphs[7]),
    remarks: paragraphs[8].lines().map(line => Text(line)),
  }
}

fn unnumbered(paragraph: Str) -> List<Text> {
  var sentences = List<Text>()
  for at, line in paragraph.lines() {
    sentences.push(line.strip_prefix("{at + 1}. ") else panic("lines are numbered in order"))
  }

  sentences
}

fn words_of(sentence: Str) -> List<Text> {
  sentence.words().map(word => Text(word.trim_chars(punctuation)))
}

const punctuation = ascii_set(".,")

// Returns the last number in a sentence.
fn number_in(sentence: Str) -> Int? { words_of(sentence).filter_map(word => word.to_int()).last() }

// Pairs each number with the name that came before it.
fn figures_in(sentence: Str) -> Map<Text, Int> {
  var figures = Map<Text, Int>(), name = ""
  for word in words_of(sentence) {
    if word[0] is 'A'..='Z' { name = word }
    if word.to_int() is some(number) { figures[name] = number }
  }

  figures
}

fn read_rule(sentence: Str) -> Rule {
  // A pair's names are followed by a reason, which is only there for fun.
  (reason, ruling) = sentence.cut_text(", so they ")
  match (words_of(reason)[..], words_of(ruling else "")[..]) {
    (["The", "bridge", "holds", "at", "most", count, "people", "at", "a", "time"], []) =>
      :people(counting.find(count) else panic("a number in words"))
    (["The", "bridge", "bears", "at", "most", kilos, "kg", "at", "a", "time"], []) =>
      :load(kilos.to_int() else panic("a number"))
    ([a, "and", b, ..], ["can't", "be", "the", "only", "two", "on", "a", "bank"]) =>
      :not_alone(a, b)
    (
      [a, "and", b, ..],
      ["can't", "be", "on", "the", "same", "bank", "unless", minder, "is", "there", "too"],
    ) => :minded(a, b, minder)
    else => panic("a rule that can't be understood: {sentence}")
  }
}

const counting: List<Text> = ["no", "one", "two", "three", "four", "five", "six", "seven", "eight"]

pub fn in_minutes(count: Int) -> Text {
  if count == 1 { "1 minute" } else { "{count} minutes" }
}

fn in_a_list(items: [Text]) -> Text {
  var list = copy items[0]
  for at in 1..items.size {
    list += (if at == items.size - 1 { " and " } else { ", " }) + items[at]
  }

  list
}

pub fn Reading.puzzle(self) -> Puzzle {
  (times, weights) = @introductions.cut('.')
  Puzzle {
    minutes: figures_in(times),
    kilos: figures_in(weights else ""),
    rules: @rules.map(read_rule),
  }
}

// Returns the sentence that gives the walking times, without the one about weights.
pub fn Reading.walking_times(self) -> Text { "{@introductions.cut('.').0}." }

pub fn Reading.schedule(self) -> List<List<Text>> {
  walkers = @puzzle().minutes
  @steps.map(step => words_of(step).filter(word => walkers.has(word)))
}

// Returns the name of the place where the riddle is set.
pub fn Reading.place(self) -> Text {
  rest = @opening.cut_text(" scouts reach ").1 else panic("the scouts reach somewhere")
  rest.cut(',').0
}

pub fn Reading.check(self) {
  @check_premises()
  @check_introductions()
  @check_answer()
  @check_remarks()
}

// These are what the model takes for granted in every riddle.
fn Reading.check_premises(self) {
  expect @opening.split_text(". ").map(sentence => Text(sentence)) == [
    "At dusk, {counting[@puzzle().minutes.size]} scouts reach {@place()}, and camp is on the other side",
    "Nobody may cross the old bridge without a safety rope, and they have only one",
    "It can't be thrown, so someone has to carry it back",
    "A group can share the rope in either direction, but goes at the pace of its slowest member.",
  ]

  expect @closing == [
    "The rules hold on both banks after every crossing, even if someone is about to turn straight back.",
    "How quickly can everyone get across?",
  ]
}

fn Reading.check_introductions(self) {
  puzzle = @puzzle()
  names = puzzle.minutes.keys()
  (lead, others) = (names[0], names[1..])
  var expected = in_a_list(
    ["{lead} can cross in {in_minutes(puzzle.minutes[lead])}"]
      + others.map(name => "{name} in {puzzle.minutes[name]}")
  )

  if puzzle.rules.any(rule => rule is :load(_)) {
    expected += ". With packs on, " + in_a_list(
      ["{lead} weighs {puzzle.kilos[lead]} kg"]
        + others.map(name => "{name} {puzzle.kilos[name]} kg")
    )
  }

  expect @introductions == "{expected}."
}

fn Reading.total(self) -> Int { number_in(@verdict) else panic("the verdict has a time") }

fn Reading.check_answer(self) {
  puzzle = @puzzle()
  expect @verdict == "The answer: {@total()} minutes"
  expect puzzle.best_time() == @total()
  expect puzzle.time_of(@schedule()) == @total()
  for at, walkers in @schedule() { expect @steps[at] == step_sentence(puzzle, walkers, at) }
}

// `at` is how many crossings came before.
pub fn step_sentence(puzzle: Puzzle, walkers: [Text], at: Int) -> Text {
  pace = walkers.map(name => puzzle.minutes[name]).max() else panic("somebody crosses")
  (over, back) = if walkers.size == 1 { ("crosses", "goes back") } else { ("cross", "go back") }
  action = if at % 2 == 0 { over } else { back }
  "{in_a_list(walkers)} {action} in {in_minutes(pace)}."
}

fn Reading.check_remarks(self) {
  puzzle = @puzzle()
  fastest = puzzle.minutes.keys().min_by(name => puzzle.minutes[name]) else panic("a walker")
  tempting = Puzzle { ..puzzle, rules: puzzle.rules + [:goes_back(fastest)] }.best_time()
  alone = Puzzle { ..puzzle, rules: puzzle.rules + [:goes_back_alone(fastest)] }.best_time()
  outcome: Text = match (alone, tempting) {
    (none, none) => "never gets everyone across"
    (some(a), some(c)) if a == c => "takes {a} minutes at best"
    (none, some(c)) => "only works if others may go back too, and then takes {c} minutes at best"
    (some(a), some(c)) if a > c => "takes {a} minutes at best, or {c} if others may go back too"
    else => panic("allowing company can't make a plan worse")
  }

  expect tempting != @total()
  expect @remarks[0] == "Always sending back {fastest}, the fastest walker, {outcome}."

  expect @remarks.size == 1 + puzzle.rules.size
  for at in 0..puzzle.rules.size {
    var relaxed = copy puzzle
    _ = relaxed.rules.remove(at)
    sooner = relaxed.best_time() else panic("it has an answer")
    expect sooner < @total()
    expect @remarks[1 + at] == "Without rule {at + 1}, they could do it in {sooner} minutes."
  }
}
