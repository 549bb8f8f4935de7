// Puts a riddle and its answer into words.
import random
import ./group { Group }
import ./inventor { Trap }
import ./puzzle { Puzzle }
import ./riddle { Condition, Party }

const places: List<Text> = [
  "Owl Gorge", "Raven's Leap", "Whistling Gap", "Badger Ravine", "Echo Canyon", "Thunder Gulch",
  "Fox Hollow", "Dead Man's Drop", "Heron Falls", "Goblin Gully", "Moose Creek", "Windy Chasm",
]

const quirks: List<Text> = [
  "scare each other with ghost stories",
  "would eat all the marshmallows",
  "are still arguing over who lost the map",
  "dare each other to do silly things",
  "sing so badly that wolves join in",
  "would wander off to look for frogs",
  "get the giggles and can't stop",
  "start a pine cone fight at every chance",
  "would tie each other's bootlaces together",
  "quarrel about the right way to tie a knot",
]

const small_numbers: List<Text> = [
  "zero", "one", "two", "three", "four", "five", "six", "seven", "eight",
]

pub const question = "How quickly can everyone get across?"

pub const both_banks = "The rules hold on both banks after every crossing, even if someone is about to turn straight back."

// What's picked just for fun: where the bridge is, and a quirk for each condition.
data Flavor { place: Text, reasons: List<Text> }

fn Flavor.of(number: Int, puzzle: Puzzle) -> Flavor {
  // The words have their own random stream, so that rewording never changes a number's riddle.
  var rng = random.stream(number, 100 + puzzle.party.size)
  place = places[rng.below(places.size)]
  Flavor { place, reasons: rng.sample(quirks, puzzle.conditions.size) }
}

pub data Heading {
  title: Text,
  label: Text,  // What it takes to make this riddle again.
}

pub fn Heading.of(number: Int, puzzle: Puzzle) -> Heading {
  Heading {
    title: "The Bridge at {Flavor.of(number, puzzle).place}",
    label: "Riddle {number} for {puzzle.party.size} walkers",
  }
}

pub fn Heading.line(self) -> Text { "{@title} ({@label})" }

pub data Story {
  heading: Heading,
  setting: List<Text>,  // Paragraphs.
  rules: List<Text>,
  verdict: Text,
  steps: List<Text>,
  remarks: List<Text>,
}

pub fn tell(number: Int, trap: Trap) -> Story uses nothing {
  puzzle = trap.puzzle
  party = puzzle.party
  flavor = Flavor.of(number, puzzle)

  var rules = List<Text>(), remarks: List<Text> = [warning(trap)]
  for at, condition in puzzle.conditions {
    rules.push(rule(party, condition, flavor.reasons[at]))
    remarks.push(
      "Without rule {at + 1}, they could do it in {minutes(puzzle.shortcuts[at].minutes)}."
    )
  }

  Story {
    heading: Heading.of(number, puzzle),
    setting: [opening(party, flavor.place), introductions(party, puzzle.has_kilo_limit())],
    rules,
    verdict: "The answer: {minutes(puzzle.answer.minutes)}",
    steps: steps(party, puzzle.answer.crossings),
    remarks,
  }
}

// Returns the whole story as plain text, to read aloud.
pub fn Story.text(self) -> Text uses nothing {
  paragraphs: List<Text> = [@heading.line()]
    + @setting
    + [numbered(@rules), both_banks, question, @verdict, numbered(@steps), @remarks.join("\n")]
  paragraphs.join("\n\n") + "\n"
}

fn opening(party: Party, place: Str) -> Text {
  "At dusk, {small_numbers[party.size]} scouts reach {place}, and camp is on the other side. "
    + "Nobody may cross the old bridge without a safety rope, and they have only one. It can't be "
    + "thrown, so someone has to carry it back. A group can share the rope in either direction, "
    + "but goes at the pace of its slowest member."
}

// Weights are left out unless a rule needs them.
fn introductions(party: Party, with_weights: Bool) -> Text {
  if with_weights { "{walking_times(party)} {weights(party)}" } else { walking_times(party) }
}

pub fn walking_times(party: Party) -> Text {
  lead = "{party[0].name} can cross in {minutes(party[0].minutes)}"
  others = party[1..].map(walker => "{walker.name} in {walker.minutes}")
  "{listed([lead] + others)}."
}

fn weights(party: Party) -> Text {
  lead = "{party[0].name} weighs {party[0].kilos} kg"
  others = party[1..].map(walker => "{walker.name} {walker.kilos} kg")
  "With packs on, {listed([lead] + others)}."
}

fn rule(party: Party, condition: Condition, quirk: Str) -> Text {
  match condition {
    :max_people(limit) => "The bridge holds at most {small_numbers[limit]} people at a time."
    :max_kilos(limit) => "The bridge bears at most {limit} kg at a time."
    :never_alone_together(a, b) =>
      "{party[a].name} and {party[b].name} {quirk}, so they can't be the only two on a bank."
    :never_without(a, b, minder) =>
      "{party[a].name} and {party[b].name} {quirk}, so they can't be on the same bank unless "
        + "{party[minder].name} is there too."
    :on_every_trip_back(_) | :alone_on_every_trip_back(_) => panic("no riddle has such a rule")
  }
}

pub fn steps(party: Party, crossings: [Group]) -> List<Text> {
  List.filled_by(crossings.size, at => step(party, crossings[at], at % 2 == 1))
}

pub fn step(party: Party, crossing: Group, is_back: Bool) -> Text {
  names = group.members(crossing).map(member => party[member].name)
  "{listed(names)} {action(is_back, names.size)} in {minutes(riddle.pace(party, crossing))}."
}

table action(is_back: Bool, walker_count: Int) -> Str {
  false | 1 => "crosses"
  false | _ => "cross"
  true  | 1 => "goes back"
  true  | _ => "go back"
}

fn warning(trap: Trap) -> Text {
  mistake = "Always sending back {trap.puzzle.party[trap.fastest].name}, the fastest walker,"
  plan = trap.tempting else return "{mistake} never gets everyone across."
  match trap.tempting_alone()?.minutes {
    some(alone) if alone == plan.minutes => "{mistake} takes {minutes(alone)} at best."
    some(alone) =>
      "{mistake} takes {minutes(alone)} at best, or {plan.minutes} if others may go back too."
    none => "{mistake} only works if others may go back too, and then takes "
      + "{minutes(plan.minutes)} at best."
  }
}

// `with_noun` would put a comma in a long attempt's total.
pub fn minutes(count: Int) -> Text {
  if count == 1 { "1 minute" } else { "{count} minutes" }
}

fn listed(items: [Text]) -> Text {
  require items.size > 0

  last = items[items.size - 1]
  if items.size == 1 { last } else { "{items[..items.size - 1].join(", ")} and {last}" }
}

pub fn numbered(lines: [Text]) -> Text {
  List.filled_by(lines.size, at => "{at + 1}. {lines[at]}").join("\n")
}
